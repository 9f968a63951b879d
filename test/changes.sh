#!/bin/sh
# Runs the C module on an export that's changed while it's open.
set -eu

here=$(dirname "$0")
"${CC:-cc}" -I"$here/../legacy" "$here/changes.c" "$here/../legacy/slot_export.c" -o changes
mkdir exports
./changes
