#!/bin/sh
# Runs the C module on damaged exports, under the address and undefined-behavior sanitizers.
set -eu

here=$(dirname "$0")
build() { "${CC:-cc}" -g -fsanitize=address,undefined -fno-sanitize-recover=all "$@"; }

echo 'int main(void) { return 0; }' > probe.c
if ! { build probe.c -o probe && ./probe; }; then
  echo "the C compiler's sanitizers don't work on this machine" > "$SKIP_FILE"
  exit 0
fi

build -I"$here/../legacy" "$here/sanitize.c" "$here/../legacy/slot_export.c" -o sanitized
mkdir exports
./sanitized
