#!/bin/sh
# Tests the built program's exit codes, and what it does with odd things in the folder.
set -eu

# Runs the program on a folder, saves what it prints in out and err, and checks its exit code.
expect_exit() {
  code=0
  "$PROGRAM" "$2" > out 2> err || code=$?
  [ "$code" = "$1" ] || { echo "$2: expected exit code $1, but got $code: $(cat err)"; exit 1; }
}

expect_text() {
  grep -qF -- "$2" "$1" || { echo "expected '$2' in $1, but got: $(cat "$1")"; exit 1; }
}

expect_no_sheet() {
  expect_exit 2 "$1"
  expect_text err "$2"
  [ ! -s out ] || { echo "$1: printed a sheet"; exit 1; }
}

# Makes a folder with one good circuit, and any other lines that are given.
make_folder() {
  folder=$1
  shift
  mkdir "$folder"
  printf '%s\n' 'SDH,GW,a,2,3-7-1' > "$folder/sdh.csv"
  printf '%s\n' 'SONET,GW,a,6,7,1' "$@" > "$folder/sonet.csv"
}

make_folder clean
expect_exit 0 clean
expect_text out '  3-7-1      6         7    1  a'

# Each kind of problem is enough by itself for an exit code of 1.
make_folder disagree 'SONET,GW,b,1,1,1'
expect_exit 1 disagree
expect_text out 'GW: b: it has no SDH end'

make_folder clash 'SONET,GW,b,6,7,1' 'SDH,GW,b,2,3-7-1'
expect_exit 1 clash
expect_text out 'Cross-connects: 0'
expect_text out 'Slots named by more than one circuit: 1'

make_folder rejected 'SONET,GW,b,1,8,1'
expect_exit 1 rejected
expect_text out 'sonet.csv:2: the VT group must be from 1 to 7'

expect_no_sheet missing 'No such file or directory'

mkdir empty
expect_no_sheet empty 'There are no exports here'

make_folder linked
echo 'a secret' > outside
ln -s ../outside linked/link.csv
expect_no_sheet linked 'link.csv: Not a plain file'

make_folder piped
mkfifo piped/pipe.csv
expect_no_sheet piped 'pipe.csv: Not a plain file'

make_folder latin1
echo 'SONET,GW,b,1,1,1' > "latin1/$(printf 'z\374rich.csv')"
expect_exit 1 latin1
expect_text out 'rich.csv:1)'

code=0
"$PROGRAM" clean > /dev/full 2> err || code=$?
[ "$code" = 3 ] || { echo "a full disk: expected exit code 3, but got $code"; exit 1; }
