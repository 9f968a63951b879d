#!/bin/sh
# Tests the built program's exit codes, and what it does with odd things in the folder.
set -eu

# Runs the program on a folder, saves what it prints in out and err, and checks its exit code.
expect_exit() {
  code=0
  "$PROGRAM" "$2" > out 2> err || code=$?
  [ "$code" = "$1" ] || { echo "$2: expected exit code $1, but got $code: $(cat err)"; exit 1; }
}

expect_text() {
  grep -qF -- "$2" "$1" || { echo "expected '$2' in $1, but got: $(cat "$1")"; exit 1; }
}

expect_no_sheet() {
  expect_exit 2 "$1"
  expect_text err "$2"
  [ ! -s out ] || { echo "$1: printed a sheet"; exit 1; }
}

# Makes a folder with one good circuit, and any other lines that are given.
make_folder() {
  folder=$1
  shift
  mkdir "$folder"
  printf '%s\n' 'SDH,GW,a,2,3-7-1' > "$folder/sdh.csv"
  printf '%s\n' 'SONET,GW,a,6,7,1' "$@" > "$folder/sonet.csv"
}

snapshot() { find "$1" -printf '%p %m %s %T@ %C@\n' | sort; }

make_folder clean
before=$(snapshot clean)
expect_exit 0 clean
expect_text out '  3-7-1      6         7    1  a'
[ "$(snapshot clean)" = "$before" ] || { echo "clean: the folder changed"; exit 1; }

# Each kind of problem is enough by itself for an exit code of 1.
make_folder disagree 'SONET,GW,b,1,1,1'
expect_exit 1 disagree
expect_text out 'GW: b: it has no SDH end'

make_folder clash 'SONET,GW,b,6,7,1' 'SDH,GW,b,2,3-7-1'
expect_exit 1 clash
expect_text out 'Cross-connects: 0'
expect_text out 'Slots named by more than one circuit: 1'

make_folder rejected 'SONET,GW,b,1,8,1'
expect_exit 1 rejected
expect_text out 'sonet.csv:2: the VT group must be from 1 to 7'

expect_no_sheet missing 'No such file or directory'

expect_no_sheet clean/sdh.csv 'Not a directory'
expect_no_sheet --wrong 'unknown option'

mkdir empty
expect_no_sheet empty 'There are no exports here'

# Neither a subfolder nor a hidden file is an export.
cp -R clean empty/old
cp clean/sdh.csv empty/.upload.csv
expect_no_sheet empty 'There are no exports here'

make_folder linked
echo 'a secret' > outside
ln -s ../outside linked/link.csv
expect_no_sheet linked 'link.csv: Not a plain file'

# A link is refused wherever it leads, and one to a folder isn't skipped as a subfolder is.
for target in sdh.csv ../clean nowhere; do
  ln -sfn "$target" linked/link.csv
  expect_no_sheet linked 'link.csv: Not a plain file'
done

make_folder escape
ln -s nowhere "escape/$(printf 'a\033[2J')"
expect_no_sheet escape 'a\x1b[2J: Not a plain file'

# Each export is closed before the next is opened.
make_folder many
for n in $(seq 500); do echo 'SDH,GW,a,2,3-7-1' > "many/$n.csv"; done
(ulimit -n 128; expect_exit 0 many)

make_folder piped
mkfifo piped/pipe.csv
expect_no_sheet piped 'pipe.csv: Not a plain file'

make_folder latin1
echo 'SONET,GW,b,1,1,1' > "latin1/$(printf 'z\374rich.csv')"
expect_exit 1 latin1
expect_text out 'rich.csv:1)'

make_folder "$(printf 'z\374rich')"
expect_exit 0 "$(printf 'z\374rich')"

code=0
"$PROGRAM" clean > /dev/full 2> err || code=$?
[ "$code" = 3 ] || { echo "a full disk: expected exit code 3, but got $code"; exit 1; }

# Takes an exit code, a folder and a message, and checks that --assign stops with them.
expect_no_plan() {
  code=0
  "$PROGRAM" "$2" --assign 2> err || code=$?
  [ "$code" = "$1" ] || { echo "$3: expected exit code $1, but got $code" >&2; exit 1; }
  expect_text err "$3" >&2
}

echo 'ORDER,b,GW,1,1' > orders
{
  expect_no_plan 2 missing 'No such file or directory' < orders
  expect_no_plan 2 clean "the orders can't be read" < clean
  expect_no_plan 2 clean "the orders can't be read" <&-
} > out
[ ! -s out ] || { echo "printed a plan: $(cat out)"; exit 1; }

expect_no_plan 3 clean 'the plan is incomplete' < orders > /dev/full
