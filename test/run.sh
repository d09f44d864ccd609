#!/bin/sh
# Tests the output and exit codes of the built program, $PROGRAM. It runs in an empty folder.
set -eu

# Runs a command, saves what it prints in the files out and err, and checks its exit code.
expect_exit() {
  expected_code=$1
  shift
  code=0
  "$@" > out 2> err || code=$?
  if [ "$code" != "$expected_code" ]; then
    echo "$*: expected exit code $expected_code, but got $code: $(cat err)"
    exit 1
  fi
}

expect_text() {
  grep -qF -- "$2" "$1" || { echo "expected '$2' in $1, but got: $(cat "$1")"; exit 1; }
}

printf 'room r\nwall #\nfloor .\n|#.#\ntile rock X\n|???\n|?#?\n|???\n' > level
printf 'X.X\n' > expected
expect_exit 0 "$PROGRAM" level
diff expected out

# The folder is made if it's missing, and the rest of the team can read what's in it.
umask 022
expect_exit 0 "$PROGRAM" level --out build/level
diff expected build/level/preview.txt
[ "$(ls -A build/level | tr '\n' ' ')" = 'creatures.json preview.txt world.json ' ]
ls -l build/level/world.json | grep -q '^-rw-r--r--'

expect_exit 3 "$PROGRAM" level --out expected
expect_text err "can't write the output"

# A level's file is safe under another name too.
mkdir kept
cp level kept/world.json
ln -s kept/world.json file_link
ln -s kept folder_link
expect_exit 2 "$PROGRAM" file_link --out kept
expect_text err 'would be overwritten'
expect_exit 2 "$PROGRAM" kept/world.json --out folder_link
expect_text err 'would be overwritten'
diff level kept/world.json

# An output that's a link gets one line that says so.
mkdir game linked
echo old > game/world.json
ln -s ../game/world.json linked/world.json
expect_exit 3 "$PROGRAM" level --out linked
echo "levelmap: can't write the output: linked/world.json: it's a symbolic link, which isn't followed" |
  diff - err
expect_text game/world.json old

# A level's file can't be a link that leads out of the output folder, but there are two ways around.
mkdir team
ln -s ../level team/shared
expect_exit 2 "$PROGRAM" team/shared --out team
expect_text err 'team/shared: access is denied'
[ "$(ls -A team)" = shared ]
expect_exit 0 "$PROGRAM" level --out team
expect_exit 0 "$PROGRAM" team/shared --out team/build

printf 'room r\n|#\n' > broken
expect_exit 1 "$PROGRAM" broken --out never
expect_text err "broken:2:2: \`#\` isn't in the legend"
[ ! -e never ]

expect_exit 2 "$PROGRAM" missing
expect_text err 'no such file or folder'

expect_exit 0 "$PROGRAM" --help
expect_text out usage
