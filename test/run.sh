#!/bin/sh
# Tests the output and exit codes of the built program, $PROGRAM. It runs in an empty folder.
set -eu

# Runs a command, saves what it prints in the files out and err, and checks its exit code.
expect_exit() {
  expected_code=$1
  shift
  code=0
  "$@" > out 2> err || code=$?
  if [ "$code" != "$expected_code" ]; then
    echo "$*: expected exit code $expected_code, but got $code: $(cat err)"
    exit 1
  fi
}

expect_text() {
  grep -qF -- "$2" "$1" || { echo "expected '$2' in $1, but got: $(cat "$1")"; exit 1; }
}

cat > reels.clips <<'END'
name {title}_{reel}.mov
field title text 1+ a-z é space
field reel number 3
END

expect_exit 0 "$PROGRAM" write reels.clips 'title=le café' reel=7
echo 'le café_007.mov' | diff - out

expect_exit 0 "$PROGRAM" read reels.clips 'le café_007.mov'
printf 'title=le café\nreel=7\n' | diff - out

expect_exit 1 "$PROGRAM" read reels.clips 'sea_7.mov'
expect_text err 'expected reel (3 digits)'

expect_exit 2 "$PROGRAM" check missing
expect_text err 'no such file or folder'

expect_exit 0 "$PROGRAM" --help
expect_text out usage
