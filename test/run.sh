#!/bin/sh
# Tests the output and exit codes of the built program, $PROGRAM. It runs in an empty folder.
set -eu

# Runs a command, saves what it prints in the files out and err, and checks its exit code.
expect_exit() {
  expected_code=$1
  shift
  code=0
  "$@" > out 2> err || code=$?
  if [ "$code" != "$expected_code" ]; then
    echo "$*: expected exit code $expected_code, but got $code: $(cat err)"
    exit 1
  fi
}

expect_text() {
  grep -qF -- "$2" "$1" || { echo "expected '$2' in $1, but got: $(cat "$1")"; exit 1; }
}

mkdir in
printf 'HTTP/1.1 200 OK\r\nETag: "a"\r\nContent-Length: 5\r\n\r\nhe' > in/first
expect_exit 1 "$PROGRAM" in -o file
expect_text out 'Range: bytes=2-4'

printf 'HTTP/1.1 206 OK\r\nETag: "a"\r\nContent-Range: bytes 2-4/5\r\n\r\nllo' > in/second
expect_exit 0 "$PROGRAM" in -o file
printf hello | cmp - file

# A link mustn't let the output land on a response.
ln -s in/first link
expect_exit 2 "$PROGRAM" in -o link
expect_text in/first HTTP

# Nor beside one.
ln -s in/fresh dangling
expect_exit 2 "$PROGRAM" in -o dangling
expect_text err "a link to a name that doesn't exist"
test ! -e in/fresh

expect_exit 0 "$PROGRAM" --help
expect_text out usage
