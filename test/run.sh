#!/bin/sh
# Tests the output and exit codes of the built program, $PROGRAM. It runs in an empty folder.
set -eu

# Runs a command, saves what it prints in the files out and err, and checks its exit code.
expect_exit() {
  expected_code=$1
  shift
  code=0
  "$@" > out 2> err || code=$?
  if [ "$code" != "$expected_code" ]; then
    echo "$*: expected exit code $expected_code, but got $code: $(cat err)"
    exit 1
  fi
}

expect_text() {
  grep -qF -- "$2" "$1" || { echo "expected '$2' in $1, but got: $(cat "$1")"; exit 1; }
}

printf '[hereby]\navoid: hereby\n' > style
printf 'We *hereby* write.\n' > letter.md
expect_exit 1 "$PROGRAM" --style style letter.md
expect_text out 'letter.md:1:5: hereby: avoid "hereby"'

expect_exit 2 "$PROGRAM" --style style missing
expect_text err 'no such file or folder'

expect_exit 0 "$PROGRAM" --help
expect_text out usage
expect_text out '--only RULE'

# The example in README.md, fixed through a symbolic link.
examples=$(dirname "$0")/../examples
mkdir letters
cp "$examples/award.md" letters/award.md
chmod 640 letters/award.md
ln -s letters/award.md link.md
expect_exit 1 "$PROGRAM" --style "$examples/house.style" link.md
expect_text out 'link.md:3:58: prior-to: use "before" instead of "prior to" [safe to fix]'
cmp "$examples/award.md" letters/award.md

expect_exit 1 "$PROGRAM" --style "$examples/house.style" --fix link.md
sed -e '3s/UC/Universal Credit/' -e '3s/prior/before/' -e '4s/^to //' -e '9s/in \*order\* to/to/' \
  "$examples/award.md" > expected
diff expected letters/award.md
test -L link.md
ls -l letters/award.md | grep -q '^-rw-r-----'
