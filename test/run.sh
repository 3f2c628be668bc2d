#!/bin/sh
# Tests the output and exit codes of the built program, $PROGRAM. It runs in an empty folder.
set -eu

expect_line() {
  grep -qxF -- "$2" "$1" || { echo "expected '$2' in $1, but got: $(tail "$1")"; exit 1; }
}

"$PROGRAM" play - > out <<END
delay room 1m
lose record
submit room 4B ada=absent ben=present
wait 10s
look office 4B
wait 1s
submit office 4B ada=present
END
expect_line out '  4B at revision 2: ada=present ben=present'
expect_line out 'Every rule held.'

code=0
echo dance | "$PROGRAM" play - > out 2> err || code=$?
[ "$code" = 2 ]
[ ! -s out ]
grep -q 'line 1: expected submit' err

"$PROGRAM" --help > out
expect_line out 'usage: rollcall [options] COMMAND'
expect_line out '  -h, --help'
"$PROGRAM" play --help > out
expect_line out 'usage: rollcall play [options] SCRIPT'

# Output that couldn't be written mustn't look like a pass. Not every system has a full device.
if [ -c /dev/full ]; then
  for command in 'play -' day 'sweep 1' --help -h help 'play --help' 'day -h' 'help sweep'; do
    code=0
    "$PROGRAM" $command < /dev/null > /dev/full 2> err || code=$?
    [ "$code" = 2 ]
    grep -q 'the disk is full' err
  done
fi
