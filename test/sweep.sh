#!/bin/sh
# Runs thousands of days through the built program, $PROGRAM, which exits with 1 if a rule breaks.
set -eu

sweep() {
  "$PROGRAM" sweep "$@" > out || { echo "sweep $*:"; cat out; exit 1; }
  grep -qx 'Every rule held.' out
}

sweep 3000

# A sweep that never met one of the hard cases would show nothing about it.
if grep '^ *0  ' out; then exit 1; fi

sweep 500 --loss 60 --delay 60 --repeat 60 --crash 30
sweep 100 --loss 100
sweep 100 --loss 0 --delay 100 --repeat 100 --crash 100
