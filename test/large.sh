#!/bin/sh
# Plays large scripts through the built program, $PROGRAM, which exits with 1 if a rule breaks.
set -eu

# Fifty classes of thirty pupils each submit forty times, on a rough network. One pupil's mark
# changes each time, so that none is a repeat.
awk 'BEGIN {
  for (pupil = 1; pupil < 30; pupil++) marks = marks " pupil" pupil "=present"
  for (i = 0; i < 2000; i++) {
    changing = " pupil0=" (int(i / 50) % 2 ? "present" : "absent")
    print "submit room" i % 50 " class" i % 50 changing marks "\nwait 1s"
  }
}' > school
"$PROGRAM" play school --loss 20 --delay 20 --repeat 20 --crash 5 > out
[ "$(grep -c '^  class.* at revision' out)" = 50 ]

# Twenty devices retry all through the longest outage, and then race for one roll.
awk 'BEGIN {
  print "offline record 24h"
  for (i = 0; i < 20; i++) print "submit room" i " 4B ada=present"
}' > outage
"$PROGRAM" play outage > out
[ "$(grep -c 'learns .* accepted' out)" = 1 ]
[ "$(grep -c 'learns .* in conflict' out)" = 19 ]

# One device's submissions take their turns, which lasts for longer than the run's hour of grace.
awk 'BEGIN {
  for (i = 0; i < 110000; i++) print "submit room 4B ada=" (i % 2 ? "present" : "absent")
}' > queue
"$PROGRAM" play queue > out
grep -qx '  4B at revision 110000: ada=present' out

# As many that all differ are each submitted again, which enters none of them twice.
awk 'BEGIN {
  print "submit office 4B ada=present"
  for (press = 0; press < 2; press++) for (i = 0; i < 110000; i++) {
    printf "submit room 4B a%d=present b%d=present c%d=present\n", i % 50, i / 50 % 50, i / 2500
  }
}' > repeats
"$PROGRAM" play repeats > out
[ "$(grep -c 'has already saved' out)" = 110000 ]
[ "$(grep -c 'learns .* in conflict' out)" = 110000 ]

# As many are turned away, and one resolve closes them all.
awk 'BEGIN {
  print "submit office 4B ada=present"
  for (i = 109999; i >= 0; i--) {
    print "submit room 4B ada=absent pupil" i % 30 "=" (int(i / 30) % 2 ? "absent" : "present")
  }
  print "wait 2h\nresolve room 4B"
}' > backlog
"$PROGRAM" play backlog > out
grep -q 'resolves room#1 room#2 .* room#110000, leaving out ada=absent$' out
grep -q '^  4B at revision 2: ada=present pupil0=present .* pupil9=present$' out
[ "$(tail -n 3 out | head -n 2)" = "Lost to somebody else's mark:
  room 4B: ada=absent" ]

# The office keeps getting in first in fifty classes, whose teachers resolve, on a rough network.
awk 'BEGIN {
  for (pupil = 0; pupil < 29; pupil++) marks = marks " pupil" pupil "=present"
  for (i = 0; i < 2000; i++) {
    class = " class" i % 50
    changing = " pupil29=" (int(i / 50) % 2 ? "present" : "absent")
    print "submit office" i % 50 class " pupil" i % 29 "=" (i < 50 * 29 ? "absent" : "present")
    print "submit room" i % 50 class marks changing "\nwait 1s\nresolve room" i % 50 class
  }
}' > contested
"$PROGRAM" play contested --loss 20 --delay 20 --repeat 20 --crash 5 > out
[ "$(grep -c ' resolves ' out)" -gt 100 ]
grep -qx 'Still to resolve:' out

# Fifty thousand devices each lose a mark, and plan two faults too late.
awk 'BEGIN {
  print "submit office 4B ada=present"
  for (i = 0; i < 50000; i++) print "submit room" i " 4B ada=absent\nlose room" i
  print "wait 1s"
  for (i = 0; i < 50000; i++) print "crash record 1s after-save"
}' > late
"$PROGRAM" play late > out
[ "$(grep -c '^  room[0-9]* 4B: ada=absent$' out)" = 50000 ]
[ "$(grep -c '^  line [0-9]*: ' out)" = 100000 ]
