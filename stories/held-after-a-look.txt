# The teacher has seen the office's correction when she enters her second submission, so that's
# accepted on top of it.
delay record 500ms
submit room 4B ada=absent ben=present
wait 100ms
look office 4B
wait 100ms
submit office 4B ada=present
wait 100ms
look room 4B
wait 100ms
submit room 4B ben=absent
