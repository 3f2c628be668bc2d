# The office corrects Ada while the teacher's second submission is held. The teacher hadn't seen
# that when she entered it, so it's a conflict, though her device has seen it by then.
delay record 500ms
submit room 4B ada=absent ben=present
submit room 4B ada=absent
wait 100ms
look office 4B
wait 100ms
submit office 4B ada=present
wait 100ms
look room 4B
