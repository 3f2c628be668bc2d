# The office marks Ben before the teacher resolves, and she hasn't seen that. So her resolution is
# turned away too, and is open in its turn.
submit office 4B ada=present
wait 1s
submit room 4B ada=absent ben=absent cy=present
wait 1s
submit office 4B ben=present
wait 1s
resolve room 4B
wait 1s
resolve room 4B
