# No answer comes, so the teacher presses Submit twice more. Her roll is entered once.
lose room
submit room 4B ada=absent ben=present
wait 500ms
submit room 4B ada=absent ben=present
submit room 4B ben=present ada=absent
wait 2s
submit room 4B cy=present
