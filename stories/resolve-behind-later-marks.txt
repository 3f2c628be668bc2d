# The teacher has since marked Ben and Cy again. Those marks stand, though neither is answered yet.
submit office 4B ada=present
wait 1s
submit room 4B ben=absent cy=absent dee=present
wait 1s
lose room
submit room 4B ben=present
submit room 4B cy=present
resolve room 4B
