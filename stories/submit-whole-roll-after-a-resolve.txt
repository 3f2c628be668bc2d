# The whole roll isn't a repeat of what the resolve submitted, so it puts back what that left out.
submit office 4B ada=present
wait 1s
submit room 4B ada=absent ben=present
wait 1s
lose record
resolve room 4B
wait 500ms
submit room 4B ada=absent ben=present
