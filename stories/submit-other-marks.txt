# More marks, fewer or different ones aren't a repeat, and nor are the same ones once answered.
submit room 4B ada=absent ben=present
submit room 4B ada=absent
submit room 4B ada=absent ben=present cy=present
submit room 4B ada=present ben=present
wait 1s
submit room 4B ada=present ben=present
