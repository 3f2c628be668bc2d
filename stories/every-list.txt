submit office 5C eve=present
submit office 4B ada=present ben=present cy=present
wait 1s
look room 4B
wait 1s
submit office 4B ben=present ada=present
wait 1s
submit room 5C eve=absent
submit room 4B cy=absent ben=absent ada=absent
inject nurse 1 6D 0 flo=absent
submit nurse 4B ada=absent
wait 1s
lose record
