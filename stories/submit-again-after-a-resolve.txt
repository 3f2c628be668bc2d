# What a resolve has submitted can be repeated too.
submit office 4B ada=present
wait 1s
submit room 4B ada=absent ben=absent cy=present
submit room 4B ada=absent ben=absent cy=present
wait 1s
resolve room 4B
submit room 4B cy=present ben=absent
