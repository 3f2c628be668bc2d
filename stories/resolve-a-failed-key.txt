# A submission that failed for its key is open too. If no marks remain of one, no key is taken.
inject room 1 5C 0 dee=absent
wait 1s
submit room 4B ada=absent
wait 1s
resolve room 4B
submit room 5C dee=present
wait 1s
resolve room 5C
submit room 5C eve=present
