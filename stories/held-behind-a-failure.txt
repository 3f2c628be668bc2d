# A faulty device has used up the second key. The third submission still builds on the first.
inject room 2 5C 0 dee=absent
wait 1s
submit room 4B ada=absent
submit room 4B ben=present
submit room 4B ada=present
