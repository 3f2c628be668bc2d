# The first submission is a conflict. The second is sent all the same, but not from the revision
# that the conflict brought.
submit office 4B ada=present
wait 1s
submit room 4B ben=present
submit room 4B ada=absent
