# The second press raises no revision, so the office's correction is accepted.
lose record
submit room 4B ada=absent ben=present
submit room 4B ada=absent ben=present
wait 500ms
look office 4B
wait 2s
submit office 4B ada=present
