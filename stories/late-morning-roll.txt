# The classroom is offline when the teacher marks Ada absent. She then signs in at the office.
offline room 10s
submit room 4B ada=absent ben=present
wait 5s
submit office 4B ada=present

# The morning roll gets through at last, and is turned away. The teacher sees the office's mark, and
# submits the rest of the class again.
wait 15s
submit room 4B ben=present
