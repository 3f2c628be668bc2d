# The morning roll is slow, but the office's correction is slower. The ending says that it lost.
delay room 500ms
submit room 4B ada=absent
wait 100ms
lose office
submit office 4B ada=present
