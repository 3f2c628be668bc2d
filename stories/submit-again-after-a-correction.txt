# Pressing Submit again is a repeat until the device shows the correction, and then overwrites it.
lose record
submit room 4B ada=absent
wait 100ms
look office 4B
wait 100ms
submit office 4B ada=present
wait 100ms
submit room 4B ada=absent
look room 4B
wait 100ms
submit room 4B ada=absent
