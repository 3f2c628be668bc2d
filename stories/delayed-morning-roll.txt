# The teacher marks Ada absent, but the network holds up her roll.
delay room 500ms
submit room 4B ada=absent ben=present

# Ada signs in at the office, which marks her present.
wait 100ms
submit office 4B ada=present
