# Only the first two faults strike.
lose room
crash record 1s after-save
submit room 4B ada=absent # ben=absent

wait 10s
crash   record 1000ms after-save  #too=late
repeat room 90s
delay record 0s
lose room
crash room 1s before-save
offline room 1s
crash room 1s
#7=absent
