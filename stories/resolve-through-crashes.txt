# A crash before the save leaves the roll open, and one after it keeps the resolution.
submit office 4B ada=present
wait 1s
submit room 4B ada=absent ben=present
wait 1s
crash room 2s before-save
crash room 2s after-save
resolve room 5C
resolve room 4B
resolve room 4B
wait 3s
resolve room 4B
wait 3s
resolve room 4B
