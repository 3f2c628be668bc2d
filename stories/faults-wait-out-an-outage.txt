# Planned faults wait for a message that's sent once the room is online, and for the save after it.
offline room 1m
lose room
crash record 0s before-save
submit room 4B ada=absent
