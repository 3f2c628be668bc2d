submit room 4B ada=absent
lose room
