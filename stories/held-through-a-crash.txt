# The device crashes just as it learns its first answer. It sends the next submission for each roll
# when it restarts, in the order of their keys.
submit room 4B ada=absent ben=absent
submit room 4B ada=present
lose room
submit room 5C dee=present
submit room 4B ben=present
crash room 2s after-save
