# Any unanswered submission can be repeated, even one that is held or has others behind it.
submit room 4B ada=absent
submit room 4B ben=present
submit room 4B ben=present
submit room 4B ada=absent
wait 50ms
submit room 4B ben=present
