# A mark that's changed and changed back is entered again. Only the fourth press is a repeat.
submit room 4B ada=absent
submit room 4B ada=present
submit room 4B ada=absent
submit room 4B ada=absent
