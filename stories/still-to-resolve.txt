# Nobody resolves, so the ending lists what's missing. It goes by the official roll, and so leaves out
# Ben, though the room hasn't seen that the office marked him.
submit office 5C dee=absent
submit office 4B ada=present
wait 1s
submit room 5C dee=present eve=present
submit room 4B ada=absent ben=absent cy=present
submit nurse 5C flo=absent
submit nurse 4B ada=absent
wait 1s
submit office 4B ben=present
