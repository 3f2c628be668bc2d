# The teacher corrects her own roll while she's offline. The correction waits for the roll.
offline room 10s
submit room 4B ada=absent ben=present
wait 5s
submit room 4B ada=present
