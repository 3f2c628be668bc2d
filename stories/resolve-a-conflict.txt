# The office marks Ada first, so the teacher's roll and her correction of it are both turned away.
# Nothing is open until she has learned that. Then one step submits her latest marks for the rest.
submit office 4B ada=present
wait 1s
submit room 4B ada=absent ben=absent cy=present
submit room 4B ben=present
resolve room 4B
wait 1s
resolve room 4B
wait 1s
resolve room 4B
