# The record crashes before it replies, and the office corrects the roll before the retry comes.
# Each copy of the morning roll gets the first response, and other contents under its key fail.
crash record 500ms after-save
repeat room 10s
submit room 4B ada=absent ben=present
wait 600ms
look office 4B
wait 100ms
submit office 4B ada=present
wait 2s
inject room 1 4B 2 ada=absent
