# The network repeats the morning roll, which does no harm.
repeat room 500ms
submit room 4B ada=absent ben=present
wait 1s

# A faulty device sends other marks under the same key. That fails, even after a crash.
crash record 1s
wait 2s
inject room 1 4B 1 ben=absent
