# The record node saves the morning roll, and crashes before it can reply.
crash record 1500ms after-save
submit room 4B ada=absent ben=present

# The office corrects the roll before the classroom's next retry. That retry gets the first
# response, and Ada stays present.
wait 2s
look office 4B
wait 500ms
submit office 4B ada=present
