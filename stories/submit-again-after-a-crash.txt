# A repeat is known after a crash. It saves nothing, so a planned crash goes on waiting.
crash room 1s after-save
submit room 4B ada=absent
submit room 4B ada=absent
wait 1s
crash room 1s before-save
submit room 4B ada=absent
