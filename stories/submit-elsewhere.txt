# The same marks aren't a repeat for another roll or device, or if either message is injected.
inject room 9 6A 0 ada=absent
submit room 6A ada=absent
submit room 4B ada=absent
submit office 4B ada=absent
inject room 8 4B 0 ada=absent
