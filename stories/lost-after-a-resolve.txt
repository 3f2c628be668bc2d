# Ada's mark, which the resolve left out, is lost. Ben's matches the office's, Dee's was entered
# again, Cy's was accepted before it was corrected, and the nurse's was injected.
submit office 4B ada=present ben=absent dee=present
wait 1s
submit room 4B dee=absent ada=absent ben=absent cy=absent
wait 1s
resolve room 4B
wait 1s
submit room 4B dee=present
wait 1s
look office 4B
wait 1s
submit office 4B cy=present
inject nurse 1 4B 0 ada=absent
