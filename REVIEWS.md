# Reviews

## 2027-01-06, at 0714d60 (after the ticket on pressing Submit again)

I found no bug in the nodes' rules or the simulator, and one very small one in the command. In the scripts below, `;` stands for a new line.

### What I tried
- The 23 given cases and the 23 stories print what they should.
- 355,000 random scripts with every kind of step, timed to tie and race, with colliding injected keys and fault rates up to 100%, and a sweep of 20,000 days. None panicked or broke a rule, going by the program's own audit.
- Odd names, times, numbers and options; a script that's empty, cut short, not UTF-8 or reached by a link; a trace piped back in; closed input, and closed or full output.
- Large runs. README.md's figures hold (30 s and 1.7 GB, and 3 GB for the outage). 50,000 devices or rolls take under 2 s with no faults.
- The gaps that README.md and NOTES.md name and a script can reach. Those that could hurt are listed below.

### Bugs
1. **Lost help text gives an undocumented exit code (very small).** `tmp/main --help >/dev/full` should exit with 2, which README.md gives for lost output, and which `play`, `day` and `sweep` give. It prints `The program couldn't write its standard output.` and exits with 101.

### For the owner to decide
NOTES.md allows each of these, and each run ends with `Every rule held.` The first three depart from the ticket, which makes the last `submit` by `room` a repeat.

1. **Pressing Submit again can undo the office's correction.**
   `lose record; submit room 4B ada=absent; wait 100ms; look office 4B; wait 100ms; submit office 4B ada=present; wait 100ms; look room 4B; wait 100ms; submit room 4B ada=absent`
   Her first press was accepted and then corrected. Her second is entered as room#2, and Ada ends up absent. By the ticket she'd stay present. It needs no `look`, since a conflict brings the roll too. Here it arrives just 10 ms before the second press, and Ada again ends up absent:
   `submit office 4B ada=present; submit room 4B ben=present; submit room 4B ada=absent; wait 50ms; submit room 4B ada=absent`
2. **The teacher's own earlier mark can make a second press count twice.**
   `lose record; submit room 4B ada=absent; submit room 4B ada=present; look room 4B; wait 100ms; submit room 4B ada=present; wait 950ms; look office 4B; wait 1s; submit office 4B ben=absent`
   Nobody else has marked Ada, but the press is entered as room#3, and raises the revision. The office's correction is then a conflict though no mark has changed, which is the ticket's very complaint. The device can't tell whose mark it's showing, so this is to be decided along with 1.
3. **A mark that's changed and changed back is entered again.** `submit room 4B ada=absent; submit room 4B ada=present; submit room 4B ada=absent` is three submissions, and leaves Ada absent. That looks right: by the ticket she'd be left present, against the teacher's last word.
4. **A newer mark can lose to an older one, and not be listed.** `submit office 4B ada=present; wait 1h; submit room 4B ada=absent` leaves Ada present. The trace has the conflict, but the ending has nothing still to resolve.
5. **One mark from the office turns away marks for other children.** `submit office 4B ada=present; submit room 4B ben=absent` leaves Ben unrecorded until a `resolve`. The ending does list him.
6. **A faulty device can undo a correction, or use up a key.** `delay room 1s; inject room 9 4B 1 ada=absent; submit office 4B ada=present` leaves Ada absent. `inject room 1 5C 0 x=absent; submit room 4B ada=absent` makes the real submission fail, and lists it as still to resolve.
7. **Marks are lost if the device crashes before saving them.** After `crash room 1s before-save; submit room 4B ada=absent`, the trace has the crash, but doesn't say which marks were lost.

### Also noticed
- A submission's time grows with the square of its pupils: 0.1 s for 2,000, 1 s for 10,000 and 18 s for 40,000. I stopped 200,000 after 100 s. No real roll is that large.
- Memory grows with the square of a roll that gains a pupil at a time: 5,000 one-pupil submissions, each turned away and resolved, took 10 GB, and 20,000 ran out of memory at 23 GB.
- Crashes make long runs slow, as README.md warns. Its 20,000 submissions take 77 s when they're 30 s apart. With a roll for each they take 90 s, or 4 s with `--crash 0`.
- From reading it, `no_mark_goes_missing` says less than its comment. It counts a mark as accepted if any of the device's submissions with that mark was accepted after the revision on the screen. So in case 3 it would be met by the first `ada=absent`, even if the third were dropped. The claims of `follow` and `Device.submit` rule that out, so README.md's sentence stands.
