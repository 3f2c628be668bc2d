# Reviews

## 2027-01-06, at 0714d60 (after the ticket on pressing Submit again)

I found no bug in the nodes' rules or the simulator, and one very small one in the command. In the scripts below, `;` stands for a new line.

### What I tried
- The 23 given cases and the 23 stories print what they should.
- 355,000 random scripts with every kind of step, timed to tie and race, with colliding injected keys and fault rates up to 100%, and a sweep of 20,000 days. None panicked or broke a rule, going by the program's own audit.
- Odd names, times, numbers and options; a script that's empty, cut short, not UTF-8 or reached by a link; a trace piped back in; closed input, and closed or full output.
- Large runs. README.md's figures hold (30 s and 1.7 GB, and 3 GB for the outage). 50,000 devices or rolls take under 2 s with no faults.
- The gaps that README.md and NOTES.md name and a script can reach. Those that could hurt are listed below.

### Bugs
1. **Lost help text gives an undocumented exit code (very small).** `tmp/main --help >/dev/full` should exit with 2, which README.md gives for lost output, and which `play`, `day` and `sweep` give. It prints `The program couldn't write its standard output.` and exits with 101.

### For the owner to decide
NOTES.md allows each of these, and each run ends with `Every rule held.` The first three depart from the ticket, which makes the last `submit` by `room` a repeat.

1. **Pressing Submit again can undo the office's correction.**
   `lose record; submit room 4B ada=absent; wait 100ms; look office 4B; wait 100ms; submit office 4B ada=present; wait 100ms; look room 4B; wait 100ms; submit room 4B ada=absent`
   Her first press was accepted and then corrected. Her second is entered as room#2, and Ada ends up absent. By the ticket she'd stay present. It needs no `look`, since a conflict brings the roll too. Here it arrives just 10 ms before the second press, and Ada again ends up absent:
   `submit office 4B ada=present; submit room 4B ben=present; submit room 4B ada=absent; wait 50ms; submit room 4B ada=absent`
2. **The teacher's own earlier mark can make a second press count twice.**
   `lose record; submit room 4B ada=absent; submit room 4B ada=present; look room 4B; wait 100ms; submit room 4B ada=present; wait 950ms; look office 4B; wait 1s; submit office 4B ben=absent`
   Nobody else has marked Ada, but the press is entered as room#3, and raises the revision. The office's correction is then a conflict though no mark has changed, which is the ticket's very complaint. The device can't tell whose mark it's showing, so this is to be decided along with 1.
3. **A mark that's changed and changed back is entered again.** `submit room 4B ada=absent; submit room 4B ada=present; submit room 4B ada=absent` is three submissions, and leaves Ada absent. That looks right: by the ticket she'd be left present, against the teacher's last word.
4. **A newer mark can lose to an older one, and not be listed.** `submit office 4B ada=present; wait 1h; submit room 4B ada=absent` leaves Ada present. The trace has the conflict, but the ending has nothing still to resolve.
5. **One mark from the office turns away marks for other children.** `submit office 4B ada=present; submit room 4B ben=absent` leaves Ben unrecorded until a `resolve`. The ending does list him.
6. **A faulty device can undo a correction, or use up a key.** `delay room 1s; inject room 9 4B 1 ada=absent; submit office 4B ada=present` leaves Ada absent. `inject room 1 5C 0 x=absent; submit room 4B ada=absent` makes the real submission fail, and lists it as still to resolve.
7. **Marks are lost if the device crashes before saving them.** After `crash room 1s before-save; submit room 4B ada=absent`, the trace has the crash, but doesn't say which marks were lost.

### Also noticed
- A submission's time grows with the square of its pupils: 0.1 s for 2,000, 1 s for 10,000 and 18 s for 40,000. I stopped 200,000 after 100 s. No real roll is that large.
- Memory grows with the square of a roll that gains a pupil at a time: 5,000 one-pupil submissions, each turned away and resolved, took 10 GB, and 20,000 ran out of memory at 23 GB.
- Crashes make long runs slow, as README.md warns. Its 20,000 submissions take 77 s when they're 30 s apart. With a roll for each they take 90 s, or 4 s with `--crash 0`.
- From reading it, `no_mark_goes_missing` says less than its comment. It counts a mark as accepted if any of the device's submissions with that mark was accepted after the revision on the screen. So in case 3 it would be met by the first `ada=absent`, even if the third were dropped. The claims of `follow` and `Device.submit` rule that out, so README.md's sentence stands.

## 2027-01-06, at 8bdd79d (a second review of the same code)

I found no new bug. The one above, with `--help`, is still there.

### What I tried
The review above judged its random runs by the program's own audit, which doesn't check the network, the clock or what's printed. So I looked at those.
- **A second simulator**, in Python, predicted every line of the trace and the ending for 60,000 random scripts, and all matched. They had every kind of step, tied times, mixed line endings, and names such as `room#1`, a roll called `record` and a pupil called `present`. Half had random faults, which it read off the trace. I wrote it after reading the code, with NOTES.md's rule for repeats, so it could share a misreading. It does catch the program from before the last ticket.
- **A sweep's ten totals** equal those counted from each day's trace, over 900 days, with negative seeds, seeds that wrap around and rates of 100%. Losses, delays and repeats come at about the rates asked for.
- **Made-up days against the program from before the ticket.** Of 2,000, 1,705 print the same, and the other 295 first differ at a repeat.
- **The 16 cases of the two earlier tickets** pass, two of them as the ticket on resolving amended them.
- **A school year** of 30 classes and 11,400 rolls, each pressed twice, takes 2 s and 1.2 GB, or 53 s on a rough network. 200,000 days of waiting, 12,000 planned faults in a row, 200 resolves over a backlog of 40,000, and 5,000 devices in a rough outage each take under 2 s. None was wrongly stopped as still busy.
- **Odd input:** all the stories joined twice over, a pipe that splits a character or a CR LF, a folder, a byte-order mark in the middle, times under a millisecond or in other formats, and a full standard error.

### For the owner to decide
The tickets, README.md or NOTES.md allow each of these, and each run ends with `Every rule held.` The numbers go on from the list above.

8. **A delayed morning roll beats a correction that's still on its way, and `resolve` then drops the correction.**
   `delay room 500ms; submit room 4B ada=absent; look office 4B; wait 100ms; lose office; submit office 4B ada=present`
   The office looks, and saves its mark at 0.1 s. The morning roll arrives at 0.52 s, ahead of the office's retry, so Ada ends up absent. The office learns of a conflict, but the ending lists nothing, and adding `wait 2s; resolve office 4B` leaves out `ada=present`. This is case 4 with the roles swapped, and it's close to the harm that SPEC.md names. A correction is only protected once the record has accepted it.
9. **Pressing Submit after a resolve that gets no answer puts back what the resolve left out.**
   `submit office 4B ada=present; wait 1s; submit room 4B ada=absent ben=present; wait 1s; lose record; resolve room 4B; wait 500ms; submit room 4B ada=absent ben=present`
   The resolve spares the office's mark. The press has more marks than the resolve submitted, so it's no repeat, and Ada ends up absent. Unlike case 1, this follows the ticket, so deciding that case won't settle it.
10. **A fault that never strikes passes for a test.** `submit room 4B ada=absent; lose room; wait 1s; crash record 1s after-save` loses nothing and crashes nothing, since each fault comes too late, and nothing says so. It misleads just as the misspelt node did, which is now refused.
11. **Random faults can end before a scripted outage does.** `offline record 1h; submit room 4B ada=absent` with `--loss 100` is accepted at the first try after the outage. Random faults stop ten minutes after the last step, so without a `wait`, the recovery from a long outage is only ever tried on a perfect network.
12. **A pasted no-break space makes a second pupil.** With `_` for U+00A0, `submit office 4B ada=present; wait 1s; submit room 4B _ada=absent; wait 1s; resolve room 4B` ends with what reads as `ada=present  ada=absent`. Names are compared byte for byte, but this difference looks like a space.
13. **A pupil whose name begins with `#` hides the rest of the roll.** `submit room 4B ada=absent #7=absent ben=absent` records only Ada, with no warning, since the rest is a comment.
