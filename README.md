# rollcall

Teachers take the roll on classroom devices, and the office sometimes corrects it from its own. When the network is unreliable, a roll can arrive twice, or arrive late and undo a correction. This program has rules that prevent both, for the devices and for the one node that holds the official record. It runs them on a simulated network, where you can lose, delay and repeat messages and crash nodes, and see what happens.

Two ideas do most of the work. Each submission has a *key*, such as `room#1`, so the record knows a retry when it sees one. It also carries the *revision* of the roll that its device last saw, so the record can turn it away as a *conflict* if the roll has changed since.

## Running it

You describe a morning in a script. This one is [stories/delayed-morning-roll.txt](stories/delayed-morning-roll.txt):

    # The teacher marks Ada absent, but the network holds up her roll.
    delay room 500ms
    submit room 4B ada=absent ben=present

    # Ada signs in at the office, which marks her present.
    wait 100ms
    submit office 4B ada=present

Build the program, and play the script:

    stet build
    tmp/main play stories/delayed-morning-roll.txt

It prints the time of each event, the node and what it did, and then how things ended:

      0:00.000  room    saves room#1 (4B from revision 0: ada=absent ben=present)
      0:00.000  room    sends room#1 (4B from revision 0: ada=absent ben=present) [delayed by 500ms]
      0:00.100  office  saves office#1 (4B from revision 0: ada=present)
      0:00.100  office  sends office#1 (4B from revision 0: ada=present)
      0:00.120  record  gets office#1 (4B from revision 0: ada=present)
      0:00.120  record  saves office#1 accepted as revision 1: ada=present
      0:00.120  record  tells office: office#1 accepted as revision 1
      0:00.140  office  gets office#1 accepted as revision 1
      0:00.140  office  learns office#1 accepted as revision 1: ada=present
      0:00.520  record  gets room#1 (4B from revision 0: ada=absent ben=present)
      0:00.520  record  saves room#1 in conflict with revision 1: ada=present
      0:00.520  record  tells room: room#1 in conflict with revision 1
      0:00.540  room    gets room#1 in conflict with revision 1
      0:00.540  room    learns room#1 in conflict with revision 1: ada=present

    The official record:
      4B at revision 1: ada=present
    Still to resolve:
      room 4B: ben=present
    Lost to somebody else's mark:
      room 4B: ada=absent
    Every rule held.

The morning roll arrived after the office's correction, so it was turned away, and Ada is still present. Ben's mark was turned away with it, and the teacher can [resolve the conflict](#resolving-a-conflict) to send it again. The last line comes from the *audit*, which checks the run against the rules in [NOTES.md](NOTES.md).

[stories/](stories) has more scripts, and [test/traces/](test/traces) has what they print.

## What's proved and what's only tested

The compiler proves the following, whichever messages are lost, delayed or repeated, and whenever nodes crash. The claims in each file give the exact terms.

- A retry gets the response that was saved the first time and changes nothing, even if the record crashed before it replied. Different contents under a saved key fail ([src/guarantees.stet](src/guarantees.stet)).
- A new submission is accepted just if it carries the current revision, and it changes only the pupils that it names. Once a correction is accepted, no submission from an earlier revision can change that roll ([src/record.stet](src/record.stet), [src/guarantees.stet](src/guarantees.stet)).
- A crash loses nothing that was saved, and nobody is told of an acceptance that wasn't saved ([src/machines.stet](src/machines.stet)).
- A device sends its submissions for a roll one at a time and in order, and never gives two the same key. It shows only the record's true answers, and never goes back to an older roll ([src/device.stet](src/device.stet), [src/school.stet](src/school.stet)).
- A teacher's marks never overwrite anybody else's that her device hadn't shown, even when she resolves a conflict ([src/school.stet](src/school.stet), [src/life_of_a_mark.stet](src/life_of_a_mark.stet)).
- If she presses Submit several times with the same marks and nothing in between, and no crash stops the first save, they're entered once ([src/pressing_again.stet](src/pressing_again.stet)).
- Once all of her submissions are answered, the latest mark that her device saved for each pupil was accepted, or is the official mark, or is in just one of the ending's two lists of marks ([src/life_of_a_mark.stet](src/life_of_a_mark.stet), [src/ending.stet](src/ending.stet)).
- A run only exits with 0 if the audit was given it, and found nothing ([src/main.stet](src/main.stet)).

The rest is only tested, by the `.tests` files in [src/](src) and the scripts in [test/](test), which put thousands of made-up days and generated scripts through the audit:

- Every submission is answered once the faults stop, and a device that has a roll and its keys to itself has all of them accepted.
- A device sends a `look` when it's asked to, retries at the exact times below, gives a waiting submission the exact revision below, and sends things in the right order after a restart.
- The simulator delivers messages, fires timers and restarts nodes. Each fault that a script plans either strikes or is listed, which is the one rule that the audit doesn't check.
- The command reads the script and options correctly, makes its lists from all of the devices, prints them in order, and gives the other exit codes.
- The audit ([src/audit.stet](src/audit.stet)) notices a broken rule. It follows each run with a model of its own. It sees the revision on a device's screen after each reply and crash, but compares the marks there only at the end.

To check all of this, run `stet prove --thorough` and then `stet test --thorough --scripts`.

### What the proofs assume

- The network never forges or alters a reply. A disk never fails, and saves each entry whole or not at all.
- A roll counts as seen as soon as the device saves it, whether it came by `look`, an acceptance or a conflict. Nobody has to have read it. So marks that are submitted just after a correction arrives overwrite it, with no conflict.
- Devices follow their rules, since the record trusts each submission's revision and key. One that doesn't, as with `inject`, can undo a correction by claiming a revision that it hasn't seen, or use up a key before its owner does.
- Calls return. That a revision or a key's number doesn't overflow is checked at run time.

## Limits

The program is meant for small runs, since it keeps the whole history in memory and replays a node's journal at each crash. On a rough network, 20,000 submissions of 30 marks for 50 rolls take about 30 seconds and 2 GB, and more if fewer of them have to wait their turn. Every retry is kept too, so 200 that are retried through a 24-hour outage take 3 GB. Time and memory also grow with the square of a roll that has thousands of pupils.

## Reference

### Commands, options and exit codes

    tmp/main play SCRIPT    # play a script, or standard input for -, and print what happens
    tmp/main day            # do the same for a made-up school day
    tmp/main sweep DAYS     # audit that many made-up days, and print totals

`--loss`, `--delay`, `--repeat` and `--crash` give the percentage chances of random faults. They're 0 for `play`, and 20, 20, 20 and 5 for `day` and `sweep`. The same `--seed` always gives the same run.

The exit code is 0 if every rule held, 1 if one broke, and 2 for bad input or lost output. If the reader of a trace stops early, as `head` does, it's the usual 141.

### Steps

| Step | What happens |
|-|-|
| `submit DEVICE ROLL PUPIL=MARK...` | The device submits these marks, with a new key and the revision that it last saw |
| `resolve DEVICE ROLL` | It [resolves](#resolving-a-conflict) its submissions for that roll that were turned away |
| `look DEVICE ROLL` | It asks for the current roll |
| `inject DEVICE NUMBER ROLL REVISION PUPIL=MARK...` | It ignores its rules, and sends this once under the key DEVICE#NUMBER |
| `wait TIME` | Time passes. No other step takes any |
| `lose NODE` | The next message that the node sends is lost |
| `delay NODE TIME` | That message is held up |
| `repeat NODE TIME` | That message arrives again, this much later |
| `offline NODE TIME` | The node can't send or receive |
| `crash NODE TIME` | It crashes, which loses its memory and timers but not what it saved, and restarts after this time |
| `crash NODE TIME before-save` or `after-save` | It crashes at its next save, before it sends anything |

A MARK is `present` or `absent`, and a TIME is like `250ms` or `1m30s`, up to `24h`. Devices and rolls exist as soon as they're named. A NODE is `record`, or the DEVICE of some `submit`, `look` or `inject` step, earlier or later. A script that names any other node, or any other device in a `resolve`, is refused.

Each step has a line of its own, and a word that begins with `#` starts a comment. A name can't begin with `#`, or have `=`, a control character or any kind of space in it. Names are compared byte for byte, so `Zoë` and `zoë` are two pupils.

### Retries and waiting submissions

A device saves a submission, sends it, and retries it unchanged after 1, 2, 4, 8 and 16 seconds, and then every 30, until it's answered. Meanwhile it *holds* any later submission for that roll, and sends each as soon as the one ahead of it has any answer. A held submission carries the revision that the device was showing when the marks were entered, or the latest that the device's own accepted work made, if that's higher.

### Pressing Submit again

If a `submit` has just the marks of one of the device's unanswered submissions for that roll, in any order, it's a *repeat*. (That has nothing to do with the `repeat` step.) Nothing is saved or sent, and the trace says that the device `has already saved that`. Once a submission has been answered, the same marks are a new one, which is how a mark is confirmed.

The same marks are also a new submission in two cases where one of them would otherwise be lost unnoticed:

- The last unanswered submission to name that pupil has the other mark. So `ada=absent`, `ada=present`, `ada=absent` is three submissions, and leaves Ada absent.
- The device is showing the other mark, from a revision after the one that that last submission would carry if it were sent now. So once the office's correction has reached the teacher's device, pressing Submit again overwrites it. The device can't tell whose mark it's showing, so this goes for her own earlier mark too.

### Resolving a conflict

A conflict turns away the whole submission, even the marks for other pupils, and comes back with the newer roll. The device never submits those marks again by itself.

`resolve` takes each pupil's latest mark from the device's submissions for that roll that were turned away and haven't been resolved. It leaves the mark out if an accepted submission has named the pupil since the revision that the mark's submission carried, or if a later submission of the device's own for that roll names the pupil, even an unanswered one. It submits the rest. In the script above, adding `wait 1s` and `resolve room 4B` records Ben, and leaves the office's mark for Ada alone.

**Submitting the whole roll again after a `resolve` puts back what the resolve left out.** Here it would mark Ada absent, over the office's mark. That's so even while the resolve is unanswered, since the whole roll has more marks than the resolve submitted, and so isn't a repeat.

### The ending

After the official record, `play` and `day` print these lists, and then the audit's verdict. An empty list is left out, and none of them breaks a rule or changes the exit code. The first two are sorted by device, roll and pupil.

- **Still to resolve** has the marks that `resolve` would submit if the device were showing the official roll.
- **Lost to somebody else's mark** has the last mark that a device saved for a pupil on a roll, if it was turned away, the official roll has the other mark, and it isn't still to resolve. So a mark that `resolve` left out stays listed, while one that was accepted and later corrected isn't. The office's correction is listed here if a slow morning roll reaches the record first.
- **Faults that never struck** has each `lose`, `delay`, `repeat`, and `crash` with `before-save` or `after-save`, that's still waiting when the run ends, in the script's order, as in `line 2: lose room`. A fault has to be planned before the message or the save that it's meant for.
