# rollcall

Classroom and office devices submit attendance to one record node, over a simulated network that loses, delays and repeats messages while nodes crash. Retries are safe, pressing Submit again doesn't enter a roll twice ([with two exceptions](#pressing-submit-again)), a late roll can't undo a correction, and one that's turned away can be resolved without typing it again. Every run is audited against the rules that must always hold, in [NOTES.md](NOTES.md) (apart from the one about planned faults, which is only tested), and the same seed always gives the same run.

## Running it

    stet build
    tmp/main play stories/late-morning-roll.txt    # play a script, and print what happens
    tmp/main day --seed 7                          # the same, for a made-up school day
    tmp/main sweep 1000 --loss 50                  # audit many days, and print totals

`--loss`, `--delay`, `--repeat` and `--crash` are percentages for random faults. They're 0 for `play`, and 20, 20, 20 and 5 for `day` and `sweep`. `play -` reads standard input. The exit code is 0 if every rule held, 1 if one broke, and 2 for bad input or lost output. If the reader of a trace stops early, as `head` does, it's the usual 141.

A script has a step on each line, which ends with LF, CR or CR LF, and a word that begins with `#` starts a comment. So a name can't begin with `#`: a `submit` or `inject` line is refused if that word ends in `=present` or `=absent`, as `#7=absent` does, while `# ben=absent` is a comment. Devices and rolls exist as soon as they're named. A NODE is `record`, or the DEVICE of some `submit`, `look` or `inject` step, earlier or later. A script that names any other node, or any other device in a `resolve`, is refused. A MARK is `present` or `absent`, and a TIME is like `250ms` or `1m30s`, up to `24h`. [stories/](stories) has example scripts, and [test/traces/](test/traces) has what they print.

The name of a pupil, roll or node is refused if it has `=`, a control character or anything that Unicode counts as white space, such as a pasted no-break space. Other names are compared byte for byte, so two that look alike can still be two pupils: `Zoë` and `zoë`, the two ways to encode `ë`, or a name with and without a zero-width space (U+200B), which isn't white space to Unicode.

| Step | What happens |
|-|-|
| `submit DEVICE ROLL PUPIL=MARK...` | The device submits these marks, with a new key and the revision that it last saw. They're held while it has an unanswered submission for that roll, and aren't entered again if they're a [repeat](#pressing-submit-again) |
| `resolve DEVICE ROLL` | It closes its submissions for that roll that were turned away, and submits the marks of theirs that still stand |
| `look DEVICE ROLL` | It asks for the current roll |
| `inject DEVICE NUMBER ROLL REVISION PUPIL=MARK...` | It ignores its rules, and sends this once under the key DEVICE#NUMBER |
| `wait TIME` | Time passes. No other step takes any |
| `lose NODE` | The next message that the node sends is lost |
| `delay NODE TIME` | That message is held up |
| `repeat NODE TIME` | That message arrives again, this much later |
| `offline NODE TIME` | The node can't send or receive |
| `crash NODE TIME` | It crashes, and restarts after this time |
| `crash NODE TIME before-save` or `after-save` | It crashes at its next save, before it sends anything |

It's meant for small runs, since it keeps the whole history in memory and replays a journal at each crash. On a rough network, 20,000 submissions of 30 marks for 50 rolls take about 30 seconds and 2 GB, and more if fewer of them are held. Every retry is kept too, so 200 that are retried through a 24-hour outage take 3 GB.

## Pressing Submit again

No answer comes, so the teacher submits the same marks again:

    lose room
    submit room 4B ada=absent ben=present
    wait 500ms
    submit room 4B ben=present ada=absent

That's a *repeat*, and the trace has one line for it:

      0:00.500  room    has already saved that as room#1

A `submit` is a repeat if its marks are just those of one of that device's unanswered submissions for that roll, in any order. That submission may be held, may have come from `resolve`, and may date from before a crash. No key is taken, nothing is sent, and retries keep their times. Nothing is saved, so a planned crash goes on waiting. (The `repeat` step and `--repeat` are something else: there the network delivers a message twice.)

Once a submission has been answered, the same marks are a new one, which is how a mark is confirmed. So are more marks, fewer or different ones, and the same marks for another roll or from another device. An injected message is never a repeat, and never makes a `submit` one.

The same marks are also a new submission if one of them has been *contradicted*, since it would otherwise be lost unnoticed:
- The last unanswered submission to name that pupil has the other mark. So `ada=absent`, `ada=present`, `ada=absent` is three submissions, and leaves Ada absent.
- The device is showing the other mark, from a revision after the one that that submission would carry if it were sent now. So once the office's correction has reached her device, pressing Submit again overwrites it. The device can't tell whose mark it's showing, so an earlier one of her own also makes the press a new submission.

## Resolving a conflict

The office marks Ada first, so the teacher's whole roll is turned away:

    submit office 4B ada=present
    wait 1s
    submit room 4B ada=absent ben=absent cy=present
    wait 1s

If the script stops there, the ending says what's missing. That breaks no rule.

    The official record:
      4B at revision 1: ada=present
    Still to resolve:
      room 4B: ben=absent cy=present
    Lost to somebody else's mark:
      room 4B: ada=absent
    Every rule held.

Add `resolve room 4B`, and her device submits the rest of her roll, and leaves the office's mark alone:

      0:01.040  room    learns room#1 in conflict with revision 1: ada=present
      0:02.000  room    resolves room#1, leaving out ada=absent
      0:02.000  room    saves room#2 (4B from revision 1: ben=absent cy=present)
      ...
      0:02.040  room    learns room#2 accepted as revision 2: ada=present ben=absent cy=present

    The official record:
      4B at revision 2: ada=present ben=absent cy=present
    Lost to somebody else's mark:
      room 4B: ada=absent
    Every rule held.

**Submitting the whole roll again after a `resolve` puts back what the resolve left out.** Here it would mark Ada absent, over the office's mark. That's so even while the resolve is unanswered, since the whole roll has more marks than the resolve submitted, and so isn't a repeat.

## The ending

After the official record, `play` and `day` print these lists, and then the verdict. An empty list is left out. None of them breaks a rule or changes the exit code.
- **Still to resolve** has the marks that `resolve` would submit if the device were showing the official roll. They're sorted by device, roll and pupil.
- **Lost to somebody else's mark** is sorted in the same way, and goes by the last submission that a device saved that names a pupil on a roll. Its mark is listed if it was a conflict or failed for its key, the official roll has the other mark, and it isn't still to resolve. So a mark that `resolve` left out stays listed, while one that was accepted and later corrected isn't, nor is an injected one. The office's correction is listed here if a slow morning roll reaches the record first.
- **Faults that never struck** has each `lose`, `delay`, `repeat`, and `crash` with `before-save` or `after-save`, that's still waiting when the run ends, as in `line 2: lose room`. They're in the script's order. A fault has to be planned before the message or the save that it's meant for. A made-up day plans none.

## How it works

- **The record node** ([src/record.stet](src/record.stet)) looks a submission's key up first. A known key gets its recorded response, or fails if the contents differ. A new key is accepted if it carries the roll's current revision, and is otherwise a conflict. Either response is saved before it's sent.
- **A device** ([src/device.stet](src/device.stet)) saves a submission, sends it, and retries it unchanged after 1, 2, 4, 8 and 16 seconds, and then every 30, until it's answered.
- **A held submission** is sent as soon as the device learns the answer to the one just ahead of it, whatever that is, and no reply settles it before then. It carries the revision that the device was showing when the marks were entered, or the latest as which one of the device's own submissions for that roll was accepted, if that's higher. What a `look` or a conflict brings in the meantime doesn't count.
- **A repeat** is looked up in the roll's unanswered submissions, which are indexed by their marks and their pupils ([src/backlog.stet](src/backlog.stet)), so a long queue doesn't slow a `submit`.
- **A conflict** comes back with the newer roll, and the device keeps both for its user. It never resubmits by itself.
- **A resolve** ([src/resolving.stet](src/resolving.stet)) takes each pupil's latest mark among the roll's *open* submissions, which are those that were a conflict or failed for their key, and haven't been resolved. It leaves the mark out if the pupil has been named by an accepted submission since the revision that the mark's own carried, or by a later submission of the device's. A roll says when each pupil was last named, so the device goes by the one that it's showing. One save closes them all, and enters what remains as an ordinary submission.
- **A crash** ([src/machines.stet](src/machines.stet)) loses a node's memory and timers. Its journal survives, and each entry is saved whole or not at all. Disks never fail.

## What's proved

For the record node, under that model of a crash, and for any requests and crashes in between ([src/guarantees.stet](src/guarantees.stet), [src/machines.stet](src/machines.stet)):
- A retry gets the response that was saved the first time and changes nothing, even if the node crashed before replying.
- Once a key is saved, different contents under it fail and change nothing.
- A new key is accepted just if it carries the current revision. That adds one to the revision, sets its marks, notes that revision beside each and leaves all others alone. Otherwise it's a conflict, and no roll changes.
- Once a correction is accepted, no submission from an earlier revision can change that roll.
- An accepted mark stays for as long as no other submission names that pupil on that roll.
- No acceptance or conflict is sent unless it's on the disk, and a crash loses nothing that was saved.
- Unless it crashes, the node answers each request. A `look` gets the current roll and changes nothing.

For a device, under the same model, and for any inputs and crashes ([src/device.stet](src/device.stet), [src/order.stet](src/order.stet), [src/machines.stet](src/machines.stet)):
- It saves all that it learns, and comes back from a crash with the same submissions, held, open or neither, and the same responses and rolls.
- A `submit` is taken for a repeat just when it is one, as described above. A repeat names the key of the last unanswered submission with those marks. It takes no key, saves and sends nothing, sets no timer and changes nothing.
- Unless a crash stops its save, a press of Submit leaves an unanswered submission with those marks, and further presses with the same marks and nothing in between are repeats ([src/pressing_again.stet](src/pressing_again.stet)).
- A `submit` that isn't a repeat is entered with the user's marks, a key that the device hasn't used and the revision that it's showing. It's held just if that roll has an unanswered submission.
- Only the first of a roll's unanswered submissions is ever sent, and only if that very one is on the disk. Its answer releases the next, which is sent at once unless the device crashes.
- When its timer fires, and when the device resumes after a crash, an unanswered submission that isn't held is sent unchanged, and a timer is set for at most 30 seconds.
- The first receipt for those very contents settles a submission that isn't held, and nothing else settles any. The roll that comes with it, or with the answer to a `look`, is shown if it's newer. A reply that a crash stops from being saved counts as lost.
- A submission is opened just when the device learns that it was turned away, and only a resolve of its roll closes it.
- A resolve is one save, which closes all that's open for the roll and enters just the marks that *stand*, which are those that it [doesn't leave out](#how-it-works). They're an ordinary submission. If none stand, it enters and sends nothing. If nothing is open, or a crash comes before the save, nothing changes.
- A roll is only ever replaced by one with a higher revision, and no submission or response is lost or altered, except that a held submission's revision may go up as it's released.

For a device and the record together, whatever other devices send and whichever replies are lost, delayed, repeated or misdirected ([src/school.stet](src/school.stet)):
- The response that a device shows is the one that the record holds for that submission, or a failure if the record holds other contents under its key.
- A device only shows rolls that the record has held.
- The later of two submissions for a roll is held until the earlier has been answered.
- A submission never overwrites anybody else's mark that its device hadn't shown. It can only be accepted if the roll is still as the device showed it at the `submit` or `resolve`, or, for a held one, if only that device has changed the roll since.
- The device never loses to itself. Its submission is only turned away as a conflict if the roll has moved on, and the latest change isn't the device's own.
- No two submissions that a device saves have one key.
- A saved submission is never stuck. Whatever has happened, one retry that meets no fault gets an answer for the first in its roll's queue, and moves the rest up.

Those cover what a resolve submits too.

For a teacher's latest mark for a pupil, however often it's turned away and resolved ([src/life_of_a_mark.stet](src/life_of_a_mark.stet)). Here *her revision* is the one that her device was showing when she last pressed Submit with that mark, even if the press was a repeat:
- Her device enters no other mark for that pupil until she does.
- However late the mark arrives, it can only be accepted if nobody else has marked the pupil since her revision, and her device has sent nothing later for that roll.
- Once all of her submissions for the roll are answered, the mark has been accepted, or somebody else has marked the pupil since her revision, or it's listed as still to resolve. A repeat's mark may instead have been official at her revision, and still be.
- That list has just the marks that a resolve would submit if the device were showing the official roll, and no empty line ([src/ending.stet](src/ending.stet)).
- Once all of her submissions that name the pupil are answered, the last of them has her mark. It was accepted, or that's the official mark, or it's in just one of the two lists: still to resolve, or lost to somebody else's mark.
- The list of lost marks has just those that are [described above](#the-ending), and no empty line ([src/ending.stet](src/ending.stet)).

For the command ([src/main.stet](src/main.stet)): it only exits with 0 if the audit was given every run, and found nothing.

## Where the proofs stop

- They're about the machines, and not the simulator that drives them. That it sends their messages, fires their timers and resumes a device after a crash is only tested.
- A roll counts as *shown* as soon as the device saves it, whether or not anybody has read it. So marks that are submitted just after a correction arrives overwrite it, with no conflict.
- They assume that the network never forges or alters a reply, and that a disk never fails or tears an entry.
- A device that ignores its rules, as with `inject`, can undo a correction by claiming a revision that it hasn't seen. It can also use up a key before its owner does. The record trusts each submission's revision and key.
- They're about calls that return. That a revision or a key's number doesn't overflow is checked at run time.

## What's only tested

- That every submission is answered once the faults stop, and so that a device with a roll and its keys to itself has all of them accepted.
- The exact revision that a held submission carries, and the order in which a restart sends submissions for different rolls.
- That a device's `look` sends its request.
- That each of the ending's two lists of marks is made from all of the devices, has one line for each device and roll, and is sorted and printed.
- That each fault that a script plans for a message or a save either strikes or is listed, with its line.
- That the command plays the script or the days that it was asked to, with the faults that were asked for.
- That a broken rule is printed, that it gives exit code 1, and that a sweep stops there with the right seed.
- That lost output, including the help, gives exit code 2.
- The exact retry timing, the simulated network, the script reader, the printed output and the audit itself.

The audit ([src/audit.stet](src/audit.stet)) follows each run with a separate model, and the tests put thousands of made-up days and generated scripts through it. It sees all that's saved and sent, what's taken for a repeat, what's listed as still to resolve or as lost, and the revision that a device shows after each reply and each crash. It compares the marks that a device shows only at the end of the run.
