# rollcall

Classroom and office devices submit attendance to one record node, over a simulated network that loses, delays and repeats messages while nodes crash. Retries are safe, and a late roll can't undo a correction. Every run is audited against the rules in [NOTES.md](NOTES.md), and the same seed always gives the same run.

## Running it

    stet build
    tmp/main play stories/late-morning-roll.txt    # play a script, and print what happens
    tmp/main day --seed 7                          # the same, for a made-up school day
    tmp/main sweep 1000 --loss 50                  # audit many days, and print totals

`--loss`, `--delay`, `--repeat` and `--crash` are percentages for random faults. They're 0 for `play`, and 20, 20, 20 and 5 for `day` and `sweep`. `play -` reads standard input. The exit code is 0 if every rule held, 1 if one broke, and 2 for bad input or lost output.

A script has a step on each line, and a word that begins with `#` starts a comment. A NODE is `record` or a device, and devices and rolls exist as soon as they're named. A MARK is `present` or `absent`, and a TIME is like `250ms` or `1m30s`, up to `24h`. [stories/](stories) has three scripts, and [test/traces/](test/traces) has what they print.

| Step | What happens |
|-|-|
| `submit DEVICE ROLL PUPIL=MARK...` | The device submits these marks, with a new key and the revision that it last saw |
| `look DEVICE ROLL` | It asks for the current roll |
| `inject DEVICE NUMBER ROLL REVISION PUPIL=MARK...` | It ignores its rules, and sends this once under the key DEVICE#NUMBER |
| `wait TIME` | Time passes. No other step takes any |
| `lose NODE` | The next message that the node sends is lost |
| `delay NODE TIME` | That message is held up |
| `repeat NODE TIME` | That message arrives again, this much later |
| `offline NODE TIME` | The node can't send or receive |
| `crash NODE TIME` | It crashes, and restarts after this time |
| `crash NODE TIME before-save` or `after-save` | It crashes at its next save, before it sends anything |

It's meant for small runs, since it keeps the whole history in memory and replays a journal at each crash. On a rough network, 20,000 submissions of 30 marks take about 40 seconds and 5 GB.

## How it works

- **The record node** ([src/record.stet](src/record.stet)) looks a submission's key up first. A known key gets its recorded response, or fails if the contents differ. A new key is accepted if it carries the roll's current revision, and is otherwise a conflict. Either response is saved before it's sent.
- **A device** ([src/device.stet](src/device.stet)) saves a submission, sends it, and retries it unchanged after 1, 2, 4, 8 and 16 seconds, and then every 30, until it's answered.
- **A conflict** comes back with the newer roll, and the device keeps both for its user. It never resubmits by itself.
- **A crash** ([src/machines.stet](src/machines.stet)) loses a node's memory and timers. Its journal survives, and each entry is saved whole or not at all. Disks never fail.

## What's proved

For the record node, under that model of a crash, and for any requests and crashes in between ([src/guarantees.stet](src/guarantees.stet)):
- A retry gets the response that was saved the first time and changes nothing, even if the node crashed before replying.
- Once a key is saved, different contents under it fail and change nothing.
- A new key is accepted just if it carries the current revision. That sets its marks, leaves all others alone and adds one to the revision. Otherwise it's a conflict, and no roll changes.
- Once a correction is accepted, no submission from an earlier revision can change that roll.
- No acceptance or conflict is sent unless it's on the disk, and a crash loses nothing that was saved.

For a device, between one crash and the next:
- A submission has a key that the device hasn't used and the revision that it last saw, and is saved before it's sent.
- When its timer fires, an unanswered submission is sent unchanged, and the timer is set again.
- Only the first receipt for those very contents settles a submission.
- A roll is only ever replaced by one with a higher revision.

## What's only tested

- That a device comes back from a crash knowing all that it had saved, and resumes its retries.
- That `look` returns the current roll, and that a device only holds rolls that the record really had.
- That every submission is answered once the faults stop.
- The retry timing, the simulated network, the script reader, the printed output and the audit itself.

The audit ([src/audit.stet](src/audit.stet)) follows each run with a separate model, and the tests put thousands of made-up days and generated scripts through it.
