# Notes

## Open questions about the spec
None.

## What must always hold
1. If I send a submission again, I get the very response that was recorded the first time, and nothing changes, even if the record node crashed before it replied.
2. A key that was used for one submission always fails for a different one, and changes nothing.
3. A submission that isn't based on the roll's current revision is turned away as a conflict. So a late morning roll never undoes the office's correction.
4. If I'm told that my submission was accepted, my marks went into the official record, nobody else's marks were touched, and no crash takes that back.
5. Once my device has saved a submission, no crash loses it. From the time that its turn comes, the device keeps sending that same one until it's answered, and shows me the true answer. It never gives two submissions one key.
6. My device never goes back to an older roll than one that it has shown me.
7. My device sends my submissions for one roll one at a time, in the order I entered them. If nobody else submits to that roll or uses my keys, all that it saved are accepted, whatever is lost, delayed, repeated or crashes.
8. My marks never overwrite anybody else's that my device hadn't shown when I first entered them, even if I resolve them. Nor does a mark that I resolve overwrite a later one of mine.
9. Nothing goes missing unnoticed. When a run ends, the latest mark that my device saved for each pupil has been accepted, or has lost to somebody else's that I hadn't seen, or is listed as still to resolve. Unless it was in a submission that was accepted, or matches the official mark, it's in just one of the ending's two lists of marks.
10. If I press Submit several times running, with the same marks and nothing happening in between, they're entered once. Any press that's a repeat takes no key, sends nothing, and changes nothing on my device.
11. Each fault that my script plans for a message or a save either strikes or is listed.

## Other rules that a user would notice
### The record
- There can be many rolls, each with its own revision. One that nobody has taken is empty, and at revision 0. There's no class list, so any pupil can be marked on any roll.
- An accepted submission adds one to the revision, and counts as naming its pupils, even if it changes no mark.
- A submission's contents are its roll, its revision and its marks, in any order.
- Keys are shared by all rolls, and are never forgotten. A key belongs to the first contents that the record saves under it, even if those were a conflict.
- A revision that the roll hasn't reached when the submission arrives is a conflict too.
- A retry's response shows the roll as it was at the first try, which may since have been corrected.

### Devices
- A submission that fails for its key counts as turned away, as a conflict does. Entering its marks again by hand doesn't resolve it, and no crash does.
- `resolve` goes by the roll that the device is showing, and sends no `look`. What it submits is an ordinary submission, except that it's never taken for a repeat.
- Resolving is one save, which a sweep counts among the `resolutions saved`, even if no marks remain and so no key is taken. With nothing to resolve, nothing is saved.
- The trace's `leaving out` lists only each pupil's latest mark, and not the earlier ones that it replaced.
- If several unanswered submissions have just the marks of a repeat, the trace names the last.
- A held submission takes its key at once, and the trace names the submission just ahead of it. Holding it is a save, which a crash can strike, but sending it later takes no save of its own. `look`, `inject` and other rolls never wait.
- After a restart, a device sends its unanswered submissions that aren't held, in the order of their keys.
- `look` isn't retried.
- An injected message isn't one of its device's submissions, unless the device makes that very submission too. So it's never resolved or listed, it's never a repeat and never makes a `submit` one, and its marks count as somebody else's, whatever its key. Its answer is ignored, roll and all, unless the device made that submission and isn't holding it.

### Scripts
- A line ends with LF, CR or CR LF.
- A `submit` or `inject` line is refused if its comment would begin with a word that ends in `=present` or `=absent`, as `#7=absent` does, while `# ben=absent` is a comment.
- A space in a name is anything that Unicode counts as white space, such as a no-break space, but not a zero-width space (U+200B). So that, or the two ways to encode `ë`, can make two pupils who look alike.
- A script that's refused plays nothing. The message gives its first line that can't be read, or if there's none, the first that names an unknown node, with that name.

### The simulation
- A submission is lost if its device crashes before saving it. If a device is down, its `submit`, `resolve`, `look` and `inject` steps are skipped, as is an immediate `crash` of any node that's down. The trace says so.
- Things that are due at the same instant happen in the order they were set off, and before the script's next step. So a node that crashes for `0s` is back for that step.
- A message takes 20 ms. Faults that are planned for one node's messages, or for its saves, strike one at a time, in the script's order. Each takes the place of chance for just the message or save that it strikes. What a node tries to send while it's offline doesn't use one up. A planned crash goes on waiting through an input that saves nothing, though a random one can follow that.
- A random delay, repeat or crash lasts up to two minutes. Random faults stop ten minutes after the script ends, and the run goes on until all is quiet. One that's still busy an hour after its faults could have ended, and after a round trip for each `submit` and `resolve`, is stopped, and counts as a broken rule.
- A sweep stops at the first day that breaks a rule, and prints the seed to give to `day`.
