# Notes

## Open questions about the spec
None.

## What must always hold
1. If I send a submission again, I get the very response that was recorded the first time, and nothing changes, even if the record node crashed before it replied.
2. A key that was used for one submission always fails for a different one, and changes nothing.
3. A submission that isn't based on the roll's current revision is turned away as a conflict. So a late morning roll never undoes the office's correction.
4. If I'm told that my submission was accepted, my marks went into the official record, nobody else's marks were touched, and no crash takes that back.
5. Once my device has saved a submission, no crash loses it. From the time that its turn comes, the device keeps sending that same one until it's answered, and shows me the true answer. It never gives two submissions one key.
6. My device never goes back to an older roll than one that it has shown me.
7. My device sends my submissions for one roll one at a time, in the order I entered them. If nobody else submits to that roll or uses my keys, all that it saved are accepted, whatever is lost, delayed, repeated or crashes.
8. My marks never overwrite anybody else's that my device hadn't shown when I first entered them, even if I resolve them. Nor does a mark that I resolve overwrite a later one of mine.
9. Nothing goes missing unnoticed. When a run ends, the latest mark that my device saved for each pupil has been accepted, or has lost to somebody else's that I hadn't seen, or is listed as still to resolve. Unless it was in a submission that was accepted, or matches the official mark, it's in just one of the ending's two lists of marks.
10. If I press Submit several times running, with the same marks and nothing happening in between, they're entered once. Any press that's a repeat takes no key, sends nothing, and changes nothing on my device.
11. Each fault that my script plans for a message or a save either strikes or is listed.

## Other rules that a user would notice
- There can be many rolls, each with its own revision. One that nobody has taken is empty, and at revision 0. There's no class list, so any pupil can be marked on any roll.
- A submission changes only the pupils that it names. It raises the revision even if it changes no mark.
- A submission's contents are its roll, its revision and its marks, in any order.
- A `submit` is a repeat if one of the device's unanswered submissions for that roll has just those marks, and none of them has been contradicted. A mark is contradicted if the last unanswered submission to name the pupil has the other mark, or if the device is showing the other mark, from a revision after the one that that submission would carry if it were sent now. A contradicted mark makes an ordinary submission, whoever's mark the device is showing. If several have just those marks, the trace names the last.
- A repeat isn't a save, so a planned crash goes on waiting, though a random one can follow it. What a `resolve` submits is never a repeat.
- A conflict turns away the whole submission, even if it's about other children. If the office marks one child before the morning roll arrives, none of that roll is recorded until the teacher resolves it.
- A saved submission is open from when its device learns that it was a conflict or failed for its key, until it's resolved. Entering its marks again by hand doesn't close it, and no crash does. An injected message is never open, and its marks count as somebody else's, whatever its key, unless the device makes that very submission too.
- `resolve` closes all of a device's open submissions for a roll, and takes each pupil's latest mark among them. It leaves that mark out if anybody's accepted submission has named the pupil since the revision that the mark's submission carried, even to confirm a mark, or if a later submission that the device saved for that roll names the pupil, even an unanswered or held one. It goes by the roll that the device is showing, and sends no `look`.
- The marks that remain are one ordinary submission, which is open in its turn if it's turned away. If none remain, no key is taken and nothing is sent. Either way resolving is one save, and a sweep counts it among the `resolutions saved`. With nothing open, nothing is saved, so a planned crash goes on waiting.
- The trace's `leaving out` lists only each pupil's latest open mark, and not the earlier ones that it replaced.
- Keys are never forgotten, so a retry of any age gets its response.
- The record trusts each submission's revision and key. One that claims a revision that the roll only reaches while it's on its way is accepted, and can undo a correction. One that's sent under a key that a device hasn't used yet makes that device's own submission fail. Only `inject` can do either.
- Keys are shared by all rolls. A key belongs to the first contents that the record saves under it, even if those were a conflict.
- A revision that the roll hasn't reached yet is a conflict too.
- A retry's response shows the roll as it was at the first try, which may since have been corrected.
- A roll counts as seen as soon as it reaches the device, whether by `look`, an acceptance or a conflict, unless the device crashes before saving it. Nobody has to have read it, so marks that are entered just after a correction arrives overwrite it with no conflict. The answer to an injected message is ignored, roll and all, unless the device made that very submission too, and isn't holding it.
- A held submission takes its key at once. Holding it is a save, which a crash can strike, but releasing it takes no save of its own. The trace names the submission just ahead of it. `look`, `inject` and other rolls never wait.
- After a restart, a device sends its unanswered submissions that aren't held, in the order of their keys.
- `look` isn't retried.
- A script that's refused plays nothing. The message gives its first line that can't be read, or if there's none, the first that names an unknown node, with that name. A `resolve` doesn't make its device known. Made-up days are never refused.
- A submission is lost if its device crashes before saving it. If a device is down, its `submit`, `resolve`, `look` and `inject` steps are skipped, as is an immediate `crash` of any node that's down. The trace says so.
- Things that are due at the same instant happen in the order they were set off, and before the script's next step. So a node that crashes for `0s` is back for that step.
- A message takes 20 ms. Faults that are planned for one node's messages, or for its saves, strike one at a time, in the script's order. Each takes the place of chance for just the message or save that it strikes. What a node tries to send while it's offline doesn't use one up.
- A random delay, repeat or crash lasts up to two minutes. Random faults stop ten minutes after the script ends, and the run goes on until all is quiet. One that's still busy an hour after its faults could have ended, and after a round trip for each `submit` and `resolve`, is stopped, and counts as a broken rule.
- A sweep stops at the first day that breaks a rule, and prints the seed to give to `day`.
