# Notes

## Open questions about the spec
- **Should a conflict turn away the whole roll, even if it's about other children?** I took the spec at its word, so it does. If the office marks one child before the morning roll arrives, none of that roll is recorded, and the teacher has to submit it again.
- **Should a device's second submission wait for its first?** It doesn't. Two that are made before either is answered carry the same revision, so at most one is accepted, and the other comes back as a conflict.
- **May a key ever be forgotten?** No. The spec puts no age on a retry, so the record keeps every response for good.

## What must always hold
1. If I send a submission again, I get the very response that was recorded the first time, and nothing changes, even if the record node crashed before it replied.
2. A key that was used for one submission always fails for a different one, and changes nothing.
3. A submission that isn't based on the roll's current revision is turned away as a conflict. So a late morning roll never undoes the office's correction.
4. If I'm told that my submission was accepted, my marks went into the official record, nobody else's marks were touched, and no crash takes that back.
5. Once my device has saved a submission, it keeps sending that same one until it's answered, and shows me the true answer. It never gives two submissions one key.
6. My device never goes back to an older roll than one that it has shown me.
