# Notes

## Open questions
Each has the answer that the package uses today.
- **What if a state block accepts writes, but never reads back?** Updates go on, since that disk breaks the promises in device.stet. But there's then one real copy, so a torn save can lose it, despite rule 8. Reading each mended copy back would treat the block as dead, and a laptop that was on trial would then never boot.
- **Is a base that can't be read when the merge ends corrupt?** No, since the fault may pass. The last batch fails with a `DiskError`, and the merge doesn't end until it can be read. So a block that's dead for good also keeps out the next update.
- **What if a dead state block comes back before the next boot?** It may have a later state, from a save that was cut short. `open` goes by that state, so it can show an update as on trial though the boot left it staged. The boot's `Updater` is then out of date.

## Rules that must always hold
1. The system that I have is untouched until I confirm the update.
2. Once merging begins, every read gives the new image's bytes, whatever power cuts occur.
3. An update whose overlay won't fit is refused before anything is written.
4. An update that keeps failing its trial is discarded, and my old system boots again.
5. An update that's incomplete, damaged or made for another image is never booted or confirmed.
6. The image never changes under a running system. Only a boot switches between old and new.
7. "Installed" means that the merge left exactly the promised image.
8. One copy of the state that's worn before a call begins never loses the state, wherever the power is cut.
9. An `Updater` that's out of date never changes my disk, and never gives me wrong bytes within one boot.

## Other rules
- The image is read-only, and people's files belong on another partition.
- An image's size is fixed when the disk is formatted, so a shorter one has to be padded with zeros.
- The caller says whether an update is genuine. The package checks digests, and not signatures.
- The planner saves as few blocks as it can, and ignores what that costs in the index. So a small move across a large image can be refused though it could fit.
- A power cut during a trial counts as a failed boot, since a try is spent before the boot starts.
- An update is damaged if a base block that it reads is. So until it's confirmed, each `boot`, `open` and `confirm` that would run it checks the whole new image.
- A download isn't resumed. A power cut or a disk error before `finish` returns may drop the update, and the status then gives the outcome of the one before. So does discarding it while it's being received.
- There's one update at a time. Another is refused until the first has been merged or discarded.
- An update that's discarded while it's running is read until the next boot, and can't be confirmed.
- A download isn't part of the saved state, so two `Updater`s can each begin one. The first to finish makes the other out of date. If their blocks have overwritten each other, `finish` fails with `wrong_digest`.
- If both copies of the state wear out, an `Updater` can't tell whether it's out of date, so it acts as if it were.
- A copy always gets the old image's bytes, even if the update changes its source too.
- `open` fails with `damaged` if an unconfirmed update that the last boot chose has been damaged. The next boot discards it.
- The index has one copy. If it's damaged during a merge, `boot` and `open` fail, since neither image can be read. The disk then has to be imaged again.
- An update that wears out after it's confirmed is still booted and merged, since there's no way back. The status says `corrupt` until the next update is staged. A version of this package from before that outcome can't read it, but can read any other state that this one saves.
- A batch that a power cut left in the journal is finished whole, even if `max_blocks` is now smaller.
