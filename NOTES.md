# Notes

## Open questions
SPEC.md leaves these open. Each has the answer that the package uses today.
- **Is a power cut during a trial a failed boot?** Yes. A boot that hangs can't report anything, so a try is spent before the boot starts, and a flat battery looks the same as a crash. A home with poor power could lose a good update, so the caller chooses the number of tries.
- **Is an update damaged if the base that it reads is?** Yes, since its copied and unchanged blocks come from there. So until it's confirmed, each `boot`, `open` and `confirm` that would run it reads the whole new image, which takes as long as `finish` does. Checking only in `confirm` would make trial boots quick, but would boot a damaged image.
- **Should the index have a second copy?** It has one, so a flipped bit in it during a merge stops every boot until the disk is imaged again. A second copy would double the index's space.
- **Should the planner look for the smallest overlay?** It saves as few blocks as it can, and ignores what that costs in the index. So a small move across a large image can be refused though it could fit: README.md's example takes 2,050 blocks, where saving the three that moved would take 4.
- **Can the running system write to its image?** No. The image is read-only, and people's files belong on another partition.
- **Can an update change the image's size?** No. The size is fixed when the disk is formatted, so pad a shorter image with zeros.
- **Who says that an update is genuine?** The caller. The package checks digests, and not signatures.

## Rules that must always hold
1. The system that I have is untouched until I confirm the update.
2. Once merging begins, every read gives the new image's bytes, whatever power cuts occur.
3. An update whose overlay won't fit is refused before anything is written.
4. An update that keeps failing its trial is discarded, and my old system boots again.
5. An update that's incomplete, damaged or made for another image is never booted or confirmed.
6. The image never changes under a running system. Only a boot switches between old and new.
7. "Installed" means that the merge left exactly the promised image.
8. One copy of the state that's worn before a call begins never loses the state, wherever the power is cut.
9. An `Updater` that's out of date never changes my disk, and never gives me wrong bytes within one boot.

## Other rules
- A download isn't resumed. A power cut or a disk error before `finish` returns may drop the update, and the status then gives the outcome of the one before. So does discarding it while it's being received.
- There's one update at a time. Another is refused until the first has been merged or discarded.
- An update that's discarded while it's running is read until the next boot, and can't be confirmed.
- A download isn't part of the saved state, so two `Updater`s can each begin one. The first to finish makes the other out of date. If their blocks have overwritten each other, `finish` fails with `wrong_digest`.
- If both copies of the state wear out, an `Updater` can't tell whether it's out of date, so it acts as if it were.
- A copy always gets the old image's bytes, even if the update changes its source too.
- `open` fails with `damaged` if an unconfirmed update that the last boot chose has been damaged. The next boot discards it.
- If the index is damaged during a merge, `boot` and `open` fail, since neither image can be read. The disk then has to be imaged again.
- An update that wears out after it's confirmed is still booted and merged, since there's no way back. The status says `corrupt` until the next update is staged.
- If the base can't be read for the last batch's check, that batch fails with a `DiskError`, and the merge doesn't end until it can.
- A batch that a power cut left in the journal is finished whole, even if `max_blocks` is now smaller.
