# Notes

## Rules that must always hold
1. The system that I have is untouched until I confirm the update.
2. Once merging begins, every read gives the new image's bytes, whatever power cuts occur and whichever programs are stopped.
3. An update whose overlay won't fit is refused before anything is written.
4. An update that keeps failing its trial is discarded, and my old system boots again.
5. An update that's incomplete, damaged or made for another image is never booted or confirmed.
6. The image never changes under a running system. Only a boot switches between old and new. There are two exceptions, which both take a state block that couldn't be written:
   - If it's the second block, and `open` then fails to read the first, an update that a boot has dropped can come back.
   - If the block works again before the next boot, it may have a later state, from a save that was cut short. `open` then shows an update as on trial, though the boot left it staged.
7. "Installed" means that the merge left exactly the promised image.
8. One copy of the state that's worn before a call begins never loses the state, wherever the power is cut.
9. An `Updater` that's out of date never changes my disk, and never gives me wrong bytes within one boot.
10. The bytes that `resume` tells me to skip are on the disk, and are exactly those that I sent for that same update.
11. However often the power is cut in a download, each cut costs me at most 1 MiB of what was accepted. The exceptions cost me all of it:
    - An older boot loader mends a copy of the state, and `open` then fails to read the other copy.
    - A kept block wears, or another `Updater`'s download overwrites it.
12. Once `discard` has succeeded, nothing merges that update, unless I send it and confirm it again. The exception is an `Updater` that's receiving and knows of no kept download. Its `discard` only drops its own download, and not an update that another has staged or confirmed since.
13. I'm never taken back from a confirmed update to an old system that isn't whole.

## Other rules
- The image is read-only, and people's files belong on another partition.
- An image's size is fixed when the disk is formatted, so a shorter one has to be padded with zeros.
- The caller says whether an update is genuine. The package checks digests, and not signatures.
- The planner saves as few blocks as it can, and ignores what that costs in the index. So a small move across a large image can be refused though it could fit.
- A power cut during a trial counts as a failed boot, since a try is spent before the boot starts.
- An update is damaged if a base block that it reads is. So until it's confirmed, each `boot`, `open` and `confirm` that would run it checks the whole new image.
- Whole blocks from the start of the payload are kept, for one download at a time. A power cut or a disk error, even in `finish`, loses nothing that was already kept. `receive` saves at most twice for each MiB, besides once at the start.
- Once a download has been paused, cut short or discarded, the status gives the outcome of the update before.
- Only the same update is resumed, with the same two digests and the same changes in the same order. If any kept byte has worn or been overwritten, `resume` starts afresh.
- `resume` fails with a `DiskError` if a kept block can't be read, and changes nothing, since the fault may pass. If it doesn't, the caller has to use `begin` or `discard`.
- `resume` gives `begin`'s refusals first, and only then looks at whether its `Updater` is out of date. `pause` looks even if it has nothing new to keep.
- A kept download is forgotten before one that started afresh first writes, when an update is staged or `finish` fails with `wrong_digest`, and by `format` and `discard`. So pausing a fresh download that has no whole block leaves the earlier one kept, and discarding it doesn't.
- The version from before downloads were kept boots a disk that has one, and the download survives that boot, even if it mends a copy of the state.
- There's one update at a time. Another is refused until the first has been merged or discarded.
- An update that's discarded while it's running is read until the next boot, and can't be confirmed.
- A confirmed update can be discarded until its first batch has been merged, after any number of boots. It's then rejected, just like one on trial, so `open` fails with `damaged` if it has worn.
- A confirmation is only taken back if the whole old image still has its digest, whichever version confirmed it or began the merge. So wear, or a first batch that failed after it had overwritten some of that image, makes `discard` fail with `wrong_phase`, and the merge has to be finished. The boot after a `discard` doesn't check the old image again.
- Two `Updater`s can each begin or resume a download. The first to keep, forget or finish one makes the other out of date. If their blocks have overwritten each other, `finish` fails with `wrong_digest`, and `resume` starts afresh. Since `receive` doesn't flush for each piece, a power cut can also bring back the other's failed `finish` with a torn overlay, which the boot drops as `damaged`.
- A state block that accepts writes but never reads back doesn't stop updates. That disk breaks the promises in device.stet, so rule 8 doesn't cover it, and a torn save can lose its one real copy.
- A boot that can't write both state blocks leaves a staged update staged, even if the fault would have passed at once. A block that dies later in that boot, once the first copy says that the update is on trial, stops boots as it does in any trial. So does a second block on which an earlier version's boot has already failed, since that left the first copy saying so.
- `open` goes on from one copy of the state when it can't read the other, and writes that over the unread one, since a laptop with a dead block still has to run.
- An `Updater` whose status is `merging` reads on until the next update is booted, unless its own is discarded. One that's still on trial has to be reopened once another has confirmed the update.
- If both copies of the state wear out, an `Updater` can't tell whether it's out of date, so it acts as if it were.
- A copy always gets the old image's bytes, even if the update changes its source too.
- `open` fails with `damaged` if an unconfirmed update that the last boot chose has been damaged. The next boot discards it.
- The index has one copy. If it's damaged after `confirm`, `open` fails with `damaged`. So does `boot`, and the disk has to be imaged again, unless no batch has been merged and the whole old image still has its digest. The boot then drops the update, as `idle(damaged)`, which needs both state blocks to be writable. An index that merely can't be read is a `DiskError`, and the update is kept.
- An update that wears out after it's confirmed is still booted and merged, unless it's discarded in time. The status says `corrupt` until the next update is staged. A version of this package from before that outcome can't read it, but can read any other state that this one saves.
- A base that can't be read when the merge ends isn't corrupt, since the fault may pass. The last batch fails with a `DiskError`, and the merge doesn't end until it can be read.
- A batch that a power cut left in the journal is finished whole by the next `merge_batch`, even if `max_blocks` is now smaller.
