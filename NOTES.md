# Notes

## Rules that must always hold
1. The system that I have is untouched until I confirm the update.
2. Once merging begins, every read gives the new image's bytes, whatever power cuts occur and whichever programs are stopped.
3. An update whose overlay won't fit is refused before anything is written.
4. An update that keeps failing its trial is discarded, and my old system boots again.
5. An update that's incomplete, damaged or made for another image is never booted or confirmed.
6. The image never changes under a running system. Only a boot switches between old and new. There are two exceptions, which both take a state block that couldn't be written:
   - If it's the second block, and `open` then fails to read the first, an update that a boot has dropped can come back.
   - If the block works again before the next boot, it may have a later state, from a save that was cut short. `open` then shows an update as on trial, though the boot left it staged.
7. "Installed" means that the merge left exactly the promised image.
8. One copy of the state that's worn before a call begins never loses the state, wherever the power is cut.
9. An `Updater` that's out of date never changes my disk, and never gives me wrong bytes within one boot.
10. The bytes that `resume` tells me to skip are on the disk, and are exactly those that I sent for that same update.
11. However often the power is cut in a download, each cut costs me at most 1 MiB of what was accepted. The exceptions cost me all of it:
    - An older boot loader mends a copy of the state, and `open` then fails to read the other copy.
    - A kept block wears, or another `Updater`'s download overwrites it.
12. Once `discard` has succeeded, nothing merges that update, unless I send it and confirm it again. The exception is an `Updater` that's receiving and knows of no kept download. Its `discard` only drops its own download, and not an update that another has staged or confirmed since.
13. I'm never taken back from a confirmed update to an old system that isn't whole.

## Other rules
### Downloads
- There's one update at a time. Another is refused until the first has been merged or discarded.
- A copy always gets the old image's bytes, even if the update changes its source too. The planner saves as few blocks in the overlay as it can, whatever that costs in the index.
- One download is kept at a time, as whole blocks from the start of its payload. A power cut or a disk error, even in `finish`, loses nothing that was already kept, apart from rule 11's exceptions. A boot loader from before downloads were kept leaves it there, even if it mends a copy of the state.
- `receive` flushes before its first write. After that, it flushes and saves at most once for each MiB, and once more if there's an earlier download to forget.
- Only the same update is resumed, with the same two digests and the same changes in the same order. Otherwise `resume` starts afresh.
- `resume` gives `begin`'s refusals first, and only then looks at whether its `Updater` is out of date. `pause` looks even if it has nothing new to keep.
- A kept download is forgotten before one that started afresh first writes, when an update is staged or `finish` fails with `wrong_digest`, and by `format` and `discard`. So pausing a fresh download that has no whole block leaves the earlier one kept, and discarding it doesn't.
- Once a download has been paused, cut short or discarded, the status gives the outcome of the update before.

### Trials and merges
- An update is damaged if its overlay is, or a base block that it reads. Until it's confirmed, `open` and `confirm` then fail with `damaged`, and the next boot drops it as `idle(damaged)`.
- An update that's discarded while it's running, whether or not it was confirmed, is `rejected`. It's read until the next boot, and can't be confirmed. That boot doesn't check the old image again.
- Wear, or a first batch that failed after it had written to the base, makes it too late to take back a confirmation, though the status shows every block waiting. That's so whichever version confirmed the update or began the merge.
- If a confirmed update's index is damaged, `open` fails with `damaged`. `boot` drops the update as `idle(damaged)` if the confirmation could be taken back and both state blocks can be written. An index that merely can't be read is a `DiskError`, and the update is kept.
- A boot outside a trial reads only the state and, during a merge, the index, unless that's damaged. A read takes one block of the state besides its own in a trial, in a merge or through a read-only `Updater`, and none otherwise.
- A batch that a power cut left in the journal is finished whole by the next `merge_batch`, even if `max_blocks` is now smaller.
- The status says `corrupt` until the next update is staged. Earlier versions can read any other state that this one saves.

### Several Updaters
- Any change to the saved state puts the others out of date, even keeping or forgetting a download. Their calls that would write then fail with `must_reopen`, as does `resume`. If both copies of the state wear out, an `Updater` acts as if it were out of date.
- `begin`, `status`, `kept` and `digest` don't use the disk, and go by what their `Updater` last knew.
- An `Updater` whose status is `merging` reads on until the next update is booted, unless its own is discarded. One that's still on trial has to be reopened once another has confirmed the update.
- Two can each begin or resume a download. If their blocks have overwritten each other, `finish` fails with `wrong_digest`. Since `receive` doesn't flush for each piece, a power cut can also bring back the other's failed `finish` with a torn overlay, which the boot drops as `damaged`.

### Faults in the state's blocks
- A copy of the state that's worn or can't be read is mended from the other, by `boot` and `open`, and before any write. `boot` and `open` go on from that one copy even if the mend fails, since a laptop with a dead block still has to run. A block that accepts writes but never reads back isn't treated as dead, so updates go on, and rule 8 doesn't cover it.
- Once a write to the state has failed, that `Updater` goes on reading, and refuses every change with `must_reopen`. So does one whose `confirm` or `discard` failed at its first flush.
- A boot writes both state blocks again before it starts a trial. If either fails, even for a moment, the update stays staged with no try spent.
- A boot fails with a `DiskError` if it can't save the state of an update that's on trial or rejected. An update counts as on trial once the first copy says so, even if that boot, or an earlier version's, then failed on the second.
