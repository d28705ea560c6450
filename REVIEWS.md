# Reviews

## 2027-01-07, at c821faa
Two bugs. Each takes several faults together, and the disk keeps the promises in device.stet throughout.

The cases use the disk of tests/laptop.tests. It has 16 blocks, and is updated from `abcdefgh` to `Xabcd.hg`. Block 8 holds X, block 10 the index, and blocks 14 and 15 the state.

### Bug 1: both copies of the state can be lost, and the laptop never boots again
1. Through an `Updater` A, confirm the update and call `merge_batch(3)`, leaving `merging(5)`.
2. Wear one copy, with `damage(14 * 4096)`.
3. Another program is stopped while it opens the disk: `fail_after(2)`, then `Updater.open()`, which fails with a `DiskError`, and then `recover()`.
4. Call `fail_after(1)`, and then A's `merge_batch(3)`, through a provider that fails one read of block 15 and passes on every other call. It fails with a `DiskError`.
5. Call `cut_power(:mixed(8))`, and boot.

**Right answer:** `merging(5)`, showing `Xabcd.hg`. Only one copy wore, which by rule 8 never loses the state, and SPEC.md promises the new image whatever power cuts occur.

**What it did:** `boot` and `open` fail with `not_formatted`. The base is half merged, so neither system is left. That happened for 15 of the seeds 0 to 99, whichever copy was the worn one. It happened for none without the failed read, or if A was reopened after step 3. Random runs also lost the state when it was idle, staged or on trial.

### Bug 2: a discarded update comes back under the running old system
1. Stage the update, boot and `discard`, leaving `rejected`.
2. From now on, block 15 can be read but not written: `DeadBlock { at: 15, is_readable: true }`, from tests/dead_block.tests.
3. Boot, which fails with a `DiskError`, as README.md says. Boot again, which shows `abcdefgh` as `idle(discarded)`. So does `open`.
4. Call `open` again, and fail one read of block 14.

**Right answer:** `abcdefgh` as `idle(discarded)`, or a `DiskError`. `open` gives the image that the last boot chose, and by rule 6 only a boot switches images. No dead block has come back, so that exception in NOTES.md doesn't apply.

**What it did:** `open` succeeds, and shows `Xabcd.hg` as `rejected`. The boot's `Updater` then fails its reads with `must_reopen`, and reopening gives `Xabcd.hg` too, though the read fault has passed. So the old system is handed the new one's bytes. The same happens to an update that ran out of tries, which goes from `idle(out_of_tries)` back to `trial(0)`.

### For the owner to decide
README.md or NOTES.md names each of these gaps. I reproduced each, and they could hurt a family.

**The laptop doesn't boot**
- One flipped bit in the index after `confirm` makes `boot` fail with `damaged`, even before the first batch, while the old image is whole. Putting off the merge, as README.md now suggests, leaves days for that to happen.
- A dead state block during a trial makes every boot fail with a `DiskError`, though both images are whole.

**It runs a wrong image**
- Flip a bit in block 8 after `confirm`. The merge overwrites the good old image, and only then reports `idle(corrupt)`.
- Flip a bit in block 5, which only the old image uses, and take the confirmation back. A whole new image is given up for a damaged old one, which boots as `idle(discarded)` with no warning.
- Confirm with this version, and cut the power in the first `merge_batch(1)` of the previous one (932b8bd). This version's `discard` succeeds, and a half-written image boots as `idle(discarded)`.
- After `confirm`, let block 14 accept writes but keep its old bytes. After `merge_batch(3)`, a boot says `merging(8)`, and reads give neither image, with no error. That disk breaks the promises in device.stet, but README.md only warns that a power cut could lose the state, and this needs no cut.
- If a dead state block comes back with a later state, `open` shows the new image as `trial(2)`, though the boot ran the old one as `staged`.

**There's no way back, or no way on**
- A first batch that's cut after it has written to the base leaves `merging(8)`, and `discard` fails with `wrong_phase`.
- If block 5 or block 8 dies after `confirm`, the merge stops for good at `merging(3)`, and can't be discarded. With block 8, the old image was whole until the merge began.
- If a state block dies after `confirm`, `discard` fails with `must_reopen`, even straight after a boot.
- Take back a confirmation whose block 8 has worn, as in the ticket's case 7. A second `Updater` that serves reads gets `must_reopen`, and `open` then fails with `damaged`. So that program can read nothing until the next boot.
- One worn base block that the update reads makes `finish` fail with `wrong_digest` and forget the download, as if the payload were wrong.
- A begins the update, and B stages it. A's `discard` succeeds and its status is idle, but the next boot runs the update, which can be confirmed and merged without being sent again. Rule 12 doesn't mention this exception.
- On a 4 GiB image, swapping the halves and dropping one block is three changes with no payload and no cycle, and needs 2,049 spare blocks. README.md only warns of that cost for a cycle.

### What else was tried, and was right
- About 190,000 random runs of 300 steps, with up to three `Updater`s, passing faults in reads, writes and flushes, cuts, and worn copies of the state. The images had up to 2,000 blocks, often with many alike, and the updates came from `diff` or from shuffled lists of changes. Besides the cases above, one run with many faults dropped an update as `damaged`, and booted the old system.
- Seven shapes of update to a 4 GiB image on a 4 TiB disk, with up to a million changes, sent through `bytes.encode`. Each was installed, and merged in under 4 s, in batches of 1 or 256 with a read after each.
- The smallest and largest Int as a change's fields, an offset and an image's size, and the largest as a batch's size. Also 255 tries, empty reads, and a payload sent a byte at a time.
- README.md's first example in a new project, and the demo.

### What the claims permit
Each of these slips passed `stet prove` in a scratch copy. The code has none of them, and I didn't run the tests on them.
- `discard` refuses a confirmed update with `damaged`, before it looks at the disk. The same goes for `merge_batch`.
- `boot` fails during every merge, and after every rejection.
- `confirm` succeeds without saving anything.
- An update's fingerprint leaves out its changes, so that `resume` takes another update for the same one.
- The state's block always says that the base is untouched, or a mend writes a different state.
- `status` reports a corrupt image as `installed`.

## 2027-01-07, a second review, at 34acffc
Three more bugs. The code hasn't changed since the review above, so its two still stand. The cases use the same disk, unless they say otherwise.

### Bug 3: after a failed save, a cut in a merge leaves a wrong image, with no error
Like bug 1, it has an `open` that's stopped. But nothing wears, and the state isn't lost.

1. Through an `Updater` A, confirm the update and call `merge_batch(3)`, leaving `merging(5)`. Open B.
2. Call `fail_after(3)`, and then B's `merge_batch(1)`, which fails with a `DiskError`. Call `recover()`.
3. Call `fail_after(2)`, and reopen B through a provider that fails one read of block 14 and passes on every other call. That fails with a `DiskError` too. Call `recover()`.
4. Call `fail_after(0)`, and then A's `merge_batch(1)`, which fails with a `DiskError`.
5. Call `cut_power(:mixed(8))`, and boot.

**Right answer:** `Xabcd.hg`, as `merging(5)` or `merging(4)`. SPEC.md promises the new image whatever power cuts occur, and the disk kept the promises in device.stet.

**What it did:** the boot says `merging(4)`, and reading block 1 succeeds with bytes from neither image. The merge ends as `idle(corrupt)`. That happened for 9 of the seeds 0 to 99. It happened for none without the failed read, or if A was reopened after step 3.

Steps 3 and 5 do harm after other failed saves too:
- **A half-written old image boots.** In place of step 1, confirm, stop `merge_batch(1)` with `fail_after(5)`, call `cut_power(:lose_all)`, boot as A and open B. In step 2, stop B's `discard` with `fail_after(2)`. For 30 of the 100 seeds, including 8, the boot says `idle(discarded)` and shows neither image. Nothing reports that.
- **A sound update is dropped as `damaged`.** Open A and B on a fresh disk. In step 2, send the update through B, and stop its `finish` with `fail_after(4)`. In step 4, with no fault, A begins the same update and receives its payload. For 9 of the 100 seeds, the boot says `idle(damaged)`. This may be the run that the review above didn't reduce.

### Bug 4: reads don't continue while another program merges
It takes no fault. README.md describes this use: one program serves reads and another merges, each holds a lock for each call, and the reader answers `must_reopen` by calling `open` and trying again.

Confirm an update that replaces block 0 and shifts the rest up by one, which is the benchmark's second. The disk has 512 spare blocks, unless the table says otherwise. One `Updater` calls `merge_batch()` until it's done, and another reads a block at a time.

**Right answer:** the reads succeed, and the merge takes seconds. SPEC.md says that it merges "while reads continue, with a compact lookup table keeping those reads quick".

**What it did:**
- **If they take turns a call at a time, no read succeeds until the merge ends.** On a 4 GiB image, all 2,048 reads failed with `must_reopen`, though each failure was followed by an `open` that succeeded. A fair lock gives such turns. Two tasks that shared a `Semaphore` of one permit, and held it for 1 ms a call, had 50 of 51 reads refused on a 100-block image.
- **If the reader keeps the lock for both `open` and `read`, the bytes are right, but seconds become minutes.** The extra time grows with the square of the image's size. These are whole merges on a disk in memory, with one read after each batch:

| Image | Read through the merging `Updater` | Read through a second one |
|-|-|-|
| 1 GiB | 0.8 s | 1.9 s |
| 4 GiB | 3.3 s | 22 s |
| 16 GiB | 10 s | 309 s |
| 1 GiB, with 2 spare blocks and so no journal | 0.9 s | 306 s |

### Bug 5: after an older boot loader's mend, one failed read loses a whole download
1. Begin the update to `WXYZefgh`, receive its four blocks and `pause`.
2. Wear one copy, with `damage(15 * 4096)`.
3. Boot with the version from before downloads were kept (5f00695), which mends that copy.
4. Call this version's `open`, and fail one read of block 14. It succeeds.
5. Open again with no fault, and `resume` the same update.

**Right answer:** 16,384, even if step 4 has to fail with a `DiskError`. NOTES.md says that the download survives that boot, and that a disk error "loses nothing that was already kept".

**What it did:** `kept` gives none, and `resume` returns 0. The same happens with the two blocks swapped. Nothing is lost without the failed read, or if this version does step 3. A power cut in `pause` can take the place of the wear, and that lost all of a 3 MiB download, where rule 11 allows 1 MiB.

### For the owner to decide
README.md or NOTES.md names each of these gaps, and the review above doesn't list it. I reproduced each.

**The laptop doesn't boot**
- With an update staged, let either state block be readable but not writable, with its bytes intact. Every boot fails with a `DiskError`, though the old image is whole and the update has never run. One fault is enough, and a block that can't be read either does boot. If it's block 15, `open` then shows the new image as `trial(2)`.
- After a merge ends as `idle(corrupt)`, a boot loader from before that outcome (9624782) fails with `not_formatted`. So one flipped bit in the overlay stops a laptop that this version would boot.
- If both copies of the state wear in a trial, the running system's reads fail, and so does the next boot.

**It runs a wrong image**
- After `idle(corrupt)`, stage a mending update and let it run out of tries. The corrupt image boots as `idle(out_of_tries)`, and `digest` gives the good one's. Nothing says any longer that it's corrupt.
- Flip a bit in block 0 during a trial. Reads give the wrong bytes with no error.

**There's no way on**
- Confirm `Xbcdefgh`, and let block 5 die, which the update doesn't change. The only batch fails with a `DiskError`, and so does `discard`. The status stays `merging(1)`, which keeps out any other update.
- Confirm `Xabcdefg`, and make the journal's first block, 10, unwritable. `merge_batch()` fails after every boot, though the update needs no journal. Batches of 2 do install it.
- If a kept block can't be read, `resume` fails after every boot. README.md's `download` only ever tries again, so that laptop never gets the update. The ticket settled what `resume` does, but not the example.

**It downloads everything again**
- Three power cuts during a trial discard a good update. `resume` then returns 0, though the payload is still on the disk.
- One flipped bit in the last kept block makes `resume` return 0.

### What else was tried, and was right
- Every update to an image of up to six blocks, where each new block is any old one, zeros or new. Each was merged on a disk that it fits exactly, and with two sizes of journal, in random batches with power cuts. That's about 840,000 merges.
- 30,000 random runs of 200 steps with one `Updater`, which installed about 345,000 updates, resumed 113,000 downloads and took back 92,000 confirmations. The boot loader was this version or the real code of 932b8bd or 5f00695. They checked the image and the status after each step, but not how much of a download was kept.
- Both used a rougher disk than `SimDisk`. A failed write was partly done, a failed read left noise in its buffer, and a torn block could be unreadable until it was written again.
