# Reviews

## 2027-01-07, at c821faa
Two bugs. Each takes several faults together, and the disk keeps the promises in device.stet throughout.

The cases use the disk of tests/laptop.tests. It has 16 blocks, and is updated from `abcdefgh` to `Xabcd.hg`. Block 8 holds X, block 10 the index, and blocks 14 and 15 the state.

### Bug 1: both copies of the state can be lost, and the laptop never boots again
1. Through an `Updater` A, confirm the update and call `merge_batch(3)`, leaving `merging(5)`.
2. Wear one copy, with `damage(14 * 4096)`.
3. Another program is stopped while it opens the disk: `fail_after(2)`, then `Updater.open()`, which fails with a `DiskError`, and then `recover()`.
4. Call `fail_after(1)`, and then A's `merge_batch(3)`, through a provider that fails one read of block 15 and passes on every other call. It fails with a `DiskError`.
5. Call `cut_power(:mixed(8))`, and boot.

**Right answer:** `merging(5)`, showing `Xabcd.hg`. Only one copy wore, which by rule 8 never loses the state, and SPEC.md promises the new image whatever power cuts occur.

**What it did:** `boot` and `open` fail with `not_formatted`. The base is half merged, so neither system is left. That happened for 15 of the seeds 0 to 99, whichever copy was the worn one. It happened for none without the failed read, or if A was reopened after step 3. Random runs also lost the state when it was idle, staged or on trial.

### Bug 2: a discarded update comes back under the running old system
1. Stage the update, boot and `discard`, leaving `rejected`.
2. From now on, block 15 can be read but not written: `DeadBlock { at: 15, is_readable: true }`, from tests/dead_block.tests.
3. Boot, which fails with a `DiskError`, as README.md says. Boot again, which shows `abcdefgh` as `idle(discarded)`. So does `open`.
4. Call `open` again, and fail one read of block 14.

**Right answer:** `abcdefgh` as `idle(discarded)`, or a `DiskError`. `open` gives the image that the last boot chose, and by rule 6 only a boot switches images. No dead block has come back, so that exception in NOTES.md doesn't apply.

**What it did:** `open` succeeds, and shows `Xabcd.hg` as `rejected`. The boot's `Updater` then fails its reads with `must_reopen`, and reopening gives `Xabcd.hg` too, though the read fault has passed. So the old system is handed the new one's bytes. The same happens to an update that ran out of tries, which goes from `idle(out_of_tries)` back to `trial(0)`.

### For the owner to decide
README.md or NOTES.md names each of these gaps. I reproduced each, and they could hurt a family.

**The laptop doesn't boot**
- One flipped bit in the index after `confirm` makes `boot` fail with `damaged`, even before the first batch, while the old image is whole. Putting off the merge, as README.md now suggests, leaves days for that to happen.
- A dead state block during a trial makes every boot fail with a `DiskError`, though both images are whole.

**It runs a wrong image**
- Flip a bit in block 8 after `confirm`. The merge overwrites the good old image, and only then reports `idle(corrupt)`.
- Flip a bit in block 5, which only the old image uses, and take the confirmation back. A whole new image is given up for a damaged old one, which boots as `idle(discarded)` with no warning.
- Confirm with this version, and cut the power in the first `merge_batch(1)` of the previous one (932b8bd). This version's `discard` succeeds, and a half-written image boots as `idle(discarded)`.
- After `confirm`, let block 14 accept writes but keep its old bytes. After `merge_batch(3)`, a boot says `merging(8)`, and reads give neither image, with no error. That disk breaks the promises in device.stet, but README.md only warns that a power cut could lose the state, and this needs no cut.
- If a dead state block comes back with a later state, `open` shows the new image as `trial(2)`, though the boot ran the old one as `staged`.

**There's no way back, or no way on**
- A first batch that's cut after it has written to the base leaves `merging(8)`, and `discard` fails with `wrong_phase`.
- If block 5 or block 8 dies after `confirm`, the merge stops for good at `merging(3)`, and can't be discarded. With block 8, the old image was whole until the merge began.
- If a state block dies after `confirm`, `discard` fails with `must_reopen`, even straight after a boot.
- Take back a confirmation whose block 8 has worn, as in the ticket's case 7. A second `Updater` that serves reads gets `must_reopen`, and `open` then fails with `damaged`. So that program can read nothing until the next boot.
- One worn base block that the update reads makes `finish` fail with `wrong_digest` and forget the download, as if the payload were wrong.
- A begins the update, and B stages it. A's `discard` succeeds and its status is idle, but the next boot runs the update, which can be confirmed and merged without being sent again. Rule 12 doesn't mention this exception.
- On a 4 GiB image, swapping the halves and dropping one block is three changes with no payload and no cycle, and needs 2,049 spare blocks. README.md only warns of that cost for a cycle.

### What else was tried, and was right
- About 190,000 random runs of 300 steps, with up to three `Updater`s, passing faults in reads, writes and flushes, cuts, and worn copies of the state. The images had up to 2,000 blocks, often with many alike, and the updates came from `diff` or from shuffled lists of changes. Besides the cases above, one run with many faults dropped an update as `damaged`, and booted the old system.
- Seven shapes of update to a 4 GiB image on a 4 TiB disk, with up to a million changes, sent through `bytes.encode`. Each was installed, and merged in under 4 s, in batches of 1 or 256 with a read after each.
- The smallest and largest Int as a change's fields, an offset and an image's size, and the largest as a batch's size. Also 255 tries, empty reads, and a payload sent a byte at a time.
- README.md's first example in a new project, and the demo.

### What the claims permit
Each of these slips passed `stet prove` in a scratch copy. The code has none of them, and I didn't run the tests on them.
- `discard` refuses a confirmed update with `damaged`, before it looks at the disk. The same goes for `merge_batch`.
- `boot` fails during every merge, and after every rejection.
- `confirm` succeeds without saving anything.
- An update's fingerprint leaves out its changes, so that `resume` takes another update for the same one.
- The state's block always says that the base is untouched, or a mend writes a different state.
- `status` reports a corrupt image as `installed`.
