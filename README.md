# trialupdate
This package updates the system on a laptop that has no room for two system images, and no technician nearby. It stores an update as a small *overlay* of the blocks that change, and leaves the old image, the *base*, as it is.

The laptop boots the update on trial, and goes back to the old system if the update keeps failing. Once you confirm it, the overlay is merged into the base in batches, while reads continue. Both the download and the merge carry on after a power cut.

## Taking a laptop through an update
Add the package with `stet add DIR school/trialupdate`, where DIR is this folder. This program updates a simulated disk:

```stet
import school/trialupdate { Updater }
import school/trialupdate/device { BlockDevice, block_size }
import school/trialupdate/simdisk { SimDisk }
import school/trialupdate/update { diff }

fn main() {
  // At the school, make an update and its payload from the two images.
  old_image = List.filled(64 * block_size, u8(1))
  var new_image = copy old_image
  new_image[0] = 2
  (update, payload) = diff(old_image, new_image)

  with BlockDevice = SimDisk.new(72, old_image) {
    // 1. Format the disk once, when the laptop is imaged.
    var updater = Updater.format(64)

    // 2. Download the payload from wherever the last try got to, and stage the update.
    offset = updater.resume(update)
    for piece in payload[offset..].chunks(1000) { updater.receive(piece) }
    updater.finish()
    Console.print("after the download: {updater.status()}")

    // 3. Boot at every power-on, and read the system through the Updater.
    updater = Updater.boot()
    var byte = [u8(0)]
    updater.read(0, edit byte)
    Console.print("after the boot: {updater.status()}, and the first byte is {byte[0]}")

    // 4. Confirm the update once the new system has shown that it works, and merge it.
    updater.confirm()
    while updater.status() is :merging(_) { updater.merge_batch() }
    Console.print("after the merge: {updater.status()}")
  }
}
```
It prints:
```
after the download: staged
after the boot: trial(2), and the first byte is 2
after the merge: idle(installed)
```
On a real laptop, provide the `BlockDevice` port in device.stet for its disk, and send the `Update` to it with `bytes.encode`. After each boot, `status()` says what to do next:

| Status | What it means | What to do |
|-|-|-|
| `idle(outcome)` | There's no update, and this is how the last one ended. | Call `resume` if the school has an update. |
| `receiving(bytes_left)` | A download is under way. | Call `receive` and then `finish`, or `pause` to shut down. |
| `staged` | The next boot will try the update. | Restart the laptop. |
| `trial(tries_left)` | The update is running, and may be booted this many more times. | Call `confirm` if it works, or `discard` if it doesn't. |
| `rejected` | The update is running, and the next boot will drop it. | Restart the laptop. |
| `merging(blocks_left)` | The update is confirmed, and is booted from now on. | Call `merge_batch` until the status is idle. |

demo/main.stet also shows a refusal, a rollback and power cuts. Run it with `stet run demo/main.stet`. `stet doc trialupdate.stet` describes every call.

### Downloading
`resume` refuses an update that's malformed, is for another image or won't fit. Otherwise it returns the offset to send from, which you should always use in place of what `kept()` reports. A power cut or a disk error loses at most 1 MiB of what `receive` had accepted, and `pause` loses less than a block. `begin` is like `resume`, but always starts afresh. Both give the update three tries unless you pass `tries`.

### Going back
Each boot of an unconfirmed update spends a try, even if the power is then cut. When none is left, or the update is damaged, `boot` runs the old system. You can also call `discard`, and the next boot goes back.

That still works after `confirm`, **until the first batch has been merged**, as long as the old image is whole. So put off the merge for as long as you want a way back. When it's too late, `discard` fails with `wrong_phase`, and you have to finish the merge.

### Using several programs
Only the boot loader calls `boot`. Other programs call `Updater.open()`, which gives the image that the last boot chose, without spending a try. Hold a lock for each call, since calls must not overlap, even reads. tests/tasks.tests shows how tasks can take turns.

Once one `Updater` has changed the disk's record of the update, its *state*, the others are out of date. Their calls may then fail with `must_reopen`, though one whose status is `merging` reads on through another's batches. Never read through an `Updater` that was kept from before a boot or a `format`.

### Handling failures
A refusal is a `Problem`, and a fault in the disk is a `DiskError`. After a `DiskError` or `must_reopen`, call `open`, look at the status and try again.

If a merge ends as `idle(corrupt)`, it didn't leave the promised image. The laptop boots what it has, and `digest()` gives the digest that was promised. To mend it, send an update from that digest that replaces the bad blocks.

## Space and speed
    | base image | overlay | journal | two copies of the state |

Blocks are 4 KiB. An overlay takes a block for each one that's replaced, and one for each cycle of copies, as when two blocks swap. It also has an *index*, which says where each block is, and takes up to 24 bytes for each changed block. `no_room` says how much an update needs. The journal is whatever space is left. It's optional, but a spare MiB makes shifted data merge in far fewer batches.

`finish`, `confirm`, a trial's `boot` or `open`, the last batch, and taking back a confirmation each read a whole image to check it. For a 4 GiB image in memory, that takes about 3 seconds, a merge takes 4 to 5, and reading a block through the overlay takes about a microsecond. bench/main.stet measures these.

In memory, the lookup table takes two bits for each block and four bytes for each run of blocks, which is 281 KiB for a typical update to that image. The order of its merge takes up to 8 MiB more.

## What's proved, and what's only tested
The proofs assume that the disk keeps the promises in device.stet, and that calls don't overlap. Each is about one call, whether it succeeds or fails. These things are proved:
- **Your old system is untouched until you confirm.** Only a merge writes to it, and only `confirm` starts one.
- **An update that's accepted fits,** and one that `begin` or `resume` refuses changes nothing.
- **An unconfirmed update is only booted, opened or confirmed** straight after its whole image has been found to have the promised digest.
- **Each trial boot spends a try.** It saves that before it runs the update, never runs one that has none left, and nothing gives a try back.
- **A read that succeeds takes each byte from the place that the index and the saved state call for.**
- **Each step of a merge keeps the image that reads give.** It never overwrites a block that they need, and only records a batch once that's safely on the disk.
- **A merge only ends as `installed`** once the whole base has been found to have the promised digest.
- **A confirmation is only taken back** if no batch has been recorded, and the whole base has just been found to have the old digest.
- **An `Updater` never writes if it's out of date,** or after one of its saves has failed.
- **All but the last MiB of a download is saved as kept,** and `resume` only skips bytes whose digest matches what was saved for that update.

The order in which blocks are merged isn't proved to be safe when it's planned. It's checked every time that it's used.

These things are only tested:
- **Calls succeed when they should.** It isn't proved that a laptop boots, that a merge finishes or that a confirmation can be taken back.
- **The state and the index read back as they were saved,** even after a power cut or with one worn copy of the state. That's what carries the proved rules from one call or boot to the next.
- **Digests are worked out correctly,** and cover all of their image, download or update.
- **`status`, `digest` and `kept` report what the state says.**
- **`diff` and the planner give the new image,** and the index is no larger than is said above.
- **Disks that earlier versions wrote still work,** and so do their boot loaders. The tests use sample disks and a model, and not those versions' code.
- **The simulated disk behaves as it's described.**

The tests take whole updates through a power cut at every write and flush, with lost, torn and scrambled blocks. Others use bad blocks, several `Updater`s at once, and random faults beside a model that keeps two whole images.

## Limits
**Sizes and trust**
- A disk can have up to 4 TiB. An image's size is fixed by `format`, so pad a shorter one with zeros.
- The image is read-only, so people's files belong on another partition.
- The package checks digests, and not signatures. You have to know that an update is genuine.
- Moving a few blocks a long way can cost 8 bytes of index for each block in between. That's 8 MiB across a 4 GiB image, so such an update can be refused though another plan would fit.

**Faults that stop a laptop from booting**
- A state block that can't be written during a trial stops boots, until it can be written again. At other times, the laptop boots and refuses changes, so a staged update or a merge waits.
- An index that's damaged once a batch has been merged stops boots, and the disk has to be imaged again. The same goes for one that's damaged after `confirm` if the old image isn't whole.
- Nothing boots if both copies of the state are lost. One torn save can do that if a state block accepts writes but never reads back.
- A boot loader from before the outcome `corrupt` can't boot a disk that has it.

**Faults that can give the wrong image**
- One failed read in `open` can bring back a discarded update, if the second state block can't be written.
- A state block that silently keeps its old bytes can give a wrong image, even with no power cut.
- A block that wears out gives wrong bytes until the next check of the whole image. An update that wears out after `confirm` is still merged, and ends as `corrupt`.
- If a mending update is dropped, the status no longer says that the image is corrupt.

**Faults that hold up an update**
- One failed read in `open` can lose a kept download, after an older boot loader has mended a copy of the state.
- `resume` fails with a `DiskError` for as long as a kept block can't be read, so a caller who only tries again never gets the update. Give up the download with `begin` or `discard`.
- The last batch fails with a `DiskError` for as long as a base block can't be read. The merge then never ends, and that keeps out the next update.

## Working on the package
trialupdate.stet lists the files that have each call, and NOTES.md has the rules that they keep. Check a change with `stet prove --thorough` and `stet test --thorough --scripts`.
