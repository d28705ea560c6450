# trialupdate
A system updater for laptops that have no room for two system images. An update is kept as a small overlay of replaced, zeroed and copied blocks. Its download carries on after the laptop has been off. It's booted on trial, and discarded if it keeps failing. Once it's confirmed, it's merged into the base image in batches, which survive power cuts, while reads continue. Until the first batch, it can still be discarded.

Add the package with `stet add DIR school/trialupdate`, where DIR is this folder.

```stet
import school/trialupdate { Updater }
import school/trialupdate/device { BlockDevice, block_size }
import school/trialupdate/simdisk { SimDisk }
import school/trialupdate/update { diff }

fn main() {
  old_image = List.filled(64 * block_size, u8(1))
  var new_image = copy old_image
  new_image[0] = 2
  (update, payload) = diff(old_image, new_image)  // At the school.

  with BlockDevice = SimDisk.new(72, old_image) {
    var updater = Updater.format(64)  // Once, when the laptop is imaged.
    updater.begin(update)  // This fails if the overlay won't fit.
    updater.receive(payload)
    updater.finish()

    updater = Updater.boot()  // At every power-on.
    updater.confirm()  // Once the new system has shown that it works.

    var byte = [u8(0)]
    while updater.status() is :merging(_) {
      updater.merge_batch()
      updater.read(0, edit byte)
    }

    Console.print("{updater.status()}, and the first byte is {byte[0]}")
  }
}
```
This prints `idle(installed), and the first byte is 2`. demo/main.stet goes on to a refusal, a rollback, a resumed download and power cuts. Build it with `stet build demo/main.stet -o tmp/demo`.

## The calls
| Call | What it does |
|-|-|
| `Updater.format(image_blocks)` | Flushes the disk, adopts its first blocks as the base image, and forgets any update or download. |
| `Updater.boot()` | Chooses the image to run. It spends one of an update's tries and checks the new image, or discards the update. |
| `Updater.open()` | Opens the image that the last boot chose, without spending a try. It checks an unconfirmed one again. |
| `read(offset, edit out)` | Reads any bytes of that image. |
| `status()`, `digest()` | Say how far an update has got or how the last one ended, and give the image's SHA-256. |
| `begin(update, tries = 3)` | Accepts an update, unless it's malformed, is for another image or won't fit. It starts afresh. |
| `resume(update, tries = 3)` | Accepts an update as `begin` does, and returns the offset in its payload to send from. |
| `receive(payload)` | Takes the replaced blocks' bytes, in pieces of any size, and keeps all but the last MiB. |
| `pause()` | Keeps every whole block that has been received, and stops receiving. |
| `kept()` | Gives the kept download's `new_digest` and its `size` in bytes, or none. |
| `finish()` | Checks the whole new image against its digest, and stages it for the next boot. |
| `confirm()` | Checks and accepts the update that's on trial. It's booted from then on, with no limit on tries. |
| `discard()` | Gives up on an update, and forgets any kept download. For a confirmed update, it first checks that the old image is whole. |
| `merge_batch(max_blocks = 256)` | Merges the next batch. The last one checks the whole base, and ends as `idle(installed)` or `idle(corrupt)`. |

A refusal is a `Problem`, and a fault in the disk is a `DiskError`. If the disk fails while the state is being saved or mended, reads go on working, but nothing can be changed until you open it again.

Several `Updater`s can be open on one disk, as when one program serves reads and another merges. Once one has changed the saved state, which keeping or forgetting a download does too, the others are out of date. Their calls that would write then fail with `must_reopen` and write nothing, as does `resume`, and their reads either give the right bytes or fail that way too. Call `open` and try again. But **an `Updater` whose status is `merging` reads on** through every batch of that update, even the last, with no reopening. Its status stays as it was, since `begin`, `status`, `kept` and `digest` don't use the disk, and go by what the `Updater` last knew. You still have to avoid two things:
- **Calls that overlap in time,** even reads, and even through different `Updater`s. Between programs, hold a lock for each call. tests/tasks.tests shows how tasks can take turns.
- **Reading through an `Updater` that was kept from before a boot,** or from before a `format`.

A corrupt image boots and reads as it is, and `digest` gives the one that was promised. To mend it, send an update from that digest that replaces the bad blocks.

A worn copy of the state is mended by `boot` and `open`, and before any save. If its block can't be written, `boot` and `open` go on from the good copy, with an `Updater` that reads as usual and refuses every change with `must_reopen`. A staged update then stays staged, with no try spent, and a merge waits, until a boot can write the block. It's the same for a staged update if the block still reads well, since `boot` writes both blocks again before it starts a trial. But `boot` fails with a `DiskError` if the update is already on trial or rejected, or if a save fails though both copies were good.

`diff` makes an `Update` from two images in memory, or you can list its changes yourself. Send it with `bytes.encode`. `SimDisk` has a write cache that `cut_power` loses or tears, and `fail_after` chooses the moment. To use another disk, provide the `BlockDevice` port, whose calls can't wait.

## Carrying on a download
Call this after each boot whose status is idle, while the school has an update. `fetch` is your own link. It gives up to `size` bytes of the payload from `offset` onward, or none when it's time to shut down.

```stet
fn download(update: Update) {
  var updater = Updater.open()
  var offset = updater.resume(update)  // This is 0 the first time.
  while updater.status() is :receiving(bytes_left) and bytes_left > 0 {
    piece = fetch(offset, size: min(bytes_left, 65_536)) else return updater.pause()
    updater.receive(piece)
    offset += piece.size
  }

  updater.finish()
}
```
If it fails with a `DiskError` or `must_reopen`, try again later, unless the update turns out to have been staged. A power cut or a disk error loses at most 1 MiB of what `receive` had accepted, and `pause` loses less than a block.

Always send from the offset that `resume` returns, and not from what `kept` says. It's 0 unless the kept download has the same two digests and the same changes in the same order, and its bytes are intact. If they can't be read, `resume` fails with a `DiskError`, and you can give them up with `begin` or `discard`.

One download is kept at a time. It's forgotten before one that started afresh first writes, when an update is staged or `finish` fails with `wrong_digest`, and by `format` and `discard`. A boot loader from before downloads were kept still boots the disk, and the download is still there afterward.

## Taking back a confirmation
`discard` succeeds on a confirmed update **until its first batch has been merged**, however many boots later that is, if the old image is whole. It then does what it does in a trial: the status is `rejected`, reads go on giving the new image, and the next boot runs the old system as `idle(discarded)`. Once a `merge_batch` has succeeded, it fails with `wrong_phase` and changes nothing. So put off the first batch for as long as you want a way back.

The old image may have worn, or a first batch that was cut short may have overwritten some of it, though the status still shows every block waiting. So `discard` reads the whole base, and fails with `wrong_phase` unless that still has the old image's digest. The merge then has to be finished.

`boot` takes a confirmation back by itself if the update's index has been damaged, on the same two conditions. It runs the old system as `idle(damaged)`, and the update can be sent again. If it's too late for that, it fails with `damaged`.

## Limits
- **A state block that accepts writes but never reads back** isn't treated as dead, and updates go on. There's then only one real copy of the state, and a power cut during a save can lose it.
- **A base block that can't be read when a merge ends** makes the last batch fail with a `DiskError`. If it's dead for good, the merge never ends, and that keeps out the next update.

## Space
    | base image | overlay | journal | two copies of the state |

Blocks are 4 KiB, and a disk can have up to 4 TiB. An overlay takes a block for each one that's replaced, one for each cycle of copies (as when two blocks swap), and an index. Zeroed and copied blocks take no other space, and nor does keeping a download.

The index takes up to 24 bytes for each changed block, and far less for long runs. But a long cycle of copies can cost 8 bytes for each block in it, so moving three blocks from the start of a 4 GiB image to its end needs 8 MiB. `no_room` says how much an update needs.

The journal is whatever is left, and an update fits without it. But data that has shifted by one block then merges one block at a time, so allow an extra MiB.

In memory, the lookup table takes two bits for each block and four bytes for each run of blocks, and a lookup takes constant time. The merge order takes four bytes more for each changed block, and about 1 KiB for each MiB of the image that has one. `begin` needs more while it plans: about 20 bytes for each block of the image, for the move above.

## Speed
bench/main.stet takes an image's size in MiB. These are its results for 4096, on one core. The disk is in memory, so a real one would add its own time.

| Update | Lookup table | Random block read, base | Through the overlay | `finish` | Trial boot | Merge |
|-|-|-|-|-|-|-|
| 5% replaced, and most of the rest shifted | 281 KiB | 0.5 µs | 0.7 µs | 2.6 s | 2.6 s | 3.8 s |
| Everything shifted by one block | 256 KiB | 0.6 µs | 0.7 µs | 2.6 s | 2.6 s | 4.0 s |
| Every block shuffled | 4.2 MiB | 0.6 µs | 0.9 µs | 3.2 s | 3.1 s | 4.4 s |

A trial boot reads the whole new image to check its digest, since most of it comes from the base. So do `confirm`, and `open` until the update is confirmed or gone. Other boots read only the state and, during a merge, the index, unless that's damaged. The last batch of a merge reads the whole base, which takes about as long as `finish`.

A read in a trial or a merge also reads one block of the state, to see whether it's out of date. So does any read through a read-only `Updater`. Following another's merge costs no more, except to sort a batch that was left in the journal. With 256 MiB, no journal and a read after each batch, a merge takes 0.35 s through one `Updater` or two.

A staged boot writes both copies of the state once more, to try them. A call that writes first reads both copies and flushes, though `receive` only does that flush before a download's first write.

`discard` only reads and saves the state, unless the update is confirmed. It then checks the base, which takes about as long as `finish`.

`receive` hashes what it writes. After that first flush, it flushes and saves the state at most once for each MiB, and once more if there's an earlier download to forget. `resume` reads all the kept bytes, which takes 0.2 s for the first update's 221 MiB.

## What's proved
Each proof is about one call, whether it succeeds or fails. It takes it that the disk keeps the promises in device.stet, and that calls don't overlap in time. The *state* is the disk's record of how far an update has got, and the *index* says where each block of the new image is.

The proofs leave out four things, which are only tested:
- **That a call succeeds when it should.** Apart from `read`, no call is proved to. So it isn't proved that a laptop boots, that a merge finishes, or that a confirmation can be taken back.
- **That the state and the index read back as they were saved,** even after a cut or a mend. That's what carries a rule from one call or boot to the next. NOTES.md has a case where a failed read brings back an earlier state.
- **That a digest is worked out correctly,** and covers all of its image, download or update.
- **That `status`, `digest` and `kept` report what the state says.**

**Reads**
- A read is refused only if it's outside the image, or if it doesn't find its `Updater`'s state on the disk. Unless the disk fails, it gives each byte from the place that the index and the saved state call for: the base, the overlay, the journal, or zeros. That's just the base unless an update is running or merging.
- In a trial or a merge, a read only succeeds once it has found that state, the one that its `Updater` failed to save, another point in the same merge, or one whose base has the digest that the merge promised. It goes by the one that it found.
- During a merge, a read isn't refused for finding the same merge at another point, or ended.
- The lookup table gives each block the place that a plain search of the runs that it was built from would.
- Between boots, only a merge changes where reads go, apart from `discard` giving up a first batch that's in the journal.

**Power cuts in a merge.** Each step is proved to keep the image that reads gave before it, for any update, batch size and point of failure:
- No write touches the overlay, or a block that reads need in the last saved state, and only a save or a mend writes to the state's blocks. So a cut or a torn write can't change that state's image.
- A new state is only saved once every block that it moves has been written to its new place, with the bytes that reads gave for it, and flushed. So the new state has the same image.
- During a merge, a `boot` or `open` that succeeds goes on from the state that it loads, with that state's index, unless that boot takes the confirmation back.
- Each `merge_batch` that succeeds gets further, and the last records the update's digest.
- A merge only ends as `installed` after the last batch has been written, and the whole base has then been found to have the update's digest. One that passes that check never ends as `corrupt`, and no call changes the outcome to `installed` without it.

**Taking back a confirmation**
- `discard` only takes one back if no batch has been recorded, and the whole base has just been found to have the old image's digest.
- If it succeeds, it has saved the update as rejected, and no `Updater` with that state can confirm or merge it.
- It only refuses one with `wrong_phase` if a batch has been recorded, or after checking the base. It then saves nothing.
- `boot` only takes one back on those same two conditions, and only if it has found the update too damaged to read. It only fails with `damaged` if a batch has been recorded, the base has failed that check, or a mend has failed.
- One earlier version records with a confirmation that the base is untouched, and relies on that. No open `Updater` saves that record, and nothing writes to the base while the last saved state has it.

**The saved state**
- An open `Updater` only writes once it has found its own state on the disk, in that same call. If one copy was bad, it writes nothing else until it has mended that.
- It also flushes before it writes, so that a power cut can't bring back another state than the one that it found, or tear the copy that a mend relies on. `receive` is the exception, once its download has written a block since it was begun or resumed.
- A save only starts once both copies have been found good or mended, and flushed, unless it's `format`'s and no state could be read. The copies are then written and flushed one after the other.
- A boot only tries the two blocks with the state that it has just found, once both are good and flushed, and saves nothing if that fails.
- Once a save or a mend has failed in one of its calls, an `Updater` writes nothing more.

**Downloads**
- While an update is being received, all but the last MiB that `receive` has accepted has been saved as kept. A `pause` that succeeds keeps every whole block.
- A download is only saved as kept after a flush. Before a merge, no write touches a block that the last saved state keeps, so a fresh download forgets the kept one first.
- Once a download has written a block or been resumed, `receive` and `pause` only save that same download, with no fewer blocks. `finish` only forgets it to stage it, or for a wrong digest. A boot saves nothing while the status is idle.
- `resume` never writes, changes nothing when it fails, and only succeeds once it has found its own state on the disk.
- `resume` skips either nothing or just the kept blocks. It only skips them if the update and those blocks both match the digests that were saved for them. That a match means the same changes in the same order, and the bytes that were sent, is only tested.
- An `Updater` knows of no kept download after its `format`, `finish` or `discard` succeeds, or after `wrong_digest`. But a `discard` while it's receiving can miss what another `Updater` has kept or staged since.

**Before a merge**
- Only `merge_batch` writes to the base image, and only during a merge. `boot` and `open` write only to the disk's last two blocks, and nothing writes to an overlay that's staged or running.
- `boot` and `open` only show an unconfirmed update whose image has just been found to have the update's digest. Only `confirm` starts a merge, and only for an update that's on trial and has just passed the same check.
- An update is staged with the digest and the tries that `begin` or `resume` was given, and keeps that digest. They only accept an update that names the base's recorded digest.
- `format` and `finish` flush the image and the overlay before they save a state that describes them.
- `begin` never uses the disk, and changes nothing when it refuses. An update that it or `resume` accepts fits, so writing its overlay never reaches the state or runs off the disk.
- A boot only enters a trial after it has saved that there's one try fewer, and never once there are none. Any other boot that succeeds resumes a merge or reads the base, and only leaves an update staged if it failed to mend or try a state block. Each goes by the state that it last loaded or saved.
- Once an update is staged, nothing gives it a try back, and one that's been rejected stays so until the next boot.
- An index is only accepted if its order covers every changed block once and no other, and never overwrites a block that a later copy needs. So the planner's order is checked on every call, and the planner itself is only tested.

## What's only tested
- That loading the state gives the last one saved, or the one that was being saved, after torn writes or damage to either copy. Also that an index reads back as it was written, and that samples of a paused disk, a staged one, a confirmed one, a half-merged one and an encoded `Update` can still be read.
- Whole updates from end to end. Tests cut the power at every write and flush, with lost, torn and scrambled blocks. Others fail each read, write and flush once, run random updates and repeated faults beside a model that keeps two whole images, or read from several tasks during a merge.
- That a download is resumed with the bytes that were sent, at most 1 MiB back, after a cut at every write and flush, and after many cuts and disk errors in a row. Also that worn or overwritten blocks aren't skipped, and how often the state is saved.
- That a download, or an earlier version's record that the base is untouched, outlives an older boot loader's mending of the state. The test has a model of that loader.
- That a confirmation which is taken back boots the whole old image, even after a cut at every write and flush of a first batch, of `discard`, or of a boot that drops the update.
- That reads through a second `Updater` give the new image, wherever the merge is stopped.
- That an `Updater` which is out of date never gives wrong bytes, and is noticed even if the state has come back to what it was. Three take random turns, with boots, faults and wear.
- That a cut after a confirmation boots a whole image, when three `Updater`s' calls and opens have been stopped at random, with failed reads and worn copies of the state.
- That a laptop boots with a dead state block, whatever its failed writes leave there, and is then read-only. Also that a worn copy makes no difference to what boots, after a cut at any point of any call.
- That the digest and the checksums cover every block. So a wrong payload, or damage to the overlay or to a base block that the new image reads, is noticed.
- That `diff` and the planner give the new image, that an update which fits exactly is accepted, and that one which is intact is booted and can be confirmed.
- The limit on the index's size.
- The simulated disk.

## What's checked as it runs
The image's digest is checked by `finish`, at each trial boot, by `open` until the update is confirmed, and by `confirm`. A kept download's bytes are checked by `resume`, and the old image before a confirmation is taken back. During a merge only the index's checksum is, until the last batch checks the whole base. A block that wears out isn't noticed until the next of those checks, so reads can give its wrong bytes in the meantime.
