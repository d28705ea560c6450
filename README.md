# trialupdate
A system updater for laptops that have no room for two system images. An update is kept as a small overlay of replaced, zeroed and copied blocks. It's booted on trial, and discarded if it keeps failing. Once it's confirmed, it's merged into the base image in batches, which survive power cuts, while reads continue.

Add the package with `stet add DIR school/trialupdate`, where DIR is this folder.

```stet
import school/trialupdate { Updater }
import school/trialupdate/device { BlockDevice, block_size }
import school/trialupdate/simdisk { SimDisk }
import school/trialupdate/update { diff }

fn main() {
  old_image = List.filled(64 * block_size, u8(1))
  var new_image = copy old_image
  new_image[0] = 2
  (update, payload) = diff(old_image, new_image)  // At the school.

  with BlockDevice = SimDisk.new(72, old_image) {
    var updater = Updater.format(64)  // Once, when the laptop is imaged.
    updater.begin(update)  // This fails if the overlay won't fit.
    updater.receive(payload)
    updater.finish()

    updater = Updater.boot()  // At every power-on.
    updater.confirm()  // Once the new system has shown that it works.

    var byte = [u8(0)]
    while updater.status() is :merging(_) {
      updater.merge_batch()
      updater.read(0, edit byte)
    }

    Console.print("{updater.status()}, and the first byte is {byte[0]}")
  }
}
```
This prints `idle(installed), and the first byte is 2`. demo/main.stet goes on to a refusal, a rollback and power cuts. Build it with `stet build demo/main.stet -o tmp/demo`.

## The calls
| Call | What it does |
|-|-|
| `Updater.format(image_blocks)` | Adopts the disk's first blocks as the base image, and forgets any update. |
| `Updater.boot()` | Chooses the image to run. It spends one of an update's tries, or discards the update. |
| `Updater.open()` | Opens the image that the last boot chose, without spending a try. |
| `read(offset, edit out)` | Reads any bytes of that image. |
| `status()`, `digest()` | Say how far an update has got or how the last one ended, and give the image's SHA-256. |
| `begin(update, tries = 3)` | Accepts an update, unless it's malformed, is for another image or won't fit. |
| `receive(payload)` | Takes the replaced blocks' bytes, in pieces of any size. |
| `finish()` | Checks the whole new image against its digest, and stages it for the next boot. |
| `confirm()` | Accepts the update that's on trial. There's no way back after this. |
| `discard()` | Gives up on an update that hasn't been confirmed. |
| `merge_batch(max_blocks = 256)` | Merges the next batch. |

A refusal is a `Problem`, and a fault in the disk is a `DiskError`. If the disk fails while the state is being saved, reads go on working, but nothing can be changed until you open it again. Use one `Updater` for a disk at a time. tests/tasks.tests shows how tasks can share it.

`diff` makes an `Update` from two images in memory, or you can list its changes yourself. Send it with `bytes.encode`. `SimDisk` has a write cache that `cut_power` loses or tears, and `fail_after` chooses the moment. To use another disk, provide the `BlockDevice` port, whose calls can't wait.

## Space
    | base image | overlay | journal | two copies of the state |

Blocks are 4 KiB, and a disk can have up to 4 TiB. An overlay takes a block for each one that's replaced, one for each cycle of copies (as when two blocks swap), and a small index. Zeroed and copied blocks take no other space.

The journal is whatever is left, and an update fits without it. But data that has shifted by one block then merges one block at a time, so allow an extra MiB.

In memory, the lookup table takes two bits for each block and four bytes for each run of blocks, and a lookup takes constant time. The merge order takes four bytes more for each changed block.

## Speed
bench/main.stet takes an image's size in MiB. These are its results for 4096, on one core. The disk is in memory, so a real one would add its own time.

| Update | Lookup table | Random block read, base | Through the overlay | `finish` | Trial boot | Merge |
|-|-|-|-|-|-|-|
| 5% replaced, and most of the rest shifted | 281 KiB | 0.5 µs | 0.5 µs | 3.7 s | 28 ms | 1.7 s |
| Everything shifted by one block | 256 KiB | 0.6 µs | 0.5 µs | 4.0 s | 5 ms | 2.0 s |
| Every block shuffled | 4.2 MiB | 0.5 µs | 0.7 µs | 4.2 s | 90 ms | 2.2 s |

## What's proved
- Only `merge_batch` writes to the base image, and only during a merge. `boot` and `open` write only to the disk's last two blocks.
- Only `confirm` starts a merge, and only for an update that's on trial and has just passed the check of its overlay. No boot abandons a merge.
- `begin` never uses the disk, and changes nothing when it refuses. An update that it accepts fits, so writing its overlay never reaches the state or runs off the disk.
- A boot only enters a trial after it has saved that there's one try fewer, and never once there are none. Which image it then reads is only tested.
- An index is only accepted if its order covers every changed block once, and never overwrites a block that a later copy needs. So the planner's order is checked on every call, and the planner itself is only tested.
- A batch that's chosen to go without the journal has none of its own sources in it.

The last two take the lookup table's answers as given.

## What's only tested
- That every read gives the new image once merging begins. Tests cut the power at every write and flush of a merge, with lost, torn and scrambled blocks. Others run random updates and repeated faults beside a model that keeps two whole images.
- That the state survives torn writes, and damage to either of its copies.
- That the lookup table agrees with a plain list, that `diff` gives the new image, and that an update which fits exactly is accepted.
- That a wrong payload or a damaged overlay is noticed, and that the old image then boots, as it does when the tries run out.

The image's digest is checked by `finish`, and the overlay's checksums at each trial boot and by `confirm`. After that only the index's is. So a stored block that wears out after confirmation isn't noticed, just as one in the base wouldn't be.
