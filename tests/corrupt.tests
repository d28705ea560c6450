// Wears out a block after the update has been confirmed, when there's no way back.
import ../device { BlockDevice, DiskError, block_size }
import ../helpers { confirmed, image_of }
import ./laptop { fresh_disk, merge_all, old_system, overlay_at, state_at, updater_at }

with BlockDevice = fresh_disk()

test "a merge of a worn overlay isn't reported as installed" {
  var updater = updater_at(:confirmed)
  BlockDevice.damage(overlay_at * block_size)
  merge_all(edit updater)
  expect updater.status() != :idle(:installed)
}

// Each kind of change, a few changes among unchanged blocks, and no change at all.
const new_systems: List<Text> = ["Xabcd.hg", "abXdefga", "abcdefgh"]

test "whichever block wears, and whenever, a merge is installed only if it left the new image" {
  promised = each(new_systems)
  var updater = confirmed(old_system, promised)
  for _ in 0..each(0..3) {
    if updater.status() is :merging(blocks_left) and blocks_left > 3 { updater.merge_batch(3) }
  }

  BlockDevice.damage(each(0..state_at) * block_size)
  merge_all(edit updater)
  is_exact = BlockDevice.contents.starts_with(image_of(promised))
  expect (updater.status() == :idle(:installed)) == is_exact
}

// A disk with one block that keeps its old bytes, though writes to it succeed.
type StuckBlock { at: Int }

StuckBlock is BlockDevice {
  forward block_count, read, flush

  fn write(self, first: Int, bytes: [u8]) fails DiskError {
    for offset, block in bytes.chunks(block_size).list() {
      if first + offset != @at { BlockDevice.write(first + offset, block) }
    }
  }
}

test "nor is it installed if a write didn't take, even in the last batch" {
  var updater = updater_at(:confirmed)
  with BlockDevice = StuckBlock { at: each(0..old_system.size) } { merge_all(edit updater) }
  expect updater.status() != :idle(:installed)
}
