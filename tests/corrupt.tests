// Wears out a block after the update has been confirmed, when there's no way back.
import ../device { BlockDevice, block_size }
import ./laptop { fresh_disk, merge_all, overlay_at, updater_at }

with BlockDevice = fresh_disk()

test "a merge of a worn overlay isn't reported as installed" {
  var updater = updater_at(:confirmed)
  BlockDevice.damage(overlay_at * block_size)
  merge_all(edit updater)
  expect updater.status() != :idle(:installed)
}
