// A copy of the state wears out under a running system, and the power is then cut.
import ../device { BlockDevice, DiskError, block_size }
import ../helpers { shows }
import ../simdisk { Cut }
import ../trialupdate { Updater }
import ./laptop { fresh_disk, new_system, state_at, updater_at }

with BlockDevice = fresh_disk()

// Between them, these keep, lose, tear and scramble the first block that wasn't flushed.
const cuts = List.filled_by(8, seed => Cut.mixed(u32(seed)))

test "a cut anywhere in a confirmation boots the new image" {
  var updater = updater_at(:on_trial)
  BlockDevice.damage((state_at + each(0, 1)) * block_size)
  BlockDevice.fail_after(each(0..10))
  updater.confirm() catch DiskError(_) {}
  BlockDevice.cut_power(each(cuts))

  updater = Updater.boot()
  expect updater.status() is :trial(1) | :merging(8) and shows(updater, new_system)
}
