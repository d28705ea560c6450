// The index wears out after the update has been confirmed.
import sha256
import ../device { BlockDevice, DiskError, block_size }
import ../helpers { image_of, shows }
import ../trialupdate { Problem, Updater }
import ./disks { dead, unwritable }
import ./laptop { Stage, fresh_disk, index_at, new_system, old_system, state_at, updater_at }
import ./steps { anywhere_in, anywhere_in_or_after }
import ./stops { cuts }

with BlockDevice = fresh_disk()

fn expect_drops_update() {
  for updater in [Updater.boot(), Updater.open()] {
    expect updater.status() == :idle(:damaged) and shows(updater, old_system)
    expect updater.digest() == sha256.sha256(image_of(old_system))
  }
}

test "with a worn index and no batch merged, a boot drops the update, which can be sent again" {
  _ = updater_at(:confirmed)
  BlockDevice.damage(index_at * block_size)
  expect Updater.open() fails Problem.damaged
  expect_drops_update()

  updater = updater_at(:on_trial)
  expect updater.status() == :trial(2) and shows(updater, new_system)
}

test "if a boot is cut while it drops an update with a worn index, the next drops it" {
  _ = updater_at(:confirmed)
  BlockDevice.damage(index_at * block_size)
  BlockDevice.fail_after(anywhere_in(steps.boot_that_saves))
  expect Updater.boot() fails DiskError {}
  BlockDevice.cut_power(each(cuts(mixed: 8)))
  expect_drops_update()
}

test "with a worn index, a boot fails and changes nothing after a batch, or if the base is worn" {
  reached = each(Stage.half_merged, :confirmed)
  _ = updater_at(reached)
  if reached == :confirmed { BlockDevice.damage(5 * block_size) }
  BlockDevice.damage(index_at * block_size)
  disk = copy BlockDevice.contents
  expect Updater.boot() fails Problem.damaged
  expect BlockDevice.contents == disk
}

test "with a worn index, a boot fails and changes nothing if a copy of the state can't be mended" {
  _ = updater_at(:confirmed)
  at = state_at + each(0, 1)
  for worn in [index_at, at] { BlockDevice.damage(worn * block_size) }
  disk = copy BlockDevice.contents
  with BlockDevice = unwritable(at) { expect Updater.boot() fails Problem.damaged }

  expect BlockDevice.contents == disk
  expect_drops_update()
}

test "an index that only can't be read is a disk error, and the update is kept" {
  _ = updater_at(:confirmed)
  with BlockDevice = dead(index_at) { expect Updater.boot() fails DiskError {} }

  expect Updater.boot().status() == :merging(8)
}

test "whichever block wears, and wherever a first batch was cut, a whole old system means a boot" {
  set_time_limit(120s)
  var updater = updater_at(:confirmed)
  BlockDevice.fail_after(anywhere_in_or_after(steps.journaled_batch))
  updater.merge_batch(each(1, 3)) catch DiskError(_) {}
  BlockDevice.cut_power(each(:keep_all, :lose_all))
  _ = Updater.open()  // This mends the state, so that one copy can wear.
  worn = each(0..BlockDevice.block_count())
  BlockDevice.damage(worn * block_size)

  if worn != index_at {
    expect Updater.boot().status() is :merging(_)
  } else if BlockDevice.contents.starts_with(image_of(old_system)) {
    expect_drops_update()
  } else {
    expect Updater.boot() fails Problem.damaged
  }
}
