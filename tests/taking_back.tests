// Discards an update that has been confirmed.
import sha256
import ../device { BlockDevice, DiskError, block_size }
import ../helpers { confirmed, disk_with, image_of, merge_all, shows }
import ../trialupdate { Problem, Updater, state_blocks }
import ./disks { Meter, dead, unwritable }
import ./laptop { fresh_disk, new_system, old_system, overlay_at, state_at, updater_at }
import ./steps { anywhere_in }
import ./stops { at_every_stop, cuts, is_stopped }

with BlockDevice = fresh_disk()

fn expect_boots_old_system() {
  updater = Updater.boot()
  expect updater.status() == :idle(:discarded) and shows(updater, old_system)
  expect updater.digest() == sha256.sha256(image_of(old_system))
}

fn expect_too_late(edit updater: Updater) {
  disk = copy BlockDevice.contents
  status = updater.status()
  expect updater.discard() fails Problem.wrong_phase
  expect BlockDevice.contents == disk and updater.status() == status
}

test "a confirmed update that's discarded is read until the next boot, and can't be merged" {
  var updater = updater_at(:confirmed)
  updater.discard()
  expect updater.status() == :rejected
  expect shows(updater, new_system) and shows(Updater.open(), new_system)
  expect updater.merge_batch() fails Problem.wrong_phase
  expect updater.confirm() fails Problem.wrong_phase
  updater.discard()
  expect_boots_old_system()
}

test "a confirmed update can be discarded many boots later, and then sent again" {
  var updater = updater_at(:confirmed)
  for _ in 0..5 {
    updater = Updater.boot()
    expect updater.status() == :merging(8) and shows(updater, new_system)
  }

  updater.discard()
  BlockDevice.cut_power(:lose_all)
  expect_boots_old_system()

  updater = updater_at(:on_trial)
  expect updater.status() == :trial(2)
  updater.confirm()
  merge_all(edit updater)
  expect updater.status() == :idle(:installed) and shows(updater, new_system)
}

test "a confirmed update can't be discarded once a batch has been merged" {
  var updater = updater_at(:half_merged)
  expect updater.status() == :merging(5)
  expect_too_late(edit updater)
  updater = Updater.boot()
  expect_too_late(edit updater)
  merge_all(edit updater)
  expect updater.status() == :idle(:installed) and shows(updater, new_system)
}

test "an Updater can't merge what another has discarded" {
  var older = updater_at(:confirmed), newer = Updater.open()
  newer.discard()
  writes = BlockDevice.counts.writes
  expect older.merge_batch() fails Problem.must_reopen
  expect BlockDevice.counts.writes == writes
  expect_boots_old_system()
}

test "a cut while a confirmed update is discarded boots one whole image" {
  var updater = updater_at(:confirmed)
  BlockDevice.fail_after(anywhere_in(steps.discard))
  expect updater.discard() fails DiskError {}
  BlockDevice.cut_power(each(cuts(mixed: 6)))

  updater = Updater.boot()
  if updater.status() == :merging(8) {
    expect shows(updater, new_system)
  } else {
    expect_boots_old_system()
  }
}

test "an update that changes no block can be discarded until its one batch" {
  var updater = confirmed(old_system, old_system)
  expect updater.status() == :merging(0)
  updater.discard()
  expect_boots_old_system()

  updater = confirmed(old_system, old_system)
  updater.merge_batch()
  expect_too_late(edit updater)
}

test "a confirmed update whose overlay has worn can be discarded" {
  _ = updater_at(:confirmed)
  BlockDevice.damage(overlay_at * block_size)
  var updater = Updater.boot()
  expect updater.status() == :merging(8)
  updater.discard()
  expect Updater.open() fails Problem.damaged
  expect_boots_old_system()
}

test "a confirmed update can't be discarded once a block that only the old image uses has worn" {
  has_worn_before = each(true, false)
  if has_worn_before { BlockDevice.damage(5 * block_size) }
  var updater = updater_at(:confirmed)
  if not has_worn_before { BlockDevice.damage(5 * block_size) }
  expect_too_late(edit updater)

  updater = Updater.boot()
  expect updater.status() == :merging(8) and shows(updater, new_system)
  merge_all(edit updater)
  expect updater.status() == :idle(:installed) and shows(updater, new_system)
}

test "a confirmed update can't be discarded once a merge has written a block without a record" {
  _ = updater_at(:confirmed)
  BlockDevice.write(4, image_of("d"))
  BlockDevice.cut_power(:keep_all)

  var updater = Updater.boot()
  expect updater.status() == :merging(8) and shows(updater, new_system)
  expect_too_late(edit updater)
  merge_all(edit updater)
  expect updater.status() == :idle(:installed) and shows(updater, new_system)
}

test "before it's confirmed, an update is discarded without a look at the base" {
  var updater = updater_at(each(:staged, :on_trial, :rejected))
  BlockDevice.damage(5 * block_size)
  earlier = BlockDevice.read.calls.size
  updater.discard()
  expect BlockDevice.read.calls[earlier..].all(call => call.args.first >= state_at)
}

test "discarding a confirmed update takes one pass over the base" {
  var updater = updater_at(:confirmed), meter = Meter {}
  with BlockDevice = edit meter { updater.discard() }
  expect meter.blocks_read == state_blocks + old_system.size
}

// The status shows every block waiting until the batch is recorded, which is after it's written.
test "after a failed first batch, an update can be discarded only if the old image is whole" {
  set_time_limit(120s)
  promised = each(new_system, "abXYef.h", "bcdefghX")
  spare_blocks = each(3, 8)
  max_blocks = each(1, 3, 8)
  cut = each(cuts(mixed: 6))
  reboots = each(false, true)
  at_every_stop(stop => {
    with BlockDevice = disk_with(old_system, spare_blocks) {
      var updater = confirmed(old_system, promised)
      if not is_stopped(stop, () => updater.merge_batch(max_blocks)) { return false }
      if reboots { BlockDevice.cut_power(cut) }
      updater = if reboots { Updater.boot() } else { Updater.open() }

      if BlockDevice.contents.starts_with(image_of(old_system)) {
        updater.discard()
        expect updater.status() == :rejected and shows(updater, promised)
        BlockDevice.cut_power(cut)
        expect_boots_old_system()
      } else {
        expect_too_late(edit updater)
        merge_all(edit updater)
        expect updater.status() == :idle(:installed) and shows(updater, promised)
      }
    }

    true
  })
}

test "an Updater whose own batch failed doesn't go back to a half-written image" {
  var updater = confirmed(old_system, "abXYef.h")
  with BlockDevice = unwritable(6) { expect updater.merge_batch() fails DiskError {} }

  expect updater.status() == :merging(3)
  expect_too_late(edit updater)
}

test "a discard that can't read the base is a disk error, and can be tried again" {
  var updater = confirmed(old_system, "abXYef.h")
  with BlockDevice = dead(2) {
    expect updater.merge_batch() fails DiskError {}
    expect updater.discard() fails DiskError {}
  }

  updater.discard()
  expect_boots_old_system()
}
