// One of the state's two blocks goes bad, and can't be written again.
import ../device { BlockDevice, DiskError, block_size }
import ../helpers { image_of, merge_all, shows, stage }
import ../trialupdate { Problem, Status, Updater }
import ../update { diff }
import ./disks { BadBlocks, Remains, dead, unwritable }
import ./laptop { Stage, fresh_disk, new_system, old_system, state_at, updater_at }
import ./steps { anywhere_in_or_after, halfway_through_save }
import ./stops { cuts }

with BlockDevice = fresh_disk()

fn spoil_either_copy() -> BadBlocks {
  at = state_at + each(0, 1)
  BlockDevice.damage(at * block_size)
  each(unwritable(at), dead(at))
}

test "with a dead state block, an idle laptop boots from the good copy, and refuses an update" {
  with BlockDevice = spoil_either_copy() {
    var updater = if each(true, false) { Updater.boot() } else { Updater.open() }
    expect updater.status() == :idle(:no_update) and shows(updater, old_system)
    expect stage(edit updater, old_system, new_system) fails Problem.must_reopen
  }
}

fn expect_refuses_changes(edit updater: Updater) {
  expect stage(edit updater, old_system, new_system) fails Problem.must_reopen
  expect updater.confirm() fails Problem.must_reopen
  expect updater.discard() fails Problem.must_reopen
  expect updater.merge_batch() fails Problem.must_reopen
}

// Each stage at which no try has to be spent, and what a boot gives with a dead block and without.
const boots: List<(Stage, Status, Text, Status)> = [
  (:formatted, :idle(:no_update), old_system, :idle(:no_update)),
  (:staged, :staged, old_system, :trial(2)),
  (:confirmed, :merging(8), new_system, :merging(8)),
  (:half_merged, :merging(5), new_system, :merging(5)),
  (:merged, :idle(:installed), new_system, :idle(:installed)),
]

test "with a dead state block, every boot outside a trial succeeds and changes nothing" {
  (reached, status, picture, later_status) = each(boots)
  _ = updater_at(reached)
  dead_block = spoil_either_copy()
  disk = copy BlockDevice.contents
  with BlockDevice = dead_block {
    for _ in 0..4 {
      var booted = Updater.boot(), opened = Updater.open()
      expect booted.status() == status and shows(booted, picture)
      expect opened.status() == status and shows(opened, picture)
      expect_refuses_changes(edit booted)
      expect_refuses_changes(edit opened)
    }
  }

  expect BlockDevice.contents == disk

  var updater = Updater.boot()
  expect updater.status() == later_status
  if reached == :formatted { updater = updater_at(:on_trial) }
  if updater.status() is :trial(_) { updater.confirm() }
  merge_all(edit updater)
  expect updater.status() == :idle(:installed) and shows(updater, new_system)
}

test "a staged update waits for a block that reads well and can't be written" {
  _ = updater_at(:staged)
  with BlockDevice = unwritable(state_at + each(0, 1)) {
    for _ in 0..5 {
      var booted = Updater.boot()
      opened = Updater.open()
      expect booted.status() == :staged and shows(booted, old_system)
      expect opened.status() == :staged and shows(opened, old_system)
      expect booted.discard() fails Problem.must_reopen
    }
  }

  updater = Updater.boot()
  expect updater.status() == :trial(2) and shows(updater, new_system)
}

test "outside a trial, however a block's writes fail and wherever a boot is cut, the next succeeds" {
  set_time_limit(120s)
  (reached, status, picture, later_status) = each(boots)
  _ = updater_at(reached)
  if each(none, 0, 1) is some(worn) { BlockDevice.damage((state_at + worn) * block_size) }
  bad_block = unwritable(state_at + each(0, 1), leaves: each(Remains.all))
  BlockDevice.fail_after(anywhere_in_or_after(steps.staged_boot))
  with BlockDevice = bad_block {
    _ = Updater.boot() catch DiskError(_) {}
  }

  BlockDevice.cut_power(each(cuts(mixed: 8)))

  with BlockDevice = bad_block {
    for updater in [Updater.boot(), Updater.open()] {
      expect updater.status() == status and shows(updater, picture)
    }
  }

  expect Updater.boot().status() == later_status
}

test "a block that dies under any batch of a merge, with its bytes intact, stops no boot" {
  var updater = updater_at(:confirmed)
  for _ in 0..each(0..3) { updater.merge_batch(3) }
  at = state_at + each(0, 1)
  with BlockDevice = each(unwritable(at), dead(at)) {
    expect updater.merge_batch(3) fails DiskError {}
    expect shows(updater, new_system) and shows(Updater.boot(), new_system)
  }
}

test "with a dead state block, a boot in a trial fails, and keeps the good copy" {
  _ = updater_at(each(:on_trial, :rejected))
  dead_block = spoil_either_copy()
  disk = copy BlockDevice.contents
  with BlockDevice = dead_block { expect Updater.boot() fails DiskError {} }
  expect BlockDevice.contents == disk
}

test "after a rejection, a second block that can't be written stops one boot, and then updates" {
  _ = updater_at(:rejected)
  with BlockDevice = unwritable(state_at + 1) {
    expect Updater.boot() fails DiskError {}
    for _ in 0..2 {
      var updater = Updater.boot()
      expect updater.status() == :idle(:discarded) and shows(updater, old_system)
      (update, _) = diff(image_of(old_system), image_of(new_system))
      expect updater.begin(update) fails Problem.must_reopen
    }
  }
}

test "after a rejection, a first block that can't be written stops every boot" {
  _ = updater_at(:rejected)
  with BlockDevice = unwritable(state_at) {
    for _ in 0..3 { expect Updater.boot() fails DiskError {} }
  }
}

test "if a dead block comes back with a later state, the old system isn't read from a merged base" {
  _ = updater_at(:staged)
  BlockDevice.fail_after(halfway_through_save(steps.staged_boot))
  expect Updater.boot() fails DiskError {}
  BlockDevice.cut_power(:lose_all)

  older = with BlockDevice = dead(state_at) { Updater.boot() }
  expect older.status() == :staged

  var newer = Updater.open()
  newer.confirm()
  newer.merge_batch(3)
  expect shows(older, old_system) fails Problem.must_reopen
}
