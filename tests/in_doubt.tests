// After a save has failed, the disk may have either state, so the updater may only read.
import ../device { BlockDevice, DiskError }
import ../helpers { confirmed, disk_with, image_of, shows, stage }
import ../trialupdate { Problem, Updater }
import ../update { diff }
import ./steps { anywhere_in, at_start_of, during }

const old_system = "abcdef"
const new_system = "Xabcde"

with BlockDevice = disk_with(old_system, 8)

fn expect_only_reads(edit updater: Updater, picture: Str) {
  BlockDevice.recover()
  counts = BlockDevice.counts
  (update, payload) = diff(image_of(old_system), image_of(new_system))
  expect updater.begin(update) fails Problem.must_reopen
  expect updater.resume(update) fails Problem.must_reopen
  expect updater.confirm() fails Problem.must_reopen
  expect updater.discard() fails Problem.must_reopen
  expect updater.merge_batch() fails Problem.must_reopen
  expect updater.receive(payload) fails Problem.wrong_phase
  expect updater.pause() fails Problem.wrong_phase
  expect updater.finish() fails Problem.wrong_phase
  expect BlockDevice.counts == counts
  expect shows(updater, picture)
}

test "a staged update whose discarding failed can only be read" {
  var updater = Updater.open()
  stage(edit updater, old_system, new_system)
  BlockDevice.fail_after(anywhere_in(steps.discard))
  expect updater.discard() fails DiskError {}
  expect_only_reads(edit updater, old_system)
}

test "a trial whose confirmation or discarding failed can only be read" {
  var updater = Updater.open()
  stage(edit updater, old_system, new_system)
  updater = Updater.boot()
  if each(true, false) {
    BlockDevice.fail_after(anywhere_in(steps.confirm))
    expect updater.confirm() fails DiskError {}
  } else {
    BlockDevice.fail_after(anywhere_in(steps.discard))
    expect updater.discard() fails DiskError {}
  }

  expect_only_reads(edit updater, new_system)
}

test "a confirmed update whose discarding failed can only be read, even with a batch journaled" {
  var updater = confirmed(old_system, new_system)
  if each(false, true) {
    BlockDevice.fail_after(at_start_of(:base, steps.journaled_batch))
    expect updater.merge_batch(3) fails DiskError {}
    BlockDevice.cut_power(:lose_all)
    updater = Updater.boot()
  }

  BlockDevice.fail_after(anywhere_in(steps.discard))
  expect updater.discard() fails DiskError {}
  expect_only_reads(edit updater, new_system)
}

test "a merge that failed to record its journal, its batch or its end can only be read" {
  var updater = confirmed(old_system, new_system)
  BlockDevice.fail_after(during(:save, steps.journaled_batch))
  expect updater.merge_batch(each(3, 6)) fails DiskError {}
  expect_only_reads(edit updater, new_system)
}

test "an Updater that failed to keep or forget a download can only read" {
  var updater = Updater.open()
  (update, payload) = diff(image_of(old_system), image_of(new_system))
  updater.begin(update)
  updater.receive(payload)
  is_kept = each(false, true)
  if is_kept {
    updater.pause()
    updater.begin(update)
  }

  if is_kept {
    BlockDevice.fail_after(during(:save, steps.forget_download))
    expect updater.receive(payload) fails DiskError {}
  } else {
    BlockDevice.fail_after(during(:save, steps.pause))
    expect updater.pause() fails DiskError {}
  }

  expect_only_reads(edit updater, old_system)
}
