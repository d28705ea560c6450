// When each call flushes, and what a failed flush leaves an Updater able to do.
import ../device { BlockDevice, DiskError }
import ../helpers { image_of, shows }
import ../trialupdate { Problem, Updater }
import ../update { diff }
import ./laptop { fresh_disk, new_system, old_system, updater_at }

with BlockDevice = fresh_disk()

fn writes_and_flushes(work: fn() fails DiskError | Problem) -> (Int, Int) {
  earlier = BlockDevice.counts
  work()
  (BlockDevice.counts.writes - earlier.writes, BlockDevice.counts.flushes - earlier.flushes)
}

test "each call of an update makes a fixed number of writes and flushes" {
  (update, payload) = diff(image_of(old_system), image_of(new_system))
  var updater = Updater.open()
  expect writes_and_flushes(() => updater.begin(update)) == (0, 0)
  expect writes_and_flushes(() => updater.receive(payload)) == (1, 1)
  expect writes_and_flushes(() => updater.finish()) == (4, 4)
  expect writes_and_flushes(() => { updater = Updater.boot() }) == (4, 5)
  expect writes_and_flushes(() => { updater = Updater.boot() }) == (2, 3)
  expect writes_and_flushes(() => updater.confirm()) == (2, 3)
  expect writes_and_flushes(() => { updater = Updater.boot() }) == (0, 1)
  expect writes_and_flushes(() => { updater = Updater.open() }) == (0, 1)

  expect writes_and_flushes(() => updater.merge_batch(3)) == (6, 7)
  expect updater.status() == :merging(5)
  expect writes_and_flushes(() => updater.merge_batch(3)) == (4, 4)
  expect updater.status() == :merging(3)
  expect writes_and_flushes(() => updater.merge_batch(3)) == (4, 4)
  expect updater.status() == :idle(:installed)
}

fn fail_first_flush(work: fn() fails DiskError | Problem) {
  BlockDevice.fail_after(0)
  expect work() fails DiskError {}
  BlockDevice.recover()
}

test "a batch whose first flush failed can be tried again through the same Updater" {
  var updater = updater_at(:confirmed)
  fail_first_flush(() => updater.merge_batch(3))
  updater.merge_batch(3)
  expect updater.status() == :merging(5)
}

test "a pause whose first flush failed keeps nothing, and the same Updater can start afresh" {
  (update, payload) = diff(image_of(old_system), image_of(new_system))
  var updater = Updater.open()
  updater.begin(update)
  updater.receive(payload)
  fail_first_flush(() => updater.pause())
  expect updater.status() == :idle(:no_update) and updater.kept() is none
  expect updater.resume(update) == 0
}

test "a confirmation whose first flush failed leaves its Updater read-only" {
  var updater = updater_at(:on_trial)
  fail_first_flush(() => updater.confirm())
  expect updater.confirm() fails Problem.must_reopen
  expect shows(updater, new_system)
}
