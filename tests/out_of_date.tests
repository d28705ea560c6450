// Two Updaters are open on one disk, and the newer changes the saved state.
import ../device { BlockDevice, block_size }
import ../helpers { image_of, merge_all, shows, stage }
import ../simdisk { Counts }
import ../trialupdate { Problem, Updater }
import ../update { diff }
import ./disks { Meter }
import ./laptop { Stage, fresh_disk, new_system, old_system, state_at, updater_at }
import ./stops { at_every_stop, is_stopped }

with BlockDevice = fresh_disk()

fn shows_or_refuses(updater: Updater, picture: Str) -> Bool {
  shows(updater, picture) catch Problem(:must_reopen) { true }
}

test "an Updater that's still on trial can't misread or discard a half-merged image" {
  var older = updater_at(:on_trial), newer = Updater.open()
  newer.confirm()
  newer.merge_batch(3)

  disk = copy BlockDevice.contents
  expect shows_or_refuses(older, new_system)
  expect older.discard() fails Problem.must_reopen
  expect older.confirm() fails Problem.must_reopen
  expect BlockDevice.contents == disk

  var booted = Updater.boot()
  expect shows(booted, new_system)
  merge_all(edit booted)
  expect booted.status() == :idle(:installed)
}

test "an Updater can't merge again what another has merged" {
  var older = updater_at(:confirmed), newer = Updater.open()
  merge_all(edit newer)
  expect older.merge_batch() fails Problem.must_reopen

  booted = Updater.boot()
  expect booted.status() == :idle(:installed) and shows(booted, new_system)
}

test "an Updater that's merging reads on after each of another's batches, and can't write" {
  var a = updater_at(:confirmed), b = Updater.open()
  while a.status() is :merging(_) {
    a.merge_batch(3)
    counts = BlockDevice.counts
    expect shows(b, new_system)
    expect b.merge_batch() fails Problem.must_reopen
    expect b.discard() fails Problem.must_reopen
    expect BlockDevice.counts == Counts { ..counts, reads: BlockDevice.counts.reads }
  }

  expect a.status() == :idle(:installed)
}

test "a download can't overwrite an update that another has staged" {
  var older = Updater.open(), newer = Updater.open()
  (update, payload) = diff(image_of(old_system), image_of("Ybcdefgh"))
  older.begin(update)
  stage(edit newer, old_system, new_system)
  expect older.receive(payload) fails Problem.must_reopen
  expect older.finish() fails Problem.must_reopen

  booted = Updater.boot()
  expect booted.status() == :trial(2) and shows(booted, new_system)
}

test "an Updater on trial has to be reopened once another has confirmed the update" {
  older = updater_at(:on_trial)
  var newer = Updater.open()
  newer.confirm()
  expect older.status() == :trial(2)
  expect shows(older, new_system) fails Problem.must_reopen

  reopened = Updater.open()
  expect reopened.status() == :merging(8) and shows(reopened, new_system)
}

test "discarding a download leaves alone an update that another Updater has staged since" {
  var older = Updater.open()
  older.begin(diff(image_of(old_system), image_of(new_system)).0)
  _ = updater_at(:staged)

  counts = BlockDevice.counts
  older.discard()
  expect BlockDevice.counts == counts and older.status() == :idle(:no_update)

  booted = Updater.boot()
  expect booted.status() == :trial(2) and shows(booted, new_system)
}

test "opening and reading a second Updater changes nothing for the first" {
  var older = updater_at(:on_trial)
  expect shows(Updater.open(), new_system) and shows(older, new_system)
  older.confirm()
  merge_all(edit older)
  expect older.status() == :idle(:installed)
}

test "an Updater is still out of date once the state has come back to what it was" {
  var older = updater_at(:staged), newer = Updater.open()
  if each(true, false) { newer.discard() } else { newer = Updater.format(old_system.size) }
  stage(edit newer, old_system, new_system)
  expect older.discard() fails Problem.must_reopen
}

// The newer one writes to the base before it saves, so the state alone doesn't show that it has.
test "an Updater whose batch failed reads on, however far another then gets" {
  set_time_limit(120s)
  max_blocks = each(1, 3, 8)
  at_every_stop(older_stop => {
    var was_older_stopped = false
    at_every_stop(newer_stop => {
      with BlockDevice = fresh_disk() {
        var older = updater_at(:confirmed)
        was_older_stopped = is_stopped(older_stop, () => merge_all(edit older, max_blocks))

        var newer = Updater.open()
        expect shows(older, new_system)
        was_newer_stopped = is_stopped(newer_stop, () => merge_all(edit newer))
        expect shows(older, new_system)
        was_newer_stopped
      }
    })

    was_older_stopped
  })
}

test "with both copies worn, an Updater can't tell whether it's out of date, so it refuses" {
  var updater = updater_at(:on_trial)
  for at in state_at..state_at + 2 { BlockDevice.damage(at * block_size) }
  expect shows(updater, new_system) fails Problem.must_reopen
  expect updater.confirm() fails Problem.must_reopen
}

test "a read takes one block more in a trial or a merge, and none more otherwise" {
  updater = updater_at(each(Stage.all))
  var meter = Meter {}, two_blocks = [u8(0); 2 * block_size]
  with BlockDevice = edit meter { updater.read(0, edit two_blocks) }
  expect meter.blocks_read == if updater.status() is :trial(_) | :merging(_) { 3 } else { 2 }
}

test "a download doesn't use the disk until it has a whole block" {
  var updater = Updater.open()
  (update, payload) = diff(image_of(old_system), image_of(new_system))
  counts = BlockDevice.counts
  updater.begin(update)
  for piece in payload[..block_size - 1].chunks(100) { updater.receive(piece) }
  expect BlockDevice.counts == counts
}
