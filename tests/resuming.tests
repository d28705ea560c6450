// Carries on with a download that was paused after two of its four blocks.
import ../device { BlockDevice, DiskError, block_size }
import ../helpers { image_of, shows, stage }
import ../trialupdate { Problem, Shortage, Updater }
import ../update { Change, Update }
import ./disks { dead, unwritable }
import ./paused {
  fresh_disk, kept_of, new_system, old_system, paused_disk, payload, state_at, update_to,
}
import ./steps { Step, anywhere_in_or_after }
import ./stops { boot_after_cut, cuts }

with BlockDevice = paused_disk()

const offered = update_to(new_system)

fn resume_after_cut(wanted: Update) -> Size {
  var updater = boot_after_cut()
  updater.resume(wanted)
}

test "a download resumes from the last whole block, with the tries that it's given now" {
  var updater = Updater.boot()
  expect updater.resume(offered) == 8192 and updater.status() == :receiving(8192)
  updater.receive(payload[8192..8292])

  updater = boot_after_cut()
  expect updater.resume(offered, tries: 5) == 8192
  updater.receive(payload[8192..])
  updater.finish()
  expect updater.kept() is none

  updater = boot_after_cut()
  expect updater.status() == :trial(4) and shows(updater, new_system) and updater.kept() is none
}

test "a download can be paused and resumed at every block, even the last" {
  var updater = Updater.boot()
  for blocks in 2..4 {
    expect updater.resume(offered) == blocks * block_size
    updater.receive(payload.chunk(blocks, block_size))
    updater.pause()
    if each(true, false) { updater = boot_after_cut() }
  }

  expect updater.resume(offered) == payload.size and updater.status() == :receiving(0)
  updater.finish()
  expect shows(boot_after_cut(), new_system)
}

test "with nothing kept, resuming starts afresh" with BlockDevice = fresh_disk() {
  var updater = Updater.open()
  expect updater.resume(offered) == 0 and updater.status() == :receiving(payload.size)
}

test "a download isn't resumed for the same changes in another order" {
  changes: List<Change> = [2, 0].map(first => Change { first, count: 2, content: :replaced })
  reordered = Update { ..offered, changes }
  expect resume_after_cut(reordered) == 0 and resume_after_cut(offered) == 8192

  var updater = boot_after_cut()
  expect updater.resume(reordered) == 0
  updater.receive(image_of("Y"))
  expect resume_after_cut(offered) == 0
}

test "a download isn't resumed for another new digest, or other changes with the same index" {
  changes: List<Change> = [0, 2].map(first => Change { first, count: 2, content: :replaced })
  expect resume_after_cut(each(update_to("WXYQefgh"), Update { ..offered, changes })) == 0
}

test "resuming refuses what beginning does, and changes nothing" {
  var updater = Updater.boot()
  disk = copy BlockDevice.contents
  shortage = Shortage { needed: 6, available: 5 }
  expect updater.resume(update_to("VWXYZfgh")) fails Problem.no_room(shortage)
  expect updater.resume(Update {
    ..offered,
    old_digest: offered.new_digest,
  }) fails Problem.wrong_base

  twice = offered.changes + offered.changes
  expect updater.resume(Update { ..offered, changes: twice }) fails Problem.bad_change(1)
  expect updater.pause() fails Problem.wrong_phase
  expect updater.resume(offered) == 8192
  expect updater.resume(offered) fails Problem.wrong_phase
  expect BlockDevice.contents == disk
}

test "a kept block that has worn isn't skipped" {
  worn = each(0, 1)
  BlockDevice.damage((old_system.size + worn) * block_size + each(0, block_size - 1))
  var updater = Updater.boot()
  offset = updater.resume(offered)
  expect offset == 0
  updater.receive(payload[offset..])
  updater.finish()

  updater = Updater.boot()
  expect updater.status() == :trial(2) and shows(updater, new_system)
}

test "a block that was overwritten before it was kept isn't skipped"
    with BlockDevice = fresh_disk() {
  var first = Updater.open(), second = Updater.open()
  first.begin(offered)
  second.begin(offered)
  first.receive(image_of("WX"))
  second.receive(image_of("Q"))
  first.pause()
  expect resume_after_cut(offered) == 0
}

test "a kept block that can't be read is a disk error, and is resumed once the fault has passed" {
  var updater = Updater.boot()
  with BlockDevice = dead(old_system.size + each(0, 1)) {
    expect updater.resume(offered) fails DiskError {}
  }

  expect updater.resume(offered) == 8192
}

test "a wrong payload is resumed, and then forgotten" with BlockDevice = fresh_disk() {
  var updater = Updater.open()
  updater.begin(offered)
  updater.receive(image_of("WQ"))
  updater.pause()

  updater = Updater.boot()
  expect updater.resume(offered) == 8192
  updater.receive(image_of("YZ"))
  expect updater.finish() fails Problem.wrong_digest
  expect updater.kept() is none and boot_after_cut().kept() is none
  expect resume_after_cut(offered) == 0
}

test "a download that another Updater has discarded can't go on" {
  var first = Updater.boot()
  expect first.resume(offered) == 8192
  var second = Updater.open()
  second.discard()

  disk = copy BlockDevice.contents
  expect first.receive(image_of("Y")) fails Problem.must_reopen
  expect first.pause() fails Problem.must_reopen
  expect BlockDevice.contents == disk

  var updater = Updater.boot()
  expect updater.status() == :idle(:no_update) and updater.kept() is none
  expect updater.discard() fails Problem.wrong_phase
}

test "an Updater that's out of date can't resume, even if it knows of nothing kept" {
  var newer = Updater.open()
  if each(true, false) { newer.discard() }
  var older = Updater.open()
  stage(edit newer, old_system, new_system)
  expect older.resume(offered) fails Problem.must_reopen
  expect older.status() == :idle(:no_update)
}

test "resuming doesn't mend a worn copy of the state, and the next write does" {
  var updater = Updater.boot()
  healthy = copy BlockDevice.contents[state_at * block_size..]
  BlockDevice.damage((state_at + each(0, 1)) * block_size)
  disk = copy BlockDevice.contents
  expect updater.resume(offered) == 8192 and BlockDevice.contents == disk
  updater.receive(image_of("Y"))
  expect BlockDevice.contents.ends_with(healthy)
}

test "with a dead state block, a kept download waits until the block can be written" {
  at = state_at + each(0, 1)
  BlockDevice.damage(at * block_size)
  with BlockDevice = each(unwritable(at), dead(at)) {
    var updater = Updater.boot()
    expect shows(updater, old_system) and updater.kept() == kept_of(new_system, 2)
    expect updater.resume(offered) fails Problem.must_reopen
  }

  expect resume_after_cut(offered) == 8192
}

test "a cut anywhere in a resumed download loses nothing that was kept" {
  var updater = Updater.boot()
  _ = updater.resume(offered)
  if each(true, false) { BlockDevice.damage((state_at + each(0, 1)) * block_size) }
  BlockDevice.fail_after(anywhere_in_or_after([Step.mend] + steps.first_receive + steps.finish))
  {
    updater.receive(payload[8192..])
    if each(true, false) { updater.pause() } else { updater.finish() }
  } catch DiskError(_) {}

  BlockDevice.cut_power(each(cuts(mixed: 4)))
  updater = Updater.boot()
  if updater.status() is :idle(_) {
    expect updater.resume(offered) is 8192 | 16_384
  } else {
    expect updater.status() == :trial(2) and shows(updater, new_system)
  }
}
