import sha256
import ../device { BlockDevice, DiskError }
import ../helpers { disk_with, image_of, shows, stage }
import ../simdisk { SimDisk }
import ../src/plan { Plan }
import ../trialupdate { Problem, Updater }
import ../update { diff }
import ./disks { unreadable }

const old_system = "abcdef"
const new_system = "baX.cY"

// The overlay has X and Y, a block that breaks the swap, and then the index.
const overlay_blocks = 4
const stored_offset = 6 * 4096
const index_offset = 9 * 4096

fn staged_disk() -> SimDisk {
  var disk = disk_with(old_system, overlay_blocks)
  with BlockDevice = edit disk {
    var updater = Updater.open()
    stage(edit updater, old_system, new_system)
  }

  disk
}

with BlockDevice = staged_disk()

test "a trial boot reads the new image, and leaves the base alone" {
  updater = Updater.boot()
  expect updater.status() == :trial(2) and shows(updater, new_system)
  expect updater.digest() == sha256.sha256(image_of(new_system))
  expect BlockDevice.contents.starts_with(image_of(old_system))
}

test "opening doesn't spend a try" {
  _ = Updater.boot()
  for _ in 0..5 { expect Updater.open().status() == :trial(2) }
  expect shows(Updater.open(), new_system)
}

test "three boots that aren't confirmed discard the update" {
  for tries_left in [u8(2), 1, 0] {
    expect Updater.boot().status() == :trial(tries_left)
    BlockDevice.cut_power(:lose_all)
  }

  var updater = Updater.boot()
  expect updater.status() == :idle(:out_of_tries) and shows(updater, old_system)
  expect updater.digest() == sha256.sha256(image_of(old_system))

  stage(edit updater, old_system, "Zbcdef")
  expect shows(Updater.boot(), "Zbcdef")
}

test "the caller chooses the number of tries, and the last one can be confirmed" {
  var updater = Updater.open()
  updater.discard()
  (update, _) = diff(image_of(old_system), image_of(".bcdef"))
  updater.begin(update, tries: 1)
  updater.finish()

  updater = Updater.boot()
  expect updater.status() == :trial(0)
  updater.confirm()
  expect updater.status() == :merging(1)
}

test "a confirmed update is booted from then on" {
  var updater = Updater.boot()
  updater.confirm()
  expect updater.confirm() fails Problem.wrong_phase
  for _ in 0..5 { expect shows(Updater.boot(), new_system) }
}

test "an update that hasn't been booted can be discarded, but not confirmed" {
  var updater = Updater.open()
  expect updater.confirm() fails Problem.wrong_phase
  updater.discard()
  expect updater.discard() fails Problem.wrong_phase
  expect Updater.boot().status() == :idle(:discarded)
}

test "a download can be abandoned" {
  var updater = Updater.open()
  updater.discard()
  (update, _) = diff(image_of(old_system), image_of(new_system))
  updater.begin(update)
  updater.discard()
  expect updater.finish() fails Problem.wrong_phase
}

test "a running update that's discarded stays readable until the next boot" {
  var updater = Updater.boot()
  for _ in 0..each(1, 2) { updater.discard() }
  expect updater.status() == :rejected
  expect shows(updater, new_system) and shows(Updater.open(), new_system)
  expect updater.confirm() fails Problem.wrong_phase
  expect stage(edit updater, old_system, "Zbcdef") fails Problem.wrong_phase

  updater = Updater.boot()
  expect updater.status() == :idle(:discarded) and shows(updater, old_system)
}

test "a damaged overlay isn't booted" {
  BlockDevice.damage(each(stored_offset, index_offset - 1, index_offset, index_offset + 8))
  updater = Updater.boot()
  expect updater.status() == :idle(:damaged) and shows(updater, old_system)
}

test "an overlay that's damaged during its trial can't be confirmed" {
  var updater = Updater.boot()
  BlockDevice.damage(each(stored_offset, index_offset))
  expect updater.confirm() fails Problem.damaged
  expect shows(Updater.boot(), old_system)
}

test "a damaged index is reported, and the half-merged base isn't shown in its place" {
  var updater = Updater.boot()
  updater.confirm()
  updater.merge_batch(1)
  BlockDevice.damage(index_offset)
  expect Updater.boot() fails Problem.damaged
  expect Updater.open() fails Problem.damaged
}

test "damage to any byte of a merge's index is reported, even if it leaves a safe index" {
  var updater = Updater.boot()
  updater.confirm()
  updater.merge_batch(1)
  (update, _) = diff(image_of(old_system), image_of(new_system))
  for offset in 0..Plan(update.changes, old_system.size).index_bytes.size {
    BlockDevice.damage(index_offset + offset)
    expect Updater.boot() fails Problem.damaged
    BlockDevice.damage(index_offset + offset)  // This flips the bit back.
  }

  expect shows(Updater.boot(), new_system)
}

test "an overlay that can't be read runs out of tries" {
  with BlockDevice = unreadable(old_system.size, count: overlay_blocks) {
    for _ in 0..3 { expect Updater.boot() fails DiskError {} }
    expect shows(Updater.boot(), old_system)
  }
}
