// Damages an update, or the base that it reads, at each stage before it's confirmed.
import sha256
import ../device { BlockDevice, DiskError, block_size }
import ../helpers { disk_with, image_of, merge_all, shows, stage }
import ../trialupdate { Problem, Updater }
import ./steps { Step, anywhere_in, during, stops_during }

// The image and the overlay are each checked in three pieces. The update replaces the first 130
// blocks, copies the next 10 from the start of the base, and leaves the last 10 alone.
const image_blocks = 150
const stored_blocks = 130
const old_system = List.filled_by(image_blocks, block => u8(100 + block))

const new_system =
  List.filled_by(stored_blocks, block => u8(1 + block % 40)) + old_system[..10] + old_system[140..]

// The first and last byte of each piece, and then the index.
const overlay_offsets = [0, 64, 128].flat_map(piece => {
  [piece * block_size, min(piece + 64, stored_blocks) * block_size - 1]
}) + [stored_blocks * block_size]

with BlockDevice = disk_with(old_system, stored_blocks + 1)

fn stage_update() {
  var updater = Updater.open()
  stage(edit updater, old_system, new_system)
}

fn damage_overlay(offset: Size) { BlockDevice.damage(image_blocks * block_size + offset) }

test "a large overlay that's intact is booted and confirmed" {
  stage_update()
  var updater = Updater.boot()
  expect shows(updater, new_system) and shows(Updater.open(), new_system)
  updater.confirm()
}

test "damage to any piece of a large overlay stops the trial boot" {
  stage_update()
  damage_overlay(each(overlay_offsets))
  updater = Updater.boot()
  expect updater.status() == :idle(:damaged) and shows(updater, old_system)
}

test "damage to any piece of a large overlay stops the confirmation" {
  stage_update()
  var updater = Updater.boot()
  damage_overlay(each(overlay_offsets))
  expect updater.confirm() fails Problem.damaged
  expect shows(Updater.boot(), old_system)
}

test "a boot that fails before it has discarded a damaged overlay doesn't let it be opened" {
  stage_update()
  damage_overlay(each(0, stored_blocks * block_size))

  // The usual save spends a try, and another discards the update.
  stop = anywhere_in(steps.staged_boot + [Step.save])
  BlockDevice.fail_after(stop)
  expect Updater.boot() fails DiskError {}
  BlockDevice.recover()

  if stops_during(:save, steps.staged_boot).has(stop) {
    expect Updater.open() fails Problem.damaged
  } else {
    expect shows(Updater.open(), old_system)
  }

  updater = Updater.boot()
  expect updater.status() == :idle(:damaged) and shows(updater, old_system)
}

test "an overlay that's damaged while it runs can't be opened, even once it's rejected" {
  stage_update()
  var updater = Updater.boot()
  if each(false, true) { updater.discard() }
  damage_overlay(0)
  expect Updater.open() fails Problem.damaged
  expect shows(Updater.boot(), old_system)
}

// A block that's copied, and the first and last that are left alone.
const needed_base_blocks = [3, 140, 149]

test "damage to a base block that the new image reads stops the trial boot" {
  stage_update()
  if each(false, true) { _ = Updater.boot() }
  BlockDevice.damage(each(needed_base_blocks) * block_size)
  expect Updater.boot().status() == :idle(:damaged)
}

test "damage to a base block that the new image reads stops the confirmation, with no write" {
  stage_update()
  var updater = Updater.boot()
  BlockDevice.damage(each(needed_base_blocks) * block_size)
  writes = BlockDevice.counts.writes
  expect updater.confirm() fails Problem.damaged
  expect BlockDevice.counts.writes == writes
  expect Updater.boot().status() == :idle(:damaged)
}

test "an update that reads a damaged base block can't be opened after a boot that failed" {
  stage_update()
  BlockDevice.damage(each(needed_base_blocks) * block_size)
  BlockDevice.fail_after(during(:save, steps.staged_boot))
  expect Updater.boot() fails DiskError {}
  BlockDevice.recover()
  expect Updater.open() fails Problem.damaged
}

test "damage to a base block that the new image doesn't read is mended by the update" {
  stage_update()
  BlockDevice.damage(each(10, 139) * block_size)
  var updater = Updater.boot()
  updater.confirm()
  merge_all(edit updater, max_blocks: 256)
  expect BlockDevice.contents.starts_with(image_of(new_system))
  expect updater.digest() == sha256.sha256(image_of(new_system))
}
