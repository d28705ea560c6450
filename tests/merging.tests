import sha256
import ../device { BlockDevice }
import ../helpers { confirmed, disk_with, image_of, shows, stage }
import ../trialupdate { Problem, Updater }
import ./steps { at_start_of }
import ./stops { cuts }

const old_system = "abcdefgh"

with BlockDevice = disk_with(old_system, 9)

// Returns the number of batches.
fn merge_while_reading(edit updater: Updater, new_system: Str, max_blocks: Int) -> Int {
  var batches = 0
  while updater.status() is :merging(_) {
    updater.merge_batch(max_blocks)
    batches += 1
    expect shows(updater, new_system)
  }

  expect updater.status() == :idle(:installed)
  expect BlockDevice.contents.starts_with(image_of(new_system))
  batches
}

test "reads give the new image after every batch" {
  new_system = each(
    "abcdefgh",
    "STUVWXYZ",
    "........",
    "aaaaaaaa",
    "bcdefghX",
    "Xabcdefg",
    "defghabc",
    "hgfedcba",
    "baX.cYcc",
  )

  var updater = confirmed(old_system, new_system)
  _ = merge_while_reading(edit updater, new_system, each(1, 3, Int.max_value()))
}

test "a merge goes on from its last batch after a boot" {
  var updater = confirmed(old_system, "VWXYZ..h")
  for blocks_left in [7, 4, 1] {
    updater = Updater.boot()
    expect updater.status() == :merging(blocks_left)
    updater.merge_batch(3)
    BlockDevice.cut_power(:lose_all)
  }

  expect Updater.boot().status() == :idle(:installed)
}

test "the merged image is the base for the next update" {
  var updater = confirmed(old_system, "Xabcdefg")
  _ = merge_while_reading(edit updater, "Xabcdefg", 3)
  expect updater.digest() == sha256.sha256(image_of("Xabcdefg"))
  expect stage(edit updater, old_system, "Xabcdefg") fails Problem.wrong_base

  updater = confirmed("Xabcdefg", "abcdefgY")
  _ = merge_while_reading(edit updater, "abcdefgY", 3)
}

test "an update can't be merged until it's confirmed" {
  var updater = Updater.open()
  expect updater.merge_batch() fails Problem.wrong_phase
  stage(edit updater, old_system, "Xabcdefg")
  expect updater.merge_batch() fails Problem.wrong_phase
  updater = Updater.boot()
  expect updater.merge_batch() fails Problem.wrong_phase
  updater.discard()
  expect updater.merge_batch() fails Problem.wrong_phase
  expect BlockDevice.contents.starts_with(image_of(old_system))
}

test "neighboring blocks are merged by one write" {
  var updater = confirmed(old_system, "abcdabX.")
  writes = BlockDevice.counts.writes
  expect merge_while_reading(edit updater, "abcdabX.", 8) == 1
  expect BlockDevice.counts.writes == writes + 1 + trialupdate.state_blocks
}

test "a later batch that needs no journal saves only once" {
  var updater = confirmed(old_system, "abcdWXYZ")
  updater.merge_batch(2)
  writes = BlockDevice.counts.writes
  updater.merge_batch(2)
  expect BlockDevice.counts.writes == writes + 1 + trialupdate.state_blocks
}

test "a shift is merged in whole batches through the journal" {
  new_system = each("Xabcdefg", "bcdefghX")
  var updater = confirmed(old_system, new_system)
  expect merge_while_reading(edit updater, new_system, 4) == 2
}

test "with no room for a journal, a shift is merged a block at a time" {
  with BlockDevice = disk_with(old_system, 2) {
    var updater = confirmed(old_system, "Xabcdefg")
    expect merge_while_reading(edit updater, "Xabcdefg", 4) == 8
  }
}

test "a small journal stays clear of the state after a larger batch that didn't need it" {
  // The first batch has seven blocks. The rest of the shift then fills a journal of three.
  with BlockDevice = disk_with("abcdefghijkl", 4) {
    var updater = confirmed("abcdefghijkl", "llllllhijkkl")
    expect merge_while_reading(edit updater, "llllllhijkkl", 256) == 2
  }
}

test "a batch in the journal is finished whole, even if the next call asks for less" {
  var updater = confirmed(old_system, "Xabcdefg")
  BlockDevice.fail_after(at_start_of(:base, steps.journaled_batch))
  expect updater.merge_batch(5) fails device.DiskError {}
  BlockDevice.cut_power(each(cuts(mixed: 3)))

  updater = Updater.boot()
  expect updater.status() == :merging(8) and shows(updater, "Xabcdefg")
  updater.merge_batch(1)
  expect updater.status() == :merging(3) and shows(updater, "Xabcdefg")
}

// Every pass over the disk takes several pieces at this size.
test "two large regions can swap" {
  first = List.filled_by(100, block => u8(50 + block))
  second = List.filled_by(100, block => u8(150 + block))
  with BlockDevice = disk_with(first + second, 101) {
    var updater = confirmed(first + second, second + first)
    expect updater.lookup_size() == 7 * 8 + 2 * 4
    updater.merge_batch()
    expect shows(updater, second + first)
    updater.merge_batch()
    expect updater.status() == :idle(:installed) and shows(updater, second + first)
  }
}
