// A merge meets a block of the base or the journal that has gone bad.
import ../device { BlockDevice, DiskError }
import ../helpers { confirmed, shows }
import ../trialupdate { Problem }
import ./disks { unreadable, unwritable }
import ./laptop { fresh_disk, old_system }

with BlockDevice = fresh_disk()

test "a base block that can't be read holds up the last batch, which can't be taken back" {
  var updater = confirmed(old_system, "Xbcdefgh")
  with BlockDevice = unreadable(5) {
    expect updater.merge_batch() fails DiskError {}
    expect updater.status() == :merging(1)
    expect updater.discard() fails DiskError {}
  }

  expect updater.discard() fails Problem.wrong_phase
  updater.merge_batch()
  expect updater.status() == :idle(:installed) and shows(updater, "Xbcdefgh")
}

test "a journal that can't be written stops large batches, and small ones get by without it" {
  var updater = confirmed(old_system, "Xabcdefg")
  journal_at = old_system.size + 2  // The overlay has X and the index.
  with BlockDevice = unwritable(journal_at) {
    expect updater.merge_batch() fails DiskError {}
    expect shows(updater, "Xabcdefg")
    for blocks_left in reverse 1..=8 {
      expect updater.status() == :merging(blocks_left)
      updater.merge_batch(2)
      expect shows(updater, "Xabcdefg")
    }
  }

  expect updater.status() == :idle(:installed)
}
