// One Updater reads, and is never reopened, while another merges.
import ../device { BlockDevice, block_size }
import ../helpers { confirmed, disk_with, image_of, merge_all, shows, stage }
import ../trialupdate { Problem, Updater }
import ./disks { Meter }
import ./laptop { fresh_disk, new_system, old_system, overlay_at, updater_at }
import ./stops { at_every_stop, is_stopped }

with BlockDevice = fresh_disk()

// Each kind of change, a shift, a long cycle, a few changes, and none.
const new_systems: List<Text> = [new_system, "bcdefghX", "defghabc", "abXdefga", old_system]

test "for any update and journal, reads go on wherever a merge is stopped, and to its end" {
  set_time_limit(120s)
  promised = each(new_systems)
  spare_blocks = each(3, 8)
  max_blocks = each(1, 3, 8)
  at_every_stop(stop => {
    with BlockDevice = disk_with(old_system, spare_blocks) {
      first = confirmed(old_system, promised)
      var merger = Updater.open()
      was_stopped = is_stopped(stop, () => merge_all(edit merger, max_blocks))
      expect shows(first, promised) and shows(merger, promised)
      later = Updater.open()
      var finisher = Updater.open()
      while finisher.status() is :merging(_) {
        finisher.merge_batch(2)
        expect shows(first, promised) and shows(merger, promised) and shows(later, promised)
      }

      was_stopped
    }
  })
}

test "a read during another's merge takes only its own blocks and one of the state" {
  var merger = updater_at(:confirmed), two_blocks = [u8(0); 2 * block_size]
  reader = Updater.open()
  while merger.status() is :merging(_) {
    merger.merge_batch(1)
    var meter = Meter {}
    with BlockDevice = edit meter { reader.read(0, edit two_blocks) }
    expect meter.blocks_read == 3
  }
}

test "a merge's reader goes on through the next download, but not once the base changes again" {
  var merger = updater_at(:confirmed)
  reader = Updater.open()
  merge_all(edit merger)
  stage(edit merger, new_system, "YZbcd.hg")
  expect reader.status() == :merging(8) and shows(reader, new_system)

  merger = Updater.boot()
  merger.confirm()
  while merger.status() is :merging(_) {
    merger.merge_batch(1)
    expect shows(reader, new_system) fails Problem.must_reopen
  }
}

test "a merge's reader is refused once the update has been discarded" {
  var other = updater_at(:confirmed)
  reader = Updater.open()
  other.discard()
  expect shows(reader, new_system) fails Problem.must_reopen
  _ = Updater.boot()
  expect shows(reader, new_system) fails Problem.must_reopen
}

test "a last batch that finds the image corrupt doesn't stop another Updater's reads" {
  var merger = updater_at(:confirmed), last_block = [u8(0); block_size]
  reader = Updater.open()
  BlockDevice.damage(overlay_at * block_size)
  merge_all(edit merger)
  reader.read(7 * block_size, edit last_block)
  expect merger.status() == :idle(:corrupt) and last_block[..] == image_of("g")
}
