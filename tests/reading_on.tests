// One Updater reads, and is never reopened, while another merges.
import ../device { BlockDevice, DiskError, block_size }
import ../helpers { confirmed, disk_with, shows }
import ../trialupdate { Updater }
import ./laptop { fresh_disk, new_system, old_system, updater_at }
import ./out_of_date { Meter }

with BlockDevice = fresh_disk()

// Each kind of change, a shift, a long cycle, a few changes, and none.
const new_systems: List<Text> = [new_system, "bcdefghX", "defghabc", "abXdefga", old_system]

test "for any update and journal, reads go on wherever a merge is stopped, and to its end" {
  set_time_limit(120s)
  promised = each(new_systems)
  spare_blocks = each(3, 8)
  max_blocks = each(1, 3, 8)
  var calls: Size = 0
  loop {
    with BlockDevice = disk_with(old_system, spare_blocks) {
      first = confirmed(old_system, promised)
      var merger = Updater.open(), was_stopped = false
      BlockDevice.fail_after(calls)
      {
        while merger.status() is :merging(_) { merger.merge_batch(max_blocks) }
      } catch DiskError(_) {
        was_stopped = true
      }

      BlockDevice.recover()
      expect shows(first, promised) and shows(merger, promised)
      later = Updater.open()
      var finisher = Updater.open()
      while finisher.status() is :merging(_) {
        finisher.merge_batch(2)
        expect shows(first, promised) and shows(merger, promised) and shows(later, promised)
      }

      if not was_stopped { return }
    }

    calls += 1
  }
}

test "such a read takes only its own blocks and one of the state" {
  var merger = updater_at(:confirmed), two_blocks = [u8(0); 2 * block_size]
  reader = Updater.open()
  while merger.status() is :merging(_) {
    merger.merge_batch(1)
    var meter = Meter {}
    with BlockDevice = edit meter { reader.read(0, edit two_blocks) }
    expect meter.blocks_read == 3
  }
}
