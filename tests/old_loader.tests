// The boot loader is a version from before downloads were kept, and the system is this one.
import crc
import ../device { BlockDevice, DiskError, block_size }
import ../helpers { image_of, shows }
import ../trialupdate { Updater }
import ./disks { unwritable }
import ./formats { untouched_disk }
import ./paused { new_system, old_system, paused_disk, state_at, update_to }
import ./steps { anywhere_in, halfway_through_save }
import ./stops { cuts }

with BlockDevice = paused_disk()

// What that version makes of a copy of the state: all but the extras, or none if it's worn.
fn old_reading(at: Size) -> List<u8>? {
  var block = copy BlockDevice.contents.chunk(at, block_size)
  if not block.starts_with("TRIALUPD") { return none }
  if block.load_le32(8) != crc.crc32c(0, block[12..]) { return none }
  block[16 + Int(block.load_le32(12))..block_size - 8].fill(0)
  block.store_le32(8, crc.crc32c(0, block[12..]))
  block
}

// It goes by the first copy that's intact, and writes what it read over one that differs.
fn old_boot() {
  at = BlockDevice.block_count() - 2
  first = old_reading(at)
  second = old_reading(at + 1)
  if first == second { return }
  block = (first else second) else panic("both copies are worn")
  BlockDevice.write(if first is none { at } else { at + 1 }, block)
  BlockDevice.flush()
}

fn resume() -> Size {
  var updater = Updater.open()
  updater.resume(update_to(new_system))
}

test "a download outlives an old loader's mending of either copy, and is then in both again" {
  healthy = copy BlockDevice.contents
  BlockDevice.damage((state_at + each(0, 1)) * block_size)
  old_boot()
  expect resume() == 8192 and BlockDevice.contents == healthy
}

test "a cut in a pause loses nothing that was kept, even if an old loader boots next" {
  var updater = Updater.open()
  _ = updater.resume(update_to(new_system))
  updater.receive(image_of("Y"))
  BlockDevice.fail_after(anywhere_in(steps.pause))
  expect updater.pause() fails DiskError {}
  BlockDevice.cut_power(each(cuts(mixed: 12)))
  old_boot()
  expect resume() is 8192 | 12_288
}

test "a download that was forgotten doesn't come back from the second copy of the state" {
  var updater = Updater.open()
  BlockDevice.fail_after(halfway_through_save(steps.discard))
  expect updater.discard() fails DiskError {}
  BlockDevice.cut_power(:lose_all)
  if each(true, false) { old_boot() }
  expect Updater.open().kept() is none
}

test "the old system is still read if the copy that an old loader mended then dies" {
  at = state_at + each(0, 1)
  BlockDevice.damage(at * block_size)
  old_boot()
  with BlockDevice = unwritable(at) { expect shows(Updater.open(), old_system) }

  expect resume() == 8192
}

test "the mark that the base is untouched outlives an old loader's mending of either copy" {
  with BlockDevice = untouched_disk() {
    healthy = copy BlockDevice.contents
    BlockDevice.damage((BlockDevice.block_count() - each(1, 2)) * block_size)
    old_boot()
    expect shows(Updater.open(), "Xabcd.hg") and BlockDevice.contents == healthy
  }
}
