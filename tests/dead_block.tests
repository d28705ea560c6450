// One of the state's two blocks goes bad, and can't be written again.
import ../device { BlockDevice, DiskError, block_size }
import ../helpers { shows, stage }
import ../trialupdate { Problem, Updater }
import ./laptop { fresh_disk, new_system, old_system, state_at }

with BlockDevice = fresh_disk()

type DeadBlock { at: Int, is_readable: Bool }

fn DeadBlock.is_in(self, first: Int, size: Size) -> Bool {
  first <= @at < first + size / block_size
}

DeadBlock is BlockDevice {
  forward block_count, flush

  fn read(self, first: Int, edit out: [u8]) fails DiskError {
    if not @is_readable and @is_in(first, out.size) { fail DiskError {} }
    BlockDevice.read(first, edit out)
  }

  fn write(self, first: Int, bytes: [u8]) fails DiskError {
    if @is_in(first, bytes.size) { fail DiskError {} }
    BlockDevice.write(first, bytes)
  }
}

fn spoil_either_copy() -> DeadBlock {
  at = state_at + each(0, 1)
  BlockDevice.damage(at * block_size)
  DeadBlock { at, is_readable: each(true, false) }
}

test "a laptop with no update boots from the good copy, and refuses an update" {
  with BlockDevice = spoil_either_copy() {
    var updater = if each(true, false) { Updater.boot() } else { Updater.open() }
    expect updater.status() == :idle(:no_update) and shows(updater, old_system)
    expect stage(edit updater, old_system, new_system) fails Problem.must_reopen
  }
}
