// Stops a call partway, and cuts the power. A stop is how many writes and flushes succeed first.
import ../device { BlockDevice, DiskError }
import ../simdisk { Cut, SimDisk }
import ../trialupdate { Problem, Updater }

// Each test provides a disk of its own. This tells the helpers what kind it is.
with BlockDevice = SimDisk.new(0)

// Cuts that keep and lose the whole cache, and this many that keep, lose, tear or scramble each
// block in it.
pub fn cuts(mixed: Size) -> List<Cut> {
  [Cut.keep_all, Cut.lose_all] + List.filled_by(mixed, seed => Cut.mixed(u32(seed)))
}

pub fn boot_after_cut() -> Updater {
  BlockDevice.cut_power(:lose_all)
  Updater.boot()
}

// Returns whether the work got as far as the stop. The disk then works again, with its cache kept.
pub fn is_stopped(stop: Size, work: fn() fails DiskError | Problem) -> Bool {
  BlockDevice.fail_after(stop)
  var was_stopped = false
  work() catch DiskError(_) { was_stopped = true }
  BlockDevice.recover()
  was_stopped
}

// The same, and then cuts the power.
pub fn is_cut_short(stop: Size, cut: Cut, work: fn() fails DiskError | Problem) -> Bool {
  was_stopped = is_stopped(stop, work)
  BlockDevice.cut_power(cut)
  was_stopped
}

// Makes an attempt with each stop in turn, until one returns false, because it wasn't stopped.
pub fn at_every_stop(attempt: fn(Size) -> Bool fails DiskError | Problem) {
  var stop: Size = 0
  while attempt(stop) { stop += 1 }
}
