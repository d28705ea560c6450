// Cuts the power at every write and flush of a whole update.
import ../device { BlockDevice, DiskError }
import ../helpers { confirmed, disk_with, image_of, shows }
import ../simdisk { Cut, SimDisk }
import ../trialupdate { Problem, Updater }

// Each run provides a disk of its own. This tells the helpers what kind it is.
with BlockDevice = SimDisk.new(0)

const old_system = "abcdefgh"

// Shifts in both directions, a long cycle, swaps, and a bit of everything.
const new_systems: List<Text> = ["bcdefghX", "X.abcdef", "defghabc", "badcefgh", "caX.cYef"]

const cuts: List<Cut> = [:keep_all, :lose_all, :mixed(1), :mixed(2), :mixed(3)]

fn merge_all(edit updater: Updater) {
  while updater.status() is :merging(_) { updater.merge_batch(3) }
}

// Returns whether the power was cut, which it is unless the work needs no more than `calls`.
fn is_cut_short(calls: Size, cut: Cut, work: fn() fails DiskError | Problem) -> Bool {
  BlockDevice.fail_after(calls)
  work() catch DiskError(_) {
    BlockDevice.cut_power(cut)
    return true
  }

  BlockDevice.recover()
  false
}

test "a cut while a fresh image is formatted leaves that whole image, or no record of one" {
  cut = Cut.mixed(u32(each(0..20)))
  var calls: Size = 0
  loop {
    with BlockDevice = SimDisk.new(old_system.size + 4) {
      BlockDevice.write(0, image_of(old_system))  // It's still in the disk's cache.
      was_cut = is_cut_short(calls, cut, () => { _ = Updater.format(old_system.size) })
      BlockDevice.cut_power(cut)
      is_whole = shows(Updater.boot(), old_system) catch Problem(:not_formatted) { was_cut }
      expect is_whole
      if not was_cut { return }
    }

    calls += 1
  }
}

test "a cut before confirmation leaves the base alone, and boots one whole image" {
  new_system = each(new_systems)
  cut = each(cuts)
  var calls: Size = 0
  loop {
    with BlockDevice = disk_with(old_system, 4) {
      was_cut = is_cut_short(calls, cut, () => { _ = confirmed(old_system, new_system) })
      updater = Updater.boot()
      expect BlockDevice.contents.starts_with(image_of(old_system))
      expect shows(updater, if updater.status() is :idle(_) { old_system } else { new_system[..] })
      if not was_cut {
        expect updater.status() is :merging(_)
        return
      }
    }

    calls += 1
  }
}

test "a cut anywhere in a merge leaves the new image readable, and the merge finishes" {
  set_time_limit(120s)
  new_system = each(new_systems)
  cut = each(cuts)
  spare_blocks = each(3, 8)
  var calls: Size = 0
  loop {
    with BlockDevice = disk_with(old_system, spare_blocks) {
      var updater = confirmed(old_system, new_system)
      was_cut = is_cut_short(calls, cut, () => merge_all(edit updater))
      expect shows(updater, new_system)

      updater = Updater.boot()
      expect shows(updater, new_system)
      merge_all(edit updater)
      expect updater.status() == :idle(:installed)
      expect BlockDevice.contents.starts_with(image_of(new_system))
      if not was_cut { return }
    }

    calls += 1
  }
}
