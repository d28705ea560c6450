// Cuts the power at every write and flush of a whole update.
import ../device { BlockDevice }
import ../helpers { confirmed, disk_with, image_of, merge_all, shows }
import ../simdisk { SimDisk }
import ../trialupdate { Problem, Updater }
import ./stops { at_every_stop, cuts, is_cut_short }

// Each run provides a disk of its own. This tells the helpers what kind it is.
with BlockDevice = SimDisk.new(0)

const old_system = "abcdefgh"

// Shifts in both directions, a long cycle, swaps, and a bit of everything.
const new_systems: List<Text> = ["bcdefghX", "X.abcdef", "defghabc", "badcefgh", "caX.cYef"]

test "a cut while a fresh image is formatted leaves that whole image, or no record of one" {
  cut = each(cuts(mixed: 20))
  at_every_stop(stop => {
    with BlockDevice = SimDisk.new(old_system.size + 4) {
      BlockDevice.write(0, image_of(old_system))  // It's still in the disk's cache.
      was_cut = is_cut_short(stop, cut, () => { _ = Updater.format(old_system.size) })
      is_whole = shows(Updater.boot(), old_system) catch Problem(:not_formatted) { was_cut }
      expect is_whole
      was_cut
    }
  })
}

test "a cut before confirmation leaves the base alone, and boots one whole image" {
  new_system = each(new_systems)
  cut = each(cuts(mixed: 4))
  at_every_stop(stop => {
    with BlockDevice = disk_with(old_system, 4) {
      was_cut = is_cut_short(stop, cut, () => { _ = confirmed(old_system, new_system) })
      updater = Updater.boot()
      expect BlockDevice.contents.starts_with(image_of(old_system))
      expect shows(updater, if updater.status() is :idle(_) { old_system } else { new_system[..] })
      expect was_cut or updater.status() is :merging(_)
      was_cut
    }
  })
}

test "a cut anywhere in a merge leaves the new image readable, and the merge finishes" {
  set_time_limit(120s)
  new_system = each(new_systems)
  cut = each(cuts(mixed: 4))
  spare_blocks = each(3, 8)
  at_every_stop(stop => {
    with BlockDevice = disk_with(old_system, spare_blocks) {
      var updater = confirmed(old_system, new_system)
      was_cut = is_cut_short(stop, cut, () => merge_all(edit updater))
      expect shows(updater, new_system)

      updater = Updater.boot()
      expect shows(updater, new_system)
      merge_all(edit updater)
      expect updater.status() == :idle(:installed)
      expect BlockDevice.contents.starts_with(image_of(new_system))
      was_cut
    }
  })
}
