// Fails each disk call of a whole update in turn, reads included, with a disk that works again at
// once. SimDisk can't show this, since it fails every call after the first, and never a read alone.
import ../device { BlockDevice, DiskError }
import ../helpers { disk_with, image_of, shows, stage }
import ../simdisk { SimDisk }
import ../trialupdate { Problem, Updater }
import ./disks { Glitch }
import ./stops { at_every_stop }

// Each run provides a disk of its own. This tells the helpers what kind it is.
with BlockDevice = SimDisk.new(0)

const old_system = "abcdefgh"

fn take_step(edit updater: Updater, new_system: Str) {
  match updater.status() {
    :idle(:no_update) => stage(edit updater, old_system, new_system)
    :staged => updater = Updater.boot()
    :trial(_) => updater.confirm()
    :merging(_) => updater.merge_batch(3)
    else => panic("a good update became {updater.status()}")
  }
}

test "one failed call never shows a wrong image, or costs a good update" {
  set_time_limit(120s)
  new_system = each("Xabcdefg", "defghabc", "caX.cYef")
  reboots = each(false, true)
  at_every_stop(stop => {
    var glitch = Glitch { calls_before: stop }
    with BlockDevice = disk_with(old_system, 7) {
      var updater = Updater.open()
      while updater.status() != :idle(:installed) {
        was_staged = updater.status() is :staged
        {
          with BlockDevice = edit glitch { take_step(edit updater, new_system) }
        } catch problem {
          expect problem is DiskError(_) | Problem(:must_reopen)
          if reboots { BlockDevice.cut_power(:mixed(u32(stop))) }
          if reboots or was_staged or problem is Problem(_) { updater = Updater.boot() }
        }

        is_old = updater.status() is :idle(:no_update) | :staged
        expect shows(updater, if is_old { old_system } else { new_system })
        if is_old or updater.status() is :trial(_) {
          expect BlockDevice.contents.starts_with(image_of(old_system))
        }
      }

      expect BlockDevice.contents.starts_with(image_of(new_system))
    }

    glitch.has_struck()
  })
}
