// The largest and smallest arguments that a caller can give.
import ../device { BlockDevice }
import ../helpers { image_of, shows }
import ../trialupdate { Problem, Updater }
import ../update { diff }
import ./laptop { fresh_disk, new_system, old_system, updater_at }

with BlockDevice = fresh_disk()

test "an update with 255 tries is booted 255 times, and then discarded" {
  (update, payload) = diff(image_of(old_system), image_of(new_system))
  var updater = Updater.open()
  updater.begin(update, tries: 255)
  updater.receive(payload)
  updater.finish()
  for tries_left in reverse 0..255 {
    updater = Updater.boot()
    expect updater.status() == :trial(u8(tries_left)) and shows(updater, new_system)
  }

  updater = Updater.boot()
  expect updater.status() == :idle(:out_of_tries) and shows(updater, old_system)
}

test "a read of no bytes can be at the image's end, but not past it" {
  updater = updater_at(each(laptop.Stage.all))
  var nothing = List<u8>()
  updater.read(32_768, edit nothing)
  expect updater.read(32_769, edit nothing) fails Problem.out_of_range
}
