import ../device { BlockDevice, DiskError }
import ../helpers { disk_with, image_of, shows, stage }
import ../trialupdate { Problem, Shortage, Updater }
import ../update { Change, Update, diff }
import ./steps { anywhere_before, during }

with BlockDevice = disk_with("abcdef", 4)

fn update_to(picture: Str) -> (Update, List<u8>) { diff(image_of("abcdef"), image_of(picture)) }

test "staging leaves the base, and the running system, as they were" {
  var updater = Updater.open()
  expect updater.status() == :idle(:no_update)
  stage(edit updater, "abcdef", "baX.cY")
  expect updater.status() == :staged and shows(updater, "abcdef")
  expect Updater.open().status() == :staged and shows(Updater.open(), "abcdef")
  expect BlockDevice.contents.starts_with(image_of("abcdef"))
}

test "the payload can come in pieces of any size" {
  (update, payload) = update_to("XYZdef")
  var updater = Updater.open(), bytes_left = 3 * 4096
  updater.begin(update)
  for piece in payload.chunks(each(100, 4095, 4096, 4097, 9000, 20_000)) {
    expect updater.status() == :receiving(bytes_left)
    updater.receive([])
    updater.receive(piece)
    bytes_left -= piece.size
  }

  updater.finish()
  expect updater.status() == :staged
}

test "an overlay that's one block too large is refused, with nothing written" {
  var updater = Updater.open()
  disk = copy BlockDevice.contents

  // The second needs three replaced blocks, one to break the swap, and the index.
  (update, _) = update_to(each("WXYZef", "XYZdfe"))
  expect updater.begin(update) fails Problem.no_room(Shortage { needed: 5, available: 4 })
  expect BlockDevice.contents == disk and updater.status() == :idle(:no_update)
}

test "an update for another image is refused" {
  var updater = Updater.open()
  expect stage(edit updater, "abcdeg", "Xbcdeg") fails Problem.wrong_base
}

test "a bad change is refused" {
  var updater = Updater.open()
  (update, _) = update_to("abcdef")
  changes: List<Change> = [Change { first: 6, count: 1, content: :zeroed }]
  expect updater.begin(Update { ..update, changes }) fails Problem.bad_change(0)
}

test "a payload of the wrong size is refused, and can be put right" {
  (update, payload) = update_to("Xbcdef")
  var updater = Updater.open()
  updater.begin(update)
  updater.receive(payload[..4095])
  expect updater.finish() fails Problem.payload_too_short
  expect updater.receive(payload[4094..]) fails Problem.payload_too_long
  updater.receive(payload[4095..])
  updater.finish()
  expect updater.status() == :staged
}

test "a wrong payload is never staged" {
  (update, _) = update_to("Xbcdef")
  var updater = Updater.open()
  updater.begin(update)
  updater.receive(image_of("Y"))
  expect updater.finish() fails Problem.wrong_digest
  expect updater.status() == :idle(:no_update) and Updater.open().status() == :idle(:no_update)
}

test "an update to a base that has been damaged is never staged" {
  var updater = Updater.open()
  BlockDevice.damage(5 * 4096)
  expect stage(edit updater, "abcdef", "Xbcdef") fails Problem.wrong_digest
}

test "there's one update at a time" {
  (update, _) = update_to(".bcdef")
  var updater = Updater.open()
  expect updater.receive([]) fails Problem.wrong_phase
  expect updater.finish() fails Problem.wrong_phase
  updater.begin(update)
  expect updater.begin(update) fails Problem.wrong_phase
  updater.finish()
  expect updater.begin(update) fails Problem.wrong_phase
}

test "a disk error in the payload drops the update, and it can be begun again" {
  var updater = Updater.open()
  BlockDevice.fail_after(anywhere_before(:save, steps.first_receive + steps.finish))
  expect stage(edit updater, "abcdef", "Xbcdef") fails DiskError {}
  BlockDevice.recover()
  stage(edit updater, "abcdef", "Xbcdef")
  expect updater.status() == :staged
}

test "after a disk error in the state, reads go on, but nothing more is written" {
  var updater = Updater.open()
  BlockDevice.fail_after(during(:save, steps.first_receive + steps.finish))
  expect stage(edit updater, "abcdef", "Xbcdef") fails DiskError {}
  BlockDevice.recover()
  expect shows(updater, "abcdef")
  expect stage(edit updater, "abcdef", "Ybcdef") fails Problem.must_reopen
  expect Updater.open().status() == :staged
}
