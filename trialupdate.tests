import sha256
import ./helpers { confirmed, disk_with, image_of, shows }
import ./simdisk { SimDisk }
import ./tests/disks { unreadable }

test "formatting adopts the image that's on the disk" with BlockDevice = disk_with("abcd", 3) {
  updater = Updater.open()
  expect shows(updater, "abcd")
  expect updater.image_size() == 4 * 4096 and updater.spare_blocks() == 3
  expect updater.digest() == sha256.sha256(image_of("abcd"))
}

test "a disk that was never formatted can't be opened" with BlockDevice = SimDisk.new(8) {
  expect Updater.open() fails Problem.not_formatted
}

test "an image has to leave room for the state" with BlockDevice = SimDisk.new(8) {
  expect Updater.format(each(-1, 0, 7, Int.max_value())) fails Problem.bad_size
  expect Updater.format(6).spare_blocks() == 0
}

test "a disk can be too small or too large" with BlockDevice = SimDisk.new(8) {
  BlockDevice.block_count.answer_next(each(0, 2, max_disk_blocks + 1))
  expect Updater.format(1) fails Problem.bad_size
}

test "a read outside the image is refused" with BlockDevice = disk_with("ab", 3) {
  updater = Updater.open()
  var out = [u8(0); 2]
  expect updater.read(each(-1, 8191, Int.max_value()), edit out) fails Problem.out_of_range
  updater.read(8190, edit out)
  expect out == [0, 'b']
}

test "a state that needs more room than the disk has is refused" {
  with BlockDevice = disk_with("abcd", 3) {
    mirror.save(7, State { ..Updater.open().state, image_blocks: 8 })
    expect Updater.boot() fails Problem.bad_size
  }
}

test "a state that has merged more than the update changes is refused" {
  with BlockDevice = disk_with("abcd", 3) {
    var updater = confirmed("abcd", "Xbcd")
    :merging(confirmed_overlay, _) = updater.state.phase else panic("it isn't merging")
    too_far = Progress { merged: 1, journaled: 1 }
    updater.save(updater.state.entering(:merging(confirmed_overlay, too_far)))
    expect Updater.boot() fails Problem.damaged
  }
}

test "a disk whose old state can't be read can be formatted"
    with BlockDevice = disk_with("abcd", 3) {
  state_at = BlockDevice.block_count() - state_blocks
  with BlockDevice = unreadable(state_at, count: state_blocks) { _ = Updater.format(2) }
  expect shows(Updater.boot(), "ab")
}
