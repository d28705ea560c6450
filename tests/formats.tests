// Samples of what's on laptops' disks, and of what the school sends them. An update may replace
// the updater itself, so each version has to read what the one before wrote. Don't change them.
import bytes
import codec
import sha256
import ../device { BlockDevice, DiskError, block_size }
import ../helpers { confirmed, disk_with, image_of, shows, stage }
import ../simdisk { SimDisk }
import ../trialupdate { Problem, Updater }
import ../update { Update, diff }
import ./steps { anywhere_in_or_after }

const old_system = "abcdefgh"
const new_system = "Xabcd.hg"

const sample_update = """
  83a02f573163ec5820f0ad1ac5b1f2fb1b8f07c6e4b00d7c05517d018f2d7de65846d7c9ba7b61d2d958200be52ccbf0
  65040195f81c2828ae1addf61e97087d75739926622d50ae218532a5037c53c09045e4c01da00001c1d16a000104c0a8
  d70501c1d16a070601c1d16a060701
  """

const sample_index = """
  050000000100000008000000040000000000000001000000ffffffff0100000009000000010000000600000004000000
  01000000070000000700000000000000000000000500000006
  """

const staged_state = """
  545249414c555044afb41269680000008355db78e896ed58200be52ccbf065040195f81c2828ae1addf61e97087d7573
  9926622d50ae218532c24b0f85ec05a02fb583d0e32bfa184c5820f0ad1ac5b1f2fb1b8f07c6e4b00d7c05517d018f2d
  7de65846d7c9ba7b61d2d91b457be7101befff3844020308
  """

// This has no record of whether a first batch has begun. Its serial is 3.
const confirmed_state = """
  545249414c555044596039646e0000008355db78e896ed58200be52ccbf065040195f81c2828ae1addf61e97087d7573
  9926622d50ae218532c2285585ec05a02fb583d0e32bfa184c5820f0ad1ac5b1f2fb1b8f07c6e4b00d7c05517d018f2d
  7de65846d7c9ba7b61d2d91b457be7101befff38440282ed0c49a3000008
  """

// This differs only in its checksum, since the byte before its serial says that the base is
// untouched.
const untouched_state = """
  545249414c55504411b607906e0000008355db78e896ed58200be52ccbf065040195f81c2828ae1addf61e97087d7573
  9926622d50ae218532c2285585ec05a02fb583d0e32bfa184c5820f0ad1ac5b1f2fb1b8f07c6e4b00d7c05517d018f2d
  7de65846d7c9ba7b61d2d91b457be7101befff38440282ed0c49a3000008
  """

// One block has been merged, and the next three are in the journal.
const merging_state = """
  545249414c5550441af661a56e0000008355db78e896ed58200be52ccbf065040195f81c2828ae1addf61e97087d7573
  9926622d50ae218532c2285585ec05a02fb583d0e32bfa184c5820f0ad1ac5b1f2fb1b8f07c6e4b00d7c05517d018f2d
  7de65846d7c9ba7b61d2d91b457be7101befff38440282ed0c49a3030108
  """

// Two blocks are kept of an update to WXYZefgh. The download is halfway through the state's block.
const paused_state = """
  545249414c555044662bc123300000008355db78e896ed58200be52ccbf065040195f81c2828ae1addf61e97087d7573
  9926622d50ae218532c1920cc071af08
  """

const paused_download = """
  7000000084a02fff95ceb7f7fe5820767f27c3e1c0736af25536c12a3eacd986dd50215b6792f515f61afb26148b8158
  2058c01897f92ac59cf02c1fc6e55f6a5bffdc39458a27adf435643d2e7a5b84450258209d54b7e364408b929fd1da0d
  c25ae5850862e6f63b938ec8e15f40cdce4b8610
  """

fn from_hex(hex: Str) -> List<u8> {
  codec.from_hex(hex.replace("\n", "")) else panic("the sample isn't hex")
}

fn block_of(hex: Str) -> List<u8> {
  var block = from_hex(hex)
  block.grow_to(block_size, 0)
  block
}

// The overlay has X, the h that breaks the swap, and the index.
fn sample_disk(base: Str, journal: Str, state: Str, serial: u64 = 0) -> SimDisk {
  var saved = block_of(state)
  saved[block_size - 9] = u8(state == untouched_state)
  saved.store_le64(block_size - 8, serial)
  overlay = image_of("Xh") + block_of(sample_index)
  contents = image_of(base) + overlay + image_of(journal) + saved + saved
  SimDisk.new(contents.size / block_size, contents)
}

// Each run provides a disk of its own. This tells the helpers what kind it is.
with BlockDevice = SimDisk.new(0)

fn expect_merges(edit updater: Updater) {
  while updater.status() is :merging(_) {
    expect shows(updater, new_system)
    updater.merge_batch()
  }

  expect BlockDevice.contents.starts_with(image_of(new_system))
  expect updater.digest() == sha256.sha256(image_of(new_system))
}

test "an update from an earlier version can be read" {
  (update, _) = diff(image_of(old_system), image_of(new_system))
  expect bytes.try_decode<Update>(from_hex(sample_update)) == update
}

test "an update that an earlier version staged is booted and merged" {
  with BlockDevice = sample_disk(old_system, "....", staged_state) {
    var updater = Updater.boot()
    expect updater.status() == :trial(2)
    updater.confirm()
    expect_merges(edit updater)
  }
}

// A trial that fails goes back to the earlier version, which has to read what this one has saved.
test "a staged state is saved as an earlier version did, apart from its checksum and serial" {
  with BlockDevice = disk_with(old_system, 7) {
    var updater = Updater.open()
    stage(edit updater, old_system, new_system)
    saved = BlockDevice.contents.last_items(block_size)
    sample = block_of(staged_state)
    expect saved[..8] == sample[..8] and saved[12..block_size - 8] == sample[12..block_size - 8]
  }
}

test "a confirmed state is saved as an earlier version did, apart from its checksum and serial" {
  with BlockDevice = disk_with(old_system, 7) {
    _ = confirmed(old_system, new_system)
    saved = BlockDevice.contents.last_items(block_size)
    sample = block_of(confirmed_state)
    expect saved[..8] == sample[..8] and saved[12..block_size - 8] == sample[12..block_size - 8]
  }
}

test "an earlier version's confirmation can be taken back" {
  state = each(confirmed_state, untouched_state)
  with BlockDevice = sample_disk(old_system, "....", state, serial: 3) {
    var updater = Updater.boot()
    updater.discard()
    updater = Updater.boot()
    expect updater.status() == :idle(:discarded) and shows(updater, old_system)
  }
}

test "a confirmation can't be taken back if an earlier version's first batch was cut short" {
  state = each(confirmed_state, untouched_state)
  with BlockDevice = sample_disk(each("abcd?fgh", "abcddfgh"), "....", state, serial: 3) {
    var updater = Updater.boot()
    expect updater.status() == :merging(8)
    expect updater.discard() fails Problem.wrong_phase
    expect_merges(edit updater)
  }
}

pub fn untouched_disk() -> SimDisk { sample_disk(old_system, "....", untouched_state, serial: 3) }

// The version that saved it would go back to the base without a check.
test "an earlier version's mark that the base is untouched is gone before the base is written" {
  with BlockDevice = untouched_disk() {
    var updater = Updater.boot()
    BlockDevice.fail_after(anywhere_in_or_after(steps.journaled_batch))
    updater.merge_batch(each(1, 4)) catch DiskError(_) {}
    BlockDevice.cut_power(each(:keep_all, :lose_all))
    is_recorded =
      [15, 16].any(at => BlockDevice.contents.chunk(at, block_size)[block_size - 9] == 1)
    expect not is_recorded or BlockDevice.contents.starts_with(image_of(old_system))
  }
}

test "a merge that an earlier version left in the journal is finished" {
  with BlockDevice = sample_disk("a???dfgh", "abc.", merging_state) {
    var updater = Updater.boot()
    expect updater.status() == :merging(7)
    expect_merges(edit updater)
  }
}

test "a download that an earlier version kept is resumed" {
  var state = block_of(paused_state)
  state[block_size / 2..].copy_from(block_of(paused_download)[..block_size / 2])
  state.store_le64(block_size - 8, 1)
  with BlockDevice = SimDisk.new(15, image_of(old_system + "WX...") + state + state) {
    var updater = Updater.boot()
    (update, _) = diff(image_of(old_system), image_of("WXYZefgh"))
    expect updater.resume(update) == 2 * block_size
  }
}
