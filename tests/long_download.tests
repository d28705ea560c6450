// Downloads of several MiB, which are never paused.
import random { Rng }
import ../device { BlockDevice, DiskError, block_size }
import ../simdisk { SimDisk }
import ../trialupdate { Updater, state_blocks }
import ../update { Update, diff }
import ./disks { Glitch }
import ./stops { at_every_stop, is_cut_short }

// Each run provides a disk of its own. This tells the helpers what kind it is.
with BlockDevice = SimDisk.new(0)

const mebibyte = 1 << 20

// An update that replaces the image's first blocks, and a disk that it fits exactly.
type Job { disk: SimDisk, old_image: List<u8>, offered: Update, payload: List<u8> }

fn Job.new(image_blocks: Size, replaced_blocks: Size) -> Job {
  var rng = random.new(1)
  old_image = rng.bytes(image_blocks * block_size)
  new_image = rng.bytes(replaced_blocks * block_size) + old_image[replaced_blocks * block_size..]
  (offered, payload) = diff(old_image, new_image)
  var disk = SimDisk.new(image_blocks + replaced_blocks + 1 + state_blocks, old_image)
  with BlockDevice = edit disk { _ = Updater.format(image_blocks) }
  Job { disk, old_image, offered, payload }
}

// In bytes from the start of the payload.
data Tally { sent: Size = 0, accepted: Size = 0, kept: Size = 0 }

fn Job.send_rest(self, edit updater: Updater, edit tally: Tally, piece_size: Size) {
  for piece in @payload[tally.accepted..].chunks(piece_size) {
    tally.sent += piece.size
    updater.receive(piece)
    tally.accepted = tally.sent
    tally.kept = updater.kept()?.size else 0
  }

  updater.finish()
}

// Resumes after a fault, and checks how much it cost.
fn Job.resume(self, edit updater: Updater, edit tally: Tally) {
  offset = updater.resume(@offered)
  expect offset % block_size == 0 and tally.kept <= offset <= tally.sent
  expect tally.accepted - offset <= mebibyte
  expect BlockDevice.contents.starts_with(@old_image)
  expect BlockDevice.contents[@old_image.size..].starts_with(@payload[..offset])
  tally = Tally { sent: offset, accepted: offset, kept: offset }
}

fn Job.is_on_trial(self, updater: Updater) -> Bool {
  var image = List.filled(updater.image_size(), u8(0))
  updater.read(0, edit image)
  updater.status() == :trial(2) and image == @payload + @old_image[@payload.size..]
}

test "a cut at any write or flush of a download costs at most 1 MiB" {
  set_time_limit(300s)
  job = Job(2048, 1024)
  at_every_stop(stop => {
    with BlockDevice = copy job.disk {
      var updater = Updater.open(), tally = Tally {}
      updater.begin(job.offered)
      was_cut = is_cut_short(stop, :mixed(u32(stop)), () => {
        job.send_rest(edit updater, edit tally, 65_536)
      })

      updater = Updater.boot()
      if was_cut and updater.status() == :idle(:no_update) {
        job.resume(edit updater, edit tally)
        job.send_rest(edit updater, edit tally, 65_536)
        updater = Updater.boot()
      }

      expect job.is_on_trial(updater)
      was_cut
    }
  })
}

fn saves() -> Int {
  last_block = BlockDevice.block_count() - 1
  BlockDevice.write.calls.count(call => call.args.first == last_block)
}

test "the state is saved at most once for each MiB, and to finish, whatever the pieces' size" {
  job = Job(2048, 1024)
  with BlockDevice = copy job.disk {
    var updater = Updater.open(), tally = Tally {}
    updater.begin(job.offered)
    expect saves() == 1  // This is `format`'s.
    job.send_rest(edit updater, edit tally, each(1000, 65_536, mebibyte - 1, 4 * mebibyte))
    expect 2 <= saves() - 1 <= 5
  }
}

test "a download is flushed once at the start, and otherwise only to save" {
  job = Job(600, 600)
  with BlockDevice = copy job.disk {
    var updater = Updater.open()
    flushes = BlockDevice.counts.flushes
    updater.begin(job.offered)
    for piece in job.payload.chunks(block_size) { updater.receive(piece) }
    expect BlockDevice.counts.flushes - flushes == 1 + 2 * (1 + state_blocks)
  }
}

test "a byte more than 1 MiB is never left unkept" {
  job = Job(600, 600)
  with BlockDevice = copy job.disk {
    var updater = Updater.open(), accepted = 0
    updater.begin(job.offered)
    for size in [mebibyte - 1, 1, 1, block_size, mebibyte - block_size - 2, 1, 1] {
      updater.receive(job.payload[accepted..accepted + size])
      accepted += size
      expect accepted - (Updater.open().kept()?.size else 0) <= mebibyte
    }
  }
}

// One call fails, and then the power may be cut too, or a copy of the state may wear. Returns
// whether the update is staged.
fn Job.have_a_lesson(self, edit tally: Tally, edit rng: Rng) -> Bool {
  var updater = Updater.open()
  if updater.status() == :staged { return true }
  @resume(edit updater, edit tally)
  if rng.chance(0.3) {
    BlockDevice.damage(BlockDevice.contents.size - 1 - rng.below(2) * block_size)
  }

  piece_size = 1 + rng.below(if rng.chance(0.8) { mebibyte / 2 } else { 2 * mebibyte })
  var glitch = Glitch { calls_before: rng.below(40) }
  {
    with BlockDevice = edit glitch { @send_rest(edit updater, edit tally, piece_size) }
  } catch problem {
    expect problem is DiskError(_)
  }

  if rng.chance(0.7) { BlockDevice.cut_power(:mixed(u32.wrap(rng.next()))) }
  false
}

test "each of many cuts and disk errors costs a download at most 1 MiB, and nothing that's kept" {
  set_time_limit(120s)
  job = Job(800, 800)
  for seed in 0..30 {
    with BlockDevice = copy job.disk {
      var rng = random.new(seed), tally = Tally {}
      while not job.have_a_lesson(edit tally, edit rng) {}
      expect job.is_on_trial(Updater.boot())
    }
  }
}
