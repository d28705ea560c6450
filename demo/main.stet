// A laptop gets three updates: one that's too large, one that keeps crashing, and a good one whose
// download and merge are interrupted by power cuts.
import random
import trialupdate { Problem, Updater }
import trialupdate/device { BlockDevice, DiskError, block_size }
import trialupdate/simdisk { SimDisk }
import trialupdate/update { Update, diff }

const image_blocks = 2000
const spare_blocks = 900
const piece_size = 50_000

// Puts new data at the front, which shifts the rest along, and zeroes the last 50 blocks.
fn next_version(image: [u8], new_blocks: Size, seed: Int) -> List<u8> {
  var rng = random.new(seed)
  var next = rng.bytes(new_blocks * block_size) + image
  next.truncate(image.size - 50 * block_size)
  next.grow_to(image.size, 0)
  next
}

fn stage(old_image: [u8], new_image: [u8]) {
  (update, payload) = diff(old_image, new_image)  // This is done at the school.

  var updater = Updater.open()
  updater.begin(update) catch refusal {
    Console.print("  refused: {refusal}")
    return
  }

  updater.receive(payload)
  updater.finish()
  Console.print("  staged, with {payload.size / block_size} replaced blocks")
}

// Downloads up to this many pieces, from wherever the last lesson got to.
fn download(edit updater: Updater, update: Update, payload: [u8], pieces: Size) {
  offset = updater.resume(update)
  sent = payload[offset..].first_items(pieces * piece_size)
  for piece in sent.chunks(piece_size) { updater.receive(piece) }
  Console.print("  received bytes {offset} to {offset + sent.size} of {payload.size}")
}

fn boot(old_image: [u8], new_image: [u8]) -> Updater {
  updater = Updater.boot()
  var image = List.filled(updater.image_size(), u8(0))
  updater.read(0, edit image)
  name = if image == old_image { "old" } else if image == new_image { "new" } else { "WRONG" }
  Console.print("  booted the {name} image: {updater.status()}")
  updater
}

// Returns false if the disk stopped before the merge had finished.
fn merge(edit updater: Updater) -> Bool {
  while updater.status() is :merging(_) {
    updater.merge_batch() catch DiskError(_) { return false }
  }

  true
}

fn main() {
  var rng = random.new(1)
  installed = rng.bytes(image_blocks * block_size)
  var disk = SimDisk.new(image_blocks + spare_blocks + trialupdate.state_blocks, installed)
  good = next_version(installed, 800, 4)
  (update, payload) = diff(installed, good)

  with BlockDevice = edit disk {
    _ = Updater.format(image_blocks)

    Console.print("An update that's too large")
    stage(installed, next_version(installed, 1000, 2))

    Console.print("An update that crashes before it can confirm itself")
    bad = next_version(installed, 20, 3)
    stage(installed, bad)
    for _ in 0..4 { _ = boot(installed, bad) }

    Console.print("A good update")
    var updater = Updater.open()
    download(edit updater, update, payload, 30)
  }

  disk.cut_power(:lose_all)
  Console.print("  the battery went flat")

  with BlockDevice = edit disk {
    var updater = boot(installed, good)
    download(edit updater, update, payload, 20)
    updater.pause()
    Console.print("  paused at the end of the lesson")

    updater = boot(installed, good)
    download(edit updater, update, payload, 30)
    updater.finish()
    updater = boot(installed, good)
    updater.confirm()
    Console.print("  confirmed")
  }

  loop {
    disk.fail_after(40 + rng.below(12))
    is_merged = with BlockDevice = edit disk {
      var updater = boot(installed, good)
      merge(edit updater)
    }

    if is_merged { break }
    disk.cut_power(:mixed(u32.wrap(rng.next())))
    Console.print("  the power was cut")
  }

  Console.print("  the base is now the new image: {disk.contents.starts_with(good)}")
}
