// Times each stage of several kinds of update on the simulated disk, and checks the result. Its one
// argument is the image's size in MiB. It needs about four times that much memory.
import random { Rng }
import ../device { BlockDevice, block_size }
import ../simdisk { SimDisk }
import ../trialupdate { Updater, state_blocks }
import ../update { diff }

const mebibyte = 1 << 20
const random_reads = 500_000

type Kind = typical | shifted | shuffled

fn random_image(size: Size, edit rng: Rng) -> List<u8> {
  var image = List.filled(size, u8(0))
  for at in 0..size by 8 { image.store_le64(at, rng.next()) }
  image
}

// Of the files in a typical update, 5% are new, 1% are zeroed, 5% are deleted and 2% are copied
// from anywhere. The rest only shift. A shuffle of every block is the worst case for the table.
fn next_version(kind: Kind, image: [u8], edit rng: Rng) -> List<u8> {
  block_count = image.size / block_size
  var next = List<u8>()
  next.reserve(image.size + mebibyte)
  match kind {
    :typical => {
      var at: Size = 0
      while next.size < image.size {
        size = (1 + rng.below(64)) * block_size
        match rng.below(100) {
          0..=4 => next.append(random_image(size, edit rng))
          5 => next.grow_by(size, 0)
          6..=10 => at += size
          11 | 12 => next.extend(image[rng.below(block_count) * block_size..].first_items(size))
          else => {
            next.extend(image[at % image.size..].first_items(size))
            at += size
          }
        }
      }
    }
    :shifted => {
      next.append(random_image(block_size, edit rng))
      next.extend(image)
    }
    :shuffled => {
      var blocks = List.filled_by(block_count, block => block)
      rng.shuffle(edit blocks)
      for block in blocks { next.extend(image.chunk(block, block_size)) }
    }
  }

  next.truncate(image.size)
  next
}

fn timed<R: Owned, E>(name: Str, work: fn() -> R fails E) -> R fails E {
  start = Clock.monotonic()
  answer = work()
  Console.print("  {name.pad_end(14)}{(Clock.monotonic() - start).ms()} ms")
  answer
}

fn time_reads(name: Str, updater: Updater, edit rng: Rng) {
  block_count = updater.image_size() / block_size
  var block = [u8(0); block_size]
  start = Clock.monotonic()
  for _ in 0..random_reads {
    updater.read(rng.below(block_count) * block_size, edit block)
  }

  nanoseconds = (Clock.monotonic() - start).micros() * 1000 / random_reads
  Console.print("  {name.pad_end(14)}{nanoseconds} ns for a random block")
}

fn check_image(updater: Updater, expected: [u8]) {
  var piece = List.filled(mebibyte, u8(0))
  for at in 0..expected.size / mebibyte {
    updater.read(at * mebibyte, edit piece)
    if piece != expected.chunk(at, mebibyte) { panic("a read gave the wrong bytes") }
  }
}

fn run(old_image: [u8], new_image: [u8], edit rng: Rng) {
  (update, payload) = timed("diff", () => diff(old_image, new_image))
  var updater = Updater.format(old_image.size / block_size)
  time_reads("base read", updater, edit rng)

  timed("begin", () => updater.begin(update))
  timed("receive", () => {
    for piece in payload.chunks(mebibyte) { updater.receive(piece) }
  })

  updater.pause()
  offset = timed("resume", () => updater.resume(update))
  if offset != payload.size { panic("the download wasn't kept") }

  timed("finish", () => updater.finish())
  updater = timed("trial boot", () => Updater.boot())
  Console.print("  {update.changes.size} changes, {payload.size / 1024} KiB of payload")
  Console.print("  {updater.lookup_size() / 1024} KiB of lookup table")
  time_reads("overlay read", updater, edit rng)
  check_image(updater, new_image)

  timed("confirm", () => updater.confirm())
  var batches = 0
  timed("merge", () => {
    while updater.status() is :merging(_) {
      updater.merge_batch()
      batches += 1
    }
  })

  Console.print("  {batches} batches")
  check_image(updater, new_image)
}

// Merges with a read after each batch, through the same Updater or one that's never reopened.
fn merge_while_reading(old_image: [u8], new_image: [u8], has_second: Bool, edit rng: Rng) {
  (update, payload) = diff(old_image, new_image)
  block_count = old_image.size / block_size
  var merger = Updater.format(block_count), block = [u8(0); block_size]
  merger.begin(update)
  merger.receive(payload)
  merger.finish()
  merger = Updater.boot()
  merger.confirm()

  second = Updater.open()
  timed(if has_second { "two Updaters" } else { "one Updater" }, () => {
    while merger.status() is :merging(_) {
      merger.merge_batch()
      at = rng.below(block_count) * block_size
      if has_second { second.read(at, edit block) } else { merger.read(at, edit block) }
      if not new_image[at..].starts_with(block) { panic("a read gave the wrong bytes") }
    }
  })
}

fn main() -> u8 {
  mebibytes = Env.args().first()?.to_int() else 0
  if not 1 <= mebibytes <= mebibyte {
    Log.line("give the image's size in MiB")
    return 2
  }

  var rng = random.new(1)
  old_image = random_image(mebibytes * mebibyte, edit rng)
  image_blocks = old_image.size / block_size
  for kind in Kind.all {
    Console.print(kind.name)
    new_image = next_version(kind, old_image, edit rng)
    with BlockDevice = SimDisk.new(image_blocks + image_blocks / 10 + 512, old_image) {
      run(old_image, new_image, edit rng)
    }
  }

  Console.print("shifted, with no journal and a read after each batch")
  shifted = next_version(:shifted, old_image, edit rng)
  for has_second in [false, true] {
    with BlockDevice = SimDisk.new(image_blocks + 2 + state_blocks, old_image) {
      merge_while_reading(old_image, shifted, has_second, edit rng)
    }
  }

  0
}
