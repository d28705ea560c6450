// A disk in memory, with a write cache that a power cut can lose or tear.

pub module

import random
import ./device { BlockDevice, DiskError, block_size }

const sector_size = 512

// What a power cut does to the writes since the last flush. With `mixed`, the seed decides for each
// block whether its write is kept, lost, torn between sectors or turned into noise.
pub type Cut = keep_all | lose_all | mixed(u32)

type Fate = kept | lost | torn | noise

pub data Counts { reads: Int = 0, writes: Int = 0, flushes: Int = 0 }

// It's shared so that several tasks, or a test's helpers, can use one disk.
pub shared type SimDisk {
  // What a read would see now.
  pub readonly contents: List<u8>,
  // The number of calls of each kind that have succeeded.
  pub readonly counts: Counts = Counts {},
  // Each block that has been written since the last flush, in order, and what it held before.
  unflushed: List<Int> = [],
  overwritten: List<u8> = [],
  calls_until_failure: Size? = none,
  is_down: Bool = false,
}

// Makes a disk that starts with `image`, and has zeros after it.
pub fn SimDisk.new(block_count: Size, image: [u8] = []) -> SimDisk {
  require image.size <= block_count * block_size

  var contents = List.filled(block_count * block_size, u8(0))
  contents[..image.size].copy_from(image)
  SimDisk { contents }
}

// Lets this many more writes and flushes succeed. The next one fails, and so does every call after
// it, until `cut_power` or `recover`. If it's a write, its bytes still reach the cache.
pub fn SimDisk.fail_after(edit self, calls: Size) { @calls_until_failure = calls }

// Makes the disk work again, with its cache as it was.
pub fn SimDisk.recover(edit self) {
  @calls_until_failure = none
  @is_down = false
}

// Cuts the power and restores it.
pub fn SimDisk.cut_power(edit self, cut: Cut) {
  var rng = random.new(if cut is :mixed(seed) { seed } else { 0 })

  // Undoing the newest write first lets a block that was written twice end up as any version.
  for at, block in reverse @unflushed {
    fate = match cut {
      :keep_all => Fate.kept
      :lose_all => Fate.lost
      :mixed(_) => Fate.all[rng.below(Fate.all.size)]
    }

    suffer(
      fate,
      edit @contents.chunk(block, block_size),
      @overwritten.chunk(at, block_size),
      edit rng,
    )
  }

  @empty_cache()
  @recover()
}

// Flips a bit, as a worn disk might.
pub fn SimDisk.damage(edit self, offset: Size) {
  require offset < @contents.size

  @contents[offset] ^= 1
}

fn suffer(fate: Fate, edit block: [u8], previous: [u8], edit rng: random.Rng) {
  match fate {
    :kept => {}
    :lost => block.copy_from(previous)
    :torn => for sector in 0..block_size / sector_size {
      if rng.chance(0.5) {
        block.chunk(sector, sector_size).copy_from(previous.chunk(sector, sector_size))
      }
    }
    :noise => for at in 0..block_size by 8 { block.store_le64(at, rng.next()) }
  }
}

fn SimDisk.empty_cache(edit self) {
  @unflushed.clear()
  @overwritten.clear()
}

fn SimDisk.count_down(edit self) fails DiskError {
  calls = @calls_until_failure else return
  if calls == 0 {
    @is_down = true
    fail DiskError {}
  }

  @calls_until_failure = calls - 1
}

// Returns where a transfer starts. One that's outside the disk is a bug in its caller.
fn SimDisk.offset_of(self, first: Int, size: Size) -> Size {
  require 0 <= first <= (@contents.size - size) / block_size

  first * block_size
}

pub SimDisk is BlockDevice {
  fn block_count(self) -> Size { @contents.size / block_size }

  fn read(edit self, first: Int, edit out: [u8]) fails DiskError {
    if @is_down { fail DiskError {} }
    start = @offset_of(first, out.size)
    out.copy_from(@contents[start..start + out.size])
    @counts.reads += 1
  }

  fn write(edit self, first: Int, bytes: [u8]) fails DiskError {
    if @is_down { fail DiskError {} }
    start = @offset_of(first, bytes.size)
    for block in first..first + bytes.size / block_size { @unflushed.push(block) }
    @overwritten.extend(@contents[start..start + bytes.size])
    @contents[start..start + bytes.size].copy_from(bytes)
    @count_down()
    @counts.writes += 1
  }

  fn flush(edit self) fails DiskError {
    if @is_down { fail DiskError {} }
    @count_down()
    @empty_cache()
    @counts.flushes += 1
  }
}
