// Reads an image from wherever its blocks are now.

import sha256
import ../device { BlockDevice, block_size }
import ../update { Digest }
import ./index { Index, is_merged }
import ./lookup { Block, Source, nowhere }
import ./state { Progress, State }

// How many blocks a pass over a large part of the disk reads at a time.
pub const scan_blocks = 64

pub type View {
  // It's shared, so that a view of another state costs no copy.
  pub readonly index: Frozen<Index>,
  pub readonly progress: Progress = Progress {},
  pub readonly journal_at: Size = 0,
  // The blocks that are in the journal, in ascending order.
  journaled: List<u32> = [],
}
  claim @progress.merged + @progress.journaled <= @index.order.size
  claim @journaled == journal_of(@index, @progress)

pub spec fn journal_of(index: Index, progress: Progress) -> [u32] {
  end = progress.merged + progress.journaled
  if end <= index.order.size { index.order[progress.merged..end].sorted() } else { [] }
}

// Where a block of the new image is, once a merge has got this far.
pub spec fn place_at(index: Index, progress: Progress, journal_at: Int, block: Int) -> Int {
  opaque

  if is_merged(index, progress.merged, block) { return block }
  slot = journal_of(index, progress).find_where(other => other == block)
    else return index.lookup.place(block)
  journal_at + slot
}

pub spec fn View.place(self, block: Int) -> Int { place_at(@index, @progress, @journal_at, block) }

pub spec fn View.shows_base(self) -> Bool {
  every block in 0..@block_count() { @place(block) == block }
}

// Whether this is the view that a saved state calls for.
pub spec fn View.suits(self, saved: State) -> Bool {
  @block_count() == saved.image_blocks and match saved.phase {
    :idle(_) | :staged(_, _) => @shows_base()
    :trial(overlay, _) | :rejected(overlay) =>
      @progress == Progress {} and @index.reads_below(saved.journal_at(overlay))
    :merging(overlay, progress) => @progress == progress
      and @index.reads_below(saved.journal_at(overlay))
      and (progress.journaled == 0 or @journal_at == saved.journal_at(overlay))
  }
}

// Where a saved state calls for a block to be read, if it has this index's update, or none.
pub spec fn place_in_state(index: Index, saved: State, block: Int) -> Int {
  match saved.phase {
    :idle(_) | :staged(_, _) => block
    :trial(_, _) | :rejected(_) => index.lookup.place(block)
    :merging(overlay, progress) => place_at(index, progress, saved.journal_at(overlay), block)
  }
}

// Whether every read so far has given what a disk with these contents has.
pub spec fn was_read_from(disk: [u8]) -> Bool {
  every BlockDevice.read(first, got) returned _ { appears_at(disk, got, first * block_size) }
}

// A byte of the block that's at this place.
pub spec fn byte_at(disk: [u8], place: Int, offset: Int) -> u8 {
  at = place * block_size + offset
  if place != nowhere and 0 <= at < disk.size { disk[at] } else { 0 }
}

// A byte of the image that this view shows of a disk.
pub spec fn View.byte(self, disk: [u8], position: Int) -> u8 {
  byte_at(disk, @place(position / block_size), position % block_size)
}

pub fn View.new(take index: Index) -> View { View { index: Frozen.of(index) } }

// The view of an image that has no overlay.
pub fn View.of_base(image_blocks: Block) -> View {
  require image_blocks > 0
  claim result.block_count() == image_blocks and result.shows_base()

  View(Index.unchanged(image_blocks))
}

pub fn View.block_count(self) -> Size { @index.lookup.block_count }

pub inline fn View.source_of(self, block: Size) -> Source {
  require block < @block_count()
  claim result.place() == @place(block)

  // A later batch may have overwritten a merged block's source.
  if @index.is_among_first(@progress.merged, block) { return :disk(block) }
  if not @journaled.is_empty() {
    slot = @journaled.partition_point(other => other < block)
    if slot < @journaled.size and @journaled[slot] == block { return :disk(@journal_at + slot) }
  }

  @index.lookup.source_of(block)
}

// Returns the view that a saved state calls for. That state has to have this view's update, or be
// one that follows its merge, in which every block is in the base. The index is shared, so this
// takes no longer for a large image.
pub fn View.for_state(self, saved: State) -> View {
  claim result.index == @index and result.block_count() == @block_count()
  claim every block in 0..@block_count() {
    result.place(block) == place_in_state(@index, saved, block)
  }

  match saved.phase {
    :idle(_) | :staged(_, _) => @at(Progress { merged: @index.order.size }, @journal_at)
    :trial(_, _) | :rejected(_) => @at(Progress {}, @journal_at)
    :merging(overlay, progress) => @at(progress, saved.journal_at(overlay))
  }
}

fn View.at(self, progress: Progress, journal_at: Size) -> View {
  require progress.merged + progress.journaled <= @index.order.size
  claim result.index == @index and result.progress == progress and result.journal_at == journal_at

  journaled = @index.order[progress.merged..progress.merged + progress.journaled].sorted()
  View { index: @index, progress, journal_at, journaled }
}

// The offset and the size are in bytes, and needn't be whole blocks.
pub fn View.read(self, offset: Size, edit out: [u8]) {
  require offset + out.size <= @block_count() * block_size
  claim every disk: List<u8> {
    if succeeds and was_read_from(disk) {
      every at, byte in out { byte == @byte(disk, offset + at) }
    }
  }

  head = min(offset.round_up(block_size) - offset, out.size)
  tail = head + (out.size - head) / block_size * block_size
  if head > 0 { @read_part(offset, edit out[..head]) }
  @read_blocks((offset + head) / block_size, edit out[head..tail])
  if tail < out.size { @read_part(offset + tail, edit out[tail..]) }
}

fn View.read_part(self, offset: Size, edit out: [u8]) {
  claim every disk: List<u8> {
    if succeeds and was_read_from(disk) {
      every at, byte in out { byte == @byte(disk, offset + at) }
    }
  }

  var block = [u8(0); block_size]
  @read_blocks(offset / block_size, edit block)
  start = offset % block_size
  out.copy_from(block[start..start + out.size])
}

fn View.read_blocks(self, first: Size, edit out: [u8]) {
  require out.size % block_size == 0
  claim every disk: List<u8> {
    if succeeds and was_read_from(disk) {
      every at, byte in out { byte == @byte(disk, first * block_size + at) }
    }
  }

  gather(edit out, at => @source_of(first + at))
}

// Reads the whole image.
pub fn View.digest(self) -> Digest {
  var hash = sha256.Sha256.new(), buffer = List.filled(scan_blocks * block_size, u8(0))
  for first in 0..@block_count() by scan_blocks {
    edit piece = buffer[..min(scan_blocks, @block_count() - first) * block_size]
    @read_blocks(first, edit piece)
    hash.add(piece)
  }

  hash.digest()
}

// Fills each block of `out` from its source. Sources that are side by side share one disk read.
pub inline fn gather(edit out: [u8], source_of: fn(Size) -> Source) {
  require out.size % block_size == 0
  claim every disk: List<u8> {
    if succeeds and was_read_from(disk) {
      every at, byte in out {
        byte == byte_at(disk, source_of(at / block_size).place(), at % block_size)
      }
    }
  }

  block_count = out.size / block_size
  var start: Size = 0
  while start < block_count {
    invariant start <= block_count
    invariant every disk: List<u8> {
      if was_read_from(disk) {
        every at in 0..start * block_size {
          out[at] == byte_at(disk, source_of(at / block_size).place(), at % block_size)
        }
      }
    }

    run = lookup.run_at(start, block_count, source_of)
    edit piece = out[start * block_size..(start + run.count) * block_size]
    match run.source {
      :zeros => piece.fill(0)
      :disk(first) => BlockDevice.read(first, edit piece)
    }

    start += run.count
  }
}
