// Reads an image from wherever its blocks are now.

import bitset { BitSet }
import sha256
import ../device { BlockDevice, block_size }
import ../update { Digest }
import ./index { Index }
import ./lookup { Source }

// How many blocks a pass over a large part of the disk reads at a time.
pub const scan_blocks = 64

pub type View {
  pub readonly index: Index,
  // These are read from the base, since a later batch may have overwritten their sources.
  merged: BitSet = BitSet.new(),
  // The blocks that are in the journal, in ascending order, and where it starts.
  journaled: List<u32> = [],
  journal_at: Size = 0,
}

pub fn View.new(take index: Index) -> View { View { index } }

pub fn View.block_count(self) -> Size { @index.lookup.block_count }

pub inline fn View.source_of(self, block: Size) -> Source {
  if @merged.has(block) { return :disk(block) }
  if not @journaled.is_empty() {
    slot = @journaled.partition_point(other => other < block)
    if slot < @journaled.size and @journaled[slot] == block { return :disk(@journal_at + slot) }
  }

  @index.lookup.source_of(block)
}

// Notes that this part of the index's order is now in the base.
pub fn View.mark_merged(edit self, from: Size, to: Size) {
  for block in @index.order[from..to] { @merged.add(block) }
  @journaled.clear()
}

// Notes that this part of the index's order is in the journal.
pub fn View.mark_journaled(edit self, from: Size, to: Size, journal_at: Size) {
  @journaled = @index.order[from..to].sorted()
  @journal_at = journal_at
}

// The offset and the size are in bytes, and needn't be whole blocks.
pub fn View.read(self, offset: Size, edit out: [u8]) {
  require offset + out.size <= @block_count() * block_size

  head = min(offset.round_up(block_size) - offset, out.size)
  tail = head + (out.size - head) / block_size * block_size
  if head > 0 { @read_part(offset, edit out[..head]) }
  @read_blocks((offset + head) / block_size, edit out[head..tail])
  if tail < out.size { @read_part(offset + tail, edit out[tail..]) }
}

fn View.read_part(self, offset: Size, edit out: [u8]) {
  var block = [u8(0); block_size]
  @read_blocks(offset / block_size, edit block)
  start = offset % block_size
  out.copy_from(block[start..start + out.size])
}

fn View.read_blocks(self, first: Size, edit out: [u8]) {
  gather(edit out, at => @source_of(first + at))
}

// Reads the whole image.
pub fn View.digest(self) -> Digest {
  var hash = sha256.Sha256.new(), buffer = List.filled(scan_blocks * block_size, u8(0))
  for first in 0..@block_count() by scan_blocks {
    edit piece = buffer[..min(scan_blocks, @block_count() - first) * block_size]
    @read_blocks(first, edit piece)
    hash.add(piece)
  }

  hash.digest()
}

// Fills each block of `out` from its source. Sources that are side by side share one disk read.
pub inline fn gather(edit out: [u8], source_of: fn(Size) -> Source) {
  block_count = out.size / block_size
  var start: Size = 0
  while start < block_count {
    run = lookup.run_at(start, block_count, source_of)
    edit piece = out[start * block_size..(start + run.count) * block_size]
    match run.source {
      :zeros => piece.fill(0)
      :disk(first) => BlockDevice.read(first, edit piece)
    }

    start += run.count
  }
}
