// The part of an overlay that says where each block is, and in what order to merge them.
//
// On the disk it's a list of little-endian u32s:
//
//   the number of runs
//   for each run, its count, and its first source or 0xffffffff for zeros
//   for each strip of the order, its first block and its last, which may be lower
//
// The order is stored, and not worked out again, because the updater that finishes a merge may be
// a newer version than the one that planned it.

import ./lookup { Block, Lookup, Run, Source, blocks_in, ends_by, block_limit }
import ./positions { Positions }

pub const zeros_mark = u32.max_value()

pub type Index { pub readonly lookup: Lookup, pub readonly order: List<u32>, positions: Positions }
  claim is_safe(@lookup, @order) and is_inverse(@positions, @order)
  claim @order.size <= @lookup.block_count < block_limit

spec fn is_inverse(positions: Positions, order: [u32]) -> Bool {
  (every at, block in order { positions.of(block) is some(position) and position == at })
    and every block: Size {
      if positions.of(block) is some(at) { at < order.size and order[at] == block }
    }
}

pub spec fn is_merged(index: Index, merged: Int, block: Int) -> Bool {
  any at, other in index.order { at < merged and other == block }
}

// Whether a block is among the first `count` of the order.
pub inline fn Index.is_among_first(self, count: Size, block: Size) -> Bool {
  claim result == is_merged(self, count, block)

  count > 0 and @positions.of(block) is some(at) and at < count
}

// Whether writing the blocks in this order turns the base into the new image.
pub spec fn is_safe(lookup: Lookup, order: [u32]) -> Bool {
  opaque

  // A block that's rewritten from itself would be lost if that write were torn.
  (every block in order {
    block < lookup.block_count and not reads(lookup, block, block)
  })
    // No block is written twice, or read after it has been overwritten.
    and (every later in 0..order.size {
      every earlier in 0..later {
        order[earlier] != order[later] and not reads(lookup, order[later], order[earlier])
      }
    })
    // No change is left out.
    and every block in 0..lookup.block_count {
      reads(lookup, block, block) or any written in order { written == block }
    }
}

pub spec fn reads(lookup: Lookup, block: Int, source: Int) -> Bool {
  0 <= block < lookup.block_count and lookup.place(block) == source
}

pub spec fn Index.reads_below(self, limit: Int) -> Bool {
  every block in 0..@lookup.block_count { @lookup.place(block) < limit }
}

// Every overlay's index is checked here, so the planner's order doesn't have to be trusted.
fn Index.checked(take lookup: Lookup, take order: List<u32>) -> Index? {
  proved require order.size <= lookup.block_count < block_limit
  claim if result is some(index) { index.lookup == lookup and index.order == order }

  var written = Positions.new()
  for at, block in order {
    invariant is_inverse(written, order[..at])

    if block >= lookup.block_count or written.of(block) is not none { return none }
    written.put(block, at)
    if lookup.source_of(block) is :disk(source) and written.of(source) is not none { return none }
  }

  for block in 0..lookup.block_count {
    if written.of(block) is none and lookup.source_of(block) != :disk(block) { return none }
  }

  Index { lookup, order, positions: written }
}

// The index of an image that has no overlay.
pub fn Index.unchanged(image_blocks: Block) -> Index {
  require image_blocks > 0
  claim result.lookup.block_count == image_blocks and result.order.is_empty()
  claim every block in 0..image_blocks { result.lookup.place(block) == block }

  Index {
    lookup: Lookup.new([Run { count: image_blocks, source: :disk(0) }]),
    order: [],
    positions: Positions.new(),
  }
}

pub fn encode(runs: [Run], order: [u32]) -> List<u8> {
  var bytes = List<u8>()
  bytes.put_le32(u32(runs.size))
  for run in runs {
    bytes.put_le32(u32(run.count))
    bytes.put_le32(if run.source is :disk(block) { u32(block) } else { zeros_mark })
  }

  var at: Size = 0
  while at < order.size {
    length = strip_length(order[at..])
    bytes.put_le32(order[at])
    bytes.put_le32(order[at + length - 1])
    at += length
  }

  bytes
}

// Returns how many of the first blocks count up or down by one.
fn strip_length(order: [u32]) -> Size {
  if order.size == 1 { return 1 }
  step = if order[1] > order[0] { 1 } else { -1 }
  var length: Size = 1
  while length < order.size and order[length] == Int(order[0]) + step * length { length += 1 }
  length
}

// Returns none unless the bytes are a safe index for an image of this size, with every source
// below `source_limit`.
pub fn decode(bytes: [u8], image_blocks: Block, source_limit: Block) -> Index? {
  claim if result is some(index) {
    index.lookup.block_count == image_blocks and index.reads_below(source_limit)
  }

  runs_end = 4 + 8 * Int(try bytes.le32(0))
  if runs_end > bytes.size or bytes.size % 8 != 4 { return none }
  runs = try decode_runs(bytes[4..runs_end], image_blocks, source_limit)
  proof lookup.places_end_by(runs, source_limit)
  Index.checked(Lookup.new(runs), try decode_order(bytes[runs_end..], image_blocks))
}

fn decode_runs(bytes: [u8], image_blocks: Block, source_limit: Block) -> List<Run>? {
  claim if result is some(runs) {
    blocks_in(runs) == image_blocks and ends_by(runs, source_limit)
  }

  var runs = List<Run>(), blocks_left: Int = image_blocks
  for pair in bytes.chunks(8) {
    invariant blocks_in(runs) + blocks_left == image_blocks and ends_by(runs, source_limit)

    count = Int(pair.load_le32(0))
    first = Int(pair.load_le32(4))
    if not 1 <= count <= blocks_left { return none }
    if first != zeros_mark and first + count > source_limit { return none }
    runs.push(Run { count, source: if first == zeros_mark { :zeros } else { :disk(first) } })
    blocks_left -= count
  }

  if blocks_left == 0 { runs } else { none }
}

fn decode_order(bytes: [u8], image_blocks: Block) -> List<u32>? {
  var order = List<u32>()
  for pair in bytes.chunks(8) {
    first = Int(pair.load_le32(0))
    last = Int(pair.load_le32(4))
    length = (last - first).abs() + 1
    if length > image_blocks - order.size { return none }
    step = (last - first).sign()
    for offset in 0..length { order.push(u32(first + step * offset)) }
  }

  order
}
