// Chooses and writes the blocks of one step of a merge.
//
// A power cut can leave anything in a batch's blocks, and the batch is then done again. Until it's
// recorded as merged, reads get those blocks from their sources, so it must leave its sources
// alone.
//
// Data that has shifted by one block would then merge one block at a time. So such a batch is first
// saved in a journal, which becomes its source. The journal takes whatever space the overlay has
// left, so it never causes an update to be refused.

import ../device { BlockDevice, block_size }
import ./lookup { Lookup }

pub data Batch { count: Size, needs_journal: Bool }

// Chooses how many of the next blocks in the order to merge.
pub fn choose(places: Lookup, next: [u32], journal_room: Size) -> Batch {
  direct = independent_count(places, next)
  journaled = min(next.size, journal_room)

  // The journal doubles a batch's writes and flushes.
  if journaled > 2 * direct {
    Batch { count: journaled, needs_journal: true }
  } else {
    Batch { count: direct, needs_journal: false }
  }
}

// Returns how many of the first blocks can be written without overwriting one of their sources.
fn independent_count(places: Lookup, blocks: [u32]) -> Size {
  var sources = Set<Int>()
  for at, block in blocks {
    if sources.has(block) { return at }
    if places.source_of(block) is :disk(source) and source < places.block_count {
      sources.add(source)
    }
  }

  blocks.size
}

// Writes each block of `contents` to its target, and flushes. Neighbors share one disk write.
pub fn write_to_base(targets: [u32], contents: [u8]) {
  require contents.size == targets.size * block_size

  var start: Size = 0
  while start < targets.size {
    end = start + lookup.run_at(start, targets.size, at => :disk(targets[at])).count
    BlockDevice.write(targets[start], contents[start * block_size..end * block_size])
    start = end
  }

  BlockDevice.flush()
}
