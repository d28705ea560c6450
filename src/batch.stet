// Chooses and writes the blocks of one step of a merge.
//
// A power cut can leave anything in a batch's blocks, and the batch is then done again. Until it's
// recorded as merged, reads get those blocks from their sources, so it must leave its sources
// alone.

import ../device { BlockDevice, block_size }
import ./lookup { Lookup }

// Returns how many of the first blocks can be written without overwriting one of their sources.
pub fn independent_count(places: Lookup, blocks: [u32]) -> Size {
  var sources = Set<Int>()
  for at, block in blocks {
    if sources.has(block) { return at }
    if places.source_of(block) is :disk(source) and source < places.block_count {
      sources.add(source)
    }
  }

  blocks.size
}

// Writes each block of `contents` to its target, and flushes. Neighbors share one disk write.
pub fn write_to_base(targets: [u32], contents: [u8]) {
  require contents.size == targets.size * block_size

  var start: Size = 0
  while start < targets.size {
    end = start + lookup.run_at(start, targets.size, at => :disk(targets[at])).count
    BlockDevice.write(targets[start], contents[start * block_size..end * block_size])
    start = end
  }

  BlockDevice.flush()
}
