// Chooses and writes the blocks of one step of a merge.
//
// A power cut can leave anything in a batch's blocks, and the batch is then done again. Until it's
// recorded as merged, reads get those blocks from their sources, so it must leave its sources
// alone.
//
// Data that has shifted by one block would then merge one block at a time. So such a batch is first
// saved in a journal, which becomes its source. The journal takes whatever space the overlay has
// left, so it never causes an update to be refused.

part proofs/batch

import ../device { BlockDevice, block_size, is_flushed }
import ./index { Index, reads }
import ./lookup { Block, Lookup }
import ./state { Progress, State }
import ./view { View, byte_at, is_merged, journal_of, place_at }

pub data Batch { count: Size, needs_journal: Bool }

// Chooses how many of the next blocks in the order to merge.
pub fn choose(places: Lookup, next: [u32], journal_room: Size) -> Batch {
  claim min(1, next.size) <= result.count <= next.size
  claim if result.needs_journal {
    result.count <= journal_room
  } else {
    is_independent(places, next[..result.count])
  }

  direct = independent_count(places, next)
  journaled = min(next.size, journal_room)

  // The journal doubles a batch's writes and flushes.
  if journaled > 2 * direct {
    Batch { count: journaled, needs_journal: true }
  } else {
    Batch { count: direct, needs_journal: false }
  }
}

// Whether none of the blocks is the source of an earlier one. A safe order rules out the reverse.
spec fn is_independent(places: Lookup, blocks: [u32]) -> Bool {
  every later in 0..blocks.size {
    every earlier in 0..later {
      blocks[later] >= places.block_count or not reads(places, blocks[earlier], blocks[later])
    }
  }
}

// Returns how many of the first blocks can be written without overwriting one of their sources.
fn independent_count(places: Lookup, blocks: [u32]) -> Size {
  claim min(1, blocks.size) <= result <= blocks.size
  claim is_independent(places, blocks[..result])

  var sources = Set<Int>()
  for at, block in blocks {
    invariant is_independent(places, blocks[..at])
    invariant every earlier in 0..at {
      every source in 0..places.block_count {
        if reads(places, blocks[earlier], source) { sources.has(source) }
      }
    }

    if sources.has(block) { return at }
    if places.source_of(block) is :disk(source) and source < places.block_count {
      sources.add(source)
    }
  }

  blocks.size
}

// Whether a write leaves alone the overlay, and every block that a read would use in this state.
pub spec fn spares(index: Index, saved: State, first: Int, bytes: [u8]) -> Bool {
  end = first + bytes.size / block_size
  saved.phase is :merging(confirmed, progress)
    and (end <= saved.image_blocks or first >= saved.journal_at(confirmed))
    and every block in 0..saved.image_blocks {
      not first <= place_at(index, progress, saved.journal_at(confirmed), block) < end
    }
}

pub spec fn covers(first: Int, bytes: [u8], place: Int) -> Bool {
  first <= place < first + bytes.size / block_size
}

pub spec fn was_written(place: Int) -> Bool {
  any BlockDevice.write(first, bytes) returned _ { covers(first, bytes, place) }
}

// Whether each write to this place so far has put this byte at this offset.
pub spec fn only_got(place: Int, offset: Int, byte: u8) -> Bool {
  every BlockDevice.write(first, bytes) returned _ {
    if covers(first, bytes, place) { byte_at(bytes, place - first, offset) == byte }
  }
}

// Where a block of the new image is, in a state that a merge saves.
pub spec fn saved_place(index: Index, saved: State, block: Int) -> Int {
  :merging(confirmed, progress) = saved.phase else return block
  place_at(index, progress, saved.journal_at(confirmed), block)
}

// Whether the writes so far leave each byte that `shown` had on `disk` where `saved` looks for it.
pub spec fn keeps_image(shown: View, disk: [u8], saved: State) -> Bool {
  every block in 0..shown.block_count() {
    place = saved_place(shown.index, saved, block)
    (place == shown.place(block) or was_written(place)) and every offset in 0..block_size {
      only_got(place, offset, byte_at(disk, shown.place(block), offset))
    }
  }
}

pub spec fn is_among(blocks: [u32], block: Int) -> Bool {
  opaque

  any other in blocks { other == block }
}

pub spec fn is_distinct(blocks: [u32]) -> Bool {
  every later in 0..blocks.size {
    every earlier in 0..later { blocks[earlier] != blocks[later] }
  }
}

// Whether the first `count` targets have been written, and no place has got any other bytes.
pub spec fn has_written(targets: [u32], contents: [u8], count: Int) -> Bool {
  (every slot, target in targets { slot >= count or was_written(target) })
    and every BlockDevice.write(first, bytes) returned _ {
      is_part(first, bytes, targets, contents)
    }
}

// Whether a write gives some of the targets their blocks of `contents`, and touches nothing else.
pub spec fn is_part(first: Int, bytes: [u8], targets: [u32], contents: [u8]) -> Bool {
  (every place: Int {
    if covers(first, bytes, place) { is_among(targets, place) }
  })
    and every slot, target in targets {
      if covers(first, bytes, target) {
        every offset in 0..block_size {
          byte_at(bytes, target - first, offset) == byte_at(contents, slot, offset)
        }
      }
    }
}

// Writes each block of `contents` to its target, and flushes. Neighbors share one disk write.
pub fn write_to_base(targets: [u32], contents: [u8]) {
  require contents.size == targets.size * block_size
  claim before BlockDevice.write(first, bytes) {
    end = first + bytes.size / block_size
    is_among(targets, end - 1) and every place in first..end { is_among(targets, place) }
  }

  proved require is_distinct(targets)
  claim if succeeds { is_flushed() }
  claim if succeeds { has_written(targets, contents, targets.size) }

  var start: Size = 0
  while start < targets.size {
    invariant start <= targets.size and has_written(targets, contents, start)

    end = start + lookup.run_at(start, targets.size, at => :disk(targets[at])).count
    proof neighbors_are_a_part(targets, contents, start, end)
    BlockDevice.write(targets[start], contents[start * block_size..end * block_size])
    start = end
  }

  BlockDevice.flush()
}
