// What a batch does to the places that reads use.

part of batch

// The next `count` blocks of the order, in ascending order.
pub spec fn targets_of(index: Index, merged: Int, count: Int) -> [u32] {
  require 0 <= merged <= merged + count <= index.order.size

  index.order[merged..merged + count].sorted()
}

proof fn targets_are_next(index: Index, merged: Int, count: Int) {
  require 0 <= merged <= merged + count <= index.order.size
  claim every block: Int {
    is_among(targets_of(index, merged, count), block)
      == any at in merged..merged + count { index.order[at] == block }
  }
}

// Nothing is read from beyond the journal.
pub proof fn places_are_in_use(index: Index, progress: Progress, journal_at: Int) {
  claim if index.lookup.block_count <= journal_at and index.reads_below(journal_at) {
    every block in 0..index.lookup.block_count {
      place_at(index, progress, journal_at, block) < journal_at + progress.journaled
    }
  }
}

// Whether no read uses any of the targets' blocks in the base.
pub spec fn is_unread(index: Index, progress: Progress, journal_at: Int, targets: [u32]) -> Bool {
  every block in 0..index.lookup.block_count {
    not is_among(targets, place_at(index, progress, journal_at, block))
  }
}

// A batch can be written once it's in the journal, or at once if it has none of its own sources.
pub proof fn targets_are_unread(index: Index, progress: Progress, count: Size, journal_at: Int) {
  spec merged = progress.merged
  spec targets = targets_of(index, merged, count)

  require merged + count <= index.order.size

  claim every block: Int {
    if is_among(targets, block) { 0 <= block < index.lookup.block_count }
  }

  claim if index.lookup.block_count <= journal_at {
    is_unread(index, Progress { merged, journaled: count }, journal_at, targets)
  }

  claim if is_independent(index.lookup, index.order[merged..merged + count]) {
    is_unread(index, Progress { merged }, journal_at, targets)
  }

  targets_are_next(index, merged, count)
}

// A block in the journal is read from its slot there, and no other block moves.
pub proof fn journal_moves_targets(index: Index, merged: Block, count: Size, journal_at: Int) {
  spec targets = targets_of(index, merged, count)
  spec journaled = Progress { merged, journaled: count }

  require merged + count <= index.order.size

  claim is_distinct(targets)
  claim every slot, target in targets {
    place_at(index, journaled, journal_at, target) == journal_at + slot
  }

  claim every block in 0..index.lookup.block_count {
    is_among(targets, block)
      or place_at(index, journaled, journal_at, block)
        == place_at(index, Progress { merged }, journal_at, block)
  }

  targets_are_next(index, merged, count)
}

// A merged block is read from the base, and no other block moves.
pub proof fn merge_moves_targets(index: Index, merged: Block, count: Size, journal_at: Int) {
  spec targets = targets_of(index, merged, count)
  spec after = Progress { merged: merged + count }

  require merged + count <= index.order.size

  claim every block in 0..index.lookup.block_count {
    place_at(index, after, journal_at, block)
      == if is_among(targets, block) {
        block
      } else {
        place_at(index, Progress { merged }, journal_at, block)
      }
  }

  claim if merged + count == index.order.size {
    every block in 0..index.lookup.block_count {
      place_at(index, after, journal_at, block) == block
    }
  }

  targets_are_next(index, merged, count)
}

proof fn neighbors_are_a_part(targets: [u32], contents: [u8], start: Int, end: Int) {
  spec first = targets[start]
  spec bytes = contents[start * block_size..end * block_size]

  require 0 <= start < end <= targets.size, contents.size == targets.size * block_size
  require is_distinct(targets), every slot in start..end { targets[slot] == first + slot - start }

  claim is_part(first, bytes, targets, contents)

  prove every place in first..first + end - start { targets[start + place - first] == place }
  prove every slot, target in targets {
    if covers(first, bytes, target) {
      targets[start + target - first] == target and slot == start + target - first
    }
  }
}
