// What a batch does to the places that reads use.

part of batch

pub spec fn is_among(blocks: [u32], block: Int) -> Bool {
  opaque

  any other in blocks { other == block }
}

pub spec fn are_among(blocks: [u32], first: Int, count: Int) -> Bool {
  opaque

  count > 0 and every block in first..first + count { is_among(blocks, block) }
}

pub spec fn is_distinct(blocks: [u32]) -> Bool {
  opaque

  every later in 0..blocks.size {
    every earlier in 0..later { blocks[earlier] != blocks[later] }
  }
}

// Whether the first `count` targets have been written, and no place has got any other bytes.
pub spec fn has_written(targets: [u32], contents: [u8], count: Int) -> Bool {
  (every slot, target in targets { slot >= count or was_written(target) })
    and every BlockDevice.write(first, bytes) returned _ {
      is_part(first, bytes, targets, contents)
    }
}

// Whether a write gives some of the targets their blocks of `contents`, and touches nothing else.
pub spec fn is_part(first: Int, bytes: [u8], targets: [u32], contents: [u8]) -> Bool {
  opaque

  (every place: Int {
    if covers(first, bytes, place) { is_among(targets, place) }
  })
    and every slot, target in targets {
      if covers(first, bytes, target) {
        every offset in 0..block_size {
          byte_at(bytes, target - first, offset) == byte_at(contents, slot, offset)
        }
      }
    }
}

// The next `count` blocks of the order, in ascending order.
pub spec fn targets_of(index: Index, merged: Int, count: Int) -> [u32] {
  require 0 <= merged <= merged + count <= index.order.size

  index.order[merged..merged + count].sorted()
}

// Nothing is read from beyond the journal.
proof fn places_are_in_use(index: Index, progress: Progress, journal_at: Int) {
  claim if index.lookup.block_count <= journal_at and index.reads_below(journal_at) {
    every block in 0..index.lookup.block_count {
      place_at(index, progress, journal_at, block) < journal_at + progress.journaled
    }
  }
}

// Whether no read uses any of the targets' blocks in the base.
pub spec fn is_unread(index: Index, progress: Progress, journal_at: Int, targets: [u32]) -> Bool {
  every block in 0..index.lookup.block_count {
    not is_among(targets, place_at(index, progress, journal_at, block))
  }
}

// A batch can be written once it's in the journal, or at once if it has none of its own sources.
proof fn targets_are_unread(index: Index, progress: Progress, count: Size, journal_at: Int) {
  spec merged = progress.merged
  spec targets = targets_of(index, merged, count)

  require merged + count <= index.order.size

  claim every block: Int {
    if is_among(targets, block) { 0 <= block < index.lookup.block_count }
  }

  claim if index.lookup.block_count <= journal_at {
    is_unread(index, Progress { merged, journaled: count }, journal_at, targets)
  }

  claim if is_independent(index.lookup, index.order[merged..merged + count]) {
    is_unread(index, Progress { merged }, journal_at, targets)
  }
}

// It's safe to write beyond what a state uses, or to targets that it doesn't read.
proof fn safe_writes(index: Index, saved: State, targets: [u32]) {
  require every block: Int {
    if is_among(targets, block) { block < index.lookup.block_count }
  }

  claim if saved.phase is :merging(confirmed, progress)
      and index.lookup.block_count == saved.image_blocks
      and index.reads_below(saved.journal_at(confirmed)) {
    every first: Int {
      every count: Int {
        if first >= saved.blocks_in_use()
            or (are_among(targets, first, count)
              and is_unread(index, progress, saved.journal_at(confirmed), targets)) {
          spares(index, saved, first, count)
        }
      }
    }
  }
}

// A block in the journal is read from its slot there, and no other block moves.
proof fn journal_moves_targets(index: Index, merged: Block, count: Size, journal_at: Int) {
  spec targets = targets_of(index, merged, count)
  spec journaled = Progress { merged, journaled: count }

  require merged + count <= index.order.size

  claim every slot, target in targets {
    place_at(index, journaled, journal_at, target) == journal_at + slot
  }

  claim every block in 0..index.lookup.block_count {
    is_among(targets, block)
      or place_at(index, journaled, journal_at, block)
        == place_at(index, Progress { merged }, journal_at, block)
  }
}

// A merged block is read from the base, and no other block moves.
proof fn merge_moves_targets(index: Index, merged: Block, count: Size, journal_at: Int) {
  spec targets = targets_of(index, merged, count)
  spec after = Progress { merged: merged + count }

  require merged + count <= index.order.size

  claim every block in 0..index.lookup.block_count {
    place_at(index, after, journal_at, block)
      == if is_among(targets, block) {
        block
      } else {
        place_at(index, Progress { merged }, journal_at, block)
      }
  }

  claim if merged + count == index.order.size {
    every block in 0..index.lookup.block_count {
      place_at(index, after, journal_at, block) == block
    }
  }
}

// Whether `contents` has the bytes that `shown` has on `disk` for each of the targets.
pub spec fn is_gathered(shown: View, disk: [u8], targets: [u32], contents: [u8]) -> Bool {
  opaque

  every slot, target in targets {
    every offset in 0..block_size {
      byte_at(contents, slot, offset) == byte_at(disk, shown.place(target), offset)
    }
  }
}

// Whether the next `count` blocks can be merged from this view, whose journal is empty or has them.
pub spec fn is_next(shown: View, count: Int, journal_at: Int) -> Bool {
  shown.progress.merged + count <= shown.index.order.size
    and shown.block_count() <= journal_at
    and shown.index.reads_below(journal_at)
    and (shown.progress.journaled == 0
      or (shown.progress.journaled == count and shown.journal_at == journal_at))
}

// Whether any write to the targets leaves alone all that's read in this state.
spec fn targets_spare(index: Index, saved: State, targets: [u32]) -> Bool {
  every first: Int {
    every count: Int {
      if are_among(targets, first, count) { spares(index, saved, first, count) }
    }
  }
}

// Whether writing a batch to the journal gives `saved` the image that `shown` has.
spec fn journal_leads_to(
  shown: View,
  saved: State,
  targets: [u32],
  contents: [u8],
  at: Int,
) -> Bool {
  (every block in 0..shown.block_count() {
    place = saved_place(shown.index, saved, block)
    place == shown.place(block) or covers(at, contents, place)
  })
    and every disk: List<u8> {
      if is_gathered(shown, disk, targets, contents) { agrees(shown, disk, saved, at, contents) }
    }
}

// Whether writing a batch to its targets does, whatever has been written to the journal.
spec fn targets_lead_to(
  shown: View,
  saved: State,
  targets: [u32],
  contents: [u8],
  at: Int,
) -> Bool {
  (every block in 0..shown.block_count() {
    place = saved_place(shown.index, saved, block)
    place == shown.place(block) or is_among(targets, place)
  })
    and every disk: List<u8> {
      every first: Int {
        every bytes: List<u8> {
          if is_gathered(shown, disk, targets, contents)
              and (first >= at or is_part(first, bytes, targets, contents)) {
            agrees(shown, disk, saved, first, bytes)
          }
        }
      }
    }
}

// Writing a batch to the journal leads to the state in which it's journaled.
proof fn journal_step(shown: View, saved: State, targets: [u32], contents: [u8], at: Int) {
  spec merged = shown.progress.merged

  require is_next(shown, targets.size, at), shown.progress.journaled == 0
  require targets == targets_of(shown.index, merged, targets.size)
  require contents.size == targets.size * block_size
  require saved.phase is :merging(confirmed, progress)
    and saved.journal_at(confirmed) == at
    and progress.merged == merged
    and progress.journaled == targets.size

  claim journal_leads_to(shown, saved, targets, contents, at)
}

// Writing a batch to the base leads to the state in which it's merged, whatever the journal has.
proof fn merge_step(shown: View, saved: State, targets: [u32], contents: [u8], at: Int) {
  spec merged = shown.progress.merged
  spec after = Progress { merged: merged + targets.size }

  require is_next(shown, targets.size, at)
  require targets == targets_of(shown.index, merged, targets.size)
  require match saved.phase {
    :merging(confirmed, progress) => progress == after and saved.journal_at(confirmed) == at
    else => after.merged == shown.index.order.size
  }

  claim targets_lead_to(shown, saved, targets, contents, at)

  merge_moves_targets(shown.index, merged, targets.size, at)
  journal_moves_targets(shown.index, merged, targets.size, at)
  places_are_in_use(shown.index, after, at)
  prove every block in 0..shown.block_count() {
    saved_place(shown.index, saved, block) == place_at(shown.index, after, at, block)
  }

  prove every block in 0..shown.block_count() {
    place = saved_place(shown.index, saved, block)
    place < at
      and if is_among(targets, block) {
        place == block
      } else {
        place == shown.place(block) and not is_among(targets, place)
      }
  }
}

// All that a merge needs to know about its next batch. Each write spares the state that was last
// saved, and leads to the next one.
pub proof fn step_is_safe(
  shown: View,
  state: State,
  confirmed: Overlay,
  chosen: Batch,
  targets: [u32],
  contents: [u8],
) {
  spec merged = shown.progress.merged
  spec at = state.journal_at(confirmed)
  spec in_journal =
    state.entering(:merging(confirmed, Progress { merged, journaled: chosen.count }))
  spec ended = State { ..state, phase: :idle(:installed) }

  require state.phase == :merging(confirmed, shown.progress) and shown.suits(state)
  require is_next(shown, chosen.count, at)
  require targets == targets_of(shown.index, merged, chosen.count)
  require contents.size == targets.size * block_size
  require if shown.progress.journaled > 0 {
    not chosen.needs_journal
  } else {
    chosen.needs_journal
      or is_independent(shown.index.lookup, shown.index.order[merged..merged + chosen.count])
  }

  claim every target in targets { target < state.image_blocks }
  claim if chosen.needs_journal {
    (every count: Int { spares(shown.index, state, at, count) })
      and journal_leads_to(shown, in_journal, targets, contents, at)
      and targets_spare(shown.index, in_journal, targets)
  } else {
    targets_spare(shown.index, state, targets)
      and targets_spare(shown.index, state.entering(state.phase), targets)
  }

  claim every saved: State {
    if saved.phase == :merging(confirmed, Progress { merged: merged + chosen.count })
        and saved.image_blocks == state.image_blocks {
      targets_lead_to(shown, saved, targets, contents, at)
    }
  } by {
    merge_step(shown, saved, targets, contents, at)
  }

  claim if merged + chosen.count == shown.index.order.size {
    targets_lead_to(shown, ended, targets, contents, at)
  }

  targets_are_unread(shown.index, shown.progress, chosen.count, at)
  safe_writes(shown.index, state, targets)
  safe_writes(shown.index, in_journal, targets)
  if chosen.needs_journal { journal_step(shown, in_journal, targets, contents, at) }
}

proof fn neighbors_are_a_part(targets: [u32], contents: [u8], start: Int, end: Int) {
  spec first = targets[start]
  spec bytes = contents[start * block_size..end * block_size]

  require 0 <= start < end <= targets.size, contents.size == targets.size * block_size
  require is_distinct(targets), every slot in start..end { targets[slot] == first + slot - start }

  claim is_part(first, bytes, targets, contents) and are_among(targets, first, end - start)

  prove every place in first..first + end - start { targets[start + place - first] == place }
  prove every slot, target in targets {
    if covers(first, bytes, target) {
      targets[start + target - first] == target and slot == start + target - first
    }
  }
}
