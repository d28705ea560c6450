// Chooses and writes the blocks of one step of a merge.
//
// A power cut can leave anything in a batch's blocks, and the batch is then done again. Until it's
// recorded as merged, reads get those blocks from their sources, so it must leave its sources
// alone.
//
// Data that has shifted by one block would then merge one block at a time. So such a batch is first
// saved in a journal, which becomes its source. The journal takes whatever space the overlay has
// left, so it never causes an update to be refused.

part proofs/batch

import ../device { BlockDevice, block_size, is_flushed }
import ./index { Index, reads }
import ./lookup { Block, Lookup }
import ./state { Overlay, Progress, State }
import ./view { View, byte_at, journal_of, place_at }

pub data Batch { count: Size, needs_journal: Bool }

// Returns the batch that's in the journal, or else a new one.
pub fn choose_next(index: Index, progress: Progress, max_blocks: Int, journal_room: Size) -> Batch {
  if progress.journaled > 0 {
    return Batch { count: progress.journaled, needs_journal: false }
  }

  choose(index.lookup, index.order[progress.merged..].first_items(max_blocks), journal_room)
}

// Chooses how many of the next blocks in the order to merge.
fn choose(places: Lookup, next: [u32], journal_room: Size) -> Batch {
  claim min(1, next.size) <= result.count <= next.size
  claim if result.needs_journal {
    result.count <= journal_room
  } else {
    is_independent(places, next[..result.count])
  }

  direct = independent_count(places, next)
  journaled = min(next.size, journal_room)

  // The journal doubles a batch's writes and flushes.
  if journaled > 2 * direct {
    Batch { count: journaled, needs_journal: true }
  } else {
    Batch { count: direct, needs_journal: false }
  }
}

// Whether none of the blocks is the source of an earlier one. A safe order rules out the reverse.
spec fn is_independent(places: Lookup, blocks: [u32]) -> Bool {
  opaque

  every later in 0..blocks.size {
    every earlier in 0..later {
      blocks[later] >= places.block_count or not reads(places, blocks[earlier], blocks[later])
    }
  }
}

// Returns how many of the first blocks can be written without overwriting one of their sources.
fn independent_count(places: Lookup, blocks: [u32]) -> Size {
  claim min(1, blocks.size) <= result <= blocks.size
  claim is_independent(places, blocks[..result])

  var sources = Set<Int>()
  for at, block in blocks {
    // The blocks so far can go together, and `sources` has all that they read from the base.
    invariant is_independent(places, blocks[..at])
    invariant every earlier in 0..at {
      every source in 0..places.block_count {
        if reads(places, blocks[earlier], source) { sources.has(source) }
      }
    }

    if sources.has(block) { return at }
    if places.source_of(block) is :disk(source) and source < places.block_count {
      sources.add(source)
    }
  }

  blocks.size
}

// Whether writing `count` blocks leaves alone the overlay, and all that's read in this state.
pub spec fn spares(index: Index, saved: State, first: Int, count: Int) -> Bool {
  opaque

  end = first + count
  saved.phase is :merging(confirmed, progress)
    and (end <= saved.image_blocks or first >= saved.journal_at(confirmed))
    and every block in 0..saved.image_blocks {
      not first <= place_at(index, progress, saved.journal_at(confirmed), block) < end
    }
}

pub spec fn covers(first: Int, bytes: [u8], place: Int) -> Bool {
  first <= place < first + bytes.size / block_size
}

pub spec fn was_written(place: Int) -> Bool {
  any BlockDevice.write(first, bytes) returned _ { covers(first, bytes, place) }
}

// Where a block of the new image is, in a state that a merge saves.
pub spec fn saved_place(index: Index, saved: State, block: Int) -> Int {
  opaque

  :merging(confirmed, progress) = saved.phase else return block
  place_at(index, progress, saved.journal_at(confirmed), block)
}

// Whether a write has the right bytes for each place in it that `saved` would read. The right ones
// are those that `shown` had on `disk`.
pub spec fn agrees(shown: View, disk: [u8], saved: State, first: Int, bytes: [u8]) -> Bool {
  opaque

  every block in 0..shown.block_count() {
    place = saved_place(shown.index, saved, block)
    if covers(first, bytes, place) {
      every offset in 0..block_size {
        byte_at(bytes, place - first, offset) == byte_at(disk, shown.place(block), offset)
      }
    }
  }
}

// Whether each block stays where it was in `saved`, unless its new place has been written.
spec fn has_moved(shown: View, saved: State) -> Bool {
  every block in 0..shown.block_count() {
    place = saved_place(shown.index, saved, block)
    place == shown.place(block) or was_written(place)
  }
}

// Whether this call's writes have left `saved` with the image that `shown` had when it was read.
pub spec fn keeps_image(shown: View, saved: State) -> Bool {
  has_moved(shown, saved) and every disk: List<u8> {
    if view.was_read_from(disk) {
      every BlockDevice.write(first, bytes) returned _ { agrees(shown, disk, saved, first, bytes) }
    }
  }
}

// Fills `contents` with the new image's bytes for each of the targets.
pub fn read(shown: View, targets: [u32], edit contents: [u8]) {
  require contents.size == targets.size * block_size
  claim every disk: List<u8> {
    if succeeds and view.was_read_from(disk) { is_gathered(shown, disk, targets, contents) }
  }

  view.gather(edit contents, at => shown.source_of(targets[at]))
}

// Writes `contents` to the journal, and flushes.
pub fn write_to_journal(journal_at: Size, contents: [u8]) {
  claim before BlockDevice.write(first, bytes) { first == journal_at and bytes == contents }

  BlockDevice.write(journal_at, contents)
  BlockDevice.flush()
}

// Writes each block of `contents` to its target, and flushes. Neighbors share one disk write.
pub fn write_to_base(targets: [u32], contents: [u8]) {
  require contents.size == targets.size * block_size
  proved require is_distinct(targets)
  claim before BlockDevice.write(first, bytes) {
    are_among(targets, first, bytes.size / block_size)
  }

  claim if succeeds {
    has_written(targets, contents, targets.size) and is_flushed()
  }

  claim every place: Int {
    if succeeds and is_among(targets, place) { was_written(place) }
  }

  var start: Size = 0
  while start < targets.size {
    // The targets before `start` are done.
    invariant start <= targets.size and has_written(targets, contents, start)

    end = start + lookup.run_at(start, targets.size, at => :disk(targets[at])).count
    proof neighbors_are_a_part(targets, contents, start, end)
    BlockDevice.write(targets[start], contents[start * block_size..end * block_size])
    start = end
  }

  BlockDevice.flush()
}
