// Orders an update's copies so that none overwrites a block that a later one has to read.
//
// Both functions take a list with a number for each block of the image. A block is a copy if its
// number is another block of the image, and any other number is ignored.

pub fn is_copy(sources: [u32], block: Int) -> Bool {
  0 <= block < sources.size and sources[block] < sources.size and sources[block] != block
}

// Copies that read each other in a cycle have no safe order. Returns one block from each cycle, in
// ascending order. A block has only one source, so cycles don't overlap, and no fewer would do.
pub fn cycle_breakers(sources: [u32]) -> List<u32> {
  // For each block, one more than the start of the first walk that reached it.
  var reached_by = List.filled(sources.size, u32(0)), breakers = List<u32>()
  for start in 0..sources.size {
    walk = u32(start + 1)
    var block = start
    while reached_by[block] == 0 and is_copy(sources, block) {
      reached_by[block] = walk
      block = sources[block]
    }

    if reached_by[block] == walk { breakers.push(u32(block)) }
  }

  breakers.sort()
  breakers
}

// Returns the copies in a safe order, provided that they have no cycle. It keeps neighbors together
// where it can, since that makes the order small to store and quick to merge.
pub fn order_copies(sources: [u32]) -> List<u32> {
  var sorter = Sorter { sources: copy sources, readers: List.filled(sources.size, u32(0)) }
  for block, source in sources {
    if is_copy(sources, block) { sorter.readers[source] += 1 }
  }

  for block in reverse 0..sources.size { sorter.queue_if_ready(block) }
  while (sorter.heads.pop() else sorter.others.pop()) is some(block) { sorter.emit_around(block) }
  take sorter.order
}

// A topological sort. A copy is ready once no copy that's left reads its block. A strip is a row of
// copies that move by the same distance, and it's emitted from its head, as memmove would do it.
type Sorter {
  // A copy that has been emitted becomes its own source.
  sources: List<u32>,
  readers: List<u32>,
  // Ready copies. Starting in the middle of a strip can break it into many pieces, so the others
  // wait until no head is ready.
  heads: List<u32> = [],
  others: List<u32> = [],
  order: List<u32> = [],
}

fn Sorter.is_ready(self, block: Int) -> Bool { is_copy(@sources, block) and @readers[block] == 0 }

fn Sorter.distance(self, block: Int) -> Int { Int(@sources[block]) - block }

fn Sorter.moves_by(self, block: Int, distance: Int) -> Bool {
  is_copy(@sources, block) and @distance(block) == distance
}

fn Sorter.queue_if_ready(edit self, block: Int) {
  if not @is_ready(block) { return }
  distance = @distance(block)
  if @moves_by(block - distance.sign(), distance) {
    @others.push(u32(block))
  } else {
    @heads.push(u32(block))
  }
}

// Emits as much of this block's strip as is ready on both sides of it.
fn Sorter.emit_around(edit self, start: Int) {
  if not @is_ready(start) { return }
  distance = @distance(start)
  step = distance.sign()

  var block = start
  while @moves_by(block - step, distance) and @is_ready(block - step) { block -= step }
  while @moves_by(block, distance) and @is_ready(block) {
    @order.push(u32(block))
    @sources[block] = u32(block)
    @readers[block + distance] -= 1
    @queue_if_ready(block + distance)
    block += step
  }
}
