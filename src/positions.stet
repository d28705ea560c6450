// Says where each changed block comes in the merge's order, in constant time. So whether a block
// has been merged can be told for any progress, with no work for the batches that led there.

import ./lookup { Block }

const page_size = 256
const unchanged = u32.max_value()

// There's a page for each MiB of the image, which is empty unless that has a change.
pub type Positions { pages: List<List<u32>> = [] }
  claim every page in @pages { page.size == 0 or page.size == page_size }

pub fn Positions.new() -> Positions {
  claim every block: Size { result.of(block) is none }

  Positions {}
}

// Returns none if the block isn't in the order.
pub inline fn Positions.of(self, block: Size) -> u32? {
  page = try @pages.get(block / page_size)
  position = try page.get(block % page_size)
  if position == unchanged { none } else { position }
}

pub fn Positions.put(edit self, block: Size, position: Block) {
  claim @of(block) == u32(position)
  claim every other: Size { other == block or @of(other) == (old self).of(other) }

  @pages.grow_to(block / page_size + 1, [])
  edit page = @pages[block / page_size]
  page.grow_to(page_size, unchanged)
  page[block % page_size] = u32(position)
}
