test "positions give what a map does, across pages" (blocks: List<u16>) {
  var positions = Positions.new(), model = Map<Int, u32>()
  for at, block in blocks {
    positions.put(block % 1024, at)
    model[block % 1024] = u32(at)
  }

  for block in 0..1300 { expect positions.of(block) == model.get(block) }
}

test "a part of the image with no change takes no page" {
  var positions = Positions.new()
  positions.put(1 << 20, 0)
  expect positions.pages.sum(page => page.size) == page_size
}
