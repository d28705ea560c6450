const not_a_copy = u32.max_value()

// Counts the cycles by following each block's sources, and seeing if it's the lowest of a cycle.
fn count_cycles(sources: [u32]) -> Int {
  List.filled_by(sources.size, block => block).count(start => {
    var block = start
    for _ in sources {
      if sources[block] >= sources.size or sources[block] == block { return false }
      block = sources[block]
      if block <= start { return block == start }
    }

    false
  })
}

fn expect_sound(original: [u32]) {
  var sources = copy original
  breakers = cycle_breakers(sources)
  expect breakers.size == count_cycles(sources)
  for block in breakers { sources[block] = not_a_copy }

  // Each block holds its own number at first, so copying in place has to give the sources.
  var image = List.filled_by(sources.size, block => u32(block))
  for block in order_copies(sources) { image[block] = image[sources[block]] }
  for block, source in sources {
    expect image[block] == if source < sources.size { source } else { u32(block) }
  }
}

test "every arrangement of five blocks is ordered safely, with one break for each cycle" {
  for number in 0..6.pow(5) {
    expect_sound(List.filled_by(5, at => u32(number / 6.pow(at) % 6)))
  }
}

test "longer arrangements of blocks are ordered safely" (picks: List<u8>) {
  expect_sound(picks.map(pick => u32(Int(pick) % (picks.size + 1))))
}

test "a shift is ordered as memmove would do it" {
  expect order_copies([2, 3, 4, 5, 4, 5]) == [0, 1, 2, 3]
  expect order_copies([0, 1, 0, 1, 2, 3]) == [5, 4, 3, 2]
}

test "a shift stays in two pieces when another copy reads from its middle" {
  expect order_copies([2, 3, 4, 5, 6, 7, 8, 7, 8, 2]) == [0, 1, 9, 2, 3, 4, 5, 6]
}

test "when two regions swap, one of them breaks all the cycles" {
  expect cycle_breakers([3, 4, 5, 0, 1, 2]) == [0, 1, 2]
}
