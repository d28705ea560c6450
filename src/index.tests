// Block 0 is unchanged, 1 and 2 are copied from 2 and 3, 3 is zeroed, and 4 is stored at 5.
const runs: List<Run> = [
  Run { count: 1, source: :disk(0) },
  Run { count: 2, source: :disk(2) },
  Run { count: 1, source: :zeros },
  Run { count: 1, source: :disk(5) },
]

fn is_accepted(bytes: [u8]) -> Bool { decode(bytes, 5, 6) is not none }

test "the format, worked by hand" {
  bytes = encode(runs, [1, 2, 4, 3])
  expect bytes.load_le32s(word => word) == [4, 1, 0, 2, 2, 1, 0xffff_ffff, 1, 5, 1, 2, 4, 3]

  index = decode(bytes, 5, 6) else panic("it was refused")
  expect index.order == [1, 2, 4, 3]
  sources: List<Source> = [:disk(0), :disk(2), :disk(3), :zeros, :disk(5)]
  for block, source in sources { expect index.lookup.source_of(block) == source }
}

test "any order reads back" (order: List<u8>) {
  blocks = order.map(block => u32(block % 8))
  expect decode_order(encode([], blocks)[4..], blocks.size) == blocks
}

test "an unsafe order is refused" {
  expect is_accepted(encode(runs, [4, 1, 2, 3]))
  expect not is_accepted(encode(runs, [2, 1, 3, 4]))  // 2 is overwritten before it's read.
  expect not is_accepted(encode(runs, [1, 2, 3]))     // 4 is left out.
  expect not is_accepted(encode(runs, [1, 2, 3, 4, 4]))
  expect not is_accepted(encode(runs, [1, 2, 3, 4, 5]))
}

test "an order that rewrites an unchanged block is refused, since a power cut could tear it" {
  expect not is_accepted(encode(runs, [0, 1, 2, 3, 4]))
}

test "an index that doesn't suit the disk is refused" {
  bytes = encode(runs, [1, 2, 3, 4])
  expect decode(bytes, 4, 6) is none and decode(bytes, 6, 6) is none
  expect decode(bytes, 5, 5) is none
  for size in 0..bytes.size { expect not is_accepted(bytes[..size]) }
}

test "a small index can't ask for a huge order" {
  var bytes = encode(runs, [1, 2, 3, 4])
  bytes.store_le32(bytes.size - 4, 0xffff_ffff)
  expect not is_accepted(bytes)
}
