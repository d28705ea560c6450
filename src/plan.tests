fn copied(first: Int, count: Int, source: Int) -> Change {
  Change { first, count, content: :copied(source) }
}

fn replaced(first: Int, count: Int) -> Change { Change { first, count, content: :replaced } }

fn sources_in(plan: Plan, image_blocks: ImageBlocks) -> List<Source> {
  decoded = index.decode(plan.index_bytes, image_blocks, image_blocks + plan.stored_blocks())
    else panic("the index isn't safe")
  List.filled_by(image_blocks, block => decoded.lookup.source_of(block))
}

test "only replaced blocks and the index take space" {
  plan = Plan(
    [replaced(0, 3), copied(3, 500, 0), Change { first: 600, count: 400, content: :zeroed }],
    1000,
  )
  expect plan.payload_blocks == 3 and plan.rescued == [] and plan.overlay_blocks() == 4
}

test "the payload is in the order of the changes, even if they're unsorted" {
  plan = Plan([replaced(2, 2), replaced(0, 1)], 4)
  expect sources_in(plan, 4) == [:disk(6), :disk(1), :disk(4), :disk(5)]
}

test "a rotation rescues one block, after the payload" {
  plan = Plan([copied(0, 3, 1), copied(3, 1, 0), replaced(4, 1)], 5)
  expect plan.rescued == [1]
  expect sources_in(plan, 5) == [:disk(6), :disk(2), :disk(3), :disk(0), :disk(5)]
}

test "no changes, or a copy onto itself, need only an index" {
  expect Plan([], 4).overlay_blocks() == 1
  expect Plan([copied(1, 2, 1)], 4) == Plan([], 4)
}

test "the index takes at most 24 bytes for each changed block, and 12 more" (picks: List<u8>) {
  image_blocks = picks.size + 1
  sources = picks.map(pick => Int(pick) % image_blocks)
  changes = List.filled_by(sources.size, block => copied(block, 1, sources[block]))
  changed = changes.count(change => change.content != :copied(change.first))
  expect Plan(changes, image_blocks).index_bytes.size <= 12 + 24 * changed
}

test "moving three blocks from the start of 4 GiB to its end takes 8 MiB of index at most" {
  size = 1 << 20
  expect Plan([copied(0, size - 3, 3), copied(size - 3, 3, 0)], size).overlay_blocks() <= 2050
}

test "a bad change is refused by its position" {
  huge = Int.max_value()
  bad = each(
    replaced(1, 1),
    replaced(2, 0),
    replaced(3, 2),
    replaced(-1, 1),
    replaced(huge, huge),
    replaced(2, Int.min_value()),
    copied(2, 2, 3),
    copied(2, 1, -1),
    copied(2, 1, huge),
  )

  expect Plan([replaced(0, 2), bad], 4) fails :bad_change(1)
}

test "any changes are either refused or given a safe index" (changes: List<Change>) {
  plan = Plan(changes, 20) catch :bad_change(_) { return }
  expect sources_in(plan, 20).size == 20
}
