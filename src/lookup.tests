// The plain version, which lists every block's source.
fn expand(runs: [Run]) -> List<Source> {
  var sources = List<Source>()
  for run in runs {
    for offset in 0..run.count {
      sources.push(if run.source is :disk(first) { :disk(first + offset) } else { :zeros })
    }
  }

  sources
}

// Long enough to span several groups.
type Length = Int where 1 <= it <= 100

test "the table agrees with a list of every block's source" (drawn: List<(Length, u16?)>) {
  runs = drawn.map(((count, first)) => {
    Run { count, source: if first is some(block) { :disk(block) } else { :zeros } }
  })

  sources = expand(runs)
  lookup = Lookup.new(runs)
  expect lookup.block_count == sources.size
  for block, source in sources { expect lookup.source_of(block) == source }

  fewest = runs_of(sources.size, block => sources[block])
  expect expand(fewest) == sources and fewest.size <= runs.size
}

test "every block can start a run" {
  sources: List<Source> = List.filled_by(100, block => :disk(99 - block))
  lookup = Lookup.new(runs_of(100, block => sources[block]))
  for block, source in sources { expect lookup.source_of(block) == source }
}

test "a source can be the last block of the largest disk" {
  lookup = Lookup.new([Run { count: 1, source: :disk(block_limit - 1) }])
  expect lookup.source_of(0) == :disk(block_limit - 1)
}

test "neighbors join into one run" {
  sources: List<Source> = [:disk(7), :disk(8), :zeros, :zeros, :disk(9)]
  expect runs_of(5, block => sources[block]) == [
    Run { count: 2, source: :disk(7) },
    Run { count: 2, source: :zeros },
    Run { count: 1, source: :disk(9) },
  ]
}

test "a gibibyte in a thousand runs takes 68 KiB" {
  lookup = Lookup.new(List.filled(1024, Run { count: 256, source: :zeros }))
  expect lookup.memory_size() == 68 * 1024
}
