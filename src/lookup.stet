// Says where on the disk each block of the new image is, in constant time.
//
// The image is cut into runs of blocks that lie side by side on the disk. One bit for each block
// marks where the runs start, so counting the bits up to a block gives its run. That takes two bits
// for each block and four bytes for each run, however long the run is.

part proofs/lookup

// Every block's number is below this, since the distance between two has to fit in an i32. It's
// twice the largest disk, so that an update which won't fit can still be planned and refused.
pub const block_limit = (1 << 31) - 1

pub type Block = Int where 0 <= it < block_limit

// The base image starts the disk, so a block that's unchanged is its own source.
pub type Source = zeros | disk(Block)

// The next `count` blocks of the image. They're all zeros, or on the disk from `source` onward.
pub data Run { count: Int, source: Source } where 1 <= count <= block_limit

// Claims describe a source by its place, which is its block on the disk, or this for zeros.
pub const nowhere = -1

pub spec fn Source.place(self) -> Int {
  if self is :disk(block) { block } else { nowhere }
}

pub spec fn Run.place(self, offset: Int) -> Int {
  if @source is :disk(first) { first + offset } else { nowhere }
}

pub spec fn blocks_in(runs: [Run]) -> Int { runs.sum(run => run.count) }

pub spec fn ends_by(runs: [Run], limit: Int) -> Bool {
  every run in runs { run.place(run.count - 1) < limit }
}

// The plain version of the table, which searches the runs for the one that has the block.
pub spec fn place_in(runs: [Run], block: Int) -> Int {
  last = runs.last() else return nowhere
  earlier = runs[..runs.size - 1]
  if block < blocks_in(earlier) {
    place_in(earlier, block)
  } else {
    last.place(block - blocks_in(earlier))
  }
}

const group_size = 32

// No two blocks are this far apart.
const zeros_shift = i32.min_value()

data Group { starts: u32 = 0, earlier_runs: u32 = 0 }

pub type Lookup {
  pub readonly block_count: Size,
  groups: List<Group>,
  // For each run, what to add to one of its blocks to get that block's source.
  shifts: List<i32>,
}
  claim @block_count <= block_limit and is_table(@groups, @shifts, @block_count)

pub spec fn Lookup.place(self, block: Int) -> Int { place_by_table(@groups, @shifts, block) }

pub fn Lookup.new(runs: [Run]) -> Lookup {
  proved require blocks_in(runs) <= block_limit and ends_by(runs, block_limit)
  claim result.block_count == blocks_in(runs)
  claim every block in 0..result.block_count { result.place(block) == place_in(runs, block) }

  block_count = runs.sum(run => run.count)
  var groups = List.filled(block_count.ceil_div(group_size), Group {})
  var shifts = List<i32>(), start = 0
  spec var run_of: [Int] = []
  for at, run in runs {
    invariant start == blocks_in(runs[..at]) and run_of.size == start and shifts.size == at
    invariant runs_before(run_of, start) == at

    // The bits and the shifts are right for the runs so far.
    invariant marks(groups, run_of)
    invariant gives(shifts, run_of, runs[..at])

    spec groups_before = groups
    spec shifts_before = shifts
    groups[start / group_size].starts |= u32(1) << (start % group_size)
    shifts.push(match run.source {
      :zeros => zeros_shift
      :disk(block) => i32(block - start)
    })

    spec longer = run_of + range_list(0, run.count).map(_ => at)
    proof marks_next_run(groups_before, groups, run_of, longer)
    proof gives_next_run(shifts_before, shifts, run_of, longer, runs[..at + 1])
    spec run_of = longer
    start += run.count
  }

  spec marked = groups
  count_earlier_runs(edit groups)
  proof counts_give_runs(marked, groups, run_of)
  Lookup { block_count, groups, shifts }
}

fn count_earlier_runs(edit groups: [Group]) {
  claim is_counted(groups, old groups, groups.size)

  var earlier_runs = u32(0)
  for at in 0..groups.size {
    invariant is_counted(groups, old groups, at) and earlier_runs == runs_before_group(groups, at)

    groups[at].earlier_runs = earlier_runs
    earlier_runs += u32(groups[at].starts.count_ones())
  }
}

pub inline fn Lookup.source_of(self, block: Size) -> Source {
  require block < @block_count
  claim result.place() == @place(block)
  claim never panics

  group = @groups[block / group_size]
  starts_so_far = group.starts <<% (group_size - 1 - block % group_size)
  shift = @shifts[Int(group.earlier_runs) + starts_so_far.count_ones() - 1]
  if shift == zeros_shift { :zeros } else { :disk(block + shift) }
}

pub fn Lookup.memory_size(self) -> Size { 8 * @groups.size + 4 * @shifts.size }

// Whether a run that starts at `first` and has `count` blocks could go on with `next`.
fn continues(first: Source, count: Size, next: Source) -> Bool {
  match first {
    :zeros => next is :zeros
    :disk(start) => next is :disk(block) and block == start + count
  }
}

// Returns the longest run that begins at `start`, and stops by `end`.
pub inline fn run_at(start: Size, end: Size, source_of: fn(Size) -> Source) -> Run {
  require start < end
  claim start + result.count <= end
  claim every at in start..start + result.count {
    source_of(at).place() == result.place(at - start)
  }

  source = source_of(start)
  var count: Size = 1
  while start + count < end and continues(source, count, source_of(start + count)) {
    invariant every at in start..start + count {
      source_of(at).place() == if source is :disk(first) { first + at - start } else { nowhere }
    }

    count += 1
  }

  Run { count, source }
}

// Returns the fewest runs that give each block its source.
pub fn runs_of(block_count: Size, source_of: fn(Size) -> Source) -> List<Run> {
  var runs = List<Run>(), start: Size = 0
  while start < block_count {
    run = run_at(start, block_count, source_of)
    runs.push(run)
    start += run.count
  }

  runs
}
