// Says where on the disk each block of the new image is, in constant time.
//
// The image is cut into runs of blocks that lie side by side on the disk. One bit for each block
// marks where the runs start, so counting the bits up to a block gives its run. That takes two bits
// for each block and four bytes for each run, however long the run is.

// The distance between two blocks has to fit in an i32. This is 8 TiB, less one block.
pub const max_disk_blocks = (1 << 31) - 1

pub type Block = Int where 0 <= it < max_disk_blocks

// The base image starts the disk, so a block that's unchanged is its own source.
pub type Source = zeros | disk(Block)

// The next `count` blocks of the image. They're all zeros, or on the disk from `source` onward.
pub data Run { count: Int, source: Source } where 1 <= count <= max_disk_blocks

const group_size = 32

// No two blocks are this far apart.
const zeros_shift = i32.min_value()

data Group { starts: u32 = 0, earlier_runs: u32 = 0 }

pub type Lookup {
  pub readonly block_count: Size,
  groups: List<Group>,
  // For each run, what to add to one of its blocks to get that block's source.
  shifts: List<i32>,
}

pub fn Lookup.new(runs: [Run]) -> Lookup {
  block_count = runs.sum(run => run.count)
  var groups = List.filled(block_count.ceil_div(group_size), Group {})
  var shifts = List<i32>(), start = 0
  for run in runs {
    groups[start / group_size].starts |= u32(1) << (start % group_size)
    shifts.push(match run.source {
      :zeros => zeros_shift
      :disk(block) => i32(block - start)
    })

    start += run.count
  }

  var earlier_runs = u32(0)
  for edit group in groups {
    group.earlier_runs = earlier_runs
    earlier_runs += u32(group.starts.count_ones())
  }

  Lookup { block_count, groups, shifts }
}

pub inline fn Lookup.source_of(self, block: Size) -> Source {
  require block < @block_count

  group = @groups[block / group_size]
  starts_so_far = group.starts <<% (group_size - 1 - block % group_size)
  shift = @shifts[Int(group.earlier_runs) + starts_so_far.count_ones() - 1]
  if shift == zeros_shift { :zeros } else { :disk(block + shift) }
}

pub fn Lookup.memory_size(self) -> Size { 8 * @groups.size + 4 * @shifts.size }

// Whether a run that starts at `first` and has `count` blocks could go on with `next`.
fn continues(first: Source, count: Size, next: Source) -> Bool {
  match first {
    :zeros => next is :zeros
    :disk(start) => next is :disk(block) and block == start + count
  }
}

// Returns the longest run that begins at `start`, and stops by `end`.
pub inline fn run_at(start: Size, end: Size, source_of: fn(Size) -> Source) -> Run {
  source = source_of(start)
  var count: Size = 1
  while start + count < end and continues(source, count, source_of(start + count)) { count += 1 }
  Run { count, source }
}

// Returns the fewest runs that give each block its source.
pub fn runs_of(block_count: Size, source_of: fn(Size) -> Source) -> List<Run> {
  var runs = List<Run>(), start: Size = 0
  while start < block_count {
    run = run_at(start, block_count, source_of)
    runs.push(run)
    start += run.count
  }

  runs
}
