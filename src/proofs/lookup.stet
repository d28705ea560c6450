// Why counting the bits up to a block finds its run. `run_of` lists the run that each block is in.

part of lookup

// How many runs start at or before this bit of a group.
spec fn starts_up_to(starts: u32, bit: Int) -> Int {
  require 0 <= bit < group_size

  (starts <<% (group_size - 1 - bit)).count_ones()
}

spec fn has_bit(starts: u32, bit: Int) -> Bool {
  require 0 <= bit < group_size

  (starts >> bit) & 1 == 1
}

spec fn is_start(groups: [Group], block: Int) -> Bool {
  0 <= block < groups.size * group_size
    and has_bit(groups[block / group_size].starts, block % group_size)
}

spec fn run_by_table(groups: [Group], block: Int) -> Int {
  if not 0 <= block < groups.size * group_size { return -1 }
  group = groups[block / group_size]
  group.earlier_runs + starts_up_to(group.starts, block % group_size) - 1
}

spec fn shifted(shifts: [i32], run: Int, block: Int) -> Int {
  if 0 <= run < shifts.size and shifts[run] != zeros_shift { block + shifts[run] } else { nowhere }
}

spec fn has_source(shifts: [i32], run: Int, block: Int) -> Bool {
  0 <= run < shifts.size and (shifts[run] == zeros_shift or 0 <= block + shifts[run] < block_limit)
}

spec fn place_by_table(groups: [Group], shifts: [i32], block: Int) -> Int {
  opaque

  shifted(shifts, run_by_table(groups, block), block)
}

// Whether every lookup stays inside the table, and gives a block that a disk could have.
spec fn is_table(groups: [Group], shifts: [i32], block_count: Int) -> Bool {
  opaque

  every block in 0..block_count { has_source(shifts, run_by_table(groups, block), block) }
}

spec fn runs_before(run_of: [Int], block: Int) -> Int {
  if 0 < block <= run_of.size { run_of[block - 1] + 1 } else { 0 }
}

// Whether a bit is set just where the run goes up by one.
spec fn marks(groups: [Group], run_of: [Int]) -> Bool {
  (every block, run in run_of {
    run + 1 == runs_before(run_of, block) + Int(is_start(groups, block))
  }) and every block in run_of.size..groups.size * group_size { not is_start(groups, block) }
}

// Whether each block's shift takes it to the place that the runs give it.
spec fn gives(shifts: [i32], run_of: [Int], runs: [Run]) -> Bool {
  every block, run in run_of {
    has_source(shifts, run, block) and shifted(shifts, run, block) == place_in(runs, block)
  }
}

spec fn runs_before_group(groups: [Group], at: Int) -> Int {
  if not 0 < at <= groups.size { return 0 }
  groups[at - 1].earlier_runs + groups[at - 1].starts.count_ones()
}

// Whether the groups have the bits of `marked`, and the first `done` have their counts.
spec fn is_counted(groups: [Group], marked: [Group], done: Int) -> Bool {
  groups.size == marked.size and every at, group in groups {
    group.starts == marked[at].starts
      and (at >= done or group.earlier_runs == runs_before_group(groups, at))
  }
}

// Whether `longer` is `run_of` with one more run.
spec fn adds_run(run_of: [Int], longer: [Int]) -> Bool {
  run_of.size < longer.size and every block, run in longer {
    run == if block < run_of.size { run_of[block] } else { runs_before(run_of, run_of.size) }
  }
}

proof fn counts_one_more_bit(starts: u32, bit: Int) {
  require 0 <= bit < group_size
  claim starts_up_to(starts, bit)
    == Int(has_bit(starts, bit)) + if bit == 0 { 0 } else { starts_up_to(starts, bit - 1) }
  claim starts_up_to(starts, group_size - 1) == starts.count_ones()
}

proof fn marks_next_run(before: [Group], groups: [Group], run_of: [Int], longer: [Int]) {
  spec start = run_of.size

  require marks(before, run_of), adds_run(run_of, longer), start < before.size * group_size
  require groups.size == before.size
  require every at, group in groups {
    group.starts
      == if at == start / group_size {
        before[at].starts | (u32(1) << (start % group_size))
      } else {
        before[at].starts
      }
  }

  claim marks(groups, longer)
}

proof fn gives_next_run(before: [i32], shifts: [i32], run_of: [Int], longer: [Int], runs: [Run]) {
  require runs.size > 0, shifts.size == runs.size, before == shifts[..runs.size - 1]
  require run_of.size == blocks_in(runs[..runs.size - 1]), longer.size == blocks_in(runs)
  require gives(before, run_of, runs[..runs.size - 1]), adds_run(run_of, longer)
  require runs_before(run_of, run_of.size) == before.size
  require every block in run_of.size..longer.size {
    has_source(shifts, before.size, block)
      and shifted(shifts, before.size, block) == runs[before.size].place(block - run_of.size)
  }

  claim gives(shifts, longer, runs)
}

proof fn count_gives_run(marked: [Group], groups: [Group], run_of: [Int], block: Int) {
  require marks(marked, run_of), is_counted(groups, marked, groups.size)
  require 0 <= block < run_of.size <= groups.size * group_size
  decreases block
  claim run_by_table(groups, block) == run_of[block]

  counts_one_more_bit(groups[block / group_size].starts, block % group_size)
  if block > 0 {
    count_gives_run(marked, groups, run_of, block - 1)
    counts_one_more_bit(groups[(block - 1) / group_size].starts, 0)
  }
}

proof fn counts_give_runs(marked: [Group], groups: [Group], run_of: [Int]) {
  require marks(marked, run_of), is_counted(groups, marked, groups.size)
  require run_of.size <= groups.size * group_size
  claim every block, run in run_of { run_by_table(groups, block) == run }

  prove every block in 0..run_of.size { run_by_table(groups, block) == run_of[block] } by {
    count_gives_run(marked, groups, run_of, block)
  }
}

pub proof fn places_end_by(runs: [Run], limit: Int) {
  require ends_by(runs, limit)
  claim every block in 0..blocks_in(runs) { place_in(runs, block) < limit }
}
