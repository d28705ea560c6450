// The writes and flushes that each call makes, so that a test can say where to stop one by name.
// If a call gains a flush, add it here, and the tests that stop that call will follow.
import ../device { BlockDevice, block_size }
import ../helpers { image_of }
import ../trialupdate { Updater }
import ../update { diff }
import ./disks { Meter }
import ./laptop { fresh_disk, new_system, old_system, state_at, updater_at }

// S is a write to a copy of the state, W is any other write, and F is a flush.
pub table Step | calls: Str {
  flush        | "F"
  mend         | "FSF"
  rewrite      | "SFSF"
  save         | "SFSF"
  payload      | "W"
  rescue       | "W"
  index        | "WF"
  journal      | "WF"
  base         | "WF"
}

pub const staged_boot: List<Step> = [:flush, :rewrite, :save]
pub const boot_that_saves: List<Step> = [:flush, :save]
pub const open_that_mends: List<Step> = [:flush, :mend]
pub const first_receive: List<Step> = [:flush, :payload]
pub const pause: List<Step> = [:flush, :save]
pub const finish: List<Step> = [:flush, :index, :save]
pub const finish_with_a_swap: List<Step> = [:flush, :rescue, :index, :save]
pub const confirm: List<Step> = [:flush, :save]
pub const discard: List<Step> = [:flush, :save]

// These are for a batch whose blocks are side by side.
pub const direct_batch: List<Step> = [:flush, :base, :save]
pub const journaled_batch: List<Step> = [:flush, :journal, :save, :base, :save]

// A fresh download does this before it first writes, if another is kept.
pub const forget_download: List<Step> = [:flush, :save]

pub fn calls_in(steps: [Step]) -> Size { steps.sum(step => step.calls.size) }

// The stops that fail a call of this step, each time that it comes.
pub fn stops_during(wanted: Step, steps: [Step]) -> List<Size> {
  var stops = List<Size>()
  for at, step in steps {
    if step != wanted { continue }
    for stop in calls_in(steps[..at])..calls_in(steps[..=at]) { stops.push(stop) }
  }

  stops
}

// Each of these returns a stop for `fail_after`. Where there are several, the test runs for each.

pub fn anywhere_in(steps: [Step]) -> Size { each(0..calls_in(steps)) }

pub fn anywhere_in_or_after(steps: [Step]) -> Size { each(0..=calls_in(steps)) }

pub fn anywhere_before(step: Step, steps: [Step]) -> Size { each(0..at_start_of(step, steps)) }

pub fn during(step: Step, steps: [Step]) -> Size { each(stops_during(step, steps)) }

// It fails the step's first call. If that's a write, its bytes still reach the cache.
pub fn at_start_of(step: Step, steps: [Step]) -> Size { stops_during(step, steps)[0] }

// The first copy of the state has been written and flushed.
pub fn halfway_through_save(steps: [Step]) -> Size {
  at_start_of(:save, steps) + calls_in([:save]) / 2
}

with BlockDevice = fresh_disk()

fn expect_made(edit meter: Meter, steps: [Step]) {
  expect replace(edit meter.writes_and_flushes, "") == steps.map(step => step.calls).join("")
}

test "the calls of a download take the steps that are listed for them" {
  var updater = Updater.open(), meter = Meter {}
  (update, payload) = diff(image_of(old_system), image_of(new_system))
  updater.begin(update)
  with BlockDevice = edit meter { updater.receive(payload) }
  expect_made(edit meter, first_receive)
  with BlockDevice = edit meter { updater.pause() }
  expect_made(edit meter, pause)

  if each(true, false) {
    _ = updater.resume(update)
    with BlockDevice = edit meter { updater.finish() }
    expect_made(edit meter, finish_with_a_swap)
  } else {
    updater.begin(diff(image_of(old_system), image_of(".bcdefgh")).0)
    with BlockDevice = edit meter { updater.finish() }
    expect_made(edit meter, forget_download + finish)
  }
}

test "the calls of a trial and a merge take the steps that are listed for them" {
  var updater = updater_at(:staged), meter = Meter {}
  with BlockDevice = edit meter { updater = Updater.boot() }
  expect_made(edit meter, staged_boot)
  with BlockDevice = edit meter { updater = Updater.boot() }
  expect_made(edit meter, boot_that_saves)
  BlockDevice.damage(state_at * block_size)
  with BlockDevice = edit meter { updater = Updater.open() }
  expect_made(edit meter, open_that_mends)
  with BlockDevice = edit meter { updater.confirm() }
  expect_made(edit meter, confirm)

  if each(true, false) {
    with BlockDevice = edit meter { updater.discard() }
    expect_made(edit meter, discard)
  } else {
    with BlockDevice = edit meter { updater.merge_batch(3) }
    expect_made(edit meter, journaled_batch)
    with BlockDevice = edit meter { updater.merge_batch(1) }
    expect_made(edit meter, direct_batch)
  }
}
