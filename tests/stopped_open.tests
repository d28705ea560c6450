// A program is stopped while it mends a copy of the state, and leaves that in the disk's cache. An
// Updater that was already open goes on, and then the power is cut.
import random { Rng }
import ../device { BlockDevice, DiskError, block_size }
import ../helpers { image_of, merge_all, shows, stage }
import ../simdisk { Cut, SimDisk }
import ../src/mirror
import ../trialupdate { Problem, Updater }
import ../update { diff }
import ./disks { FailedRead }
import ./laptop { fresh_disk, new_system, old_system, state_at, updater_at }
import ./steps { Step, anywhere_before, anywhere_in, calls_in, during }
import ./stops { cuts }

with BlockDevice = fresh_disk()

// Lets this many of the work's writes and flushes succeed, and leaves the cache as it is.
fn stop_after(stop: Size, work: fn() fails DiskError | Problem) {
  BlockDevice.fail_after(stop)
  work() catch problem { expect problem is DiskError(_) | Problem(:must_reopen) }
  BlockDevice.recover()
}

fn stop_open(stop: Size, failed_read: Int? = none) {
  stop_after(stop, () => {
    with BlockDevice = FailedRead { at: failed_read } { _ = Updater.open() }
  })
}

fn expect_installs() {
  var updater = Updater.boot()
  expect shows(updater, new_system)
  merge_all(edit updater)
  expect updater.status() == :idle(:installed) and shows(updater, new_system)
}

test "after a stopped mend, a cut doesn't bring back a state that counts a torn block as merged" {
  set_time_limit(120s)
  var a = updater_at(:half_merged), b = Updater.open()
  stop_after(anywhere_in(steps.direct_batch), () => b.merge_batch(1))
  stop_open(during(:mend, steps.open_that_mends), failed_read: state_at)
  stop_after(anywhere_before(:save, steps.direct_batch), () => a.merge_batch(1))
  BlockDevice.cut_power(each(cuts(mixed: 12)))
  expect_installs()
}

test "after a stopped mend, a cut in a batch doesn't tear both copies of the state" {
  set_time_limit(120s)
  var a = updater_at(:half_merged)
  (worn, unread) = each((state_at, state_at + 1), (state_at + 1, state_at))
  BlockDevice.damage(worn * block_size)
  stop_open(during(:mend, steps.open_that_mends))
  stop_after(anywhere_before(:base, [Step.mend] + steps.direct_batch), () => {
    with BlockDevice = FailedRead { at: unread } { a.merge_batch(3) }
  })

  BlockDevice.cut_power(each(cuts(mixed: 12)))
  expect_installs()
}

test "after a stopped mend, a cut doesn't bring back a staged update that a download has torn" {
  set_time_limit(120s)
  var a = Updater.open(), b = Updater.open()
  staging = steps.first_receive + steps.finish_with_a_swap
  stop_after(anywhere_in(staging), () => stage(edit b, old_system, new_system))
  stop_open(during(:mend, steps.open_that_mends), failed_read: state_at)

  (update, payload) = diff(image_of(old_system), image_of(new_system))
  stop_after(calls_in(steps.first_receive), () => {
    a.begin(update)
    a.receive(payload)
  })

  BlockDevice.cut_power(each(cuts(mixed: 12)))
  expect Updater.boot().status() is :idle(:no_update) | :trial(2)
}

// Most calls meet a failed read of the state, and are stopped early.
fn take_turn(edit updater: Updater, edit rng: Rng) {
  if rng.chance(0.1) and mirror.find(state_at) is some(found) and found.bad_copy is none {
    BlockDevice.flush()
    BlockDevice.damage((state_at + rng.below(2)) * block_size)
  }

  if rng.chance(0.9) {
    longest = if rng.chance(0.6) { steps.open_that_mends } else { steps.journaled_batch }
    BlockDevice.fail_after(rng.below(calls_in(longest)))
  }

  with BlockDevice = FailedRead { at: state_at + rng.below(3) } {
    match rng.below(20) {
      0 => updater.discard()
      1..=9 => updater = Updater.open()
      else => updater.merge_batch(1 + rng.below(3))
    }
  }
}

fn expect_whole_after_cut(take disk: SimDisk, cut: Cut) {
  disk.cut_power(cut)
  with BlockDevice = take disk {
    updater = Updater.boot()
    expect shows(
      updater,
      if updater.status() == :idle(:discarded) { old_system } else { new_system },
    )
  }
}

test "whichever programs are stopped in a merge, reads go on and a cut boots a whole image" (
  seed: Int,
) {
  set_time_limit(120s)
  var rng = random.new(seed), disk = fresh_disk()
  var updaters = with BlockDevice = edit disk {
    _ = updater_at(:confirmed)
    List.filled_by(3, _ => Updater.open())
  }

  for _ in 0..100 {
    with BlockDevice = edit disk {
      take_turn(edit updaters[rng.below(3)], edit rng) catch problem {
        expect problem is DiskError(_) | Problem(:must_reopen | :wrong_phase)
      }

      // Only a `discard` may stop reads, even if the state that they find has gone back a batch.
      BlockDevice.recover()
      for updater in updaters {
        expect shows(updater, new_system) catch Problem(:must_reopen) {
          updater.status() is not :merging(_) or mirror.peek(state_at)?.phase is some(:rejected(_))
        }
      }
    }

    for _ in 0..4 {
      expect_whole_after_cut(copy disk, :mixed(u32.wrap(rng.next())))
    }
  }
}
