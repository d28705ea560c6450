// A copy of the state wears out under a running system, and the power is then cut.
import ../device { BlockDevice, DiskError, block_size }
import ../helpers { image_of, shows }
import ../simdisk { Cut }
import ../trialupdate { Status, Updater }
import ../update { diff }
import ./laptop { Stage, fresh_disk, new_system, old_system, state_at, updater_at }
import ./steps { Step, anywhere_in, anywhere_in_or_after, during }
import ./stops { at_every_stop, cuts, is_cut_short }

with BlockDevice = fresh_disk()

test "with a worn copy of the state, a cut anywhere in a confirmation boots the new image" {
  var updater = updater_at(:on_trial)
  BlockDevice.damage((state_at + each(0, 1)) * block_size)
  BlockDevice.fail_after(anywhere_in_or_after([Step.mend] + steps.confirm))
  updater.confirm() catch DiskError(_) {}
  BlockDevice.cut_power(each(cuts(mixed: 20)))

  updater = Updater.boot()
  expect updater.status() is :trial(1) | :merging(8) and shows(updater, new_system)
}

const offered = diff(image_of(old_system), image_of(new_system)).0
const payload = image_of("X")

type Call = format | boot | open | receive | pause | finish | confirm | discard | merge(Int)

// Every call that writes, at each stage that allows it.
const calls: List<(Stage, Call)> = [
  (:formatted, :receive),
  (:formatted, :pause),
  (:formatted, :finish),
  (:staged, :format),
  (:staged, :boot),
  (:staged, :discard),
  (:on_trial, :boot),
  (:on_trial, :open),
  (:on_trial, :confirm),
  (:on_trial, :discard),
  (:rejected, :boot),
  (:rejected, :discard),
  (:confirmed, :discard),
  (:confirmed, :merge(1)),
  (:confirmed, :merge(3)),
  (:half_merged, :boot),
  (:half_merged, :merge(5)),
]

// Returns the Updater that's ready to make this call on a fresh disk.
fn prepare(reached: Stage, call: Call) -> Updater {
  var updater = updater_at(reached)
  if call is :receive | :pause | :finish { updater.begin(offered) }
  if call is :pause | :finish { updater.receive(payload) }
  updater
}

fn make(call: Call, edit updater: Updater) {
  match call {
    :format => updater = Updater.format(old_system.size)
    :boot => updater = Updater.boot()
    :open => updater = Updater.open()
    :receive => updater.receive(payload)
    :pause => updater.pause()
    :finish => updater.finish()
    :confirm => updater.confirm()
    :discard => updater.discard()
    :merge(max_blocks) => updater.merge_batch(max_blocks)
  }
}

// Returns what a boot gives after a cut at each write and flush in turn, leaving out repeats.
fn statuses_after_cuts(reached: Stage, call: Call, worn: Size?, cut: Cut) -> List<Status> {
  var statuses = List<Status>()
  at_every_stop(stop => {
    with BlockDevice = fresh_disk() {
      var updater = prepare(reached, call)
      if worn is some(block) { BlockDevice.damage(block * block_size) }
      was_cut = is_cut_short(stop, cut, () => make(call, edit updater))

      updater = Updater.boot()
      is_old = updater.status() is :idle(outcome) and outcome != :installed
      expect shows(updater, if is_old { old_system } else { new_system })
      statuses.push_unique(updater.status())
      was_cut
    }
  })

  statuses
}

test "a worn copy makes no difference to what boots, after a cut anywhere in any call" {
  set_time_limit(120s)
  (reached, call) = each(calls)
  sound = statuses_after_cuts(reached, call, none, :lose_all)
  worn = state_at + each(0, 1)
  for cut in cuts(mixed: 20) {
    expect statuses_after_cuts(reached, call, worn, cut) == sound
  }
}

test "a mend that another Updater left in the disk's cache doesn't let a cut lose the state" {
  var updater = updater_at(:on_trial)
  BlockDevice.damage((state_at + each(0, 1)) * block_size)
  BlockDevice.fail_after(during(:mend, steps.open_that_mends))
  expect Updater.open() fails DiskError {}
  BlockDevice.recover()

  if each(true, false) {
    BlockDevice.fail_after(anywhere_in(steps.confirm))
    expect updater.confirm() fails DiskError {}
  } else {
    BlockDevice.fail_after(anywhere_in(steps.discard))
    expect updater.discard() fails DiskError {}
  }

  BlockDevice.cut_power(each(cuts(mixed: 20)))
  expect Updater.boot().status() is :trial(1) | :merging(8) | :idle(:discarded)
}
