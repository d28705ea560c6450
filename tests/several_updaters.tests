// Programs that each have an Updater take turns at random, with boots, disk faults and wear.
import random { Rng }
import sha256
import ../device { BlockDevice, DiskError, block_size }
import ../helpers { image_of, shows }
import ../simdisk { SimDisk }
import ../src/mirror
import ../src/state { State }
import ../trialupdate { Problem, Updater }
import ../update { diff }
import ./laptop { fresh_disk, new_system, old_system, overlay_at, state_at }
import ./steps { calls_in }

// Each run provides a disk of its own. This tells the helpers what kind it is.
with BlockDevice = SimDisk.new(0)

const pictures: List<Text> = [old_system, new_system, "bcdefghY"]

type Program {
  updater: Updater,
  payload: List<u8> = [],
  is_out_of_date: Bool = false,
  is_from_this_boot: Bool = true,
  has_seen_a_fault: Bool = false,
}

fn saved_state() -> State? { mirror.find(state_at)?.state }

fn running_picture(updater: Updater) -> Text {
  pictures.first_where(picture => sha256.sha256(image_of(picture)) == updater.digest())
    else panic("the digest isn't of any image")
}

fn has_begun_merging(updater: Updater) -> Bool {
  state = saved_state() else panic("the disk has no state")
  (state.phase is :merging(_, progress) and progress.merged > 0)
    or sha256.sha256(BlockDevice.contents[..updater.image_size()]) != state.base_digest
}

// Makes one of the calls that the Updater's own status allows.
fn Program.act(edit self, edit rng: Rng) {
  match @updater.status() {
    :idle(_) if @updater.kept() is not none and rng.chance(0.1) => @updater.discard()
    :idle(_) => {
      next = pictures[rng.below(pictures.size)]
      (update, payload) = diff(image_of(running_picture(@updater)), image_of(next))
      @payload = payload
      if rng.chance(0.3) { return @updater.begin(update) }
      offset = @updater.resume(update)
      expect not @is_out_of_date
      expect BlockDevice.contents[overlay_at * block_size..].starts_with(@payload[..offset])
    }
    :receiving(_) if rng.chance(0.2) => @updater.pause()
    :receiving(_) if rng.chance(0.03) => @updater.discard()
    :receiving(0) => @updater.finish()
    :receiving(bytes_left) => {
      @updater.receive(@payload.last_items(bytes_left).first_items(rng.below(3 * block_size)))
    }
    :trial(_) if rng.chance(0.8) => @updater.confirm()
    :staged | :trial(_) | :rejected => @updater.discard()
    :merging(_) if rng.chance(0.2) => @updater.discard() catch Problem(:wrong_phase) {
      expect has_begun_merging(@updater)
    }
    :merging(_) => @updater.merge_batch(1 + rng.below(4))
  }
}

// Returns whether it changed the saved state.
fn Program.take_turn(edit self, edit rng: Rng) -> Bool {
  disk = copy BlockDevice.contents
  state = saved_state()
  if rng.chance(0.25) {
    BlockDevice.fail_after(rng.below(calls_in(steps.journaled_batch)))
  }

  @act(edit rng) catch problem {
    match problem {
      DiskError(_) => @has_seen_a_fault = true
      Problem(:must_reopen) => expect @is_out_of_date or @has_seen_a_fault
      // Two downloads can overwrite each other, and not every update fits.
      Problem(other) => expect other is :wrong_digest | :no_room(_)
    }
  }

  BlockDevice.recover()
  if @is_out_of_date { expect BlockDevice.contents == disk }
  saved_state() != state
}

fn live_through(seed: Int) {
  var rng = random.new(seed), picture: Text = old_system
  var programs = List.filled_by(3, _ => Program { updater: Updater.open() })
  for _ in 0..150 {
    turn = rng.below(programs.size)
    status = programs[turn].updater.status()
    var has_changed = false
    if rng.chance(if status is :staged | :rejected { 0.7 } else { 0.03 }) {
      state = saved_state()
      for edit program in programs { program.is_from_this_boot = false }
      programs[turn] = Program { updater: Updater.boot() }
      picture = running_picture(programs[turn].updater)
      has_changed = saved_state() != state
    } else if rng.chance(if programs[turn].is_out_of_date { 0.6 } else { 0.15 }) {
      programs[turn] = Program { updater: Updater.open() }
    } else {
      has_changed = programs[turn].take_turn(edit rng)
    }

    if rng.chance(0.1) and mirror.find(state_at) is some(found) and found.bad_copy is none {
      BlockDevice.damage((state_at + rng.below(2)) * block_size)
    }

    for at, edit program in programs {
      if has_changed and at != turn { program.is_out_of_date = true }
      if not program.is_from_this_boot { continue }
      expect shows(program.updater, picture) catch Problem(:must_reopen) { program.is_out_of_date }
    }
  }
}

test "an Updater that's out of date never changes the disk or gives wrong bytes" (seed: Int) {
  set_time_limit(120s)
  with BlockDevice = fresh_disk() { live_through(seed) }
}
