// Takes a laptop through random updates, boots and faults, beside a model that keeps two whole
// images, as an updater with a full second slot would.
import random { Rng }
import sha256
import ../device { BlockDevice, DiskError }
import ../helpers { disk_with, image_of, shows }
import ../simdisk { SimDisk }
import ../trialupdate { Problem, Status, Updater }
import ../update { Change, Content, Update }
import ./steps { calls_in }

// Each run provides a disk of its own. This tells the helpers what kind it is.
with BlockDevice = SimDisk.new(0)

const image_blocks = 12
const tries = 2

type Stage = idle | staged | trial | rejected | merging

// The images are pictures, as in helpers.tests.
data Model {
  stage: Stage = :idle,
  base: List<u8>,
  second: List<u8> = [],
  boots: Int = 0,
  has_merged_a_batch: Bool = false,
}

// A confirmation can be taken back until a batch has been merged, if the old system is still there.
fn Model.can_discard(self) -> Bool {
  not @has_merged_a_batch and BlockDevice.contents.starts_with(image_of(@base))
}

fn Model.visible(self) -> [u8] {
  if @stage is :idle | :staged { @base } else { @second }
}

fn Model.agrees_with(self, status: Status) -> Bool {
  match @stage {
    :idle => status is :idle(_)
    :staged => status is :staged
    :trial => status is :trial(left) and left == tries - @boots
    :rejected => status is :rejected
    :merging => status is :merging(_)
  }
}

data Offer { changes: List<Change>, payload: List<u8>, picture: List<u8> }

type Action = offer(Offer) | boot | confirm | discard | merge(Int)

// Returns the model once the action, or for a merge all of its batches, has been done.
fn Model.after(self, action: Action) -> Model {
  match action {
    :offer(offer) => Model { stage: :staged, base: @base, second: offer.picture }
    :boot if @stage is :idle | :merging => self
    :boot if @stage is :rejected or @boots == tries => Model { base: @base }
    :boot => Model { ..self, stage: :trial, boots: @boots + 1 }
    :confirm => Model { ..self, stage: :merging }
    :discard if @stage is :staged => Model { base: @base }
    :discard => Model { ..self, stage: :rejected }
    :merge(_) => Model { base: @second }
  }
}

// The changes are mostly copies, many of which overlap their own sources, and they're unsorted.
fn random_offer(base: [u8], edit rng: Rng) -> Offer {
  var changes = List<Change>(), first = rng.below(2)
  while first < image_blocks {
    count = 1 + rng.below(min(7, image_blocks - first))
    last_start = image_blocks - count
    content: Content = match rng.below(8) {
      0 => :zeroed
      1 | 2 => :replaced
      3 | 4 => :copied(rng.below(last_start + 1))
      else => :copied((first + rng.below(5) - 2).clamp(0, last_start))
    }

    changes.push(Change { first, count, content })
    first += count + Int(rng.chance(0.2))
  }

  rng.shuffle(edit changes)
  var picture = copy base, payload = List<u8>()
  for change in changes {
    for offset in 0..change.count {
      picture[change.first + offset] = match change.content {
        :zeroed => '.'
        :copied(source) => base[source + offset]
        :replaced => u8(128 + rng.below(128))
      }

      if change.content is :replaced { payload.push(picture[change.first + offset]) }
    }
  }

  Offer { changes, payload, picture }
}

fn random_action(model: Model, edit rng: Rng) -> Action {
  if rng.chance(0.2) { return :boot }
  match model.stage {
    :idle => :offer(random_offer(model.base, edit rng))
    :staged => if rng.chance(0.1) { :discard } else { :boot }
    :trial => if rng.chance(0.1) { :discard } else { :confirm }
    :rejected => :boot
    :merging => if rng.chance(0.15) { :discard } else { :merge(1 + rng.below(6)) }
  }
}

fn perform(edit updater: Updater, action: Action, base: [u8]) {
  match action {
    :offer(offer) => {
      old_digest = sha256.sha256(image_of(base))
      new_digest = sha256.sha256(image_of(offer.picture))
      updater.begin(Update { old_digest, new_digest, changes: offer.changes }, tries)
      updater.receive(image_of(offer.payload))
      updater.finish()
    }
    :boot => updater = Updater.boot()
    :confirm => updater.confirm()
    :discard => updater.discard()
    :merge(max_blocks) => updater.merge_batch(max_blocks)
  }
}

// The power may be cut first, and again while the updater is mending its state.
fn reopen(edit rng: Rng) -> Updater {
  loop {
    if rng.chance(0.8) { BlockDevice.cut_power(:mixed(u32.wrap(rng.next()))) }
    if rng.chance(0.3) {
      BlockDevice.fail_after(rng.below(calls_in(steps.open_that_mends)))
    }

    updater = Updater.open() catch DiskError(_) {
      BlockDevice.recover()
      continue
    }

    BlockDevice.recover()
    return updater
  }
}

// A caller may just try again after a passing fault.
fn retry_merge(edit updater: Updater, edit rng: Rng) {
  updater.merge_batch(1 + rng.below(6)) catch Problem(problem) {
    expect problem == :must_reopen
    updater = reopen(edit rng)
  }
}

// Returns the model that the action led to.
fn take_step(edit updater: Updater, model: Model, edit rng: Rng) -> Model {
  action = random_action(model, edit rng)
  writes = BlockDevice.counts.writes
  status = updater.status()
  if action is :discard and not model.can_discard() {
    expect updater.discard() fails Problem.wrong_phase
    expect BlockDevice.counts.writes == writes
    return model
  }

  if rng.chance(0.4) {
    BlockDevice.fail_after(rng.below(calls_in(steps.journaled_batch)))
  }

  var is_done = true
  perform(edit updater, action, model.base) catch problem {
    BlockDevice.recover()
    is_done = false
    match problem {
      Problem(:no_room(shortage)) => {
        expect shortage.needed > updater.spare_blocks() and BlockDevice.counts.writes == writes
        return model
      }
      Problem(other) => panic("it was refused: {other}")
      DiskError(_) => {
        if action is not :boot { expect shows(updater, model.visible()) }

        if action is :merge(_) and rng.chance(0.3) {
          retry_merge(edit updater, edit rng)
        } else {
          updater = reopen(edit rng)
        }
      }
    }
  }

  BlockDevice.recover()
  after = model.after(action)
  if after.agrees_with(updater.status()) { return after }
  expect not is_done or action is :merge(_)
  if action is :merge(_) and (is_done or updater.status() != status) {
    return Model { ..model, has_merged_a_batch: true }
  }

  model
}

fn live_through(seed: Int) {
  var rng = random.new(seed), model = Model { base: copy "abcdefghijkl".bytes }
  with BlockDevice = disk_with(model.base, 1 + rng.below(12)) {
    var updater = Updater.open()
    for _ in 0..60 {
      model = take_step(edit updater, model, edit rng)
      expect model.agrees_with(updater.status())
      expect shows(updater, model.visible())
      expect updater.digest() == sha256.sha256(image_of(model.visible()))
      if model.stage is not :merging {
        expect BlockDevice.contents.starts_with(image_of(model.base))
      }
    }
  }
}

test "the overlay behaves like a full second slot, whatever fails" (seed: Int) {
  set_time_limit(120s)
  live_through(seed)
}
