// Updates a system image through a small overlay, which is booted on trial, and merged into the
// image only once it has been confirmed.
//
// The disk has, in order: the base image, the spare blocks, and two copies of the state.

pub module

import ./device { BlockDevice, DiskError, block_size }
import ./src/batch { Batch, spares }
import ./src/mirror { Found }
import ./src/overlay { Incoming }
import ./src/plan { Plan }
import ./src/problem
import ./src/state { Download, Overlay, Phase, Progress, State }
import ./src/view { View }
import ./update { Digest, Update }

pub type Problem = problem.Problem
pub type Shortage = problem.Shortage
pub type Outcome = state.Outcome

// The number of blocks at the end of the disk that hold the state.
pub const state_blocks = mirror.copies

// 4 TiB.
pub const max_disk_blocks = 1 << 30

// `receive` keeps a download each time it has grown by this much, which is 1 MiB.
const keep_every_blocks = 256

// How many times an update may be booted without being confirmed.
pub type Tries = u8 where it >= 1

// The most blocks to merge in one call, all of which are held in memory.
pub type BatchBlocks = Int where it >= 1

pub type Status =
  | idle(Outcome)    // There's no update, and this is how the last one ended.
  | receiving(Size)  // This many bytes of the payload are still to come.
  | staged           // The next boot will try the update.
  | trial(u8)        // The update is running, and may be booted this many more times.
  | rejected         // The update is running, and the next boot will discard it.
  | merging(Size)    // This many blocks are still to be merged.

// A download that has been kept, and how many bytes it has from the start of its payload.
pub data Kept { new_digest: Digest, size: Size }

// Several can be open on one disk, if their calls don't overlap. Once one has changed the saved
// state, the others are out of date, and have to be opened again, except to read during a merge.
pub unique type Updater {
  state: State,
  state_at: Size,
  view: View,
  incoming: Incoming? = none,
  // Holds a batch's blocks. It's kept between batches to save allocating it each time.
  buffer: List<u8> = [],
  // A write to the state failed, so its two copies may differ, and another save could tear the only
  // good one.
  is_read_only: Bool = false,
  // A state that a failed save may have left on the disk.
  attempt: State? = none,
}
  claim @state.image_blocks <= @state_at
  // An update that has been accepted fits in the spare blocks.
  claim if @incoming is some(incoming) {
    incoming.image_blocks == @state.image_blocks and incoming.end() <= @state_at
  }
  // Once a save or a mend has failed, nothing more is written.
  claim if @incoming is not none { @state.phase is :idle(_) and not @is_read_only }
  claim every pub method except [confirm, discard] {
    @is_read_only == (old @is_read_only or has_failed_to_write_state())
  }
  claim every pub method {
    before BlockDevice.write(_, _) { not old @is_read_only and not has_failed_to_write_state() }
  }
  // An Updater that's out of date never writes. Nor does any, except to mend, until both copies
  // have its state. So a reader can go by either copy.
  claim every pub method {
    before BlockDevice.write(first, _) {
      is_current(old @state) and (has_two_copies() or is_mend(first))
    }
  }
  // What it found may only be in the disk's cache, if another was stopped while it mended a copy.
  // So it flushes before it writes, except to go on with a download.
  claim every pub method except [receive] {
    before BlockDevice.write(_, _) { BlockDevice.flush returned _ }
  }
  // The state in memory is the last one that was saved, and it's saved clear of all that it needs.
  claim every pub method {
    if mirror.save never called {
      @state == old @state
    } else {
      @is_read_only or (last mirror.save(_, saved) returned _ and saved == @state)
    }
  }
  claim every pub method {
    before mirror.save(at, saved) {
      at == old @state_at
        and saved.image_blocks == old @state.image_blocks
        and (not (old self).is_sound() or saved.blocks_in_use() <= at)
    }
  }
  // A state never reaches the disk ahead of the blocks that it describes, and a save never puts the
  // only good copy at risk.
  claim every pub method except [begin, resume] {
    before mirror.save(_, _) { device.is_all_flushed() and has_two_copies() }
  }
  // Reads always go by the saved state, and between boots only a merge changes where they go, or
  // giving up on one.
  claim every pub method {
    if (old self).is_sound() { @is_sound() }
  }
  claim every pub method except [merge_batch, discard] { identical(@view, old @view) }
  claim every pub method except [merge_batch] { @state.base_digest == old @state.base_digest }
  // An overlay that's staged or running isn't written to.
  claim every pub method except [merge_batch] {
    before BlockDevice.write(first, _) { old @state.phase is :idle(_) or first >= old @state_at }
  }
  // Only a merge writes to the base image.
  claim every pub method except [merge_batch] {
    before BlockDevice.write(first, _) { first >= old @state.image_blocks }
  }
  // An update keeps its digest and tries while it's received, and then its overlay until it's gone.
  claim every pub method except [begin, resume] {
    if @incoming is some(now) {
      old @incoming is some(begun)
        and now.new_digest == begun.new_digest
        and now.fingerprint == begun.fingerprint
        and now.tries == begun.tries
    }
  }
  claim every pub method except [finish] {
    before mirror.save(_, saved) { saved.phase.follows(old @state.phase) }
  }
  // An update never gets a try back, and one that has been rejected stays so until the next boot.
  claim every pub method except [finish] {
    @state.phase.boots_allowed() <= (old @state.phase).boots_allowed()
  }
  claim every pub method except [finish] {
    before mirror.save(_, saved) {
      saved.phase.boots_allowed() <= (old @state.phase).boots_allowed()
        and if old @state.phase is :rejected(_) {
          saved == (old @state).without_extras().replacing(old @state)
        }
    }
  }
  // Only a confirmation starts a merge, in memory or on the disk.
  claim every pub method except [confirm] {
    if @state.phase is :merging(_, _) { old @state.phase is :merging(_, _) }
  }
  claim every pub method except [confirm, merge_batch] {
    before mirror.save(_, saved) { saved.phase is not :merging(_, _) }
  }
  // A confirmed update is only given up for an old image that has just been found to be whole.
  claim every pub method except [merge_batch] {
    before mirror.save(_, _) {
      old @state.phase is not :merging(_, _) or base_matches(old @state)
    }
  }
  // Nothing records that the base is untouched, and the base is never written while the last saved
  // state says so.
  claim every pub method {
    before mirror.save(_, saved) { not saved.is_base_untouched }
  }
  claim every pub method {
    before BlockDevice.write(first, _) {
      if first < old @state.image_blocks and old @state.is_base_untouched { mirror.save returned _ }
    }
  }
  // The state only becomes "installed" once the whole base has been found to have its digest.
  claim every pub method {
    before mirror.save(_, saved) {
      if saved.phase is :idle(:installed) {
        base_matches(saved)
          or (saved.phase == old @state.phase and saved.base_digest == old @state.base_digest)
      }
    }
  }
  // Once a download has written a block, no other is kept. A power cut costs it at most 1 MiB.
  claim if @incoming is some(incoming) {
    incoming.is_between_calls()
      and (if incoming.written_blocks > 0 and @state.kept is some(kept) { incoming.covers(kept) })
      and incoming.bytes_received() - @state.kept_blocks() * block_size < 1 << 20
  }
  // No write touches a block that the last saved state keeps.
  claim every pub method except [merge_batch] {
    before BlockDevice.write(first, _) {
      first >= old @state_at
        or if mirror.save returned _ {
          last mirror.save(_, saved) returned _
            and first >= saved.image_blocks + saved.kept_blocks()
        } else {
          first >= old @state.image_blocks + (old @state).kept_blocks()
        }
    }
  }
  claim every pub method except [receive, pause] {
    before mirror.save(_, saved) { saved.kept is none }
  }

// This is true between calls. It isn't a claim on the type, since a call saves the state first and
// changes the view afterward.
spec fn Updater.is_sound(self) -> Bool {
  @view.suits(@state) and @state.blocks_in_use() <= @state_at
}

// Whether the overlay that reads go through is the saved state's, and has just passed its check.
spec fn Updater.has_checked_overlay(self) -> Bool {
  match @state.phase {
    :idle(_) | :staged(_, _) => true
    :trial(running, _) | :rejected(running) =>
      last overlay.read_if_intact(running) returned some(intact) and identical(intact, @view)
    :merging(confirmed, _) =>
      last overlay.read_index(confirmed) returned some(intact) and intact == @view.index
  }
}

// Whether a state keeps the download that's being received, with every block that it had written.
// Only one that hasn't written any may save that nothing is kept.
spec fn Updater.is_kept_by(self, saved: State) -> Bool {
  @incoming is some(begun) and saved.phase == @state.phase and match saved.kept {
    some(kept) => kept.fingerprint == begun.fingerprint
      and kept.new_digest == begun.new_digest
      and kept.blocks >= begun.written_blocks
    none => begun.written_blocks == 0
  }
}

spec fn has_failed_to_write_state() -> Bool { mirror.save failed _ or mirror.mend failed _ }

// Whether a write is the call's first, and is to a copy of the state that was found to be bad.
spec fn is_mend(first: Int) -> Bool {
  last mirror.find returned some(found)
    and found.bad_copy == first
    and BlockDevice.write never called
}

// Whether the disk had this state when its copies were last read.
spec fn is_current(known: State) -> Bool {
  last mirror.find returned some(found) and found.state == known
}

// Whether both copies of the state were good when they were last read, or have been mended since.
spec fn has_two_copies() -> Bool {
  last mirror.find returned some(found)
    and (found.bad_copy is none or mirror.mend(found) returned _)
}

// Whether the last digest that was worked out is of the whole base, and is this state's.
spec fn base_matches(saved: State) -> Bool {
  last View.digest(checked) returned digest
    and checked.shows_base()
    and checked.block_count() == saved.image_blocks
    and digest == saved.base_digest
}

// Adopts the disk's first blocks as the base image, and reads them all to find its digest. This is
// for a disk that has just been imaged, since it forgets any update, even one that's half merged.
pub fn Updater.format(image_blocks: Int) -> Updater fails DiskError | Problem uses BlockDevice {
  claim before BlockDevice.write(first, _) { first >= image_blocks }
  claim before mirror.save(_, saved) {
    saved.phase is :idle(:no_update) and saved.kept is none and device.is_all_flushed()
  }

  claim before mirror.save(_, _) {
    has_two_copies() or last mirror.find returned none or mirror.find failed _
  }

  claim if succeeds {
    result.state.phase is :idle(_) and result.state.kept is none and result.is_sound()
  }

  state_at = find_state()
  if not 1 <= image_blocks <= state_at { fail Problem.bad_size }

  BlockDevice.flush()  // The image may still be in the disk's cache.
  base = View.of_base(image_blocks)
  var fresh = State { image_blocks, base_digest: base.digest(), phase: :idle(:no_update) }

  // Whatever state the disk has is kept safe until this one has replaced it.
  earlier = mirror.find(state_at) catch _ { none }
  if earlier is some(found) {
    mirror.mend(found)
    fresh = fresh.replacing(found.state)
  }

  mirror.save(state_at, fresh)
  Updater { state: fresh, state_at, view: base }
}

// Chooses the image to run. Call it once at each power-on. It spends one of an update's tries, or
// discards the update if it has none left, or has been rejected or damaged. A confirmed one is only
// discarded if its index is damaged and the old image is whole. If a copy of the state can't be
// written, a staged update waits for a later boot.
pub fn Updater.boot() -> Updater fails DiskError | Problem uses BlockDevice {
  claim before BlockDevice.write(first, _) { is_state_block(first) }
  claim before mirror.save(_, _) { device.is_all_flushed() and has_two_copies() }
  claim if succeeds { result.is_sound() and result.has_checked_overlay() }

  // It never confirms an update. It only gives up a confirmed one that can't be read, before its
  // first batch, and for an old image that has just been found to be whole.
  claim before mirror.save(_, saved) {
    saved.phase is not :merging(_, _)
      and last mirror.load returned Found { state: found, .. }
      and if found.phase is :merging(_, progress) {
        saved.phase is :idle(:damaged)
          and Updater.restore_view failed Problem(:damaged)
          and progress.merged == 0
          and base_matches(found)
      }
  }

  claim if succeeds {
    last mirror.load returned Found { state: found, .. }
      and if found.phase is :merging(_, _) {
        result.state == found or result.state.phase is :idle(:damaged)
      } else {
        result.state.phase is not :merging(_, _)
      }
  }

  // It doesn't leave a laptop with no system while the old one is whole and the state can be saved.
  claim if fails Problem(:damaged) {
    last mirror.load returned Found { state: found, .. }
      and found.phase is :merging(_, progress)
      and (progress.merged > 0
        or mirror.mend failed _
        or (View.digest returned _ and not base_matches(found)))
  }

  // It only boots on trial once it has saved that there's one try fewer.
  claim if succeeds and result.state.phase is :trial(_, tries_left) {
    last mirror.load returned Found { state: found, .. }
      and tries_left == found.phase.boots_allowed() - 1
      and any mirror.save(_, saved) returned _ { saved.phase == result.state.phase }
  }

  // Even a boot that fails saves nothing but a spent try or a discarded update.
  claim before mirror.save(_, saved) {
    last mirror.load returned Found { state: found, .. } and match saved.phase {
      :trial(_, tries_left) => tries_left == found.phase.boots_allowed() - 1
      else => saved.phase is :idle(:out_of_tries | :discarded | :damaged)
    }
  }

  // If it doesn't enter a trial, it boots the base or a merge. So an update never runs for free.
  claim if succeeds {
    result.state.phase is :idle(_) | :trial(_, _) | :merging(_, _)
      or (result.state.phase is :staged(_, _) and (mirror.mend failed _ or mirror.rewrite failed _))
  }

  // It only tries the blocks with the state that they both have, and saves nothing if that fails.
  claim before mirror.rewrite(_, written) {
    device.is_all_flushed()
      and has_two_copies()
      and is_current(written)
      and mirror.save never called
  }

  claim before mirror.save(_, _) { mirror.rewrite never failed }

  // It goes by the state that's on the disk, and changes nothing there but the phase and serial. It
  // doesn't save at all when idle, which is when a download may be kept.
  claim before mirror.save(_, saved) {
    last mirror.load returned Found { state: found, .. }
      and found.phase is not :idle(_)
      and saved == State { ..found.without_extras(), phase: saved.phase, serial: saved.serial }
      and saved.phase.follows(found.phase)
  }

  claim if succeeds {
    if mirror.save never called {
      last mirror.load returned Found { state: found, .. } and result.state == found
    } else {
      last mirror.save(_, saved) returned _ and result.state == saved
    }
  }

  var updater = Updater.load()

  // A save that only reached one copy would leave the update on trial, and stop every later boot.
  if updater.state.phase is :staged(_, _) and not updater.is_read_only {
    mirror.rewrite(updater.state_at, updater.state) catch _ {
      check_disk_works(updater.state_at)
      updater.is_read_only = true
    }
  }

  if updater.is_read_only {
    // A save could tear the only good copy, and a trial can't go on or end without one.
    if updater.state.phase is :trial(_, _) | :rejected(_) { fail DiskError {} }
    updater.restore_view()
    return updater
  }

  // This comes before the overlay is read, so that one that can't be read runs out of tries too.
  phase = updater.state.phase.after_boot()
  if phase != updater.state.phase { updater.enter(phase) }

  if phase is :trial(on_trial, _) {
    match overlay.read_if_intact(on_trial, updater.state.image_blocks) {
      some(intact) => updater.view = intact
      none => updater.enter(:idle(:damaged))
    }
  } else {
    updater.restore_view() catch Problem(:damaged) {
      if not updater.can_go_back() { fail Problem.damaged }
      updater.enter(:idle(:damaged))
    }
  }

  updater
}

// Opens the image that the last boot chose, without spending a try. That boot may have failed
// before its check, so an update that hasn't been confirmed is checked again.
pub fn Updater.open() -> Updater fails DiskError | Problem uses BlockDevice {
  claim before BlockDevice.write(first, _) { is_state_block(first) }
  claim if succeeds { result.is_sound() and result.has_checked_overlay() }
  claim mirror.save never called
  claim if succeeds {
    last mirror.load returned Found { state: found, .. } and result.state == found
  }

  var updater = Updater.load()
  updater.restore_view()
  updater
}

// Returns an updater that shows the base image, whatever its phase.
fn Updater.load() -> Updater {
  state_at = find_state()
  found = mirror.load(state_at)
  var is_read_only = false
  mirror.mend(found) catch _ {
    check_disk_works(state_at)
    is_read_only = true
  }

  saved = found.state
  if saved.blocks_in_use() > state_at { fail Problem.bad_size }
  Updater { state: saved, state_at, view: View.of_base(saved.image_blocks), is_read_only }
}

// After a write has failed, this fails too if it's the whole disk that has stopped.
fn check_disk_works(state_at: Size) { _ = mirror.find(state_at) }

fn Updater.restore_view(edit self) {
  proved require @view.block_count() == @state.image_blocks and @view.shows_base()
  claim identical(self, Updater { ..old self, view: @view })
  claim if succeeds { @view.suits(@state) and @has_checked_overlay() }
  claim if fails {
    identical(@view, old @view) and @state.phase is not :idle(_) | :staged(_, _)
  }

  match @state.phase {
    :idle(_) | :staged(_, _) => {}
    :trial(running, _) | :rejected(running) => {
      @view = overlay.read_if_intact(running, @state.image_blocks) else fail Problem.damaged
    }
    // There may be no old image to go back to, so only the index has to be intact.
    :merging(confirmed, progress) => {
      intact = overlay.read_index(confirmed, @state.image_blocks) else fail Problem.damaged
      if progress.merged + progress.journaled > intact.order.size { fail Problem.damaged }
      @view = View(intact)
      @view.advance(progress, @state.journal_at(confirmed))
    }
  }
}

fn find_state() -> Size {
  disk_blocks = BlockDevice.block_count()
  if not state_blocks < disk_blocks <= max_disk_blocks { fail Problem.bad_size }
  disk_blocks - state_blocks
}

spec fn is_state_block(block: Int) -> Bool {
  last BlockDevice.block_count returned disk_blocks and block >= disk_blocks - state_blocks
}

// In bytes.
pub fn Updater.image_size(self) -> Size { @state.image_blocks * block_size }

// The most blocks that an overlay can take.
pub fn Updater.spare_blocks(self) -> Size { @state_at - @state.image_blocks }

// The bytes of memory that the lookup table takes.
pub fn Updater.lookup_size(self) -> Size { @view.index.lookup.memory_size() }

// The digest of the image that `read` gives. If its merge was corrupt, this is the digest that it
// should have, which is the one that an update to mend it has to name.
pub fn Updater.digest(self) -> Digest {
  @state.phase.live_overlay()?.new_digest else @state.base_digest
}

// Fills `out` with the image's bytes from `offset` onward.
pub fn Updater.read(self, offset: Int, edit out: [u8]) fails DiskError | Problem uses BlockDevice {
  claim never uses BlockDevice.write
  claim (fails Problem(:out_of_range)) == (offset < 0 or offset + out.size > @image_size())
  claim if fails Problem(_) and not fails Problem(:out_of_range) {
    fails Problem(:must_reopen)
      and last mirror.peek returned saved
      and saved != @state.without_extras()
  }

  // No batch of its own update makes it refuse, whoever merges that, and not even the last.
  claim if fails Problem(:must_reopen) and @state.phase is :merging(confirmed, _) {
    last mirror.peek returned found
      and if found is some(saved) {
        saved.image_blocks != @state.image_blocks or match saved.phase {
          :merging(other, progress) =>
            other != confirmed or progress.merged + progress.journaled > @view.index.order.size
          :idle(_) => saved.base_digest != confirmed.new_digest
          else => true
        }
      }
  }

  // It checks the state whenever another Updater could have started or advanced a merge, and then
  // reads by the state that it found.
  claim if succeeds {
    (mirror.peek called) == (@state.phase is :trial(_, _) | :merging(_, _) or @is_read_only)
  }

  claim every disk: List<u8> {
    if succeeds and view.was_read_from(disk) {
      if mirror.peek never called
          or (last mirror.peek returned saved and saved == @state.without_extras()) {
        every at, byte in out { byte == @view.byte(disk, offset + at) }
      } else {
        last mirror.peek returned some(saved) and every at, byte in out {
          place = view.place_in_state(@view.index, saved, (offset + at) / block_size)
          byte == view.byte_at(disk, place, (offset + at) % block_size)
        }
      }
    }
  }

  // It only goes by another's state if that has the image that this Updater is merging.
  claim if succeeds and last mirror.peek returned some(saved) {
    saved == @state.without_extras()
      or saved == @attempt?.without_extras()
      or (@state.phase is :merging(confirmed, _) and match saved.phase {
        :merging(same, _) => same == confirmed
        else => saved.phase.live_overlay() is none and saved.base_digest == confirmed.new_digest
      })
  }

  if not 0 <= offset <= @image_size() - out.size { fail Problem.out_of_range }
  saved = @changed_state() else return @view.read(offset, edit out)
  @view.for_state(saved).read(offset, edit out)
}

// Returns the state that's on the disk, unless reads can go by this Updater's own. Another may have
// gone on from that state, and overwritten any block that it doesn't need.
fn Updater.changed_state(self) -> State? {
  // From any other phase, it takes a boot before a block that reads use can change. But a copy that
  // couldn't be mended may come back, with another phase.
  if @state.phase is not :trial(_, _) | :merging(_, _) and not @is_read_only { return none }

  saved = mirror.peek(@state_at) else fail Problem.must_reopen
  if saved == @state.without_extras() { return none }
  if saved == @attempt?.without_extras() or @is_same_merge(saved) { return saved }
  fail Problem.must_reopen
}

// Whether a state has this Updater's merge at any point, or the image that it leaves. The point can
// be an earlier one than the last read found, if a save was stopped between its copies.
fn Updater.is_same_merge(self, saved: State) -> Bool {
  :merging(confirmed, _) = @state.phase else return false
  saved.image_blocks == @state.image_blocks and match saved.phase {
    :merging(other, progress) =>
      other == confirmed and progress.merged + progress.journaled <= @view.index.order.size
    :idle(_) | :staged(_, _) => saved.base_digest == confirmed.new_digest
    :trial(_, _) | :rejected(_) => false
  }
}

pub fn Updater.status(self) -> Status {
  if @incoming is some(incoming) { return :receiving(incoming.bytes_left()) }
  match @state.phase {
    :idle(outcome) => :idle(outcome)
    :staged(_, _) => :staged
    :trial(_, tries_left) => :trial(tries_left)
    :rejected(_) => :rejected
    :merging(_, progress) => :merging(@view.index.order.size - progress.merged)
  }
}

// Returns none if no download is kept. It doesn't use the disk, so it doesn't check the bytes.
pub fn Updater.kept(self) -> Kept? {
  kept = try @state.kept
  Kept { new_digest: kept.new_digest, size: kept.blocks * block_size }
}

// Accepts an update if it's for this image and its overlay will fit. It doesn't use the disk, so an
// update can be refused before its payload is downloaded. It always starts afresh.
pub fn Updater.begin(edit self, update: Update, tries: Tries = 3) fails Problem {
  claim never uses BlockDevice
  claim if fails { identical(self, old self) }
  claim if succeeds {
    update.old_digest == @state.base_digest
      and @incoming is some(incoming)
      and incoming.new_digest == update.new_digest
      and incoming.tries == tries
      and not incoming.has_written
  }

  @incoming = @accept(update, tries)
}

// Accepts an update as `begin` does, and returns the offset in its payload to send from. That's 0
// unless a download of this same update is kept, and its bytes are still intact.
pub fn Updater.resume(edit self, update: Update, tries: Tries = 3) -> Size fails DiskError | Problem
    uses BlockDevice {
  claim never uses BlockDevice.write
  claim if fails { identical(self, old self) }
  claim if succeeds {
    update.old_digest == @state.base_digest
      and @incoming is some(incoming)
      and incoming.new_digest == update.new_digest
      and incoming.tries == tries
      and not incoming.has_written
      and incoming.bytes_received() == result
      and is_current(@state)
  }

  // It skips just the kept blocks, and only if they're this update's and it has found them intact.
  claim if succeeds {
    @incoming is some(incoming)
      and if @state.kept is some(kept) and incoming.can_resume(kept) {
        result == kept.blocks * block_size
      } else {
        result == 0
      }
  }

  claim if succeeds and result > 0 {
    @state.kept is some(kept) and kept.fingerprint == overlay.fingerprint_of(update)
  }

  var incoming = @accept(update, tries)
  if mirror.find(@state_at)?.state != @state { fail Problem.must_reopen }
  if @state.kept is some(kept) { incoming.resume(kept) }
  offset = incoming.written_blocks * block_size
  @incoming = incoming
  offset
}

fn Updater.accept(self, update: Update, tries: Tries) -> Incoming {
  @check_writable()
  if @status() is not :idle(_) { fail Problem.wrong_phase }
  if update.old_digest != @state.base_digest { fail Problem.wrong_base }

  planned = Plan(update.changes, @state.image_blocks)
  needed = planned.overlay_blocks()
  available = @spare_blocks()
  if needed > available { fail Problem.no_room(Shortage { needed, available }) }
  Incoming(planned, @state.image_blocks, update, tries)
}

// Takes the next piece of the payload, which can be any size. Once it has returned, all but the
// last MiB is kept. If the disk fails, the update is dropped, and has to be resumed or begun again.
pub fn Updater.receive(edit self, payload: [u8]) fails DiskError | Problem uses BlockDevice {
  // The payload never runs into the state.
  claim never uses BlockDevice.write except [Incoming.receive, mirror.mend, mirror.save]
  claim before Incoming.receive(incoming, _) { incoming.end() <= old @state_at }

  // It flushes before a download's first write, whether that was begun or resumed.
  claim before BlockDevice.write(_, _) {
    BlockDevice.flush returned _ or (old @incoming is some(earlier) and earlier.has_written)
  }

  claim if @incoming is some(now) and now.has_written {
    BlockDevice.flush returned _ or (old @incoming is some(earlier) and earlier.has_written)
  }

  claim before mirror.save(_, saved) { (old self).is_kept_by(saved) }
  claim if succeeds {
    old @incoming is some(earlier)
      and @incoming is some(now)
      and now.bytes_received() == earlier.bytes_received() + payload.size
  }

  if @status() is :receiving(bytes_left) and payload.size > bytes_left {
    fail Problem.payload_too_long
  }

  will_write = @incoming?.fills_a_block(payload.size) == true
  if will_write { @prepare_to_write() }
  var incoming = @incoming.take() else fail Problem.wrong_phase
  if will_write and incoming.written_blocks == 0 { @keep(none) }
  incoming.receive(payload)
  if incoming.written_blocks - @state.kept_blocks() >= keep_every_blocks {
    @keep(incoming.so_far())
  }

  @incoming = incoming
}

// Keeps every whole block that has been received, and stops receiving.
pub fn Updater.pause(edit self) fails DiskError | Problem uses BlockDevice {
  claim (fails Problem(:wrong_phase)) == (old @incoming is none)
  claim before mirror.save(_, saved) { (old self).is_kept_by(saved) }
  claim if succeeds {
    @incoming is none
      and old @incoming is some(paused)
      and if paused.written_blocks > 0 {
        (old self).is_kept_by(@state) and @state.kept_blocks() == paused.written_blocks
      } else {
        @state == old @state
      }
  }

  if @incoming is not none { @prepare_to_write() }
  incoming = @incoming.take() else fail Problem.wrong_phase
  if incoming.written_blocks > 0 { @keep(incoming.so_far()) }
}

// Reads the whole new image through the overlay, and stages the update if that has the right
// digest. If it hasn't, the update is dropped and forgotten. If the disk fails, it's only dropped.
pub fn Updater.finish(edit self) fails DiskError | Problem uses BlockDevice {
  // The overlay never runs into the state.
  claim never uses BlockDevice.write except [Incoming.finish, mirror.mend, mirror.save]
  claim before Incoming.finish(incoming) { incoming.end() <= old @state_at }

  // It stages a finished overlay, with the digest and the tries that it was accepted with. Any
  // other save only forgets a download that's wrong, or that's about to be overwritten.
  claim before mirror.save(_, saved) {
    old @incoming is some(begun) and saved.kept is none and match saved.phase {
      :staged(staged, tries) => Incoming.finish returned _
        and staged.new_digest == begun.new_digest
        and tries == begun.tries
      else => saved.phase == old @state.phase
        and (begun.written_blocks == 0 or Incoming.finish failed Problem(:wrong_digest))
    }
  }

  claim if succeeds or fails Problem(:wrong_digest) { @state.kept is none }

  if @incoming is not none { @prepare_to_write() }
  if @status() is :receiving(bytes_left) and bytes_left > 0 { fail Problem.payload_too_short }
  incoming = @incoming.take() else fail Problem.wrong_phase
  tries = incoming.tries
  if incoming.written_blocks == 0 { @keep(none) }
  finished = incoming.finish() catch Problem(:wrong_digest) {
    @keep(none)
    fail Problem.wrong_digest
  }

  @enter(:staged(finished, tries))
}

// Gives up on an update, and forgets any kept download. If the update is running, reads go on
// giving its image until the next boot. It's too late for a confirmed one once a batch has been
// merged, or if the old image is no longer whole, so this reads the whole base to find out.
pub fn Updater.discard(edit self) fails DiskError | Problem uses BlockDevice {
  claim if succeeds {
    @incoming is none and @state.kept is none and @state.phase is :idle(_) | :rejected(_)
  }

  claim @is_read_only
    == (old @is_read_only or has_failed_to_write_state() or BlockDevice.flush failed _)

  // It never goes back once a batch has been merged.
  claim before mirror.save(_, saved) {
    if old @state.phase is :merging(confirmed, progress) {
      saved.phase == :rejected(confirmed) and progress.merged == 0
    }
  }

  // A confirmation is only taken back by saving that, and otherwise nothing changes.
  claim if old @state.phase is :merging(confirmed, _) {
    if succeeds {
      @state.phase == :rejected(confirmed) and mirror.save returned _
    } else {
      @state == old @state
    }
  }

  // Until a batch is recorded, only the disk, another Updater or a lost old image can stop it.
  claim if old @state.phase is :merging(_, progress) and not old @is_read_only {
    fails DiskError
      or not is_current(old @state)
      or if progress.merged == 0 and base_matches(old @state) {
        succeeds
      } else {
        fails Problem(:wrong_phase) and mirror.save never called
      }
  }

  // It doesn't take the old image for lost without looking.
  claim if fails Problem(:wrong_phase) and old @state.phase is :merging(_, progress) {
    progress.merged > 0 or View.digest returned _
  }

  // Reads only move if they went through the journal.
  claim @view.index == old @view.index
  claim if (old self).is_sound() and old @view.progress.journaled == 0 {
    identical(@view, old @view)
  }

  if @state.kept is none and @incoming.take() is not none { return }
  @prepare_to_write()
  @incoming = none
  next = @state.after_discard() else fail Problem.wrong_phase
  if @state.phase is :merging(_, _) and not @can_go_back() { fail Problem.wrong_phase }
  @flush_and_enter(next)
  if next is :rejected(_) { @view.drop_journal() }
}

// Whether a confirmed update can be given up for the old image. That takes a pass over the base,
// since neither wear nor a batch that was cut short leaves a record.
fn Updater.can_go_back(self) -> Bool {
  @state.phase is :merging(_, progress)
    and progress.merged == 0
    and View.of_base(@state.image_blocks).digest() == @state.base_digest
}

// Accepts the update that's running on trial. Merging it will leave no way back to the old image,
// so this first checks that reading through the overlay still gives the new one.
pub fn Updater.confirm(edit self) fails DiskError | Problem uses BlockDevice {
  claim before mirror.save(_, saved) {
    old @state.phase is :trial(running, _)
      and last overlay.read_if_intact(running) returned some(_)
      and saved.phase == :merging(running, Progress {})
  }

  claim if @state.phase is :merging(_, _) {
    old @state.phase is :merging(_, _) or mirror.save returned _
  }

  claim @is_read_only
    == (old @is_read_only or has_failed_to_write_state() or BlockDevice.flush failed _)

  @prepare_to_write()
  :trial(on_trial, _) = @state.phase else fail Problem.wrong_phase
  if overlay.read_if_intact(on_trial, @state.image_blocks) is none { fail Problem.damaged }
  @flush_and_enter(:merging(on_trial, Progress {}))
}

// Merges the next batch of a confirmed update, and records it. Call it until the status is idle,
// with any reads in between. After a power cut, the merge goes on from the last recorded batch.
// The last batch reads the whole base, to see whether the update is installed or corrupt.
pub fn Updater.merge_batch(edit self, max_blocks: BatchBlocks = 256) fails DiskError | Problem
    uses BlockDevice {
  claim before BlockDevice.write(first, _) { old @state.phase is :merging(_, _) or is_mend(first) }
  claim never uses BlockDevice.write except [Updater.move_batch, mirror.mend, mirror.save]
  claim never uses mirror.save except [Updater.move_batch, Updater.end_merge]

  // The merge only ends with a check of the base, once nothing is left to write to it.
  claim before mirror.save(_, saved) { saved.phase is not :idle(_) or View.digest returned _ }
  claim before View.digest(_) { Updater.move_batch returned true }
  claim before Updater.move_batch { Updater.move_batch never called }

  // The merge keeps to the update that was confirmed, and ends with its digest.
  claim before mirror.save(_, saved) {
    old @state.phase is :merging(confirmed, _) and match saved.phase {
      :merging(same, _) => same == confirmed
      :idle(:installed) => saved.base_digest == confirmed.new_digest
      :idle(:corrupt) => saved.base_digest == confirmed.new_digest and not base_matches(saved)
      else => false
    }
  }

  // Only the disk, or another Updater, can stop it from getting further.
  claim if old @state.phase is :merging(_, earlier) and not old @is_read_only {
    fails DiskError
      or not is_current(old @state)
      or (succeeds and if @state.phase is :merging(_, later) { later.merged > earlier.merged })
  }

  @prepare_to_write()
  :merging(confirmed, progress) = @state.phase else fail Problem.wrong_phase
  BlockDevice.flush()  // Otherwise a cut could bring back a state that needs the batch's blocks.
  if @move_batch(confirmed, progress, max_blocks) { @end_merge(confirmed.new_digest) }
}

// Writes the next batch to the base. Returns true if it was the last, which is left unrecorded.
fn Updater.move_batch(
  edit self,
  confirmed: Overlay,
  progress: Progress,
  max_blocks: BatchBlocks,
) -> Bool {
  proved require @state.phase == :merging(confirmed, progress) and not @is_read_only

  // A write can't hurt the image, however it ends, since it's clear of every block that the last
  // saved state needs.
  claim before BlockDevice.write(first, bytes) {
    count = bytes.size / block_size
    if (old self).is_sound() {
      if mirror.save returned _ {
        last mirror.save(_, saved) returned _ and spares(old @view.index, saved, first, count)
      } else {
        spares(old @view.index, old @state, first, count)
      }
    }
  }

  // Nor can it hurt the state, which only a save writes to.
  claim never uses BlockDevice.write except [
    batch.write_to_journal,
    batch.write_to_base,
    mirror.save,
  ]
  claim before batch.write_to_journal(first, contents) {
    first + contents.size / block_size <= old @state_at
  }

  claim before batch.write_to_base(targets, _) {
    if (old self).is_sound() {
      every target in targets { target < old @state.image_blocks }
    }
  }

  // A state is only saved once the disk is sure to show the same image in that state. After the
  // last batch, it's sure to show that image in the base.
  claim before BlockDevice.read(_, _) { BlockDevice.write never called }
  claim before mirror.save(_, saved) {
    if (old self).is_sound() { batch.keeps_image(old @view, saved) }
  }

  claim if succeeds and result and (old self).is_sound() {
    batch.keeps_image(old @view, State { ..old @state, phase: :idle(:installed) })
  }

  claim if (old self).is_sound() { @is_sound() }
  claim if succeeds and not result {
    @state.phase is :merging(_, later) and later.merged > progress.merged
  }

  journal_at = @state.journal_at(confirmed)
  chosen = if progress.journaled > 0 {
    Batch { count: progress.journaled, needs_journal: false }  // It's there already.
  } else {
    next = @view.index.order[progress.merged..].first_items(max_blocks)
    batch.choose(@view.index.lookup, next, @state_at - journal_at)
  }

  merged = progress.merged + chosen.count
  targets = @view.index.order[progress.merged..merged].sorted()

  spec shown = @view
  spec is_sound = @is_sound()
  prove targets == batch.targets_of(shown.index, progress.merged, chosen.count)
  prove if is_sound {
    shown.progress == progress and batch.is_next(shown, targets.size, journal_at)
  }

  proof batch.targets_are_unread(shown.index, progress, chosen.count, journal_at)
  proof batch.safe_writes(shown.index, @state, targets)

  size = targets.size * block_size
  @buffer.grow_to(size, 0)
  view.gather(edit @buffer[..size], at => @view.source_of(targets[at]))
  spec contents = @buffer[..size]
  prove every disk: List<u8> {
    if view.was_read_from(disk) { batch.is_gathered(shown, disk, targets, contents) }
  }

  if chosen.needs_journal {
    batch.write_to_journal(journal_at, @buffer[..size])
    journaled = Progress { ..progress, journaled: chosen.count }
    spec next_state = @state.followed_by(@state.base_digest, :merging(confirmed, journaled))
    proof if is_sound {
      batch.journal_step(shown, next_state, targets, contents, journal_at)
    }

    proof batch.safe_writes(shown.index, next_state, targets)
    @enter(:merging(confirmed, journaled))
    @view.advance(journaled, journal_at)
  } else if @state.is_base_untouched {
    // The version that recorded this would believe it, and go back to a half-written image.
    @enter(@state.phase)
  }

  prove @state.journal_at(confirmed) == journal_at
  prove if is_sound {
    @state.phase is :merging(same, now)
      and same == confirmed
      and @state.image_blocks == shown.block_count()
      and batch.is_unread(shown.index, now, journal_at, targets)
  }

  batch.write_to_base(targets, @buffer[..size])
  prove if is_sound {
    every BlockDevice.write(first, bytes) returned _ {
      first >= journal_at or batch.is_part(first, bytes, targets, contents)
    }
  }

  prove every place: Int {
    if batch.is_among(targets, place) { batch.was_written(place) }
  }

  if merged == @view.index.order.size {
    spec last_state = State { ..old @state, phase: :idle(:installed) }
    proof if is_sound {
      batch.merge_step(shown, last_state, targets, contents, journal_at)
    }

    return true
  }

  spec next_state = @state.followed_by(@state.base_digest, :merging(confirmed, Progress { merged }))
  proof if is_sound {
    batch.merge_step(shown, next_state, targets, contents, journal_at)
  }

  @enter(:merging(confirmed, Progress { merged }))
  @view.advance(Progress { merged }, journal_at)
  false
}

fn Updater.end_merge(edit self, promised: Digest) {
  base = View.of_base(@state.image_blocks)
  @save(promised, :idle(if base.digest() == promised { :installed } else { :corrupt }))
  @view = base
  @buffer = []
}

fn Updater.check_writable(self) {
  if @is_read_only { fail Problem.must_reopen }
}

// Makes sure that both copies on the disk have this Updater's state. Then no other has changed it,
// and a save can put one of them at risk.
fn Updater.prepare_to_write(edit self) {
  claim identical(@state, old @state) and identical(@view, old @view)
  claim identical(@incoming, old @incoming) or (fails DiskError and @incoming is none)
  claim if succeeds { not @is_read_only and is_current(@state) }
  claim if succeeds { has_two_copies() and device.is_flushed() }

  @check_writable()
  download = @incoming.take()  // It's dropped if the disk fails.
  latest = mirror.find(@state_at)
  if latest is some(found) and found.state == @state {
    @is_read_only = true
    mirror.mend(found)
    @is_read_only = false
  }

  @incoming = download
  if latest?.state != @state { fail Problem.must_reopen }
}

// For a call that has flushed no blocks of its own. A copy that reads well may still be only in the
// disk's cache, if another Updater was stopped while it mended it.
fn Updater.flush_and_enter(edit self, phase: Phase) {
  require @incoming is none
  claim identical(@view, old @view) and @incoming is none
  claim @state.image_blocks == old @state.image_blocks
  claim @state.phase == if succeeds { phase } else { old @state.phase }
  claim if succeeds { @state.kept is none }

  @is_read_only = true
  BlockDevice.flush()
  @enter(phase)
}

// Saves that this download is the one that's kept, or that none is, unless that's so already.
fn Updater.keep(edit self, kept: Download?) {
  require @incoming is none
  claim identical(@view, old @view) and @state_at == old @state_at and @incoming is none
  claim @state.without_extras() == State { ..(old @state).without_extras(), serial: @state.serial }
  claim @state.kept == if succeeds { kept } else { old @state.kept }

  if kept == @state.kept { return }
  BlockDevice.flush()
  @save(@state.base_digest, @state.phase, kept)
}

// This forgets any kept download.
fn Updater.enter(edit self, phase: Phase) {
  require @incoming is none

  @save(@state.base_digest, phase)
}

fn Updater.save(edit self, base_digest: Digest, phase: Phase, kept: Download? = none) {
  require @incoming is none

  claim identical(@view, old @view) and @state_at == old @state_at and @incoming is none
  claim if succeeds {
    @state.image_blocks == old @state.image_blocks
      and @state.base_digest == base_digest
      and @state.phase == phase
      and @state.kept == kept
  } else {
    identical(@state, old @state)
  }

  // If it fails, reads can go by the state that it was saving.
  claim if fails { @attempt == @state.followed_by(base_digest, phase, kept) }

  next = @state.followed_by(base_digest, phase, kept)
  @is_read_only = true
  mirror.save(@state_at, next) catch error {
    @attempt = next
    fail error
  }

  @state = next
  @is_read_only = false
}
