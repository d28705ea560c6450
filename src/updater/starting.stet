// The three ways to get an Updater: `format`, `boot` and `open`.

part of trialupdate

// Adopts the disk's first blocks as the base image, and reads them all to find its digest. This is
// for a disk that has just been imaged, since it forgets any update, even one that's half merged.
pub fn Updater.format(image_blocks: Int) -> Updater fails DiskError | Problem uses BlockDevice {
  claim before BlockDevice.write(first, _) { first >= image_blocks }
  claim before mirror.save(_, saved) {
    saved.phase is :idle(:no_update) and saved.kept is none and device.is_all_flushed()
  }

  claim before mirror.save(_, _) {
    has_two_copies() or last mirror.find returned none or mirror.find failed _
  }

  claim if succeeds {
    result.state.phase is :idle(_) and result.state.kept is none and result.is_sound()
  }

  state_at = find_state()
  if not 1 <= image_blocks <= state_at { fail Problem.bad_size }

  BlockDevice.flush()  // The image may still be in the disk's cache.
  base = View.of_base(image_blocks)
  var fresh = State { image_blocks, base_digest: base.digest(), phase: :idle(:no_update) }

  // Whatever state the disk has is kept safe until this one has replaced it.
  earlier = mirror.find(state_at) catch _ { none }
  if earlier is some(found) {
    mirror.mend(found)
    fresh = fresh.replacing(found.state)
  }

  mirror.save(state_at, fresh)
  Updater { state: fresh, state_at, view: base }
}

// Chooses the image to run. Call it once at each power-on. It spends one of an update's tries, or
// discards the update if it has none left, or has been rejected or damaged. A confirmed one is only
// discarded if its index is damaged and the old image is whole. If a copy of the state can't be
// written, a staged update waits for a later boot.
pub fn Updater.boot() -> Updater fails DiskError | Problem uses BlockDevice {
  claim before BlockDevice.write(first, _) { is_state_block(first) }

  // It only tries the blocks with the state that they both have, and saves nothing if that fails.
  claim before mirror.rewrite(_, written) {
    device.is_all_flushed()
      and has_two_copies()
      and is_current(written)
      and mirror.save never called
  }

  claim before mirror.save(_, _) {
    device.is_all_flushed() and has_two_copies() and mirror.rewrite never failed
  }

  // What it saves, even if it then fails, and what it runs both follow from the state on the disk.
  claim before mirror.save(_, saved) {
    last mirror.load returned Found { state: found, .. } and boot_may_save(found, saved)
  }

  claim if succeeds {
    last mirror.load returned Found { state: found, .. } and boot_may_run(found, result.state)
  }

  claim if succeeds { result.is_sound() and result.has_checked_overlay() }

  // It doesn't leave a laptop with no system while the old one is whole and the state can be saved.
  claim if fails Problem(:damaged) {
    last mirror.load returned Found { state: found, .. }
      and found.phase is :merging(_, progress)
      and (progress.merged > 0
        or mirror.mend failed _
        or (View.digest returned _ and not base_matches(found)))
  }

  var updater = Updater.load()

  // This comes before the overlay is read, so that one that can't be read runs out of tries too.
  updater.record_boot()
  updater.load_view() catch Problem(:damaged) {
    if updater.is_read_only or not updater.can_go_back() { fail Problem.damaged }
    updater.save(updater.state.entering(:idle(:damaged)))
  }

  updater
}

// Saves that a try has been spent, or that the update has been discarded.
fn Updater.record_boot(edit self) {
  proved require @incoming is none

  // A save that only reached one copy would leave the update on trial, and stop every later boot.
  if @state.phase is :staged(_, _) and not @is_read_only { @try_state_blocks() }

  next = @state.phase.after_boot()
  if next == @state.phase { return }
  if not @is_read_only { return @save(@state.entering(next)) }

  // A staged update can wait for a later boot, but a trial can't go on or end without a save.
  if @state.phase is not :staged(_, _) { fail DiskError {} }
}

// Opens the image that the last boot chose, without spending a try. That boot may have failed
// before its check, so an update that hasn't been confirmed is checked again.
pub fn Updater.open() -> Updater fails DiskError | Problem uses BlockDevice {
  claim before BlockDevice.write(first, _) { is_state_block(first) }
  claim if succeeds { result.is_sound() and result.has_checked_overlay() }
  claim mirror.save never called
  claim if succeeds {
    last mirror.load returned Found { state: found, .. } and result.state == found
  }

  var updater = Updater.load()
  updater.load_view()
  updater
}

// Reads and checks the overlay that the state calls for, if any, and shows the image through it.
fn Updater.load_view(edit self) {
  proved require @view.block_count() == @state.image_blocks and @view.shows_base()
  claim identical(self, Updater { ..old self, view: @view })
  claim if succeeds { @view.suits(@state) and @has_checked_overlay() }
  claim if fails {
    identical(@view, old @view) and @state.phase is not :idle(_) | :staged(_, _)
  }

  match @state.phase {
    :idle(_) | :staged(_, _) => {}
    :trial(running, _) | :rejected(running) => {
      @view = overlay.read_if_intact(running, @state.image_blocks) else fail Problem.damaged
    }
    // There may be no old image to go back to, so only the index has to be intact.
    :merging(confirmed, progress) => {
      intact = overlay.read_index(confirmed, @state.image_blocks) else fail Problem.damaged
      if progress.merged + progress.journaled > intact.order.size { fail Problem.damaged }
      @view = View(intact).for_state(@state)
    }
  }
}

fn find_state() -> Size {
  disk_blocks = BlockDevice.block_count()
  if not state_blocks < disk_blocks <= max_disk_blocks { fail Problem.bad_size }
  disk_blocks - state_blocks
}

// Whether the overlay that reads go through is the saved state's, and has just passed its check.
spec fn Updater.has_checked_overlay(self) -> Bool {
  match @state.phase {
    :idle(_) | :staged(_, _) => true
    :trial(running, _) | :rejected(running) =>
      last overlay.read_if_intact(running) returned some(intact) and identical(intact, @view)
    :merging(confirmed, _) =>
      last overlay.read_index(confirmed) returned some(intact) and intact == @view.index
  }
}

spec fn is_state_block(block: Int) -> Bool {
  last BlockDevice.block_count returned disk_blocks and block >= disk_blocks - state_blocks
}

// A boot changes nothing but the phase and the serial, and never confirms an update.
spec fn boot_may_save(found: State, saved: State) -> Bool {
  saved == State { ..found.without_extras(), phase: saved.phase, serial: saved.serial }
    and match found.phase {
      // This is when a download may be kept.
      :idle(_) => false
      // It spends one try of the same update, or discards it.
      :staged(_, _) | :trial(_, _) | :rejected(_) => match saved.phase {
        :trial(_, tries_left) =>
          saved.phase.follows(found.phase) and tries_left == found.phase.boots_allowed() - 1
        else => saved.phase is :idle(:out_of_tries | :discarded | :damaged)
      }
      // It only gives up a confirmed update that can't be read, before its first batch, and for an
      // old image that has just been found to be whole.
      :merging(_, progress) => saved.phase is :idle(:damaged)
        and Updater.load_view failed Problem(:damaged)
        and progress.merged == 0
        and base_matches(found)
    }
}

// A boot runs the state that it last loaded or saved, and never runs an update for free.
spec fn boot_may_run(found: State, running: State) -> Bool {
  is_on_disk = if mirror.save never called {
    running == found
  } else {
    last mirror.save(_, saved) returned _ and running == saved
  }

  is_on_disk and match running.phase {
    :idle(outcome) => found.phase is not :merging(_, _) or outcome == :damaged
    :staged(_, _) => running == found and (mirror.mend failed _ or mirror.rewrite failed _)
    :trial(_, tries_left) => tries_left == found.phase.boots_allowed() - 1
      and any mirror.save(_, saved) returned _ { saved.phase == running.phase }
    :rejected(_) => false
    :merging(_, _) => running == found
  }
}
