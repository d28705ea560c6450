// Accepts an update, or gives up on it.

part of trialupdate

// Accepts the update that's running on trial. Merging it will leave no way back to the old image,
// so this first checks that reading through the overlay still gives the new one.
pub fn Updater.confirm(edit self) fails DiskError | Problem uses BlockDevice {
  claim before mirror.save(_, saved) {
    old @state.phase is :trial(running, _)
      and last overlay.read_if_intact(running) returned some(_)
      and saved.phase == :merging(running, Progress {})
  }

  claim if @state.phase is :merging(_, _) {
    old @state.phase is :merging(_, _) or mirror.save returned _
  }

  claim @is_read_only
    == (old @is_read_only or has_failed_to_write_state() or BlockDevice.flush failed _)

  @prepare_to_write()
  :trial(on_trial, _) = @state.phase else fail Problem.wrong_phase
  if overlay.read_if_intact(on_trial, @state.image_blocks) is none { fail Problem.damaged }
  @save_decision(:merging(on_trial, Progress {}))
}

// Gives up on an update, and forgets any kept download. If the update is running, reads go on
// giving its image until the next boot. It's too late for a confirmed one once a batch has been
// merged, or if the old image is no longer whole, so this reads the whole base to find out.
pub fn Updater.discard(edit self) fails DiskError | Problem uses BlockDevice {
  claim if succeeds {
    @incoming is none and @state.kept is none and @state.phase is :idle(_) | :rejected(_)
  }

  claim @is_read_only
    == (old @is_read_only or has_failed_to_write_state() or BlockDevice.flush failed _)

  // It never goes back once a batch has been merged.
  claim before mirror.save(_, saved) {
    if old @state.phase is :merging(confirmed, progress) {
      saved.phase == :rejected(confirmed) and progress.merged == 0
    }
  }

  // A confirmation is only taken back by saving that, and otherwise nothing changes.
  claim if old @state.phase is :merging(confirmed, _) {
    if succeeds {
      @state.phase == :rejected(confirmed) and mirror.save returned _
    } else {
      @state == old @state
    }
  }

  // Until a batch is recorded, only the disk, another Updater or a lost old image can stop it.
  claim if old @state.phase is :merging(_, progress) and not old @is_read_only {
    fails DiskError
      or not is_current(old @state)
      or if progress.merged == 0 and base_matches(old @state) {
        succeeds
      } else {
        fails Problem(:wrong_phase) and mirror.save never called
      }
  }

  // It doesn't take the old image for lost without looking.
  claim if fails Problem(:wrong_phase) and old @state.phase is :merging(_, progress) {
    progress.merged > 0 or View.digest returned _
  }

  // Reads only move if they went through the journal.
  claim @view.index == old @view.index
  claim if (old self).is_sound() and old @view.progress.journaled == 0 {
    identical(@view, old @view)
  }

  if @state.kept is none and @incoming.take() is not none { return }
  @prepare_to_write()
  @incoming = none
  next = @state.after_discard() else fail Problem.wrong_phase
  if not @can_go_back() { fail Problem.wrong_phase }
  @save_decision(next)
  if next is :rejected(_) { @view = @view.for_state(@state) }  // A first batch leaves the journal.
}

// Whether the update can still be given up for the old image. One that hasn't been confirmed always
// can. After that it takes a pass over the base, since neither wear nor a batch that was cut short
// leaves a record.
fn Updater.can_go_back(self) -> Bool {
  :merging(_, progress) = @state.phase else return true
  progress.merged == 0 and View.of_base(@state.image_blocks).digest() == @state.base_digest
}
