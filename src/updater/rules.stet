// An Updater's fields, and what's proved of all the calls that can change one. The claims are
// grouped by the rule in NOTES.md that they help to keep, and each call has more of its own.

part of trialupdate

// Several can be open on one disk, if their calls don't overlap. Once one has changed the saved
// state, the others are out of date, and have to be opened again, except to read during a merge.
pub unique type Updater {
  state: State,
  // The block that has the state's first copy.
  state_at: Size,
  view: View,
  incoming: Incoming? = none,
  // Holds a batch's blocks. It's kept between batches to save allocating it each time.
  buffer: List<u8> = [],
  // A write to the state has failed, so it writes nothing more. saving.stet says when and why.
  is_read_only: Bool = false,
  // A state that a failed save may have left on the disk.
  attempt: State? = none,
}
  // Rule 1: the base image is untouched until the update is confirmed.
  //
  // Only a merge writes to the base, or changes its digest.
  claim every pub method except [merge_batch] {
    before BlockDevice.write(first, _) { first >= old @state.image_blocks }
  }
  claim every pub method except [merge_batch] { @state.base_digest == old @state.base_digest }
  // Only a confirmation starts a merge, in memory or on the disk.
  claim every pub method except [confirm] {
    if @state.phase is :merging(_, _) { old @state.phase is :merging(_, _) }
  }
  claim every pub method except [confirm, merge_batch] {
    before mirror.save(_, saved) { saved.phase is not :merging(_, _) }
  }

  // Rules 2 and 6: reads give one whole image, and only a boot switches it.
  //
  // Reads always go by the saved state, and between boots only a merge changes where they go, or
  // giving up on one.
  claim every pub method {
    if (old self).is_sound() { @is_sound() }
  }
  claim every pub method except [merge_batch, discard] { identical(@view, old @view) }
  // The state in memory is the last one that was saved.
  claim every pub method {
    if mirror.save never called {
      @state == old @state
    } else {
      @is_read_only or (last mirror.save(_, saved) returned _ and saved == @state)
    }
  }
  // An overlay that's staged or running isn't written to.
  claim every pub method except [merge_batch] {
    before BlockDevice.write(first, _) { old @state.phase is :idle(_) or first >= old @state_at }
  }

  // Rule 3: everything fits.
  //
  // The image and an update that has been accepted both end before the state.
  claim @state.image_blocks <= @state_at
  claim if @incoming is some(incoming) {
    incoming.image_blocks == @state.image_blocks and incoming.end() <= @state_at
  }
  // A state is saved clear of all that it needs.
  claim every pub method {
    before mirror.save(at, saved) {
      at == old @state_at
        and saved.image_blocks == old @state.image_blocks
        and (not (old self).is_sound() or saved.blocks_in_use() <= at)
    }
  }

  // Rules 4, 5 and 12: only the update that was accepted is run, and only until it's given up.
  //
  // An update keeps its digest and tries while it's received, and then its overlay until it's gone.
  claim every pub method except [begin, resume] {
    if @incoming is some(now) {
      old @incoming is some(begun)
        and now.new_digest == begun.new_digest
        and now.fingerprint == begun.fingerprint
        and now.tries == begun.tries
    }
  }
  claim every pub method except [finish] {
    before mirror.save(_, saved) { saved.phase.follows(old @state.phase) }
  }
  // It never gets a try back, and one that has been rejected stays so until the next boot.
  claim every pub method except [finish] {
    @state.phase.boots_allowed() <= (old @state.phase).boots_allowed()
  }
  claim every pub method except [finish] {
    before mirror.save(_, saved) {
      saved.phase.boots_allowed() <= (old @state.phase).boots_allowed()
        and if old @state.phase is :rejected(_) {
          saved == (old @state).without_extras().replacing(old @state)
        }
    }
  }

  // Rule 7: a merge only ends as "installed" once the base has been found to have its digest.
  claim every pub method {
    before mirror.save(_, saved) {
      if saved.phase is :idle(:installed) {
        base_matches(saved)
          or (saved.phase == old @state.phase and saved.base_digest == old @state.base_digest)
      }
    }
  }

  // Rule 8: no write loses the state.
  //
  // A state never reaches the disk ahead of the blocks that it describes, and a save never puts the
  // only good copy at risk.
  claim every pub method except [begin, resume] {
    before mirror.save(_, _) { device.is_all_flushed() and has_two_copies() }
  }
  // The state that a call finds may only be in the disk's cache. So it flushes before it writes,
  // except to go on with a download.
  claim every pub method except [receive] {
    before BlockDevice.write(_, _) { BlockDevice.flush returned _ }
  }
  // Once a save or a mend has failed, nothing more is written.
  claim every pub method except [confirm, discard] {
    @is_read_only == (old @is_read_only or has_failed_to_write_state())
  }
  claim every pub method {
    before BlockDevice.write(_, _) { not old @is_read_only and not has_failed_to_write_state() }
  }
  claim if @incoming is not none { @state.phase is :idle(_) and not @is_read_only }

  // Rule 9: an Updater that's out of date never writes. Nor does any, except to mend, until both
  // copies have its state. So a reader can go by either copy.
  claim every pub method {
    before BlockDevice.write(first, _) {
      is_current(old @state) and (has_two_copies() or is_mend(first))
    }
  }

  // Rules 10 and 11: what's kept of a download is on the disk, and lacks less than 1 MiB.
  //
  // Once a download has written a block, no other is kept.
  claim if @incoming is some(incoming) {
    incoming.is_between_calls()
      and (if incoming.has_written { incoming.written_blocks > 0 })
      and (if incoming.written_blocks > 0 and @state.kept is some(kept) { incoming.covers(kept) })
      and incoming.bytes_received() - @state.kept_blocks() * block_size < 1 << 20
  }
  // No write touches a block that the last saved state keeps.
  claim every pub method except [merge_batch] {
    before BlockDevice.write(first, _) {
      first >= old @state_at
        or if mirror.save returned _ {
          last mirror.save(_, saved) returned _
            and first >= saved.image_blocks + saved.kept_blocks()
        } else {
          first >= old @state.image_blocks + (old @state).kept_blocks()
        }
    }
  }
  // Only `receive` and `pause` keep a download.
  claim every pub method except [receive, pause] {
    before mirror.save(_, saved) { saved.kept is none }
  }

  // Rule 13: a confirmed update is only given up for an old image that's whole.
  //
  // This version goes by a check that it has just made.
  claim every pub method except [merge_batch] {
    before mirror.save(_, _) {
      old @state.phase is not :merging(_, _) or base_matches(old @state)
    }
  }
  // An earlier one goes by its mark. So nothing saves that, and the base is never written while the
  // last saved state has it.
  claim every pub method {
    before mirror.save(_, saved) { not saved.has_untouched_mark }
  }
  claim every pub method {
    before BlockDevice.write(first, _) {
      if first < old @state.image_blocks and old @state.has_untouched_mark {
        mirror.save returned _
      }
    }
  }

// This is true between calls. It isn't a claim on the type, since a call saves the state first and
// changes the view afterward.
spec fn Updater.is_sound(self) -> Bool {
  @view.suits(@state) and @state.blocks_in_use() <= @state_at
}

spec fn has_failed_to_write_state() -> Bool { mirror.save failed _ or mirror.mend failed _ }

// Whether a write is the call's first, and is to a copy of the state that was found to be bad.
spec fn is_mend(first: Int) -> Bool {
  last mirror.find returned some(found)
    and found.bad_copy == first
    and BlockDevice.write never called
}

// Whether the disk had this state when its copies were last read.
spec fn is_current(known: State) -> Bool {
  last mirror.find returned some(found) and found.state == known
}

// Whether both copies of the state were good when they were last read, or have been mended since.
spec fn has_two_copies() -> Bool {
  last mirror.find returned some(found)
    and (found.bad_copy is none or mirror.mend(found) returned _)
}

// Whether the last digest that was worked out is of the whole base, and is this state's.
spec fn base_matches(saved: State) -> Bool {
  last View.digest(checked) returned digest
    and checked.shows_base()
    and checked.block_count() == saved.image_blocks
    and digest == saved.base_digest
}
