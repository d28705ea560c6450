// An Updater's fields, and the rules that all of its calls keep.

part of trialupdate

// Several can be open on one disk, if their calls don't overlap. Once one has changed the saved
// state, the others are out of date, and have to be opened again, except to read during a merge.
pub unique type Updater {
  state: State,
  state_at: Size,
  view: View,
  incoming: Incoming? = none,
  // Holds a batch's blocks. It's kept between batches to save allocating it each time.
  buffer: List<u8> = [],
  // A write to the state has failed, so it writes nothing more. saving.stet says when and why.
  is_read_only: Bool = false,
  // A state that a failed save may have left on the disk.
  attempt: State? = none,
}
  claim @state.image_blocks <= @state_at
  // An update that has been accepted fits in the spare blocks.
  claim if @incoming is some(incoming) {
    incoming.image_blocks == @state.image_blocks and incoming.end() <= @state_at
  }
  // Once a save or a mend has failed, nothing more is written.
  claim if @incoming is not none { @state.phase is :idle(_) and not @is_read_only }
  claim every pub method except [confirm, discard] {
    @is_read_only == (old @is_read_only or has_failed_to_write_state())
  }
  claim every pub method {
    before BlockDevice.write(_, _) { not old @is_read_only and not has_failed_to_write_state() }
  }
  // An Updater that's out of date never writes. Nor does any, except to mend, until both copies
  // have its state. So a reader can go by either copy.
  claim every pub method {
    before BlockDevice.write(first, _) {
      is_current(old @state) and (has_two_copies() or is_mend(first))
    }
  }
  // What it found may only be in the disk's cache, if another was stopped while it mended a copy.
  // So it flushes before it writes, except to go on with a download.
  claim every pub method except [receive] {
    before BlockDevice.write(_, _) { BlockDevice.flush returned _ }
  }
  // The state in memory is the last one that was saved, and it's saved clear of all that it needs.
  claim every pub method {
    if mirror.save never called {
      @state == old @state
    } else {
      @is_read_only or (last mirror.save(_, saved) returned _ and saved == @state)
    }
  }
  claim every pub method {
    before mirror.save(at, saved) {
      at == old @state_at
        and saved.image_blocks == old @state.image_blocks
        and (not (old self).is_sound() or saved.blocks_in_use() <= at)
    }
  }
  // A state never reaches the disk ahead of the blocks that it describes, and a save never puts the
  // only good copy at risk.
  claim every pub method except [begin, resume] {
    before mirror.save(_, _) { device.is_all_flushed() and has_two_copies() }
  }
  // Reads always go by the saved state, and between boots only a merge changes where they go, or
  // giving up on one.
  claim every pub method {
    if (old self).is_sound() { @is_sound() }
  }
  claim every pub method except [merge_batch, discard] { identical(@view, old @view) }
  claim every pub method except [merge_batch] { @state.base_digest == old @state.base_digest }
  // An overlay that's staged or running isn't written to.
  claim every pub method except [merge_batch] {
    before BlockDevice.write(first, _) { old @state.phase is :idle(_) or first >= old @state_at }
  }
  // Only a merge writes to the base image.
  claim every pub method except [merge_batch] {
    before BlockDevice.write(first, _) { first >= old @state.image_blocks }
  }
  // An update keeps its digest and tries while it's received, and then its overlay until it's gone.
  claim every pub method except [begin, resume] {
    if @incoming is some(now) {
      old @incoming is some(begun)
        and now.new_digest == begun.new_digest
        and now.fingerprint == begun.fingerprint
        and now.tries == begun.tries
    }
  }
  claim every pub method except [finish] {
    before mirror.save(_, saved) { saved.phase.follows(old @state.phase) }
  }
  // An update never gets a try back, and one that has been rejected stays so until the next boot.
  claim every pub method except [finish] {
    @state.phase.boots_allowed() <= (old @state.phase).boots_allowed()
  }
  claim every pub method except [finish] {
    before mirror.save(_, saved) {
      saved.phase.boots_allowed() <= (old @state.phase).boots_allowed()
        and if old @state.phase is :rejected(_) {
          saved == (old @state).without_extras().replacing(old @state)
        }
    }
  }
  // Only a confirmation starts a merge, in memory or on the disk.
  claim every pub method except [confirm] {
    if @state.phase is :merging(_, _) { old @state.phase is :merging(_, _) }
  }
  claim every pub method except [confirm, merge_batch] {
    before mirror.save(_, saved) { saved.phase is not :merging(_, _) }
  }
  // A confirmed update is only given up for an old image that has just been found to be whole.
  claim every pub method except [merge_batch] {
    before mirror.save(_, _) {
      old @state.phase is not :merging(_, _) or base_matches(old @state)
    }
  }
  // Nothing records that the base is untouched, and the base is never written while the last saved
  // state says so.
  claim every pub method {
    before mirror.save(_, saved) { not saved.is_base_untouched }
  }
  claim every pub method {
    before BlockDevice.write(first, _) {
      if first < old @state.image_blocks and old @state.is_base_untouched { mirror.save returned _ }
    }
  }
  // The state only becomes "installed" once the whole base has been found to have its digest.
  claim every pub method {
    before mirror.save(_, saved) {
      if saved.phase is :idle(:installed) {
        base_matches(saved)
          or (saved.phase == old @state.phase and saved.base_digest == old @state.base_digest)
      }
    }
  }
  // Once a download has written a block, no other is kept. A power cut costs it at most 1 MiB.
  claim if @incoming is some(incoming) {
    incoming.is_between_calls()
      and (if incoming.has_written { incoming.written_blocks > 0 })
      and (if incoming.written_blocks > 0 and @state.kept is some(kept) { incoming.covers(kept) })
      and incoming.bytes_received() - @state.kept_blocks() * block_size < 1 << 20
  }
  // No write touches a block that the last saved state keeps.
  claim every pub method except [merge_batch] {
    before BlockDevice.write(first, _) {
      first >= old @state_at
        or if mirror.save returned _ {
          last mirror.save(_, saved) returned _
            and first >= saved.image_blocks + saved.kept_blocks()
        } else {
          first >= old @state.image_blocks + (old @state).kept_blocks()
        }
    }
  }
  claim every pub method except [receive, pause] {
    before mirror.save(_, saved) { saved.kept is none }
  }

// This is true between calls. It isn't a claim on the type, since a call saves the state first and
// changes the view afterward.
spec fn Updater.is_sound(self) -> Bool {
  @view.suits(@state) and @state.blocks_in_use() <= @state_at
}

spec fn has_failed_to_write_state() -> Bool { mirror.save failed _ or mirror.mend failed _ }

// Whether a write is the call's first, and is to a copy of the state that was found to be bad.
spec fn is_mend(first: Int) -> Bool {
  last mirror.find returned some(found)
    and found.bad_copy == first
    and BlockDevice.write never called
}

// Whether the disk had this state when its copies were last read.
spec fn is_current(known: State) -> Bool {
  last mirror.find returned some(found) and found.state == known
}

// Whether both copies of the state were good when they were last read, or have been mended since.
spec fn has_two_copies() -> Bool {
  last mirror.find returned some(found)
    and (found.bad_copy is none or mirror.mend(found) returned _)
}

// Whether the last digest that was worked out is of the whole base, and is this state's.
spec fn base_matches(saved: State) -> Bool {
  last View.digest(checked) returned digest
    and checked.shows_base()
    and checked.block_count() == saved.image_blocks
    and digest == saved.base_digest
}
