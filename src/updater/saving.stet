// Loads and saves an Updater's state.

part of trialupdate

// Returns an updater that shows the base image, whatever its phase.
fn Updater.load() -> Updater {
  state_at = find_state()
  found = mirror.load(state_at)
  var is_read_only = false
  mirror.mend(found) catch _ {
    check_disk_works(state_at)
    is_read_only = true
  }

  saved = found.state
  if saved.blocks_in_use() > state_at { fail Problem.bad_size }
  Updater { state: saved, state_at, view: View.of_base(saved.image_blocks), is_read_only }
}

// After a write has failed, this fails too if it's the whole disk that has stopped.
fn check_disk_works(state_at: Size) { _ = mirror.find(state_at) }

fn Updater.check_writable(self) {
  if @is_read_only { fail Problem.must_reopen }
}

// Makes sure that both copies on the disk have this Updater's state. Then no other has changed it,
// and a save can put one of them at risk.
fn Updater.prepare_to_write(edit self) {
  claim identical(@state, old @state) and identical(@view, old @view)
  claim identical(@incoming, old @incoming) or (fails DiskError and @incoming is none)
  claim if succeeds { not @is_read_only and is_current(@state) }
  claim if succeeds { has_two_copies() and device.is_flushed() }

  @check_writable()
  download = @incoming.take()  // It's dropped if the disk fails.
  latest = mirror.find(@state_at)
  if latest is some(found) and found.state == @state {
    @is_read_only = true
    mirror.mend(found)
    @is_read_only = false
  }

  @incoming = download
  if latest?.state != @state { fail Problem.must_reopen }
}

// For a call that has flushed no blocks of its own. A copy that reads well may still be only in the
// disk's cache, if another Updater was stopped while it mended it.
fn Updater.flush_and_enter(edit self, phase: Phase) {
  require @incoming is none
  claim identical(@view, old @view) and @incoming is none
  claim @state.image_blocks == old @state.image_blocks
  claim @state.phase == if succeeds { phase } else { old @state.phase }
  claim if succeeds { @state.kept is none }

  @is_read_only = true
  BlockDevice.flush()
  @enter(phase)
}

// Saves that this download is the one that's kept, or that none is, unless that's so already.
fn Updater.keep(edit self, kept: Download?) {
  require @incoming is none
  claim identical(@view, old @view) and @state_at == old @state_at and @incoming is none
  claim @state.without_extras() == State { ..(old @state).without_extras(), serial: @state.serial }
  claim @state.kept == if succeeds { kept } else { old @state.kept }

  if kept == @state.kept { return }
  BlockDevice.flush()
  @save(@state.base_digest, @state.phase, kept)
}

// This forgets any kept download.
fn Updater.enter(edit self, phase: Phase) {
  require @incoming is none

  @save(@state.base_digest, phase)
}

fn Updater.save(edit self, base_digest: Digest, phase: Phase, kept: Download? = none) {
  require @incoming is none

  claim identical(@view, old @view) and @state_at == old @state_at and @incoming is none
  claim if succeeds {
    @state.image_blocks == old @state.image_blocks
      and @state.base_digest == base_digest
      and @state.phase == phase
      and @state.kept == kept
  } else {
    identical(@state, old @state)
  }

  // If it fails, reads can go by the state that it was saving.
  claim if fails { @attempt == @state.followed_by(base_digest, phase, kept) }

  next = @state.followed_by(base_digest, phase, kept)
  @is_read_only = true
  mirror.save(@state_at, next) catch error {
    @attempt = next
    fail error
  }

  @state = next
  @is_read_only = false
}
