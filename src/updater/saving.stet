// How a call writes to the disk safely, and when its Updater turns read-only.
//
// A call that writes takes three steps. It checks its phase after the first, so that a call which
// is refused for that makes no flush.
//
// 1. `prepare_to_write` makes sure that both copies on the disk have this Updater's state.
// 2. `mirror.settle` flushes, so that a power cut can't bring back another state.
// 3. The call writes and flushes any blocks of its own, and `save` records the next state.
//
// `save_decision` and `save_download` do the last two steps for the calls that write no blocks
// first. A boot's first two are done by `load`. To keep downloads quick, `receive` only takes the
// second step before its first write, and when it saves.
//
// An Updater turns read-only when a write to the state fails, since the copies may then differ, and
// another save could tear the only good one. That only happens in this file, and it never turns
// back. A call on an open Updater then fails, while `boot` and `open` go on if they can.

part of trialupdate

// Returns an updater that shows the base image, whatever its phase.
fn Updater.load() -> Updater {
  state_at = find_state()
  found = mirror.load(state_at)
  var is_read_only = false
  mirror.mend(found) catch _ {
    check_disk_works(state_at)
    is_read_only = true
  }

  saved = found.state
  if saved.blocks_in_use() > state_at { fail Problem.bad_size }
  Updater { state: saved, state_at, view: View.of_base(saved.image_blocks), is_read_only }
}

// Finds out whether a save would reach both copies, without changing the state.
fn Updater.try_state_blocks(edit self) {
  proved require @incoming is none

  mirror.rewrite(@state_at, @state) catch _ {
    check_disk_works(@state_at)
    @is_read_only = true
  }
}

// After a write has failed, this fails too if it's the whole disk that has stopped.
fn check_disk_works(state_at: Size) { _ = mirror.find(state_at) }

fn Updater.check_writable(self) {
  if @is_read_only { fail Problem.must_reopen }
}

// Fails if this Updater is out of date.
fn Updater.find_own_state(self) -> Found {
  found = mirror.find(@state_at) else fail Problem.must_reopen
  if found.state != @state { fail Problem.must_reopen }
  found
}

// Makes sure that both copies on the disk have this Updater's state. Then no other has changed it,
// and a save can put one of them at risk. If the disk fails, any download is dropped.
fn Updater.prepare_to_write(edit self) {
  claim identical(@state, old @state) and identical(@view, old @view)
  claim identical(@incoming, old @incoming) or (fails DiskError and @incoming is none)
  claim if succeeds { not @is_read_only and is_current(@state) }
  claim if succeeds { has_two_copies() and device.is_flushed() }

  @check_writable()
  found = @find_own_state() catch DiskError(error) {
    @incoming = none
    fail error
  }

  mirror.mend(found) catch error {
    @incoming = none
    @is_read_only = true
    fail error
  }
}

// Replaces the state, on the disk and then in memory. Flush first.
fn Updater.save(edit self, next: State) {
  require @incoming is none
  proved require next.image_blocks == @state.image_blocks

  claim identical(@view, old @view) and @state_at == old @state_at and @incoming is none
  claim identical(@state, if succeeds { next } else { old @state })

  // If it fails, reads can go by the state that it was saving.
  claim if fails { @attempt == next }

  mirror.save(@state_at, next) catch error {
    @is_read_only = true
    @attempt = next
    fail error
  }

  @state = next
}

// Flushes, and saves what `confirm` or `discard` has decided. These are the only calls whose
// Updater turns read-only even if it's just that flush that fails.
fn Updater.save_decision(edit self, phase: Phase) {
  require @incoming is none
  claim identical(@view, old @view) and @incoming is none
  claim @state.image_blocks == old @state.image_blocks
  claim @state.phase == if succeeds { phase } else { old @state.phase }
  claim if succeeds { @state.kept is none }

  mirror.settle() catch error {
    @is_read_only = true
    fail error
  }

  @save(@state.entering(phase))
}

// Flushes, and saves that this download is the one that's kept, or that none is. It does nothing if
// that's so already.
fn Updater.save_download(edit self, kept: Download?) {
  require @incoming is none
  claim identical(@view, old @view) and @state_at == old @state_at and @incoming is none
  claim @state.without_extras() == State { ..(old @state).without_extras(), serial: @state.serial }
  claim @state.kept == if succeeds { kept } else { old @state.kept }

  if kept == @state.kept { return }
  mirror.settle()  // This flushes the download's blocks too.
  @save(@state.keeping(kept))
}
