// Takes in an update, over as many boots as that needs, and stages it.

part of trialupdate

// `receive` keeps a download each time it has grown by this much, which is 1 MiB.
const keep_every_blocks = 256

// Accepts an update if it's for this image and its overlay will fit. It doesn't use the disk, so an
// update can be refused before its payload is downloaded. It always starts afresh.
pub fn Updater.begin(edit self, update: Update, tries: Tries = 3) fails Problem {
  claim never uses BlockDevice
  claim if fails { identical(self, old self) }
  claim if succeeds {
    update.old_digest == @state.base_digest
      and @incoming is some(incoming)
      and incoming.new_digest == update.new_digest
      and incoming.tries == tries
      and not incoming.has_written
  }

  @incoming = @accept(update, tries)
}

// Accepts an update as `begin` does, and returns the offset in its payload to send from. That's 0
// unless a download of this same update is kept, and its bytes are still intact.
pub fn Updater.resume(edit self, update: Update, tries: Tries = 3) -> Size fails DiskError | Problem
    uses BlockDevice {
  claim never uses BlockDevice.write
  claim if fails { identical(self, old self) }
  claim if succeeds {
    update.old_digest == @state.base_digest
      and @incoming is some(incoming)
      and incoming.new_digest == update.new_digest
      and incoming.tries == tries
      and not incoming.has_written
      and incoming.bytes_received() == result
      and is_current(@state)
  }

  // It skips just the kept blocks, and only if they're this update's and it has found them intact.
  claim if succeeds {
    @incoming is some(incoming)
      and if @state.kept is some(kept) and incoming.can_resume(kept) {
        result == kept.blocks * block_size
      } else {
        result == 0
      }
  }

  claim if succeeds and result > 0 {
    @state.kept is some(kept) and kept.fingerprint == overlay.fingerprint_of(update)
  }

  var incoming = @accept(update, tries)
  _ = @find_own_state()
  if @state.kept is some(kept) { incoming.resume(kept) }
  offset = incoming.written_blocks * block_size
  @incoming = incoming
  offset
}

fn Updater.accept(self, update: Update, tries: Tries) -> Incoming {
  @check_writable()
  if @status() is not :idle(_) { fail Problem.wrong_phase }
  if update.old_digest != @state.base_digest { fail Problem.wrong_base }

  planned = Plan(update.changes, @state.image_blocks)
  needed = planned.overlay_blocks()
  available = @spare_blocks()
  if needed > available { fail Problem.no_room(Shortage { needed, available }) }
  Incoming(planned, @state.image_blocks, update, tries)
}

// Takes the next piece of the payload, which can be any size. Once it has returned, all but the
// last MiB is kept. If the disk fails, the update is dropped, and has to be resumed or begun again.
pub fn Updater.receive(edit self, payload: [u8]) fails DiskError | Problem uses BlockDevice {
  // The payload never runs into the state.
  claim never uses BlockDevice.write except [Incoming.receive, mirror.mend, mirror.save]
  claim before Incoming.receive(incoming, _) { incoming.end() <= old @state_at }

  // It flushes before a download's first write, whether that was begun or resumed.
  claim before BlockDevice.write(_, _) {
    BlockDevice.flush returned _ or (old @incoming is some(earlier) and earlier.has_written)
  }

  claim if @incoming is some(now) and now.has_written {
    BlockDevice.flush returned _ or (old @incoming is some(earlier) and earlier.has_written)
  }

  claim before mirror.save(_, saved) { (old self).is_kept_by(saved) }
  claim if succeeds {
    old @incoming is some(earlier)
      and @incoming is some(now)
      and now.bytes_received() == earlier.bytes_received() + payload.size
  }

  if @status() is :receiving(bytes_left) and payload.size > bytes_left {
    fail Problem.payload_too_long
  }

  will_write = @incoming?.fills_a_block(payload.size) == true
  if will_write { @prepare_to_write() }
  var incoming = @incoming.take() else fail Problem.wrong_phase
  if will_write and not incoming.has_written { @free_spare_blocks(incoming) }
  incoming.receive(payload)
  if incoming.written_blocks - @state.kept_blocks() >= keep_every_blocks {
    @save_download(incoming.so_far())
  }

  @incoming = incoming
}

// Keeps every whole block that has been received, and stops receiving.
pub fn Updater.pause(edit self) fails DiskError | Problem uses BlockDevice {
  claim (fails Problem(:wrong_phase)) == (old @incoming is none)
  claim before mirror.save(_, saved) { (old self).is_kept_by(saved) }
  claim if succeeds {
    @incoming is none
      and old @incoming is some(paused)
      and if paused.written_blocks > 0 {
        (old self).is_kept_by(@state) and @state.kept_blocks() == paused.written_blocks
      } else {
        @state == old @state
      }
  }

  if @incoming is not none { @prepare_to_write() }
  incoming = @incoming.take() else fail Problem.wrong_phase
  if incoming.written_blocks > 0 { @save_download(incoming.so_far()) }
}

// Reads the whole new image through the overlay, and stages the update if that has the right
// digest. If it hasn't, the update is dropped and forgotten. If the disk fails, it's only dropped.
pub fn Updater.finish(edit self) fails DiskError | Problem uses BlockDevice {
  // The overlay never runs into the state.
  claim never uses BlockDevice.write except [Incoming.finish, mirror.mend, mirror.save]
  claim before Incoming.finish(incoming) { incoming.end() <= old @state_at }

  // It stages a finished overlay, with the digest and the tries that it was accepted with. Any
  // other save only forgets a download that's wrong, or that's about to be overwritten.
  claim before mirror.save(_, saved) {
    old @incoming is some(begun) and saved.kept is none and match saved.phase {
      :staged(staged, tries) => Incoming.finish returned _
        and staged.new_digest == begun.new_digest
        and tries == begun.tries
      else => saved.phase == old @state.phase
        and (begun.written_blocks == 0 or Incoming.finish failed Problem(:wrong_digest))
    }
  }

  claim if succeeds or fails Problem(:wrong_digest) { @state.kept is none }

  if @incoming is not none { @prepare_to_write() }
  if @status() is :receiving(bytes_left) and bytes_left > 0 { fail Problem.payload_too_short }
  incoming = @incoming.take() else fail Problem.wrong_phase
  tries = incoming.tries
  @free_spare_blocks(incoming)
  finished = incoming.finish() catch Problem(:wrong_digest) {
    @save_download(none)
    fail Problem.wrong_digest
  }

  @save(@state.entering(:staged(finished, tries)))
}

// Makes it safe to write this overlay, which overwrites any kept download that it didn't resume.
fn Updater.free_spare_blocks(edit self, incoming: Incoming) {
  if incoming.written_blocks == 0 { @save_download(none) }
  mirror.settle()
}

// Whether a state keeps the download that's being received, with every block that it had written.
// Only one that hasn't written any may save that nothing is kept.
spec fn Updater.is_kept_by(self, saved: State) -> Bool {
  @incoming is some(begun) and saved.phase == @state.phase and match saved.kept {
    some(kept) => kept.fingerprint == begun.fingerprint
      and kept.new_digest == begun.new_digest
      and kept.blocks >= begun.written_blocks
    none => begun.written_blocks == 0
  }
}
