// Reads the image, even while another Updater merges it.

part of trialupdate

// Fills `out` with the image's bytes from `offset` onward.
pub fn Updater.read(self, offset: Int, edit out: [u8]) fails DiskError | Problem uses BlockDevice {
  claim never uses BlockDevice.write
  claim (fails Problem(:out_of_range)) == (offset < 0 or offset + out.size > @image_size())
  claim if fails Problem(_) and not fails Problem(:out_of_range) {
    fails Problem(:must_reopen)
      and last mirror.peek returned saved
      and saved != @state.without_extras()
  }

  // No batch of its own update makes it refuse, whoever merges that, and not even the last.
  claim if fails Problem(:must_reopen) and @state.phase is :merging(confirmed, _) {
    last mirror.peek returned found
      and if found is some(saved) {
        saved.image_blocks != @state.image_blocks or match saved.phase {
          :merging(other, progress) =>
            other != confirmed or progress.merged + progress.journaled > @view.index.order.size
          :idle(_) => saved.base_digest != confirmed.new_digest
          else => true
        }
      }
  }

  // It checks the state whenever another Updater could have started or advanced a merge, and then
  // reads by the state that it found.
  claim if succeeds {
    (mirror.peek called) == (@state.phase is :trial(_, _) | :merging(_, _) or @is_read_only)
  }

  claim every disk: List<u8> {
    if succeeds and view.was_read_from(disk) {
      if mirror.peek never called
          or (last mirror.peek returned saved and saved == @state.without_extras()) {
        every at, byte in out { byte == @view.byte(disk, offset + at) }
      } else {
        last mirror.peek returned some(saved) and every at, byte in out {
          place = view.place_in_state(@view.index, saved, (offset + at) / block_size)
          byte == view.byte_at(disk, place, (offset + at) % block_size)
        }
      }
    }
  }

  // It only goes by another's state if that has the image that this Updater is merging.
  claim if succeeds and last mirror.peek returned some(saved) {
    saved == @state.without_extras()
      or saved == @attempt?.without_extras()
      or (@state.phase is :merging(confirmed, _) and match saved.phase {
        :merging(same, _) => same == confirmed
        else => saved.phase.live_overlay() is none and saved.base_digest == confirmed.new_digest
      })
  }

  if not 0 <= offset <= @image_size() - out.size { fail Problem.out_of_range }
  saved = @changed_state() else return @view.read(offset, edit out)
  @view.for_state(saved).read(offset, edit out)
}

// Returns the state that's on the disk, unless reads can go by this Updater's own. Another may have
// gone on from that state, and overwritten any block that it doesn't need.
fn Updater.changed_state(self) -> State? {
  // From any other phase, it takes a boot before a block that reads use can change. But a copy that
  // couldn't be mended may come back, with another phase.
  if @state.phase is not :trial(_, _) | :merging(_, _) and not @is_read_only { return none }

  saved = mirror.peek(@state_at) else fail Problem.must_reopen
  if saved == @state.without_extras() { return none }
  if saved == @attempt?.without_extras() or @is_same_merge(saved) { return saved }
  fail Problem.must_reopen
}

// Whether a state has this Updater's merge at any point, or the image that it leaves. The point can
// be an earlier one than the last read found, if a save was stopped between its copies.
fn Updater.is_same_merge(self, saved: State) -> Bool {
  :merging(confirmed, _) = @state.phase else return false
  saved.image_blocks == @state.image_blocks and match saved.phase {
    :merging(other, progress) =>
      other == confirmed and progress.merged + progress.journaled <= @view.index.order.size
    :idle(_) | :staged(_, _) => saved.base_digest == confirmed.new_digest
    :trial(_, _) | :rejected(_) => false
  }
}
