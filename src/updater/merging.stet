// Moves a confirmed update into the base image, a batch at a time.

part of trialupdate

// Merges the next batch of a confirmed update, and records it. Call it until the status is idle,
// with any reads in between. After a power cut, the merge goes on from the last recorded batch.
// The last batch reads the whole base, to see whether the update is installed or corrupt.
pub fn Updater.merge_batch(edit self, max_blocks: BatchBlocks = 256) fails DiskError | Problem
    uses BlockDevice {
  claim before BlockDevice.write(first, _) { old @state.phase is :merging(_, _) or is_mend(first) }
  claim never uses BlockDevice.write except [Updater.move_batch, mirror.mend, mirror.save]
  claim never uses mirror.save except [Updater.move_batch, Updater.end_merge]

  // The merge only ends with a check of the base, once nothing is left to write to it.
  claim before mirror.save(_, saved) { saved.phase is not :idle(_) or View.digest returned _ }
  claim before View.digest(_) { Updater.move_batch returned true }
  claim before Updater.move_batch { Updater.move_batch never called }

  // The merge keeps to the update that was confirmed, and ends with its digest.
  claim before mirror.save(_, saved) {
    old @state.phase is :merging(confirmed, _) and match saved.phase {
      :merging(same, _) => same == confirmed
      :idle(:installed) => saved.base_digest == confirmed.new_digest
      :idle(:corrupt) => saved.base_digest == confirmed.new_digest and not base_matches(saved)
      else => false
    }
  }

  // Only the disk, or another Updater, can stop it from getting further.
  claim if old @state.phase is :merging(_, earlier) and not old @is_read_only {
    fails DiskError
      or not is_current(old @state)
      or (succeeds and if @state.phase is :merging(_, later) { later.merged > earlier.merged })
  }

  @prepare_to_write()
  :merging(confirmed, progress) = @state.phase else fail Problem.wrong_phase
  mirror.settle()
  if @move_batch(confirmed, progress, max_blocks) { @end_merge(confirmed.new_digest) }
}

// Writes the next batch to the base. Returns true if it was the last, which is left unrecorded.
fn Updater.move_batch(
  edit self,
  confirmed: Overlay,
  progress: Progress,
  max_blocks: BatchBlocks,
) -> Bool {
  proved require @state.phase == :merging(confirmed, progress) and not @is_read_only

  // A write can't hurt the image, however it ends, since it's clear of every block that the last
  // saved state needs.
  claim before BlockDevice.write(first, bytes) {
    count = bytes.size / block_size
    if (old self).is_sound() {
      if mirror.save returned _ {
        last mirror.save(_, saved) returned _ and spares(old @view.index, saved, first, count)
      } else {
        spares(old @view.index, old @state, first, count)
      }
    }
  }

  // Nor can it hurt the state, which only a save writes to.
  claim never uses BlockDevice.write except [
    batch.write_to_journal,
    batch.write_to_base,
    mirror.save,
  ]
  claim before batch.write_to_journal(first, contents) {
    first + contents.size / block_size <= old @state_at
  }

  claim before batch.write_to_base(targets, _) {
    if (old self).is_sound() {
      every target in targets { target < old @state.image_blocks }
    }
  }

  // A state is only saved once the disk is sure to show the same image in that state. After the
  // last batch, it's sure to show that image in the base.
  claim before BlockDevice.read(_, _) { BlockDevice.write never called }
  claim before mirror.save(_, saved) {
    if (old self).is_sound() { batch.keeps_image(old @view, saved) }
  }

  claim if succeeds and result and (old self).is_sound() {
    batch.keeps_image(old @view, State { ..old @state, phase: :idle(:installed) })
  }

  claim if (old self).is_sound() { @is_sound() }
  claim if succeeds and not result {
    @state.phase is :merging(_, later) and later.merged > progress.merged
  }

  journal_at = @state.journal_at(confirmed)
  chosen = batch.choose_next(@view.index, progress, max_blocks, @state_at - journal_at)
  merged = progress.merged + chosen.count
  targets = @view.index.order[progress.merged..merged].sorted()
  size = targets.size * block_size
  @buffer.grow_to(size, 0)
  batch.read(@view, targets, edit @buffer[..size])
  proof if @is_sound() {
    batch.step_is_safe(@view, @state, confirmed, chosen, targets, @buffer[..size])
  }

  if chosen.needs_journal {
    batch.write_to_journal(journal_at, @buffer[..size])
    @record_progress(confirmed, Progress { ..progress, journaled: chosen.count })
  } else if @state.has_untouched_mark {
    // The version that made the mark would believe it, and go back to a half-written image.
    @save(@state.entering(@state.phase))
  }

  batch.write_to_base(targets, @buffer[..size])
  if merged == @view.index.order.size { return true }
  @record_progress(confirmed, Progress { merged })
  false
}

// Saves how far the merge has got, and then reads by that.
inline fn Updater.record_progress(edit self, confirmed: Overlay, progress: Progress) {
  @save(@state.entering(:merging(confirmed, progress)))
  @view = @view.for_state(@state)
}

fn Updater.end_merge(edit self, promised: Digest) {
  base = View.of_base(@state.image_blocks)
  outcome: Outcome = if base.digest() == promised { :installed } else { :corrupt }
  @save(@state.after_merge(promised, outcome))
  @view = base
  @buffer = []
}
