// Updates a system image through a small overlay, which is booted on trial, and merged into the
// image only once it has been confirmed.
//
// The disk has, in order: the base image, the spare blocks, and two copies of the state.

pub module

import ./device { BlockDevice, DiskError, block_size }
import ./src/index { Index }
import ./src/mirror
import ./src/problem
import ./src/state { State }
import ./src/view { View }
import ./update { Digest }

pub type Shortage = problem.Shortage

pub type Problem = problem.Problem
pub type Outcome = state.Outcome

// The number of blocks at the end of the disk that hold the state.
pub const state_blocks = mirror.copies

// 4 TiB.
pub const max_disk_blocks = 1 << 30

// Use one Updater for a disk at a time. An older one doesn't see what a newer one does.
pub unique type Updater { state: State, state_at: Size, view: View }
  claim @state.image_blocks <= @state_at

// Adopts the disk's first blocks as the base image, and reads them all to find its digest. This is
// for a disk that has just been imaged, since it forgets any update, even one that's half merged.
pub fn Updater.format(image_blocks: Int) -> Updater fails DiskError | Problem uses BlockDevice {
  state_at = find_state()
  if not 1 <= image_blocks <= state_at { fail Problem.bad_size }

  base = View(Index.unchanged(image_blocks))
  fresh = State { image_blocks, base_digest: base.digest(), phase: :idle(:no_update) }
  mirror.save(state_at, fresh)
  Updater { state: fresh, state_at, view: base }
}

// Opens the image that the running system was booted from.
pub fn Updater.open() -> Updater fails DiskError | Problem uses BlockDevice {
  state_at = find_state()
  saved = mirror.load(state_at)
  if saved.image_blocks > state_at { fail Problem.bad_size }
  Updater { state: saved, state_at, view: View(Index.unchanged(saved.image_blocks)) }
}

fn find_state() -> Size {
  disk_blocks = BlockDevice.block_count()
  if not state_blocks < disk_blocks <= max_disk_blocks { fail Problem.bad_size }
  disk_blocks - state_blocks
}

// In bytes.
pub fn Updater.image_size(self) -> Size { @state.image_blocks * block_size }

// The most blocks that an overlay can take.
pub fn Updater.spare_blocks(self) -> Size { @state_at - @state.image_blocks }

// The digest of the image that `read` gives.
pub fn Updater.digest(self) -> Digest { @state.base_digest }

// Fills `out` with the image's bytes from `offset` onward.
pub fn Updater.read(self, offset: Int, edit out: [u8]) fails DiskError | Problem uses BlockDevice {
  if not 0 <= offset <= @image_size() - out.size { fail Problem.out_of_range }
  @view.read(offset, edit out)
}
