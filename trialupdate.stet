// Updates a system image through a small overlay, which is booted on trial, and merged into the
// image only once it has been confirmed.
//
// The disk has, in order: the base image, the spare blocks, and two copies of the state.
//
// This file has the public types, and the calls that don't use the disk. Its parts have the rest.

pub module

part src/updater/starting     // format, boot and open
part src/updater/reading      // read
part src/updater/downloading  // begin, resume, receive, pause and finish
part src/updater/deciding     // confirm and discard
part src/updater/merging      // merge_batch
part src/updater/saving       // How those calls save the state.
part src/updater/rules        // The Updater type, and what's proved of every call.

import ./device { BlockDevice, DiskError, block_size }
import ./src/batch { spares }
import ./src/mirror { Found }
import ./src/overlay { Incoming }
import ./src/plan { Plan }
import ./src/problem
import ./src/state { Download, Overlay, Phase, Progress, State }
import ./src/view { View }
import ./update { Digest, Update }

pub type Problem = problem.Problem
pub type Shortage = problem.Shortage
pub type Outcome = state.Outcome

// The number of blocks at the end of the disk that hold the state.
pub const state_blocks = mirror.copies

// The largest disk that can be used, which is 4 TiB.
pub const max_disk_blocks = 1 << 30

// How many times an update may be booted without being confirmed.
pub type Tries = u8 where it >= 1

// The most blocks to merge in one call, all of which are held in memory.
pub type BatchBlocks = Int where it >= 1

pub type Status =
  | idle(Outcome)    // There's no update, and this is how the last one ended.
  | receiving(Size)  // This many bytes of the payload are still to come.
  | staged           // The next boot will try the update.
  | trial(u8)        // The update is running, and may be booted this many more times.
  | rejected         // The update is running, and the next boot will discard it.
  | merging(Size)    // This many blocks are still to be merged.

// A download that has been kept, and how many bytes it has from the start of its payload.
pub data Kept { new_digest: Digest, size: Size }

// In bytes.
pub fn Updater.image_size(self) -> Size { @state.image_blocks * block_size }

// The most blocks that an overlay can take.
pub fn Updater.spare_blocks(self) -> Size { @state_at - @state.image_blocks }

// The bytes of memory that the lookup table takes.
pub fn Updater.lookup_size(self) -> Size { @view.index.lookup.memory_size() }

// The digest of the image that `read` gives. If its merge was corrupt, this is the digest that it
// should have, which is the one that an update to mend it has to name.
pub fn Updater.digest(self) -> Digest {
  @state.phase.live_overlay()?.new_digest else @state.base_digest
}

pub fn Updater.status(self) -> Status {
  if @incoming is some(incoming) { return :receiving(incoming.bytes_left()) }
  match @state.phase {
    :idle(outcome) => :idle(outcome)
    :staged(_, _) => :staged
    :trial(_, tries_left) => :trial(tries_left)
    :rejected(_) => :rejected
    :merging(_, progress) => :merging(@view.index.order.size - progress.merged)
  }
}

// Returns none if no download is kept. It doesn't use the disk, so it doesn't check the bytes.
pub fn Updater.kept(self) -> Kept? {
  kept = try @state.kept
  Kept { new_digest: kept.new_digest, size: kept.blocks * block_size }
}
