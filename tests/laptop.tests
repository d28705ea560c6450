// A disk of 16 blocks, at any stage of one update.
import ../helpers { disk_with, merge_all, stage }
import ../simdisk { SimDisk }
import ../trialupdate { Updater }

pub const old_system = "abcdefgh"
pub const new_system = "Xabcd.hg"

// The overlay has X, the h that breaks the swap, and the index. The journal has three blocks.
pub const overlay_at = 8
pub const index_at = 10
pub const state_at = 14

pub type Stage = formatted | staged | on_trial | rejected | confirmed | half_merged | merged

// Returns the Updater that took a freshly formatted disk this far.
pub fn updater_at(wanted: Stage) -> Updater {
  var updater = Updater.open()
  if wanted == :formatted { return updater }
  stage(edit updater, old_system, new_system)
  if wanted == :staged { return updater }
  updater = Updater.boot()
  if wanted == :rejected { updater.discard() }
  if wanted is :on_trial | :rejected { return updater }
  updater.confirm()
  if wanted == :half_merged { updater.merge_batch(3) }
  if wanted == :merged { merge_all(edit updater) }
  updater
}

pub fn fresh_disk() -> SimDisk { disk_with(old_system, state_at - old_system.size) }
