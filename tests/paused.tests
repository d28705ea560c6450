// A disk of 15 blocks, and an update that fits it exactly.
import sha256
import ../device { BlockDevice, block_size }
import ../helpers { disk_with, image_of }
import ../simdisk { SimDisk }
import ../trialupdate { Kept, Updater }
import ../update { Update, diff }

pub const old_system = "abcdefgh"
pub const new_system = "WXYZefgh"
pub const payload = image_of("WXYZ")
pub const state_at = 13

pub fn fresh_disk() -> SimDisk { disk_with(old_system, state_at - old_system.size) }

pub fn update_to(picture: Str) -> Update { diff(image_of(old_system), image_of(picture)).0 }

// Two blocks and part of a third were received before a pause, and then the power was cut.
pub fn paused_disk() -> SimDisk {
  var disk = fresh_disk()
  with BlockDevice = edit disk {
    var updater = Updater.open()
    updater.begin(update_to(new_system))
    updater.receive(payload[..10_000])
    updater.pause()
  }

  disk.cut_power(:lose_all)
  disk
}

pub fn kept_of(picture: Str, blocks: Size) -> Kept {
  Kept { new_digest: sha256.sha256(image_of(picture)), size: blocks * block_size }
}
