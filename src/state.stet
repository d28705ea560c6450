// How far an update has got. This is all that the updater remembers across a power cut.

import bytes { Bytes }
import ../update { Digest }
import ./lookup { Block }
import ./plan { ImageBlocks }

pub data State { image_blocks: ImageBlocks, base_digest: Digest, phase: Phase }

pub State is Bytes { is_saved = true }

// The number in `staged` and `trial` is how many more times the overlay may be booted.
pub type Phase =
  | idle(Outcome)
  | staged(Overlay, u8)
  | trial(Overlay, u8)
  | rejected(Overlay)
  | merging(Overlay, Progress)

// How the last update ended.
pub type Outcome = no_update | installed | discarded | out_of_tries | damaged

// The checksums are CRC-32C.
pub data Overlay {
  new_digest: Digest,
  stored_blocks: Block,
  stored_checksum: u32,
  index_size: Size,
  index_checksum: u32,
}

// The first `merged` blocks of the index's order are in the base.
pub data Progress { merged: Block = 0 }
