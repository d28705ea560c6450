// How far an update has got. This is all that the updater remembers across a power cut.

import bytes { Bytes }
import ../device { block_size, blocks_for }
import ../update { Digest }
import ./lookup { Block }
import ./plan { ImageBlocks }

// The serial counts changes, so that a state that has come back to what it was still differs.
// A download is only kept while the phase is idle.
pub data State {
  image_blocks: ImageBlocks,
  base_digest: Digest,
  phase: Phase,
  serial: u64 = 0,
  kept: Download? = none,
  // One earlier version marks a confirmation as "base untouched", and then takes it back without
  // checking the base. The mark may be untrue, so this one never sets or believes it. It only
  // carries it through a mend, and clears it before it writes to the base.
  has_untouched_mark: Bool = false,
}

// A failed trial can bring back an earlier updater, which would refuse a field that it doesn't
// know. So mirror.stet keeps the later ones apart.
pub State is Bytes {
  is_saved = true
  skip serial
  skip kept
  skip has_untouched_mark
}

// The first blocks of an update's payload, which come straight after the base image.
pub data Download {
  // The SHA-256 of the whole encoded Update, since the order of its changes is that of its payload.
  fingerprint: Digest,
  new_digest: Digest,
  blocks: Block,
  // The SHA-256 of those blocks, as they were received.
  blocks_digest: Digest,
}

pub Download is Bytes { is_saved = true }

// The number in `staged` and `trial` is how many more times the overlay may be booted.
pub type Phase =
  | idle(Outcome)
  | staged(Overlay, u8)
  | trial(Overlay, u8)
  | rejected(Overlay)
  | merging(Overlay, Progress)

// How the last update ended. A `damaged` one was dropped before any of it was merged, and a
// `corrupt` one was merged, but didn't leave the image that it promised.
pub type Outcome = no_update | installed | discarded | out_of_tries | damaged | corrupt

// The checksums are CRC-32C.
pub data Overlay {
  new_digest: Digest,
  stored_blocks: Block,
  stored_checksum: u32,
  index_size: Size,
  index_checksum: u32,
}

// The first `merged` blocks of the index's order are in the base. The new bytes of the next
// `journaled` are in the journal, which follows the overlay.
pub data Progress { merged: Block = 0, journaled: Block = 0 }

pub fn Overlay.block_count(self) -> Int {
  claim @index_size <= (result - @stored_blocks) * block_size < @index_size + block_size

  @stored_blocks + blocks_for(@index_size)
}

// Returns this state, with the serial that it has to have if it replaces `earlier`.
pub fn State.replacing(self, earlier: State) -> State {
  claim result == earlier or result.serial != earlier.serial

  is_change = State { ..self, serial: earlier.serial } != earlier
  State { ..self, serial: if is_change { earlier.serial +% 1 } else { earlier.serial } }
}

// Returns the state to save for a new phase, which forgets any kept download.
pub fn State.entering(self, phase: Phase) -> State { @followed_by(@base_digest, phase, none) }

// Returns the state to save when a download is kept or forgotten.
pub fn State.keeping(self, kept: Download?) -> State { @followed_by(@base_digest, @phase, kept) }

// Returns the state to save once a merge has ended.
pub fn State.after_merge(self, base_digest: Digest, outcome: Outcome) -> State {
  @followed_by(base_digest, :idle(outcome), none)
}

fn State.followed_by(self, base_digest: Digest, phase: Phase, kept: Download?) -> State {
  State { ..self, base_digest, phase, kept, has_untouched_mark: false }.replacing(self)
}

// What an earlier version reads of this state. The serial still tells it from any other.
pub fn State.without_extras(self) -> State {
  State { ..self, kept: none, has_untouched_mark: false }
}

pub fn State.kept_blocks(self) -> Block { @kept?.blocks else 0 }

// The block after the overlay's last.
pub fn State.journal_at(self, overlay: Overlay) -> Int { @image_blocks + overlay.block_count() }

// How many of the disk's first blocks hold something that's still needed.
pub fn State.blocks_in_use(self) -> Int {
  @image_blocks + match @phase {
    :idle(_) => 0
    :staged(overlay, _) | :trial(overlay, _) | :rejected(overlay) => overlay.block_count()
    :merging(overlay, progress) => overlay.block_count() + progress.journaled
  }
}

// The overlay that reads go through.
pub fn Phase.live_overlay(self) -> Overlay? {
  match self {
    :idle(_) | :staged(_, _) => none
    :trial(overlay, _) | :rejected(overlay) | :merging(overlay, _) => overlay
  }
}

// Whether this phase has the same update as an earlier one, or none.
pub spec fn Phase.follows(self, earlier: Phase) -> Bool {
  self is :idle(_) or @overlay() == earlier.overlay()
}

spec fn Phase.overlay(self) -> Overlay? {
  if self is :staged(overlay, _) { overlay } else { @live_overlay() }
}

// How many more times an update can be booted if it's never confirmed.
pub spec fn Phase.boots_allowed(self) -> Int {
  if self is :staged(_, tries) | :trial(_, tries) { tries } else { 0 }
}

// A boot that hangs can't report its failure, so each try is spent before it starts.
pub fn Phase.after_boot(self) -> Phase {
  claim if @boots_allowed() > 0 {
    result is :trial(_, _) and result.boots_allowed() == @boots_allowed() - 1
  } else if self is :merging(_, _) {
    result == self
  } else {
    result is :idle(_)
  }

  match self {
    :staged(overlay, tries) | :trial(overlay, tries) => {
      if tries == 0 { :idle(:out_of_tries) } else { :trial(overlay, tries - 1) }
    }
    :rejected(_) => :idle(:discarded)
    :idle(_) | :merging(_, _) => self
  }
}

// Returns the next phase, or none if there's nothing to discard. A system that's running from the
// overlay needs it until the next boot. `Updater.can_go_back` says whether it's too late.
pub fn State.after_discard(self) -> Phase? {
  claim if result is some(next) { next.live_overlay() == @phase.live_overlay() }

  match @phase {
    :idle(_) => if @kept is none { none } else { @phase }
    :staged(_, _) => :idle(:discarded)
    :trial(overlay, _) | :rejected(overlay) | :merging(overlay, _) => :rejected(overlay)
  }
}
