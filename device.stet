// The disk that the updater works on. simdisk.stet has a simulated one.

pub module

pub const block_size = 4096

// A read, a write or a flush didn't complete. A write that failed may have been partly done.
pub data DiskError {}

DiskError is Shown {
  fn text(self) -> Text { "the disk failed" }
}

// Each transfer is a whole number of blocks, starting at the block `first`.
//
// Reads see a write at once, but it's only sure to survive a power cut after a later flush has
// succeeded. Until then a cut may leave anything in the blocks that it covers. A cut must leave
// every other block as it was.
pub port BlockDevice {
  block_count() readonly -> Size

  read(first: Int, edit out: [u8]) fails DiskError
    require out.size % block_size == 0

  write(first: Int, bytes: [u8]) fails DiskError
    require bytes.size % block_size == 0

  flush() fails DiskError
}

// Whether every write that this call has made so far is sure to survive a power cut.
internal spec fn is_flushed() -> Bool {
  BlockDevice.write never failed
    and after BlockDevice.write(_, _) returned _ { BlockDevice.flush returned _ }
}

// Whether that's also so of the writes from before this call.
internal spec fn is_all_flushed() -> Bool { BlockDevice.flush returned _ and is_flushed() }

// Returns the number of blocks that it takes to hold this many bytes.
pub fn blocks_for(bytes: Size) -> Size { bytes.ceil_div(block_size) }
