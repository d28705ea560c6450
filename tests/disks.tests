// Disks that wrap another, to give it faults that SimDisk doesn't have, or to measure its use.
import ../device { BlockDevice, DiskError, block_size }
import ../trialupdate { state_blocks }

// What a write that fails leaves in its blocks.
pub type Remains = old_bytes | new_bytes | noise

// Any read or write that covers one of these blocks can be made to fail.
pub type BadBlocks { at: Int, count: Int = 1, is_readable: Bool, failed_writes_leave: Remains? }

pub fn unreadable(at: Int, count: Int = 1) -> BadBlocks {
  BadBlocks { at, count, is_readable: false, failed_writes_leave: none }
}

pub fn unwritable(at: Int, leaves: Remains = :old_bytes) -> BadBlocks {
  BadBlocks { at, is_readable: true, failed_writes_leave: leaves }
}

// A block that can be neither read nor written.
pub fn dead(at: Int) -> BadBlocks { BadBlocks { ..unwritable(at), is_readable: false } }

fn BadBlocks.overlap(self, first: Int, size: Size) -> Bool {
  first < @at + @count and @at < first + size / block_size
}

pub BadBlocks is BlockDevice {
  forward block_count, flush

  fn read(self, first: Int, edit out: [u8]) fails DiskError {
    if not @is_readable and @overlap(first, out.size) { fail DiskError {} }
    BlockDevice.read(first, edit out)
  }

  fn write(self, first: Int, bytes: [u8]) fails DiskError {
    if @failed_writes_leave is some(remains) and @overlap(first, bytes.size) {
      fail_write(first, bytes, remains)
    }

    BlockDevice.write(first, bytes)
  }
}

const noise = u8(0xa5)

fn fail_write(first: Int, bytes: [u8], remains: Remains) -> never {
  match remains {
    :old_bytes => {}
    :new_bytes => BlockDevice.write(first, bytes)
    :noise => BlockDevice.write(first, List.filled(bytes.size, noise))
  }

  fail DiskError {}
}

// One block keeps its old bytes, though writes to it succeed.
pub data StuckBlock { at: Int }

pub StuckBlock is BlockDevice {
  forward block_count, read, flush

  fn write(self, first: Int, bytes: [u8]) fails DiskError {
    for offset, block in bytes.chunks(block_size).list() {
      if first + offset != @at { BlockDevice.write(first + offset, block) }
    }
  }
}

// It fails the next read of this block, and no other call.
pub shared type FailedRead { pub at: Int? }

pub FailedRead is BlockDevice {
  forward block_count, write, flush

  fn read(edit self, first: Int, edit out: [u8]) fails DiskError {
    if @at != first { return BlockDevice.read(first, edit out) }
    @at = none
    fail DiskError {}
  }
}

// It fails one call of any kind, and leaves noise in all that the call covers.
pub shared type Glitch { pub calls_before: Int }

pub fn Glitch.has_struck(self) -> Bool { @calls_before < 0 }

fn Glitch.strikes(edit self) -> Bool {
  @calls_before -= 1
  @calls_before == -1
}

pub Glitch is BlockDevice {
  forward block_count

  fn read(edit self, first: Int, edit out: [u8]) fails DiskError {
    if not @strikes() { return BlockDevice.read(first, edit out) }
    out.fill(noise)
    fail DiskError {}
  }

  fn write(edit self, first: Int, bytes: [u8]) fails DiskError {
    if @strikes() { fail_write(first, bytes, :noise) }
    BlockDevice.write(first, bytes)
  }

  fn flush(edit self) fails DiskError {
    if @strikes() { fail DiskError {} }
    BlockDevice.flush()
  }
}

// It has a letter for each write and flush, as steps.tests has.
pub shared type Meter { pub blocks_read: Int = 0, pub writes_and_flushes: Text = "" }

pub Meter is BlockDevice {
  forward block_count

  fn read(edit self, first: Int, edit out: [u8]) fails DiskError {
    @blocks_read += out.size / block_size
    BlockDevice.read(first, edit out)
  }

  fn write(edit self, first: Int, bytes: [u8]) fails DiskError {
    is_state = first >= BlockDevice.block_count() - state_blocks
    @writes_and_flushes.push(if is_state { 'S' } else { 'W' })
    BlockDevice.write(first, bytes)
  }

  fn flush(edit self) fails DiskError {
    @writes_and_flushes.push('F')
    BlockDevice.flush()
  }
}
