// Keeps the state in two blocks, so that it survives a torn write, or damage to either of them.
//
// A save finishes the first copy before it starts the second, and nothing acts on a new state until
// both have it. Writing the copies in turn would be quicker, but then one bad block could bring
// back an old state, and a merge that went back a batch would read blocks that it has overwritten.
// Nothing is written on the strength of one copy, so a reader can go by whichever is intact.
//
// A copy has an 8-byte signature, the CRC-32C of the rest of the block, the size of the encoded
// State, and then that State. The block's second half has the size and the encoding of any kept
// Download. It ends with a byte that's 1 for the "base untouched" mark, and the state's serial, as
// a u64. Earlier versions ignore those that they don't know, and write zeros there. The other
// numbers are u32s, and all are little-endian.

import bytes
import crc
import ../device { BlockDevice, block_size, is_flushed }
import ./problem { Problem }
import ./state { Download, State }

pub const copies = 2

const signature = "TRIALUPD"

// In bytes from the start of a copy.
const checksum_offset = 8
const state_offset = 12
const kept_offset = block_size / 2
const serial_offset = block_size - 8
const mark_offset = serial_offset - 1

// The copies are at `first` and the block after it. Mend them and flush before each save, since
// the first copy may be the only good one.
pub fn save(first: Size, state: State) {
  // At most one copy is ever at risk, and both are safe when it returns.
  claim before BlockDevice.write(at, block) {
    at == first + BlockDevice.write.calls.size and block.size == block_size and is_flushed()
  }

  claim every BlockDevice.write(at, _) returned _ { at >= first }
  claim if succeeds { BlockDevice.write.calls.size == copies and is_flushed() }

  write_copies(first, encode(state))
}

// The last state that was saved, or one whose save was interrupted. A copy is bad if it doesn't
// have that state, or can't be read, since writing it again may mend it.
pub data Found { state: State, bad_copy: Size? }

// Makes the copies, as they read now, sure to survive a power cut. Call it before acting on them.
// One that reads well may only be in the disk's cache, if a program was stopped while it wrote it.
// A cut could then tear it, or bring back a state that needs a block which has been overwritten.
pub fn settle() { BlockDevice.flush() }

pub fn load(first: Size) -> Found {
  settle()
  find(first) else fail Problem.not_formatted
}

// Returns none if both copies can be read, and neither has a state.
pub fn find(first: Size) -> Found? {
  // One copy at most is bad, and any other has just been read with this state.
  claim if succeeds and result is some(found) {
    (if found.bad_copy is some(bad) { first <= bad < first + copies })
      and (found.bad_copy == first or read_copy(first) returned some(found.state))
      and (found.bad_copy == first + 1 or read_copy(first + 1) returned some(found.state))
  }

  (at, state) = try first_intact(first)
  if at != first { return Found { state, bad_copy: first } }
  other = read_copy(first + 1) catch _ { none }
  if other == state { return Found { state, bad_copy: none } }

  // An older boot loader leaves the extras out of a copy that it mends.
  if other is some(whole) and whole.without_extras() == state {
    return Found { state: whole, bad_copy: first }
  }

  Found { state, bad_copy: first + 1 }
}

// Returns the state that `find` would, without its extras. It reads only the first copy if that's
// intact.
pub fn peek(first: Size) -> State? { first_intact(first)?.1.without_extras() }

// Writes the bad copy again, so that both have the state.
pub fn mend(found: Found) {
  claim before BlockDevice.write(at, block) {
    found.bad_copy == at and block.size == block_size and device.is_all_flushed()
  }

  claim if succeeds {
    is_flushed() and (found.bad_copy is none or BlockDevice.write called)
  }

  at = found.bad_copy else return
  settle()
  write_copy(at, encode(found.state))
}

// Finds out whether both blocks can be written, by giving them the state that they already have.
// Unlike a save, it leaves that state on the disk wherever it stops. Mend them and flush first.
//
// It does just what `save` does, but claims take each call of `save` for a change of state. This
// has a name of its own so that they can tell the two apart.
pub fn rewrite(first: Size, state: State) {
  claim before BlockDevice.write(at, block) {
    at == first + BlockDevice.write.calls.size and block.size == block_size and is_flushed()
  }

  claim if succeeds { BlockDevice.write.calls.size == copies and is_flushed() }

  write_copies(first, encode(state))
}

// Returns the first copy that's intact, and its state.
fn first_intact(first: Size) -> (Size, State)? {
  var first_is_readable = true
  in_first = read_copy(first) catch _ {
    first_is_readable = false
    none
  }

  if in_first is some(state) { return (first, state) }
  if read_copy(first + 1) is some(state) { return (first + 1, state) }
  if not first_is_readable { fail device.DiskError {} }
  none
}

fn read_copy(at: Size) -> State? {
  var block = [u8(0); block_size]
  BlockDevice.read(at, edit block)
  decode(block)
}

fn write_copies(first: Size, block: [u8]) {
  write_copy(first, block)
  write_copy(first + 1, block)
}

fn write_copy(at: Size, block: [u8]) {
  BlockDevice.write(at, block)
  BlockDevice.flush()
}

fn encode(state: State) -> [u8; block_size] {
  var block = [u8(0); block_size]
  block[..checksum_offset].copy_from(signature)
  store_sized(edit block[state_offset..kept_offset], bytes.encode(state))
  if state.kept is some(kept) {
    store_sized(edit block[kept_offset..mark_offset], bytes.encode(kept))
  }

  block[mark_offset] = u8(state.has_untouched_mark)
  block.store_le64(serial_offset, state.serial)
  block.store_le32(checksum_offset, crc.crc32c(0, block[state_offset..]))
  block
}

fn decode(block: [u8; block_size]) -> State? {
  if not block.starts_with(signature) { return none }
  if block.load_le32(checksum_offset) != crc.crc32c(0, block[state_offset..]) { return none }
  State {
    ..try bytes.try_decode<State>(try load_sized(block[state_offset..kept_offset])),
    serial: block.load_le64(serial_offset),
    kept: bytes.try_decode<Download>(try load_sized(block[kept_offset..mark_offset])),
    has_untouched_mark: block[mark_offset] == 1,
  }
}

fn store_sized(edit room: [u8], encoded: [u8]) {
  room.store_le32(0, u32(encoded.size))
  room[4..4 + encoded.size].copy_from(encoded)
}

fn load_sized(room: [u8]) -> [u8]? { room.slice(4, 4 + Int(try room.le32(0))) }
