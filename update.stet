// What an update says, and how to make one from two images.

pub module

import bytes { Bytes }
import sha256
import xxh
import ./device { block_size }

// The SHA-256 of a whole image.
pub type Digest = [u8; 32]

// Where a change's blocks come from. A copy names the first of its blocks in the old image, and
// gets their old bytes even if the update changes them too.
pub type Content = replaced | zeroed | copied(Int)

// The new image's `count` blocks from `first` onward.
pub data Change { first: Int, count: Int, content: Content }

// The changes can be in any order, but two can't cover the same block. The replaced blocks' bytes
// travel separately as the update's payload, in the order of their changes.
pub data Update { old_digest: Digest, new_digest: Digest, changes: List<Change> }

pub Update is Bytes

// Returns the update that turns one image into the other, and its payload. A block is only replaced
// if it's neither zeros nor found in the old image.
pub fn diff(old_image: [u8], new_image: [u8]) -> (Update, List<u8>) {
  require old_image.size == new_image.size, old_image.size % block_size == 0

  block_count = old_image.size / block_size
  var old_blocks = Map<u64, Int>()
  for block in reverse 0..block_count {
    old_blocks[xxh.xxh64(old_image.chunk(block, block_size))] = block
  }

  var changes = List<Change>(), payload = List<u8>()
  for block in 0..block_count {
    contents = new_image.chunk(block, block_size)
    if contents == old_image.chunk(block, block_size) { continue }

    // Where the old image has a block twice, prefer the one that makes the last copy longer.
    continuation = changes.last()?.continuation(block)
    content: Content = if contents == zero_block[..] {
      :zeroed
    } else if continuation is some(:copied(source)) and holds(old_image, source, contents) {
      :copied(source)
    } else if old_blocks.get(xxh.xxh64(contents)) is some(source)
        and holds(old_image, source, contents) {
      :copied(source)
    } else {
      payload.extend(contents)
      :replaced
    }

    if continuation == content {
      changes[changes.size - 1].count += 1
    } else {
      changes.push(Change { first: block, count: 1, content })
    }
  }

  old_digest = sha256.sha256(old_image)
  (Update { old_digest, new_digest: sha256.sha256(new_image), changes }, payload)
}

const zero_block = [u8(0); block_size]

fn holds(image: [u8], block: Int, contents: [u8]) -> Bool {
  image.slice(block * block_size, (block + 1) * block_size) == contents
}

// Returns the content that `block` would need in order to join the end of this change.
fn Change.continuation(self, block: Int) -> Content? {
  if block != @first + @count { return none }
  if @content is :copied(source) { :copied(source + @count) } else { @content }
}
