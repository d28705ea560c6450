import ../helpers { image_of }
import ../simdisk { SimDisk }

// Three whole pieces and a short one, after two blocks that aren't covered.
const most_blocks = 3 * scan_blocks + 5

with BlockDevice = SimDisk.new(most_blocks + 2, image_of(List.filled_by(most_blocks + 2, u8.wrap)))

test "the checksum and the hash are of all the blocks, however many pieces they're read in" {
  count = each(0, 1, scan_blocks - 1, scan_blocks, scan_blocks + 1, 2 * scan_blocks, most_blocks)
  covered = BlockDevice.contents[2 * block_size..(2 + count) * block_size]
  expect checksum_of(2, count) == crc.crc32c(0, covered)
  expect hash_of(2, count).digest() == sha256.sha256(covered)
}

test "an overlay with a wrong checksum is refused before the image is read" {
  staged = Overlay {
    new_digest: [0; 32],
    stored_blocks: 1,
    stored_checksum: checksum_of(2, 1) ^ 1,
    index_size: 12,
    index_checksum: 0,
  }

  expect read_if_intact(staged, 2) is none
  expect BlockDevice.read.calls.map(call => call.args.first) == [2, 2]  // Once for each checksum.
}
