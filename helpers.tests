// Tests write an image as text, with a character for each block. A dot is a block of zeros.
import random
import ./device { block_size }

// Every sector of every block is different, so that a torn or misplaced one shows.
pub fn image_of(picture: [u8]) -> List<u8> {
  var image = List.filled(picture.size * block_size, u8(0))
  for block, name in picture {
    if name == '.' { continue }
    var rng = random.new(name)
    for at in 0..block_size by 256 { image.store_le64(block * block_size + at, rng.next()) }
    image[(block + 1) * block_size - 1] = name
  }

  image
}
