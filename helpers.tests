// Tests write an image as text, with a character for each block. A dot is a block of zeros.
import random
import ./device { BlockDevice, block_size }
import ./simdisk { SimDisk }
import ./trialupdate { Updater }
import ./update { diff }

// Every sector of every block is different, so that a torn or misplaced one shows.
pub fn image_of(picture: [u8]) -> List<u8> {
  var image = List.filled(picture.size * block_size, u8(0))
  for block, name in picture {
    if name == '.' { continue }
    var rng = random.new(name)
    for at in 0..block_size by 256 { image.store_le64(block * block_size + at, rng.next()) }
    image[(block + 1) * block_size - 1] = name
  }

  image
}

// A disk that has been formatted with this image.
pub fn disk_with(picture: [u8], spare_blocks: Size) -> SimDisk {
  var disk = SimDisk.new(picture.size + spare_blocks + 2, image_of(picture))
  with BlockDevice = edit disk { _ = Updater.format(picture.size) }
  disk
}

// Whether reading the whole image gives this one.
pub fn shows(updater: Updater, picture: [u8]) -> Bool {
  var image = List.filled(updater.image_size(), u8(0xee))
  updater.read(0, edit image)
  image == image_of(picture)
}

pub fn stage(edit updater: Updater, from: [u8], to: [u8]) {
  (update, payload) = diff(image_of(from), image_of(to))
  updater.begin(update)
  updater.receive(payload)
  updater.finish()
}

// Stages an update, boots it and confirms it.
pub fn confirmed(from: [u8], to: [u8]) -> Updater {
  var updater = Updater.open()
  stage(edit updater, from, to)
  updater = Updater.boot()
  updater.confirm()
  updater
}

pub fn merge_all(edit updater: Updater, max_blocks: Int = 3) {
  while updater.status() is :merging(_) { updater.merge_batch(max_blocks) }
}
