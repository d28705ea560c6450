import ../helpers { image_of }
import ../simdisk { SimDisk }

with BlockDevice = SimDisk.new(7, image_of("abcdeXY"))

// It shows "aXY.d".
fn sample() -> View {
  sources: List<Source> = [:disk(0), :disk(5), :disk(6), :zeros, :disk(3)]
  bytes = index.encode(lookup.runs_of(5, block => sources[block]), [4, 3, 2, 1])
  View(index.decode(bytes, 5, 7) else panic("the index isn't safe"))
}

test "a read can start and end anywhere" {
  view = sample()
  image = image_of("aXY.d")
  edges = [0, 1, 4095, 4096, 4097, 8192, 12_287, 12_544, 16_384, 20_479, 20_480]
  for start in edges {
    for end in edges.filter(end => end >= start) {
      var out = List.filled(end - start, u8(0xee))
      view.read(start, edit out)
      expect out == image[start..end]
    }
  }
}

test "neighbors are read together, and zeros aren't read at all" {
  var out = List.filled(5 * block_size, u8(0))
  sample().read(0, edit out)
  expect BlockDevice.counts.reads == 3
}

test "the digest is of the image that reads give" {
  expect sample().digest() == sha256.sha256(image_of("aXY.d"))
}
