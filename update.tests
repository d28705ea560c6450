import ./helpers { image_of }

// Applies an update in the plain way, to a second copy of the image.
fn apply(update: Update, payload: [u8], old_image: [u8]) -> List<u8> {
  var image = copy old_image, used = 0
  for change in update.changes {
    for offset in 0..change.count * block_size {
      image[change.first * block_size + offset] = match change.content {
        :zeroed => 0
        :copied(source) => old_image[source * block_size + offset]
        :replaced => payload[used + offset]
      }
    }

    if change.content is :replaced { used += change.count * block_size }
  }

  expect used == payload.size
  image
}

test "diff finds replaced, zeroed and copied blocks" {
  (update, payload) = diff(image_of("abcdefgh"), image_of("aXYbc..h"))
  expect update.changes == [
    Change { first: 1, count: 2, content: :replaced },
    Change { first: 3, count: 2, content: :copied(1) },
    Change { first: 5, count: 2, content: :zeroed },
  ]

  expect payload == image_of("XY")
  expect update.old_digest == sha256.sha256(image_of("abcdefgh"))
  expect update.new_digest == sha256.sha256(image_of("aXYbc..h"))
}

test "a copy stays in one piece when a block is repeated" {
  (update, _) = diff(image_of("abac..."), image_of("abacbac"))
  expect update.changes == [Change { first: 4, count: 3, content: :copied(1) }]
}

test "a copy can end at the image's last block" {
  (update, _) = diff(image_of("abc"), image_of("cXc"))
  expect update.changes == [
    Change { first: 0, count: 1, content: :copied(2) },
    Change { first: 1, count: 1, content: :replaced },
  ]
}

type Name = u8 where '.' <= it <= '5'
type Pairs = List<(Name, Name)> where it.size <= 12

test "applying the update gives the new image" (blocks: Pairs) {
  old_image = image_of(blocks.map(pair => u8(pair.0)))
  new_image = image_of(blocks.map(pair => u8(pair.1)))
  (update, payload) = diff(old_image, new_image)
  expect apply(update, payload, old_image) == new_image
}

test "an update can be sent as bytes" (update: Update) {
  expect bytes.try_decode<Update>(bytes.encode(update)) == update
}
