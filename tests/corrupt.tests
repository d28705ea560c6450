// Wears out a block after the update has been confirmed, and merges it all the same.
import sha256
import ../device { BlockDevice, block_size }
import ../helpers { confirmed, image_of, merge_all, shows }
import ../trialupdate { Updater }
import ../update { Change, Update }
import ./disks { StuckBlock }
import ./laptop { fresh_disk, new_system, old_system, overlay_at, state_at, updater_at }

with BlockDevice = fresh_disk()

test "a merge of a worn overlay is reported as corrupt, and an update can mend it" {
  var updater = updater_at(:confirmed)
  BlockDevice.damage(overlay_at * block_size)
  merge_all(edit updater)
  expect updater.status() == :idle(:corrupt)

  updater = Updater.boot()
  promised = sha256.sha256(image_of(new_system))
  expect updater.status() == :idle(:corrupt) and updater.digest() == promised

  var image = List.filled(updater.image_size(), u8(0))
  updater.read(0, edit image)
  image[0] ^= 1
  expect image == image_of(new_system)

  changes: List<Change> = [Change { first: 0, count: 1, content: :replaced }]
  updater.begin(Update { old_digest: promised, new_digest: promised, changes })
  updater.receive(image_of("X"))
  updater.finish()
  updater = Updater.boot()
  updater.confirm()
  merge_all(edit updater)
  expect updater.status() == :idle(:installed) and shows(updater, new_system)
}

// Each kind of change, a few changes among unchanged blocks, and no change at all.
const new_systems: List<Text> = ["Xabcd.hg", "abXdefga", "abcdefgh"]

test "whichever block wears, and whenever, a merge is installed only if it left the new image" {
  promised = each(new_systems)
  var updater = confirmed(old_system, promised)
  for _ in 0..each(0..3) {
    if updater.status() is :merging(blocks_left) and blocks_left > 3 { updater.merge_batch(3) }
  }

  BlockDevice.damage(each(0..state_at) * block_size)
  merge_all(edit updater)
  is_exact = BlockDevice.contents.starts_with(image_of(promised))
  expect updater.status() == :idle(if is_exact { :installed } else { :corrupt })
}

test "a merge isn't installed if a write didn't take, even in the last batch" {
  var updater = updater_at(:confirmed)
  with BlockDevice = StuckBlock { at: each(0..old_system.size) } { merge_all(edit updater) }
  expect updater.status() == :idle(:corrupt)
}

test "only the last batch reads the whole base, and it does so once" {
  var updater = updater_at(:confirmed)
  while updater.status() is :merging(blocks_left) {
    earlier = BlockDevice.read.calls.size
    updater.merge_batch(1)
    image_reads = BlockDevice.read.calls[earlier..].count(call => call.args.first < state_at)

    // One read gets the batch's block, unless that's zeros, and one gets all of this small base.
    expect image_reads <= if blocks_left == 1 { 2 } else { 1 }
  }
}
