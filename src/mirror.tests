import ../simdisk { Cut, SimDisk }
import ../tests/disks { unreadable }
import ../tests/steps { anywhere_in }
import ./state { Overlay, Progress }

with BlockDevice = SimDisk.new(copies)

fn numbered(number: Int) -> State {
  State { image_blocks: number, base_digest: [0; 32], phase: :idle(:no_update) }
}

fn reload() -> State {
  found = load(0)
  mend(found)
  found.state
}

test "any state reads back" (state: State) {
  save(0, state)
  expect reload() == state
}

fn with_download(state: State) -> State {
  kept = Download { fingerprint: [1; 32], new_digest: [2; 32], blocks: 3, blocks_digest: [4; 32] }
  State { ..state, kept }
}

test "a kept download reads back, and leaves alone all that an earlier version reads" (
  state: State,
) {
  block = encode(with_download(state))
  expect decode(block) == with_download(state)

  without = encode(State { ..state, kept: none })
  expect block[state_offset..kept_offset] == without[state_offset..kept_offset]
  expect block[serial_offset..] == without[serial_offset..]
}

test "a blank disk has no state" { expect reload() fails Problem.not_formatted }

test "loading two good copies writes nothing" {
  save(0, numbered(1))
  expect reload() == numbered(1) and BlockDevice.counts.writes == 2
}

test "a cut during a save leaves the old state or the new, and so does a second cut" {
  save(0, numbered(1))
  seed = each(0..12)
  BlockDevice.fail_after(anywhere_in([:save]))
  expect save(0, numbered(2)) fails device.DiskError {}
  BlockDevice.cut_power(:mixed(u32(seed)))

  survivor = reload()
  expect survivor == numbered(1) or survivor == numbered(2)

  BlockDevice.fail_after(anywhere_in([:save]))
  expect save(0, numbered(3)) fails device.DiskError {}
  BlockDevice.cut_power(:mixed(u32(seed + 100)))
  expect [survivor, numbered(3)].has(reload())
}

test "a state that was loaded after a crash survives a later power cut" {
  save(0, numbered(1))
  BlockDevice.fail_after(anywhere_in([:save]))
  expect save(0, numbered(2)) fails device.DiskError {}
  BlockDevice.recover()

  seen = reload()
  BlockDevice.cut_power(:lose_all)
  BlockDevice.damage(each(0..copies) * block_size)
  expect reload() == seen
}

test "damage to either copy is mended, and doesn't bring back an old state" {
  save(0, numbered(1))
  save(0, numbered(2))
  healthy = copy BlockDevice.contents
  BlockDevice.damage(each(0..copies) * block_size + each(0, 8, 12, 20, block_size - 1))
  expect reload() == numbered(2) and BlockDevice.contents == healthy
}

test "one unreadable copy is survived, but isn't taken for a blank disk" {
  bad_block = unreadable(each(0..copies))
  with BlockDevice = bad_block { expect reload() fails device.DiskError {} }
  save(0, numbered(1))
  with BlockDevice = bad_block { expect reload() == numbered(1) }
}
