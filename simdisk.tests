fn filled(blocks: Size, byte: u8) -> List<u8> { List.filled(blocks * block_size, byte) }

// Block 0 is flushed, block 1 is written twice and not flushed, and block 2 is left alone.
fn disk_with_cached_writes() -> SimDisk {
  var disk = SimDisk.new(3, filled(2, 1))
  with BlockDevice = edit disk {
    BlockDevice.write(0, filled(1, 2))
    BlockDevice.flush()
    BlockDevice.write(1, filled(1, 3))
    BlockDevice.write(1, filled(1, 4))
  }

  disk
}

test "a read sees a write that hasn't been flushed" {
  var disk = disk_with_cached_writes(), out = filled(2, 9)
  with BlockDevice = edit disk { BlockDevice.read(1, edit out) }
  expect out == filled(1, 4) + filled(1, 0)
  expect disk.counts == Counts { reads: 1, writes: 3, flushes: 1 }
}

test "a cut can keep or lose the whole cache" {
  var kept = disk_with_cached_writes(), lost = disk_with_cached_writes()
  kept.cut_power(:keep_all)
  lost.cut_power(:lose_all)
  expect kept.contents == filled(1, 2) + filled(1, 4) + filled(1, 0)
  expect lost.contents == filled(1, 2) + filled(1, 1) + filled(1, 0)
}

test "a mixed cut gives every kind of damage, and only to unflushed blocks" {
  var seen = Set<Text>()
  for seed in 0..100 {
    var disk = disk_with_cached_writes()
    disk.cut_power(:mixed(u32(seed)))
    expect disk.contents.chunk(0, block_size) == filled(1, 2)
    expect disk.contents.chunk(2, block_size) == filled(1, 0)

    block = disk.contents.chunk(1, block_size)
    seen.add(
      if block == filled(1, block[0]) {
        "all {block[0]}"
      } else if block.all(byte => byte <= 4) {
        "torn"
      } else {
        "noise"
      }
    )
  }

  expect seen == Set<Text>.of(["all 1", "all 3", "all 4", "torn", "noise"])
}

test "a disk that has failed stays down until it recovers" with BlockDevice = SimDisk.new(1) {
  var out = filled(1, 0)
  BlockDevice.fail_after(1)
  BlockDevice.flush()
  expect BlockDevice.write(0, filled(1, 7)) fails DiskError {}
  expect BlockDevice.read(0, edit out) fails DiskError {}
  expect BlockDevice.flush() fails DiskError {}

  BlockDevice.recover()
  BlockDevice.read(0, edit out)
  expect out == filled(1, 7)
}
