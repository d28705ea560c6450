// When a download is kept, and when it's forgotten.
import ../device { BlockDevice, DiskError, block_size }
import ../helpers { image_of, merge_all, shows, stage }
import ../trialupdate { Problem, Updater }
import ./paused {
  fresh_disk, kept_of, new_system, old_system, paused_disk, payload, state_at, update_to,
}
import ./steps { anywhere_in }
import ./stops { boot_after_cut, cuts }

with BlockDevice = paused_disk()

test "a paused download is kept through boots, which run the old system and write nothing" {
  writes = BlockDevice.counts.writes
  for _ in 0..5 {
    updater = boot_after_cut()
    expect updater.status() == :idle(:no_update) and shows(updater, old_system)
    expect updater.kept() == kept_of(new_system, 2)
  }

  expect BlockDevice.counts.writes == writes
}

fn reads_in_a_boot() -> List<Int> {
  earlier = BlockDevice.read.calls.size
  _ = Updater.boot().kept()
  BlockDevice.read.calls[earlier..].map(call => call.args.first)
}

test "a boot reads no more with a kept download than without one" {
  with_download = reads_in_a_boot()
  _ = Updater.format(old_system.size)
  expect with_download == [state_at, state_at + 1] and with_download == reads_in_a_boot()
}

test "a pause keeps every whole block, and stops receiving" with BlockDevice = fresh_disk() {
  size = each(0, block_size - 1, block_size, 4 * block_size - 1, 4 * block_size)
  var updater = Updater.open()
  expect updater.pause() fails Problem.wrong_phase
  updater.begin(update_to(new_system))
  updater.receive(payload[..size])
  updater.pause()
  expect updater.status() == :idle(:no_update)
  expect updater.receive([]) fails Problem.wrong_phase
  expect updater.pause() fails Problem.wrong_phase

  kept = if size < block_size { none } else { kept_of(new_system, size / block_size) }
  expect updater.kept() == kept and boot_after_cut().kept() == kept
}

test "a download isn't forgotten because another was refused, begun or paused with no block" {
  var updater = Updater.open()
  disk = copy BlockDevice.contents
  expect updater.begin(update_to("VWXYZfgh")) fails Problem.no_room(_)
  updater.begin(update_to(each(new_system, "Qbcdefgh")))
  updater.receive(payload[..block_size - 1])
  expect updater.finish() fails Problem.payload_too_short
  updater.pause()
  expect updater.kept() == kept_of(new_system, 2) and BlockDevice.contents == disk
}

// The last two have no payload, so it's `finish` that first writes.
test "a kept download is forgotten before another first writes, wherever the power is cut" {
  (other, staging) = each(
    ("QRSTefgh", steps.first_receive + steps.finish),
    (".bcdefgh", steps.finish),
    ("bacdefgh", steps.finish_with_a_swap),
  )

  var updater = Updater.open()
  BlockDevice.fail_after(anywhere_in(steps.forget_download + staging))
  expect stage(edit updater, old_system, other) fails DiskError {}
  BlockDevice.cut_power(each(cuts(mixed: 4)))

  is_intact = BlockDevice.contents.starts_with(image_of(old_system + "WX"))
  expect is_intact or Updater.boot().kept() is none
}

test "beginning an update starts afresh, even if a download of it is kept" {
  var updater = Updater.open()
  updater.begin(update_to(new_system))
  expect updater.status() == :receiving(payload.size)
  updater.receive(payload[..block_size])
  expect updater.kept() is none and Updater.open().kept() is none
  updater.pause()
  expect boot_after_cut().kept() == kept_of(new_system, 1)
}

test "formatting forgets a kept download" {
  expect Updater.format(old_system.size).kept() is none
  expect boot_after_cut().kept() is none
}

test "discarding forgets a kept download, even once another has been begun" {
  var updater = Updater.open()
  if each(false, true) { updater.begin(update_to("Qbcdefgh")) }
  updater.discard()
  expect updater.status() == :idle(:no_update) and updater.kept() is none
  expect updater.discard() fails Problem.wrong_phase
  expect boot_after_cut().kept() is none
}

test "keeping or forgetting a download doesn't change the outcome of the update before" {
  var updater = Updater.open()
  stage(edit updater, old_system, old_system)
  if each(true, false) {
    updater.discard()
  } else {
    updater = Updater.boot()
    updater.confirm()
    merge_all(edit updater)
  }

  status = updater.status()
  expect status is :idle(:discarded | :installed)
  updater.begin(update_to(new_system))
  updater.receive(payload)
  updater.pause()
  expect updater.status() == status and boot_after_cut().status() == status
  updater.discard()
  expect updater.status() == status and boot_after_cut().status() == status
}

test "keeping or forgetting a download puts other Updaters out of date" {
  var older = Updater.open(), newer = Updater.open()
  newer.begin(update_to(new_system))
  newer.receive(payload[..2 * block_size])
  if each(true, false) { newer.pause() }  // This keeps just what was kept before.

  disk = copy BlockDevice.contents
  older.begin(update_to("Qbcdefgh"))
  expect older.receive(image_of("Q")) fails Problem.must_reopen
  expect older.pause() fails Problem.must_reopen
  expect older.discard() fails Problem.must_reopen
  expect BlockDevice.contents == disk and shows(older, old_system)
}
