// Shows how tasks can share an updater, so that programs go on reading while it merges.
import tasks
import ../device { BlockDevice, DiskError }
import ../helpers { confirmed, disk_with, shows }
import ../trialupdate { Problem, Updater }

port System {
  is_showing(picture: Str) -> Bool fails DiskError | Problem

  // Returns false if there was nothing left to merge.
  merge_some() -> Bool fails DiskError | Problem
}

shared type Laptop { updater: Updater }

Laptop is System {
  fn is_showing(self, picture: Str) -> Bool { shows(@updater, picture) }

  fn merge_some(edit self) -> Bool fails DiskError | Problem {
    if @updater.status() is not :merging(_) { return false }
    @updater.merge_batch(2)
    true
  }
}

test "two readers see only the new image while two tasks merge it" {
  simulate(only: [], () => {
    with BlockDevice = disk_with("abcdefgh", 6) {
      with System = Laptop { updater: confirmed("abcdefgh", "Xabcd.hg") } {
        tasks.each_index(4, task => {
          for _ in 0..4 {
            if task < 2 { expect System.is_showing("Xabcd.hg") } else { _ = System.merge_some() }
            _ = tasks.sleep(1ms)
          }
        })

        expect not System.merge_some()
      }
    }
  })
}

test "tasks with their own Updaters see only the new image, and only those that merge reopen" {
  simulate(only: [], () => {
    with BlockDevice = disk_with("abcdefgh", 6) {
      _ = confirmed("abcdefgh", "Xabcd.hg")
      tasks.each_index(4, task => {
        var updater = Updater.open()
        while Updater.open().status() is :merging(_) {
          _ = tasks.sleep(1ms)
          if task >= 2 and updater.status() is :merging(_) {
            updater.merge_batch(2) catch Problem(:must_reopen) { updater = Updater.open() }
          }

          expect shows(updater, "Xabcd.hg")
        }

        expect Updater.open().status() == :idle(:installed) and shows(updater, "Xabcd.hg")
      })
    }
  })
}

test "if one task discards while another merges, just one of them has its way" {
  simulate(only: [], () => {
    with BlockDevice = disk_with("abcdefgh", 6) {
      _ = confirmed("abcdefgh", "Xabcd.hg")
      has_won = tasks.map([true, false], discards => {
        var updater = Updater.open()
        _ = tasks.sleep(1ms)
        {
          if discards { updater.discard() } else { updater.merge_batch(2) }
          true
        } catch Problem(:must_reopen | :wrong_phase) {
          false
        }
      })

      expect has_won[0] != has_won[1]
      expect shows(Updater.boot(), if has_won[0] { "abcdefgh" } else { "Xabcd.hg" })
    }
  })
}
