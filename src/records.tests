import file_details
import system { FakeDisk }
import ./game { game_after }
import ./name { named }

with Fs, Disk, FileInfo, FileControl = FakeDisk.new()

test "a learner has no record until one is saved, and each has their own" {
  (ana, bo) = (named("Ana"), named("bo"))
  expect load(ana) is none and not io.exists(folder)

  _lock = lock(ana)
  expect load(ana) is none
  for results in [[true, false], [false, false]] {
    played = game_after(3, results).progress
    save(ana, played)
    expect load(named("ANA")) == played and load(bo) is none
  }
}

test "a lock keeps out just that learner, and just while it's held" {
  held = lock(named("ana"))
  expect lock(named("Ana")) fails AlreadyPlaying { .. }
  _ = lock(named("an"))
  _ = take held
  _ = lock(named("ana"))
}

test "a bad record isn't taken for a new learner, or overwritten" {
  (bo, played) = (named("bo"), game_after(3, [false]).progress)
  _lock = lock(bo)
  save(named("ana"), played)
  match each("empty", "garbage", "denied", "folder", "link", "broken link") {
    "empty" => io.save("records/bo.record", "")
    "garbage" => io.save("records/bo.record", [0xff, 0])
    "denied" => {
      save(bo, played)
      Fs.denied = ["records/bo.record"]
    }
    "folder" => io.make_folders("records/bo.record")
    "link" => file_details.make_symlink("ana.record", "records/bo.record")
    else => file_details.make_symlink("nowhere", "records/bo.record")
  }

  before = copy Fs.files
  expect load(bo) fails BadRecord { .. }
  expect save(bo, game_after(3, [true]).progress) fails BadRecord { .. }
  expect Fs.files == before
}
