import file_details
import system { FakeDisk }
import ./game { game_after }
import ./name { named }

with Fs, Disk, FileInfo, FileControl = FakeDisk.new()

test "a learner has no record until one is saved, and each has their own" {
  (ana, bo) = (named("Ana"), named("bo"))
  expect load(ana) is none and not io.exists(folder)

  _lock = lock(ana)
  expect load(ana) is none
  var own = OwnVersions()
  for results in [[true, false], [false, false]] {
    played = game_after(3, results).progress
    save(ana, played, edit own)
    expect load(named("ANA"))?.progress == played and load(bo) is none
  }
}

test "a lock keeps out just that learner, and just while it's held" {
  held = lock(named("ana"))
  expect lock(named("Ana")) fails AlreadyPlaying { .. }
  _ = lock(named("an"))
  _ = take held
  _ = lock(named("ana"))
}

test "a bad record isn't taken for a new learner, or overwritten" {
  (bo, played) = (named("bo"), game_after(3, [false]).progress)
  _lock = lock(bo)
  var own = OwnVersions()
  save(named("ana"), played, edit own)  // So bo's sitting would own what a link leads to.
  damage = each("empty", "garbage", "denied", "folder", "link", "broken link")
  match damage {
    "empty" => io.save("records/bo.record", "")
    "garbage" => io.save("records/bo.record", [0xff, 0])
    "denied" => {
      save(bo, played, edit own)
      Fs.denied = ["records/bo.record"]
    }
    "folder" => io.make_folders("records/bo.record")
    "link" => file_details.make_symlink("ana.record", "records/bo.record")
    else => file_details.make_symlink("nowhere", "records/bo.record")
  }

  before = copy Fs.files
  expect load(bo) fails BadRecord { .. }
  later = game_after(3, [true]).progress
  if damage is "empty" | "garbage" {
    expect save(bo, later, edit own) fails Changed { .. }
  } else {
    expect save(bo, later, edit own) fails BadRecord { .. }
  }

  expect Fs.files == before
}

test "the check at sign-in leaves no trace, and passes on a disk with no room even for a name" {
  ana = named("ana")
  _lock = lock(ana)
  var own = OwnVersions()
  if each(false, true) { save(ana, after_rounds(1), edit own) }
  before = copy Fs.files
  if each(false, true) { Disk.draft.answer_next(:failed(:full)) }
  check_writable(ana)
  expect Fs.files == before and Disk.draft called
}

fn after_rounds(count: Size) -> Progress { game_after(3, List.filled(count, false)).progress }

test "wherever a save fails, the next one replaces what it left, but nobody else's record" {
  ana = named("ana")
  _lock = lock(ana)
  var own = OwnVersions()
  save(ana, after_rounds(1), edit own)

  // The disk fails once, or else stays away for the rest of that save.
  (working_calls, failing_calls) = (each(0..=60), each(1, 60))
  Fs.failing_calls = [working_calls] + List.filled(failing_calls - 1, 0)
  _ = save(ana, after_rounds(2), edit own) catch _ {}
  if working_calls == 60 { expect Fs.failing_calls.size == failing_calls }  // No call was left out.
  Fs.failing_calls = []

  left = io.read("records/ana.record")
  if failing_calls > 1 {
    // The sitting can't know whether it left one round there or two, until it tries again.
    io.save("records/ana.record", after_rounds(9).to_record())
    expect save(ana, after_rounds(3), edit own) fails Changed { .. }
    io.save("records/ana.record", left)
    Fs.failing_changes = [0]
    expect save(ana, after_rounds(3), edit own) fails io.Error { .. }
  }

  for rounds in [1, 2, 9] {
    other = after_rounds(rounds).to_record()
    if other.bytes == left { continue }
    io.save("records/ana.record", other)
    expect save(ana, after_rounds(3), edit own) fails Changed { .. }
  }

  io.save("records/ana.record", left)
  save(ana, after_rounds(3), edit own)
  expect load(ana)?.progress == after_rounds(3)
}
