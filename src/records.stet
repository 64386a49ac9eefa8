// The folder that holds a record for each learner. Several games may be using it at once.
//
// It's opened as an `io.Folder`, which follows no links, so one name can't lead to another's
// record.
import io
import system
import ./name { Name }
import ./progress { Progress }

const folder: Path = "records"
const extension = ".record"

pub data AlreadyPlaying { name: Name }

pub AlreadyPlaying is Shown {
  fn text(self) -> Text { "{@name} is already playing" }
}

// `reason` is none if the file could be read, but doesn't hold a possible record.
pub data BadRecord { name: Name, reason: system.FsError? }

pub BadRecord is Shown {
  fn text(self) -> Text {
    why = if @reason is some(reason) { "{reason}" } else { "it's damaged" }
    "{folder.display()}/{file_name(@name)} can't be read: {why}"
  }
}

fn file_name(name: Name) -> Text { "{name}{extension}" }

// Keeps this learner's other sittings out until the result is dropped, or the program is killed.
pub fn lock(name: Name) -> io.File {
  // The record can't carry the lock, since each save replaces it and a new learner has none. The
  // lock's own file is never removed, or two sittings could each lock a different one.
  file = io.Folder.open_or_create(folder).open_to_write(".{name}.lock", durable: false)
  file.lock(0s) catch io.Error { reason: :busy, .. } { fail AlreadyPlaying { name } }
  file
}

// Returns none if the learner has no record.
pub fn load(name: Name) -> Progress? {
  claim if succeeds and result is some(progress) { progress.is_possible() }

  record = io.Folder.open_to_read(folder).read(file_name(name)) catch e {
    if e.reason is :missing { return none }
    fail BadRecord { name, reason: e.reason }
  }

  Progress.from_record(record) else fail BadRecord { name, reason: none }
}

// Replaces the record in one step, so a crash or a reader finds the old one or the new. The caller
// has to hold the learner's lock.
pub fn save(name: Name, progress: Progress) {
  claim before io.Folder.save(_, file, _, _, _) {
    file == file_name(name) and load(name) returned _
  }

  claim if succeeds {
    any io.Folder.save(_, _, record, _, durable) returned _ {
      record == progress.to_record().bytes and durable
    }
  }

  _ = load(name)  // A record isn't overwritten even if it went bad during the sitting.
  io.Folder.open_to_edit(folder).save(file_name(name), progress.to_record())
}

// Returns the learners who have a record, good or bad. It takes no lock, and changes nothing.
pub fn names() -> List<Name> {
  files = io.list_names(folder) catch io.Error { reason: :missing, .. } { return [] }
  files.filter_map(file => {
    name = try Name.of(try file.strip_suffix(extension))
    if file == file_name(name) { name } else { none }  // Signing in never finds Ana.record.
  })
}
