// The folder that holds a record for each learner. Several games may be using it at once.
//
// No link inside it is followed, so one name can't lead to another's record.
import file_changes { Snapshot }
import file_details
import io
import system
import unix
import ./name { Name }
import ./progress { Progress }

const folder: Path = "records"
const extension = ".record"

type Contents = List<u8>
pub type Record { contents: Contents, pub readonly progress: Progress }

pub data AlreadyPlaying { name: Name }

pub AlreadyPlaying is Shown {
  fn text(self) -> Text { "{@name} is already playing" }
}

// `reason` is none if the file could be read, but doesn't hold a possible record.
pub data BadRecord { name: Name, reason: system.FsError? }

pub BadRecord is Shown {
  fn text(self) -> Text {
    why = if @reason is some(reason) { "{reason}" } else { "it's damaged" }
    "{path_of(@name).display()} can't be read: {why}"
  }
}

pub data BrokenLink {}

pub BrokenLink is Shown {
  fn text(self) -> Text {
    "{folder.display()} can't be read: it's a link that leads nowhere"
  }
}

pub data Unwritable { path: Text, reason: system.FsError }

pub Unwritable is Shown {
  fn text(self) -> Text { "{@path} can't be written: {@reason}" }
}

pub data Changed { name: Name }

pub Changed is Shown {
  fn text(self) -> Text { "{path_of(@name).display()} changed during the sitting" }
}

fn file_name(name: Name) -> Text { "{name}{extension}" }
fn path_of(name: Name) -> Path { "{folder}/{file_name(name)}" }

// Keeps this learner's other sittings out until the result is dropped, or the program is killed.
pub fn lock(name: Name) -> io.File {
  // The record can't carry the lock, since each save replaces it and a new learner has none. The
  // lock's own file is never removed, or two sittings could each lock a different one.
  file = io.Folder.open_or_create(folder).open_to_write(".{name}.lock", durable: false)
  file.lock(0s) catch io.Error { reason: :busy, .. } { fail AlreadyPlaying { name } }
  file
}

// Returns none if there's no folder yet. A link to a drive that's away is also called missing, but
// there may well be records behind it.
fn open_folder() -> io.Folder? {
  io.Folder.open_to_read(folder) catch io.Error { reason: :missing, .. } {
    if file_details.metadata(folder, follow: false)?.kind == :link { fail BrokenLink {} }
    return none
  }
}

fn contents_of(name: Name) -> Contents? {
  opened = try open_folder()
  opened.read(file_name(name)) catch e {
    if e.reason is :missing { return none }
    fail BadRecord { name, reason: e.reason }
  }
}

// Returns none if the learner has no record.
pub fn load(name: Name) -> Record? {
  claim if succeeds and result is some(record) { record.progress.is_possible() }

  contents = try contents_of(name)
  progress = Progress.from_record(contents) else fail BadRecord { name, reason: none }
  Record { contents, progress }
}

// Fails unless this learner's record could be saved, given room on the disk. It changes no record.
pub fn check_writable(name: Name) {
  // The trial below would blame the record for this.
  if FileInfo.check_access(folder, :write) is :failed(reason) {
    fail Unwritable { path: folder.display(), reason }
  }

  path = path_of(name)
  if refusal_to_save(path) is some(reason) and reason is not :full {
    fail Unwritable { path: path.display(), reason }
  }
}

// `io.save_with` replaces the file unless its `fill` fails, so failing with this is how a trial
// backs out. It means that the save got as far as writing, and never leaves `refusal_to_save`.
type TrialOver {}

// Begins a save and drops it, which meets the same refusals as a real one and leaves no trace.
fn refusal_to_save(path: Path) -> system.FsError? {
  io.save_with(path, fill: _ => fail TrialOver {}) catch e {
    match e {
      TrialOver(_) => {}
      io.Error(refusal) => return refusal.reason
    }
  }

  none
}

// The versions of a learner's record that one sitting may save over: what it last read or wrote.
// There are several only while a failing disk leaves it unknown which was written last.
pub type OwnVersions { versions: List<Contents> }

// `loaded` is the record that the sitting signed in with, if there was one.
pub fn OwnVersions.new(loaded: Record? = none) -> OwnVersions {
  OwnVersions { versions: if loaded is some(record) { [record.contents] } else { [] } }
}

// Whether a save put its record in the file.
type WriteStatus = written | not_written | unknown

// Only this changes what a sitting owns. `found` was its own, or is none if there was no file.
fn OwnVersions.update(edit self, found: Contents?, record: Contents, status: WriteStatus) {
  earlier: List<Contents> = if found is some(contents) { [contents] } else { @versions }
  @versions = match status {
    :not_written => earlier
    :written => [record]
    :unknown => earlier + [record]
  }
}

// Replaces the record in one step, so a crash or a reader finds the old one or the new.
//
// The lock is lost if the folder is replaced, and doesn't keep a teacher out. So this replaces only
// what the sitting owns, and keeps that up to date.
pub fn save(name: Name, progress: Progress, edit own: OwnVersions) {
  // It saves over nothing but its own, and never comes to own what someone else wrote.
  claim never uses files except [files.read, Snapshot.replace_if_unchanged]
  claim before Snapshot.replace_if_unchanged(replaced, path, _, _) {
    path == path_of(name) and (replaced.bytes is not some(found) or (old own).versions.has(found))
  }

  claim every kept in own.versions {
    (old own).versions.has(kept) or kept == progress.to_record().bytes
  }

  claim if succeeds {
    own.versions.size == 1
      and own.versions[0] == progress.to_record().bytes
      and any Snapshot.replace_if_unchanged(_, _, record, _) returned _ {
        record == own.versions[0]
      }
  }

  found = contents_of(name)
  if found is some(contents) and not own.versions.has(contents) { fail Changed { name } }

  record = progress.to_record().into_bytes()
  (status, failure) = write(name, found, record)
  own.update(found, record, status)
  if failure is some(e) {
    if e.reason is :changed { fail Changed { name } }
    fail e
  }
}

// Replaces `found` with `record`. Returns how that went, and any failure.
fn write(name: Name, found: Contents?, record: Contents) -> (WriteStatus, io.Error?) {
  Snapshot { bytes: found }.replace_if_unchanged(path_of(name), record) catch e {
    if e.reason is :changed { return (:not_written, e) }

    // A write can fail after its rename, and the next save mustn't take that for a change.
    now = contents_of(name) catch _ { return (:unknown, e) }
    return (if now == record { :written } else { :not_written }, e)
  }

  (:written, none)
}

// Returns the learners who have a record, good or bad. It takes no lock, and changes nothing.
pub fn names() -> List<Name> {
  opened = open_folder() else return []
  opened.list_names().filter_map(file => {
    name = try Name.of(try file.strip_suffix(extension))
    if file == file_name(name) { name } else { none }  // Signing in never finds Ana.record.
  })
}
