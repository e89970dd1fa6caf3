// Saves to --out, unless that's a file which mustn't be replaced.
import file_details
import io
import system { At, Disk, OpenFile, OpenMode }
import tasks
import unix { FileControl, FileInfo, Metadata }

const buffer_size = 1 << 16

// The bytes of a file that are locked. A lock goes with its file under any name, and ends with its
// process, however that stops.
const recorder_byte = 0  // by its recorder, from before it has its name
const saver_byte = 1     // by the one save that may replace it next

// Why the file at --out has to stay.
pub type Taken = is_input | being_recorded(name: Text)

pub fn Taken.message(self) -> Text {
  match self {
    :is_input => "--out has become the match or the --clips file, so it's left alone"
    :being_recorded(name) => "\"{name}\" is being recorded, so it's left alone"
  }
}

// Another program has taken a recording's last name.
pub data Lost { name: Text }

pub fn Lost.message(self) -> Text {
  "\"{@name}\" was removed or replaced while it was being recorded, so the recording is lost"
}

data GivenUp {}

// The name that --out led to when the save began, in its open folder.
type Target { path: Path, name: List<u8>, folder: OpenFile }

// Like `io.save_with`, but it looks at `out` once the new file is on the disk, just before the
// rename. The library has no place for that, and its sync can take seconds.
//
// The caller has to keep `inputs` open, or a new file could be given the identity of one. For a
// recording, this returns the file unless it's /dev/null, and no save replaces it until it's
// closed.
pub fn save<E>(
  out: Path,
  inputs: [io.Stat],
  is_recording: Bool,
  fill: fn(fn([u8]) fails io.Error) fails E | io.Error,
) -> io.File? fails E | Taken | io.Error {
  // This look only saves time, so any other failure can wait for the last one.
  _ = open_unless_taken(:path(out), :read, out, inputs) catch io.Error(_) { none }

  // A save that's given up finds out whether `out` can be saved. Only files and /dev/null can.
  io.save_with(out, _ => fail GivenUp {}) catch GivenUp(_) {}
  if io.stat(out) is some(stat) and stat.kind is not :file {
    fill(_ => {})
    return none
  }

  target = target_of(out)
  draft = match Disk.draft(target.folder, target.name, :writable, none) {
    :ok(handle) => io.File.of(handle, out.display())
    :failed(reason) => fail io.error(out, reason)
  }

  {
    if is_recording and Disk.lock(draft.handle, recorder_byte, 1, :exclusive) is :failed(reason) {
      fail draft.error(reason)
    }

    write(draft, fill)
    draft.sync()
    while not target.try_to_replace(draft, out, inputs, stays_open: is_recording) {
      if tasks.sleep(1ms) is not :woke { fail draft.error(:canceled) }
    }
  } catch e {
    _ = Disk.unlink(draft.handle)
    _ = Disk.close(draft.handle)
    fail e
  }

  // Some disks can't sync a folder, and nor can a user who may not read it.
  if Disk.sync(target.folder, whole: true) is :failed(reason)
      and reason is not :invalid | :unsupported {
    fail draft.error(reason)
  }

  if is_recording { draft } else { none }
}

// A recording that has only been moved still has a name.
pub fn fail_if_lost(recording: io.File) fails Lost | io.Error {
  if file_details.metadata_of(recording).links == 0 {
    _ = Disk.close(recording.handle)  // If it were dropped, the library would add its own warning.
    fail Lost { name: recording.name }
  }
}

fn target_of(out: Path) -> Target fails io.Error {
  path = file_details.resolve_link(out)
  name = path.name() else fail io.error(out, :invalid)
  match Disk.open_to_change(:path(path)) {
    :ok(folder) => Target { path, name: name.bytes, folder }
    :failed(reason) => fail io.error(out, reason)
  }
}

fn write<E>(file: io.File, fill: fn(fn([u8]) fails io.Error) fails E | io.Error)
    fails E | io.Error {
  var buffer = List<u8>(), written = 0
  fill(bytes => {
    if buffer.size + bytes.size < buffer_size {
      buffer.extend(bytes)
      return
    }

    file.write_at(written, buffer)
    file.write_at(written + buffer.size, bytes)
    written += buffer.size + bytes.size
    buffer.clear()
  })

  file.write_at(written, buffer)
}

// Gives the draft this name, or returns false if another save is in the way. Saves take turns at a
// file that's there, and take a free name only while it's free. So none replaces a recording that
// has come since its look.
fn Target.try_to_replace(
  self,
  draft: io.File,
  out: Path,
  inputs: [io.Stat],
  stays_open: Bool,
) -> Bool fails Taken | io.Error {
  // These two differ if a link or a folder has changed since the save began.
  at: At = :in_parent(@folder.id(), @path)
  _ = open_unless_taken(:path(out), :read, out, inputs)
  replaced = open_unless_taken(at, :write, out, inputs)

  // Where there's no lock to be had, or no name for the draft, the look has to be enough.
  if replaced is some(file) {
    if Disk.lock(file.handle, saver_byte, 1, :exclusive) is :failed(:busy) { return false }
    held = file_details.metadata_of(file)
    if not (metadata_at(at, out) is some(named) and named.is_same_file(held)) { return false }
  } else if FileInfo.real_path_of(draft.handle) is :ok(path) {
    from = system.raw_name_bytes(path.cut_last('/').1 else path)
    match FileControl.rename_new_in(@folder, from, @folder, @name) {
      :done => return true
      :failed(:exists) => if (metadata_at(at, out)?.kind else :file) is :file { return false }
      :failed(reason) => fail draft.error(reason)
    }
  }

  match Disk.publish(draft.handle, even_if_canceled: false, stays_open) {
    :done => true
    :failed(reason) => fail draft.error(reason)
    :canceled => fail draft.error(:canceled)
    :timed_out => fail draft.error(:busy)
    else => fail draft.error(:other)
  }
}

// Returns none unless there's a regular file. If it can't be opened to read or to write as asked,
// the other will do.
fn open_unless_taken(at: At, mode: OpenMode, out: Path, inputs: [io.Stat]) -> io.File?
    fails Taken | io.Error {
  if metadata_at(at, out)?.kind != :file { return none }

  var answer = Disk.open(at, mode, :default)
  if answer is :failed(_) {
    answer = Disk.open(at, if mode is :read { :write } else { :read }, :default)
  }

  file = match take answer {
    :ok(handle) => io.File.of(handle, out.display())
    :failed(:missing) => return none
    :failed(reason) => fail io.error(out, reason)
  }

  stat = file.stat()
  if inputs.any(input => input.is_same_file(stat)) { fail Taken.is_input }
  match Disk.is_locked(file.handle, recorder_byte, 1) {
    :locked => fail Taken.being_recorded(out.display())
    :unlocked | :failed(:unsupported) => file  // No recorder starts on a disk without locks.
    :failed(reason) => fail file.error(reason)
  }
}

// A link is followed from a path, and not from an open folder, as by `Disk.open`.
fn metadata_at(at: At, out: Path) -> Metadata? fails io.Error {
  match FileInfo.stat(at, follow: at is :path(_)) {
    :ok(metadata) => metadata
    :failed(:missing) => none
    :failed(reason) => fail io.error(out, reason)
  }
}
