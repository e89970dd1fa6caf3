// Saves to --out, unless that's a file which mustn't be replaced.
//
// Together, the claims say that a save changes only its own draft and --out, apart from the
// leftovers that `Disk.draft` clears. Each step lists the operations that it may use, and says on
// which files.
import file_details
import io
import system { At, Disk, OpenFile, OpenMode }
import tasks
import unix { FileControl, FileInfo, Metadata }
import ./signals

const buffer_size = 1 << 16

// The bytes of a file that are locked. A lock goes with its file under any name, and ends with its
// process, however that stops.
const recorder_byte = 0  // by its recorder, from before it has its name
const saver_byte = 1     // by the one save that may replace it next

// Why the file at --out has to stay.
pub type Taken = is_input | being_recorded(name: Text)

pub fn Taken.message(self) -> Text {
  match self {
    :is_input => "--out has become the match or the --clips file, so it's left alone"
    :being_recorded(name) => "\"{name}\" is being recorded, so it's left alone"
  }
}

// Like `io.save_with`, but it looks at `out` once the new file is on the disk, just before the
// rename. The library has no place for that, and its sync can take seconds.
//
// The caller has to keep `inputs` open, or a new file could be given the identity of one.
pub fn save<E>(
  out: Path,
  inputs: [io.Stat] = [],
  fill: fn(fn([u8]) fails io.Error) fails E | io.Error,
) fails E | Taken | io.Error {
  claim never uses files except [files.read, Draft.begin, Draft.write, Draft.complete]
  claim before Draft.begin(path, _) { path == out }
  claim before Draft.write(draft, _) { is_own(draft) }
  claim before Draft.complete(draft, _, _, _) { is_own(draft) }

  signals.defer_during(() => match Draft.begin(out, inputs) {
    some(draft) => draft.complete(inputs, stays_open: false, () => draft.write(fill))
    none => fill(_ => fail_if_signaled(out))
  })
}

// Saves the start of a recording, and returns its file, or none if `out` is /dev/null. No save
// replaces the file until it's closed.
pub fn start_recording(out: Path, start: [u8]) -> io.File? fails Taken | io.Error {
  claim never uses files except [files.read, Draft.begin, Disk.lock, Draft.write, Draft.complete]
  claim before Draft.begin(path, _) { path == out }
  claim before Draft.write(draft, _) { is_own(draft) }
  claim before Draft.complete(draft, _, _, _) { is_own(draft) }

  signals.defer_during(() => {
    draft = Draft.begin(out, inputs: []) else return none
    draft.complete(inputs: [], stays_open: true, () => {
      if Disk.lock(draft.file.handle, recorder_byte, 1, :exclusive) is :failed(reason) {
        fail draft.file.error(reason)
      }

      draft.write(add => add(start))
    })

    take draft.file
  })
}

// ## Writing a draft

// A hidden file that's to replace `out`. It's in the open folder, and will take the name, that
// `out` led to when the save began.
type Draft { file: io.File, out: Path, folder: OpenFile, path: Path, name: List<u8> }

// Returns none for /dev/null, which takes no draft.
fn Draft.begin(out: Path, inputs: [io.Stat]) -> Draft? fails Taken | io.Error {
  claim never uses files except [files.read, open_regular_file, fail_unless_savable, Draft.create]
  claim before fail_unless_savable(path) { path == out }
  claim before Draft.create(path) { path == out }
  claim if succeeds and result is some(draft) {
    any Draft.create(_) returned created { identical(created, draft) }
  }

  // This look only saves time, so any other failure can wait for the last one.
  fail_if_name_is_taken(out, inputs) catch io.Error(_) {}

  fail_unless_savable(out)
  if io.stat(out) is some(stat) and stat.kind is not :file { return none }
  Draft.create(out)
}

data GivenUp {}

// Only files and /dev/null can be saved. The library's save finds that out, and is then given up.
fn fail_unless_savable(out: Path) fails io.Error {
  claim never uses files except [io.save_with]
  claim before io.save_with(path, _, _) { path == out }
  claim Disk.publish never called

  io.save_with(out, _ => fail GivenUp {}) catch GivenUp(_) {}
}

// This also clears a killed save's leftover.
fn Draft.create(out: Path) -> Draft fails io.Error {
  claim never uses files except [files.read, Disk.open_to_change, Disk.draft]
  claim before Disk.draft(folder, name, _, _) { leads_to(out, folder, name) }
  claim if succeeds {
    leads_to(out, result.folder, result.name)
      and any Disk.draft(_, _, _, _) returned :ok(made) { identical(made, result.file.handle) }
  }

  path = file_details.resolve_link(out)
  name = path.name() else fail io.error(out, :invalid)
  folder = match Disk.open_to_change(:path(path)) {
    :ok(handle) => handle
    :failed(reason) => fail io.error(out, reason)
  }

  match Disk.draft(folder, name.bytes, :writable, none) {
    :ok(handle) => Draft {
      file: io.File.of(handle, out.display()),
      out,
      folder,
      path,
      name: name.bytes,
    }
    :failed(reason) => fail io.error(out, reason)
  }
}

// Calls `write`, and gives the draft its name. If either fails, the draft is removed.
fn Draft.complete<E>(self, inputs: [io.Stat], stays_open: Bool, write: fn() fails E | io.Error)
    fails E | Taken | io.Error {
  claim never uses files except [
    files.read,
    write,
    open_regular_file,
    Disk.lock,
    io.File.sync,
    Disk.sync,
    Disk.unlink,
    Disk.publish,
    FileControl.rename_new_in,
  ]

  claim before Disk.unlink(file) { identical(file, @file.handle) }
  claim before Disk.publish(file, _, _) { identical(file, @file.handle) }
  claim before FileControl.rename_new_in(from_folder, from, to_folder, to) {
    identical(from_folder, @folder)
      and is_name_of(from, @file)
      and identical(to_folder, @folder)
      and to == @name
  }

  {
    write()
    @file.sync()
    while not @try_to_rename(inputs, stays_open) {
      if tasks.sleep(1ms) is not :woke { fail @file.error(:canceled) }
    }
  } catch e {
    _ = Disk.unlink(@file.handle)
    _ = Disk.close(@file.handle)
    fail e
  }

  // Some disks can't sync a folder, and nor can a user who may not read it.
  if Disk.sync(@folder, whole: true) is :failed(reason) and reason is not :invalid | :unsupported {
    fail @file.error(reason)
  }
}

fn Draft.write<E>(self, fill: fn(fn([u8]) fails io.Error) fails E | io.Error) fails E | io.Error {
  claim never uses files except [files.read, Draft.write_at]

  var buffer = List<u8>(), written = 0
  fill(bytes => {
    fail_if_signaled(@out)
    if buffer.size + bytes.size < buffer_size {
      buffer.extend(bytes)
      return
    }

    @write_at(written, buffer)
    @write_at(written + buffer.size, bytes)
    written += buffer.size + bytes.size
    buffer.clear()
  })

  @write_at(written, buffer)
}

// This is apart from `write`, where a claim couldn't tell these calls from those of `fill`.
fn Draft.write_at(self, at: Size, bytes: [u8]) fails io.Error {
  claim never uses files except [io.File.write_at]
  claim before io.File.write_at(file, _, _) { identical(file, @file) }

  @file.write_at(at, bytes)
}

// Reading and writing never wait, so a long copy has to look for a signal itself.
fn fail_if_signaled(out: Path) fails io.Error {
  if not tasks.yield_now() { fail io.error(out, :canceled) }
}

// ## Giving a draft its name
//
// Saves take turns at a file that's there, and take a free name only while it's free. So none
// replaces a recording that has come since its look. Each `try_to` returns false if another save
// got in the way, and then it's time to look again.

fn Draft.try_to_rename(self, inputs: [io.Stat], stays_open: Bool) -> Bool fails Taken | io.Error {
  // `out` no longer leads to the target if a link or a folder has changed, so both get a look.
  fail_if_name_is_taken(@out, inputs)
  replaced =
    open_regular_file(@target(), :write, @out) else return @try_to_take_free_name(stays_open)
  fail_if_taken(replaced, inputs)
  @try_to_replace(replaced, stays_open)
}

// The turn lasts until the caller closes `replaced`.
fn Draft.try_to_replace(self, replaced: io.File, stays_open: Bool) -> Bool fails io.Error {
  // If the lock fails in any other way, there are no turns to be had, and the look has to be
  // enough.
  if Disk.lock(replaced.handle, saver_byte, 1, :exclusive) is :failed(:busy) { return false }

  // The save whose turn came before may have replaced the file since it was opened.
  held = file_details.metadata_of(replaced)
  if not (metadata_at(@target(), @out) is some(named) and named.is_same_file(held)) { return false }

  @rename_over_anything(stays_open)
  true
}

fn Draft.try_to_take_free_name(self, stays_open: Bool) -> Bool fails io.Error {
  // The rename that refuses a taken name needs the draft's own name, which only /proc can tell.
  // Without that, the look has to be enough.
  :ok(draft_path) = FileInfo.real_path_of(@file.handle) else {
    @rename_over_anything(stays_open)
    return true
  }

  draft_name = system.raw_name_bytes(draft_path.cut_last('/').1 else draft_path)
  match FileControl.rename_new_in(@folder, draft_name, @folder, @name) {
    :done => {}
    :failed(:exists) => {
      if (metadata_at(@target(), @out)?.kind else :file) is :file { return false }

      // What has the name is no file, so it's no recording either. Another look would only take the
      // name for free again, and the save would never end.
      @rename_over_anything(stays_open)
    }
    :failed(reason) => fail @file.error(reason)
  }

  true
}

fn Draft.rename_over_anything(self, stays_open: Bool) fails io.Error {
  match Disk.publish(@file.handle, even_if_canceled: false, stays_open) {
    :done => {}
    :failed(reason) => fail @file.error(reason)
    :canceled => fail @file.error(:canceled)
    :timed_out => fail @file.error(:busy)
    else => fail @file.error(:other)
  }
}

fn Draft.target(self) -> At { :in_parent(@folder.id(), @path) }

// ## Looking at what's there

fn fail_if_name_is_taken(out: Path, inputs: [io.Stat]) fails Taken | io.Error {
  if open_regular_file(:path(out), :read, out) is some(file) { fail_if_taken(file, inputs) }
}

fn fail_if_taken(file: io.File, inputs: [io.Stat]) fails Taken | io.Error {
  stat = file.stat()
  if inputs.any(input => input.is_same_file(stat)) { fail Taken.is_input }
  match Disk.is_locked(file.handle, recorder_byte, 1) {
    :locked => fail Taken.being_recorded(file.name)
    :unlocked | :failed(:unsupported) => {}  // No recorder starts on a disk without locks.
    :failed(reason) => fail file.error(reason)
  }
}

// Returns none unless there's a regular file. If it can't be opened to read or to write as asked,
// the other will do. Messages call it `out`.
fn open_regular_file(at: At, mode: OpenMode, out: Path) -> io.File? fails io.Error {
  proved require mode is :read | :write

  // Neither of those modes creates a file or empties one.
  claim never uses files except [files.read, Disk.open]
  claim before Disk.open(_, used, _) { used is :read | :write }

  if metadata_at(at, out)?.kind != :file { return none }

  var answer = Disk.open(at, mode, :default)
  if answer is :failed(_) {
    answer = Disk.open(at, if mode is :read { :write } else { :read }, :default)
  }

  match take answer {
    :ok(handle) => io.File.of(handle, out.display())
    :failed(:missing) => none
    :failed(reason) => fail io.error(out, reason)
  }
}

// A link is followed from a path, and not from an open folder, as by `Disk.open`.
fn metadata_at(at: At, out: Path) -> Metadata? fails io.Error {
  match FileInfo.stat(at, follow: at is :path(_)) {
    :ok(metadata) => metadata
    :failed(:missing) => none
    :failed(reason) => fail io.error(out, reason)
  }
}

// ## Which files are a save's own, for the claims

spec fn is_own(draft: Draft) -> Bool {
  any Draft.begin(_, _) returned some(begun) { identical(begun, draft) }
}

// Whether this is the folder and the name that `out` was found to lead to.
spec fn leads_to(out: Path, folder: OpenFile, name: [u8]) -> Bool {
  any file_details.resolve_link(link) returned path {
    link == out
      and path.name() is some(last)
      and last.bytes == name
      and any Disk.open_to_change(at) returned :ok(opened) {
        identical(at, At.path(path)) and identical(opened, folder)
      }
  }
}

// Whether this is the last part of the path that the system gave for the file.
spec fn is_name_of(name: [u8], file: io.File) -> Bool {
  any FileInfo.real_path_of(asked) returned :ok(path) {
    identical(asked, file.handle) and name == system.raw_name_bytes(path.cut_last('/').1 else path)
  }
}
