// Saves to --out, unless that has become a file which mustn't be replaced.
import file_details
import io
import system { At, Disk }
import unix { FileInfo }

const buffer_size = 1 << 16

// Why the file at --out has to stay.
pub table Taken | message: Str {
  input         | "--out has become the match or the --clips file, so it's left alone"
}

data GivenUp {}

// Like `io.save_with`, but it looks at `out` once the new file is on the disk, just before the
// rename. The library has no place for that, and its sync can take seconds.
//
// The caller has to keep `inputs` open, or a new file could be given the identity of one.
pub fn save<E>(out: Path, inputs: [io.Stat], fill: fn(fn([u8]) fails io.Error) fails E | io.Error)
    fails E | Taken | io.Error {
  // A save that's given up finds out whether `out` can be saved. Only files and /dev/null can.
  io.save_with(out, _ => fail GivenUp {}) catch GivenUp(_) {}
  if io.stat(out) is some(stat) and stat.kind is not :file {
    fill(_ => {})
    return
  }

  target = file_details.resolve_link(out)
  name = target.name() else fail io.error(out, :invalid)
  folder = match Disk.open_to_change(:path(target)) {
    :ok(handle) => handle
    :failed(reason) => fail io.error(out, reason)
  }

  draft = match Disk.draft(folder, name.bytes, :writable, none) {
    :ok(handle) => io.File.of(handle, out.display())
    :failed(reason) => fail io.error(out, reason)
  }

  {
    write(draft, fill)
    draft.sync()

    // These differ if a link or a folder has changed meanwhile. It's the second that's replaced.
    fail_if_taken(:path(out), out, inputs)
    fail_if_taken(:in_parent(folder.id(), target), out, inputs)
    match Disk.publish(draft.handle, even_if_canceled: false, stays_open: false) {
      :done => {}
      :failed(reason) => fail io.error(out, reason)
      :canceled => fail io.error(out, :canceled)
      else => fail io.error(out, :other)
    }
  } catch e {
    _ = Disk.unlink(draft.handle)
    _ = Disk.close(draft.handle)
    fail e
  }

  // Some disks can't sync a folder, and nor can a user who may not read it.
  if Disk.sync(folder, whole: true) is :failed(reason) and reason is not :invalid | :unsupported {
    fail io.error(out, reason)
  }
}

fn write<E>(file: io.File, fill: fn(fn([u8]) fails io.Error) fails E | io.Error)
    fails E | io.Error {
  var buffer = List<u8>(), written = 0
  fill(bytes => {
    if buffer.size + bytes.size < buffer_size {
      buffer.extend(bytes)
      return
    }

    file.write_at(written, buffer)
    file.write_at(written + buffer.size, bytes)
    written += buffer.size + bytes.size
    buffer.clear()
  })

  file.write_at(written, buffer)
}

fn fail_if_taken(at: At, out: Path, inputs: [io.Stat]) fails Taken | io.Error {
  match FileInfo.stat(at, follow: true) {
    :ok(found) => if inputs.any(
      input => input.device == found.device and input.inode == found.inode
    ) {
      fail Taken.input
    }
    :failed(:missing) => {}
    :failed(reason) => fail io.error(out, reason)
  }
}
