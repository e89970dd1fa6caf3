// The file that's cut or described. This is the one place that finds out if it's plain or live.
import io
import ./container { Outline }
import ./damage { Damage, read_bytes }
import ./highlight { Highlight }
import ./live { Place }
import ./runs { TooLarge }
import ./spans { Span, origins_of }
import ./tables { Tables }

const copy_block_size = 1 << 18

// A file whose form is known. A live match has been read as far as it goes, and may yet go further.
pub type Opened = plain(read io.File) | live(live.Reader)

pub fn Opened.of(file: io.File) -> Opened fails Damage | TooLarge | io.Error {
  if live.is_live(file) { :live(live.Reader.open(file)) } else { :plain(file) }
}

pub fn Opened.into_source(take self) -> Source fails Damage | TooLarge | io.Error {
  match take self {
    :plain(file) => Source.of_plain(file)
    :live(reader) => Source.of_live(reader)
  }
}

// Like `into_source`, but it fails if the file is overwritten before `use` has ended, since its
// tables might then not match its bytes.
pub fn Opened.with_unchanged_source<E>(take self, use: fn(Source) fails E) {
  match take self {
    :plain(file) => file.fail_if_changed(() => use(Source.of_plain(file)))
    :live(reader) => use(Source.of_live(reader))  // It may grow, so `read_data` does the checking.
  }
}

// An open file whose tables have been read and checked. Its samples are left on the disk.
pub type Source {
  file: read io.File,
  data_start: Int,
  pub readonly tables: Tables,
  pub readonly is_finished: Bool,
  live_place: Place?,  // For a live match, where the seconds that were read end.
}

fn Source.of_plain(file: io.File) -> Source fails Damage | io.Error {
  claim never uses files except [files.read]
  claim if succeeds {
    result.file.name == file.name and any container.read_outline(from) returned outline {
      from.name == file.name
        and result.tables == outline.tables
        and result.data_start == outline.data_start
    }
  }

  Outline { tables, data_start } = container.read_outline(file)
  Source { file, data_start, tables, is_finished: true, live_place: none }
}

// A live match's offsets count from the start of its file, as if all of it were the data section.
fn Source.of_live(take reader: live.Reader) -> Source fails Damage | TooLarge {
  Source {
    file: reader.file,
    data_start: 0,
    is_finished: reader.is_finished,
    live_place: reader.place,
    tables: reader.into_tables(),
  }
}

// Passes a whole highlight to `add`. For the claim's sake, it returns all that it has passed.
pub fn Source.write_highlight(
  self,
  planned: Highlight,
  add: fn([u8]) fails io.Error,
) -> ProofOnly<List<u8>> fails Damage | io.Error {
  proved require every span in planned.spans { span.is_inside(@tables.data_size) }
  claim never uses files except [files.read, add]
  claim every contents: List<u8> {
    if succeeds and io.holds(@file.name, contents) {
      samples = @bytes_at(origins_of(planned.spans), contents)
      result == container.file_bytes(planned.tables, samples, tables_first: true)
    }
  }

  var written: ProofOnly<List<u8>> = proof_only([])
  emit(container.highlight_head(planned.tables), add, edit written)
  spec opening = written
  for done, span in planned.spans {
    invariant every contents: List<u8> {
      if io.holds(@file.name, contents) {
        written == opening + @bytes_at(origins_of(planned.spans[..done]), contents)
      }
    }

    prove origins_of(planned.spans[..done + 1])
      == origins_of(planned.spans[..done]) + range_list(span.offset, span.offset + span.size)
    @copy_data(span, add, edit written)
  }

  written
}

// A highlight's bytes all have to go through this, since its claim can't see a direct call of
// `add`.
fn emit(bytes: [u8], add: fn([u8]) fails io.Error, edit written: ProofOnly<List<u8>>)
    fails io.Error {
  claim if succeeds { written == old written + bytes }

  add(bytes)
  written = proof_only(written + bytes)
}

// Passes some bytes of the data section to `add`, a block at a time.
fn Source.copy_data(
  self,
  span: Span,
  add: fn([u8]) fails io.Error,
  edit written: ProofOnly<List<u8>>,
) fails Damage | io.Error {
  proved require span.size >= 0
  claim never uses files except [files.read, add]
  claim every contents: List<u8> {
    if succeeds and io.holds(@file.name, contents) {
      written == old written + @bytes_at(range_list(span.offset, span.offset + span.size), contents)
    }
  }

  end = span.offset + span.size
  var at = span.offset
  while at < end {
    invariant span.offset <= at <= end

    // The blocks so far are just the span's bytes up to `at`.
    invariant every contents: List<u8> {
      if io.holds(@file.name, contents) {
        written == old written + @bytes_at(range_list(span.offset, at), contents)
      }
    }

    size = min(copy_block_size, end - at)
    block = @read_data(at, size)
    emit(block, add, edit written)
    at += size
  }
}

// A live match is checked after every read, so even an overwrite that's later undone is noticed.
fn Source.read_data(self, at: Int, size: Size) -> List<u8> fails Damage | io.Error {
  claim never uses files except [files.read]
  claim every contents: List<u8> {
    if succeeds and io.holds(@file.name, contents) {
      result == @bytes_at(range_list(at, at + size), contents)
    }
  }

  bytes = read_bytes(@file, @data_start + at, size)
  if @live_place is some(place) { place.fail_if_overwritten(@file) }
  bytes
}

// The bytes at these offsets of the data section, if the file has these contents.
spec fn Source.bytes_at(self, offsets: [Int], contents: [u8]) -> [u8] {
  offsets.map(offset => contents.get(@data_start + offset) else 0)
}
