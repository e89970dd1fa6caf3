// A file's two sections, as FORMAT.md describes them.
import io
import ./chunks { section_header_size }
import ./highlight { Highlight }
import ./live { Place }
import ./tables { Damage, Tables }
import ./runs { Total }
import ./spans { Span, origins_of }
import ./table_format

const magic = "CRICKET1"
const copy_block_size = 1 << 18

table Kind | tag: Str {
  tables   | "TABL"
  samples  | "DATA"
}

// Passes a whole match to `add`, apart from the samples. `add_samples` has to add those.
pub fn write_match<E>(
  tables: Tables,
  add: fn([u8]) fails io.Error,
  add_samples: fn() fails E | io.Error,
) fails E | io.Error {
  add(magic)
  add(section_header(:samples, tables.data_size))
  add_samples()
  add(table_section(tables))
}

// Passes a whole highlight to `add`. For the claim's sake, it returns all that it has passed.
pub fn write_highlight(
  source: Source,
  planned: Highlight,
  add: fn([u8]) fails io.Error,
) -> ProofOnly<List<u8>> fails Damage | io.Error {
  proved require every span in planned.spans { span.is_inside(source.tables.data_size) }
  claim never uses files except [files.read, add]
  claim every contents: List<u8> {
    if succeeds and io.holds(source.file.name, contents) {
      samples = source.bytes_at(origins_of(planned.spans), contents)
      result == file_bytes(planned.tables, samples, tables_first: true)
    }
  }

  var written: ProofOnly<List<u8>> = proof_only([])
  emit(magic, add, edit written)
  emit(table_section(planned.tables), add, edit written)
  emit(section_header(:samples, planned.tables.data_size), add, edit written)
  spec opening = written
  for done, span in planned.spans {
    invariant every contents: List<u8> {
      if io.holds(source.file.name, contents) {
        written == opening + source.bytes_at(origins_of(planned.spans[..done]), contents)
      }
    }

    prove origins_of(planned.spans[..done + 1])
      == origins_of(planned.spans[..done]) + range_list(span.offset, span.offset + span.size)
    source.copy_data(span, add, edit written)
  }

  written
}

// A highlight's bytes all have to go through this, since its claim can't see a direct call of
// `add`.
fn emit(bytes: [u8], add: fn([u8]) fails io.Error, edit written: ProofOnly<List<u8>>)
    fails io.Error {
  claim if succeeds { written == old written + bytes }

  add(bytes)
  written = proof_only(written + bytes)
}

fn table_section(tables: Tables) -> List<u8> {
  claim result == table_section_bytes(tables)

  bytes = table_format.encode(tables)
  section_header(:tables, section_header_size + bytes.size) + bytes
}

fn section_header(kind: Kind, size: Size) -> List<u8> {
  claim result == header_bytes(kind, size)

  concat([kind.tag, u64(size).be_bytes()])
}

// An open file whose tables have been read and checked. Its samples are left on the disk.
pub type Source {
  file: read io.File,
  data_start: Int,
  pub readonly tables: Tables,
  live_place: Place? = none,  // For a live match, where the seconds that were read end.
}

data Section { kind: Kind, start: Int, size: Total }

pub fn Source.read(file: io.File) -> Source fails Damage | io.Error {
  claim never uses files except [files.read]
  claim every contents: List<u8> {
    if succeeds and io.holds(file.name, contents) {
      result.file.name == file.name
        and has_section(contents, result.data_start, :samples, result.tables.data_size)
    }
  }

  // A sound file is never refused, and gives the tables and the samples that were written to it.
  claim every contents: List<u8> {
    every tables: Tables {
      every data_start: Int {
        if io.holds(file.name, contents) and is_file_for(contents, tables, data_start) {
          fails io.Error
            or (succeeds and result.tables == tables and result.data_start == data_start)
        }
      }
    }
  }

  if file.read_exact(0, magic.size) != magic.bytes { fail Damage.unknown_format }
  first = read_section(file, magic.size)
  second = read_section(file, first.start + first.size)
  if first.kind == second.kind or second.start + second.size != file.size() {
    fail Damage.bad_sections
  }

  (tables, samples) = if first.kind is :tables { (first, second) } else { (second, first) }
  bytes = read_bytes(file, tables.start + section_header_size, tables.size - section_header_size)
  Source { file, data_start: samples.start, tables: table_format.decode(bytes, samples.size) }
}

// A live match's offsets count from the start of its file, as if all of it were the data section.
pub fn Source.of_live(file: io.File, take tables: Tables, take place: Place) -> Source {
  Source { file, data_start: 0, tables, live_place: place }
}

// Passes some bytes of the data section to `add`, a block at a time.
fn Source.copy_data(
  self,
  span: Span,
  add: fn([u8]) fails io.Error,
  edit written: ProofOnly<List<u8>>,
) fails Damage | io.Error {
  proved require span.size >= 0
  claim never uses files except [files.read, add]
  claim every contents: List<u8> {
    if succeeds and io.holds(@file.name, contents) {
      written == old written + @bytes_at(range_list(span.offset, span.offset + span.size), contents)
    }
  }

  end = span.offset + span.size
  var at = span.offset
  while at < end {
    invariant span.offset <= at <= end

    // The blocks so far are just the span's bytes up to `at`.
    invariant every contents: List<u8> {
      if io.holds(@file.name, contents) {
        written == old written + @bytes_at(range_list(span.offset, at), contents)
      }
    }

    size = min(copy_block_size, end - at)
    block = @read_data(at, size)
    emit(block, add, edit written)
    at += size
  }
}

// A live match is checked after every read, so even an overwrite that's later undone is noticed.
fn Source.read_data(self, at: Int, size: Size) -> List<u8> fails Damage | io.Error {
  claim never uses files except [files.read]
  claim every contents: List<u8> {
    if succeeds and io.holds(@file.name, contents) {
      result == @bytes_at(range_list(at, at + size), contents)
    }
  }

  bytes = read_bytes(@file, @data_start + at, size)
  if @live_place is some(place) { place.fail_if_overwritten(@file) }
  bytes
}

fn read_section(file: io.File, start: Int) -> Section fails Damage | io.Error {
  claim never uses files except [files.read]
  claim every contents: List<u8> {
    if succeeds and io.holds(file.name, contents) {
      result.start == start and has_section(contents, start, result.kind, result.size)
    }
  }

  claim every contents: List<u8> {
    every kind: Kind {
      every size: Size {
        if io.holds(file.name, contents) and has_section(contents, start, kind, size) {
          fails io.Error
            or (succeeds and result.kind == kind and result.start == start and result.size == size)
        }
      }
    }
  }

  header = read_bytes(file, start, section_header_size)
  kind = Kind.all.first_where(each => header.starts_with(each.tag)) else fail Damage.bad_sections
  size = Total.of(header.load_be64(4)) else fail Damage.bad_sections
  if size < section_header_size { fail Damage.bad_sections }
  if size > file.size() - start { fail Damage.cut_short }
  Section { kind, start, size }
}

pub fn read_bytes(file: io.File, at: Int, size: Int) -> List<u8> fails Damage | io.Error {
  file.read_exact(at, size) else fail Damage.cut_short
}

// ## What a file's bytes are, for the claims

spec fn file_bytes(tables: Tables, samples: [u8], tables_first: Bool) -> [u8] {
  data = header_bytes(:samples, tables.data_size) + samples
  if tables_first {
    magic.bytes + table_section_bytes(tables) + data
  } else {
    magic.bytes + data + table_section_bytes(tables)
  }
}

spec fn table_section_bytes(tables: Tables) -> [u8] {
  header_bytes(:tables, section_header_size + table_format.encoding(tables).size)
    + table_format.encoding(tables)
}

spec fn header_bytes(kind: Kind, size: Int) -> [u8] { kind.tag.bytes + big_endian_bytes(size, 8) }

// The bytes at these offsets of the data section, if the file has these contents.
spec fn Source.bytes_at(self, offsets: [Int], contents: [u8]) -> [u8] {
  offsets.map(offset => contents.get(@data_start + offset) else 0)
}

// Whether the file has these tables, and a data section of their size at `data_start`.
spec fn is_file_for(contents: [u8], tables: Tables, data_start: Int) -> Bool {
  tables_size = section_header_size + table_format.encoding(tables).size
  tables_start = if data_start == magic.size { magic.size + tables.data_size } else { magic.size }

  contents.starts_with(magic)
    and contents.size == magic.size + tables_size + tables.data_size
    and (data_start == magic.size or data_start == magic.size + tables_size)
    and has_section(contents, data_start, :samples, tables.data_size)
    and has_section(contents, tables_start, :tables, tables_size)
    and contents[tables_start + section_header_size..tables_start + tables_size]
      == table_format.encoding(tables)
}

spec fn has_section(contents: [u8], start: Int, kind: Kind, size: Int) -> Bool {
  opaque

  0 <= start
    and section_header_size <= size <= contents.size - start
    and contents[start..start + section_header_size] == header_bytes(kind, size)
}

// What's written is what's read.
pub proof fn written_file_is_readable(tables: Tables, samples: [u8], tables_first: Bool) {
  require tables.data_size == section_header_size + samples.size

  spec contents = file_bytes(tables, samples, tables_first)
  spec data_start = magic.size + if tables_first { table_section_bytes(tables).size } else { 0 }
  claim is_file_for(contents, tables, data_start)
  claim contents[data_start + section_header_size..data_start + tables.data_size] == samples
}
