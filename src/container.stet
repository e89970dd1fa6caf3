// The two sections of a plain match or a highlight, as FORMAT.md describes them.
import io
import ./chunks { section_header_size }
import ./damage { Damage, read_bytes }
import ./runs { Total }
import ./table_format
import ./tables { Tables }

const magic = "CRICKET1"

table Kind | tag: Str {
  tables   | "TABL"
  samples  | "DATA"
}

// Passes a whole match to `add`, apart from the samples. `add_samples` has to add those.
pub fn write_match<E>(
  tables: Tables,
  add: fn([u8]) fails io.Error,
  add_samples: fn() fails E | io.Error,
) fails E | io.Error {
  add(magic)
  add(section_header(:samples, tables.data_size))
  add_samples()
  add(table_section(tables))
}

// Returns all that comes before a highlight's samples.
pub fn highlight_head(tables: Tables) -> List<u8> {
  claim every samples: List<u8> {
    result + samples == file_bytes(tables, samples, tables_first: true)
  }

  concat([magic, table_section(tables), section_header(:samples, tables.data_size)])
}

fn table_section(tables: Tables) -> List<u8> {
  claim result == table_section_bytes(tables)

  bytes = table_format.encode(tables)
  section_header(:tables, section_header_size + bytes.size) + bytes
}

fn section_header(kind: Kind, size: Size) -> List<u8> {
  claim result == header_bytes(kind, size)

  concat([kind.tag, u64(size).be_bytes()])
}

// A file's checked tables, and where its data section begins.
pub data Outline { tables: Tables, data_start: Int }

data Section { kind: Kind, start: Int, size: Total }

pub fn read_outline(file: io.File) -> Outline fails Damage | io.Error {
  claim never uses files except [files.read]
  claim every contents: List<u8> {
    if succeeds and io.holds(file.name, contents) {
      has_section(contents, result.data_start, :samples, result.tables.data_size)
    }
  }

  // A sound file is never refused, and gives the tables and the samples that were written to it.
  claim every contents: List<u8> {
    every tables: Tables {
      every data_start: Int {
        if io.holds(file.name, contents) and is_file_for(contents, tables, data_start) {
          fails io.Error
            or (succeeds and result.tables == tables and result.data_start == data_start)
        }
      }
    }
  }

  if file.read_exact(0, magic.size) != magic.bytes { fail Damage.unknown_format }
  first = read_section(file, magic.size)
  second = read_section(file, first.start + first.size)
  if first.kind == second.kind or second.start + second.size != file.size() {
    fail Damage.bad_sections
  }

  (tables, samples) = if first.kind is :tables { (first, second) } else { (second, first) }
  bytes = read_bytes(file, tables.start + section_header_size, tables.size - section_header_size)
  Outline { tables: table_format.decode(bytes, samples.size), data_start: samples.start }
}

fn read_section(file: io.File, start: Int) -> Section fails Damage | io.Error {
  claim never uses files except [files.read]
  claim every contents: List<u8> {
    if succeeds and io.holds(file.name, contents) {
      result.start == start and has_section(contents, start, result.kind, result.size)
    }
  }

  claim every contents: List<u8> {
    every kind: Kind {
      every size: Size {
        if io.holds(file.name, contents) and has_section(contents, start, kind, size) {
          fails io.Error
            or (succeeds and result.kind == kind and result.start == start and result.size == size)
        }
      }
    }
  }

  header = read_bytes(file, start, section_header_size)
  kind = Kind.all.first_where(each => header.starts_with(each.tag)) else fail Damage.bad_sections
  size = Total.of(header.load_be64(4)) else fail Damage.bad_sections
  if size < section_header_size { fail Damage.bad_sections }
  if size > file.size() - start { fail Damage.cut_short }
  Section { kind, start, size }
}

// ## What a file's bytes are, for the claims

pub spec fn file_bytes(tables: Tables, samples: [u8], tables_first: Bool) -> [u8] {
  data = header_bytes(:samples, tables.data_size) + samples
  if tables_first {
    magic.bytes + table_section_bytes(tables) + data
  } else {
    magic.bytes + data + table_section_bytes(tables)
  }
}

spec fn table_section_bytes(tables: Tables) -> [u8] {
  header_bytes(:tables, section_header_size + table_format.encoding(tables).size)
    + table_format.encoding(tables)
}

spec fn header_bytes(kind: Kind, size: Int) -> [u8] { kind.tag.bytes + big_endian_bytes(size, 8) }

// Whether the file has these tables, and a data section of their size at `data_start`.
spec fn is_file_for(contents: [u8], tables: Tables, data_start: Int) -> Bool {
  tables_size = section_header_size + table_format.encoding(tables).size
  tables_start = if data_start == magic.size { magic.size + tables.data_size } else { magic.size }

  contents.starts_with(magic)
    and contents.size == magic.size + tables_size + tables.data_size
    and (data_start == magic.size or data_start == magic.size + tables_size)
    and has_section(contents, data_start, :samples, tables.data_size)
    and has_section(contents, tables_start, :tables, tables_size)
    and contents[tables_start + section_header_size..tables_start + tables_size]
      == table_format.encoding(tables)
}

spec fn has_section(contents: [u8], start: Int, kind: Kind, size: Int) -> Bool {
  opaque

  0 <= start
    and section_header_size <= size <= contents.size - start
    and contents[start..start + section_header_size] == header_bytes(kind, size)
}

// What's written is what's read.
pub proof fn written_file_is_readable(tables: Tables, samples: [u8], tables_first: Bool) {
  require tables.data_size == section_header_size + samples.size

  spec contents = file_bytes(tables, samples, tables_first)
  spec data_start = magic.size + if tables_first { table_section_bytes(tables).size } else { 0 }
  claim is_file_for(contents, tables, data_start)
  claim contents[data_start + section_header_size..data_start + tables.data_size] == samples
}
