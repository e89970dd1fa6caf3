// A file's two sections, as FORMAT.md describes them.
import io
import ./chunks { section_header_size }
import ./recording { Damage, Recording }
import ./runs { Total }
import ./tables

const magic = "CRICKET1"
const copy_block_size = 1 << 18

table Kind | tag: Str {
  tables   | "TABL"
  samples  | "DATA"
}

pub type TablePlace = front | back

// Passes a whole file to `add`, apart from the samples. `add_samples` has to add those.
pub fn write<E>(
  recording: Recording,
  place: TablePlace,
  add: fn([u8]) fails io.Error,
  add_samples: fn() fails E | io.Error,
) fails E | io.Error {
  add(magic)
  if place is :front { write_tables(recording, add) }
  add(section_header(:samples, recording.data_size))
  add_samples()
  if place is :back { write_tables(recording, add) }
}

fn write_tables(recording: Recording, add: fn([u8]) fails io.Error) {
  bytes = tables.encode(recording)
  add(section_header(:tables, section_header_size + bytes.size))
  add(bytes)
}

fn section_header(kind: Kind, size: Int) -> List<u8> { concat([kind.tag, u64(size).be_bytes()]) }

// An open file whose tables have been read and checked. Its samples are left on the disk.
pub type Source { file: read io.File, data_start: Int, pub readonly recording: Recording }

data Section { kind: Kind, start: Int, size: Total }

pub fn Source.read(file: io.File) -> Source fails Damage | io.Error {
  if file.read_exact(0, magic.size) != magic.bytes { fail Damage.not_a_recording }
  first = read_section(file, magic.size)
  second = read_section(file, first.start + first.size)
  if first.kind == second.kind or second.start + second.size != file.size() {
    fail Damage.bad_sections
  }

  (index, samples) = if first.kind is :tables { (first, second) } else { (second, first) }
  bytes = read_bytes(file, index.start + section_header_size, index.size - section_header_size)
  Source { file, data_start: samples.start, recording: tables.decode(bytes, samples.size) }
}

// Passes some bytes of the data section to `add`, a block at a time.
pub fn Source.copy_data(self, offset: Int, size: Int, add: fn([u8]) fails io.Error)
    fails Damage | io.Error {
  for done in 0..size by copy_block_size {
    add(read_bytes(@file, @data_start + offset + done, min(copy_block_size, size - done)))
  }
}

fn read_section(file: io.File, start: Int) -> Section fails Damage | io.Error {
  header = read_bytes(file, start, section_header_size)
  kind = Kind.all.first_where(each => header.starts_with(each.tag)) else fail Damage.bad_sections
  size = Total.of(header.load_be64(4)) else fail Damage.bad_sections
  if size < section_header_size { fail Damage.bad_sections }
  if size > file.size() - start { fail Damage.cut_short }
  Section { kind, start, size }
}

fn read_bytes(file: io.File, at: Int, size: Int) -> List<u8> fails Damage | io.Error {
  file.read_exact(at, size) else fail Damage.cut_short
}
