// A file's two sections, as FORMAT.md describes them.
import io
import ./chunks { section_header_size }
import ./recording { Recording }
import ./tables

const magic = "CRICKET1"
const tables_tag = "TABL"
const data_tag = "DATA"

pub type TablePlace = front | back

// Passes a whole file to `add`, apart from the samples. `add_samples` has to add those.
pub fn write<E>(
  recording: Recording,
  place: TablePlace,
  add: fn([u8]) fails io.Error,
  add_samples: fn() fails E | io.Error,
) fails E | io.Error {
  add(magic)
  if place is :front { write_tables(recording, add) }
  add(section_header(data_tag, recording.data_size))
  add_samples()
  if place is :back { write_tables(recording, add) }
}

fn write_tables(recording: Recording, add: fn([u8]) fails io.Error) {
  bytes = tables.encode(recording)
  add(section_header(tables_tag, section_header_size + bytes.size))
  add(bytes)
}

fn section_header(tag: Str, size: Int) -> List<u8> { concat([tag, u64(size).be_bytes()]) }
