// Writes and reads a recording's tables, as FORMAT.md describes them.
import crc
import cursor { Cursor }
import leb128
import ./chunks { Chunks }
import ./recording { Damage, Language, Rate, Recording, Role, Track }
import ./runs { Positive, Runs, Total }
import ./samples { Instant, Samples }

const checksum_size = 4

pub fn encode(recording: Recording) -> List<u8> {
  var tables = List<u8>()
  put_runs(edit tables, recording.edit_lengths)
  put_number(edit tables, recording.tracks.size)
  for track in recording.tracks { put_track(edit tables, track) }
  concat([crc.crc32(0, tables).be_bytes(), tables])
}

fn put_track(edit out: List<u8>, track: Track) {
  match track.role {
    :picture => cursor.put_length_prefixed(edit out, "")
    :commentary(language) => cursor.put_length_prefixed(edit out, language)
  }

  put_number(edit out, track.rate)
  put_runs(edit out, track.samples.durations)
  put_runs(edit out, track.samples.sizes)
  put_runs(edit out, track.samples.groups)
  put_runs(edit out, track.chunks.lengths)
  put_runs(edit out, track.chunks.steps)
  for start in track.edit_starts { put_number(edit out, start) }
}

fn put_runs(edit out: List<u8>, table: Runs) {
  put_number(edit out, table.runs.size)
  for run in table.runs {
    put_number(edit out, run.count)
    put_number(edit out, run.value)
  }
}

fn put_number(edit out: List<u8>, number: Int) { leb128.put(edit out, u64(number)) }

pub fn decode(bytes: [u8], data_size: Total) -> Recording fails Damage {
  checksum = bytes.be32(0) else fail :malformed_tables
  tables = bytes[checksum_size..]
  if crc.crc32(0, tables) != checksum { fail :bad_checksum }

  // Nothing is reserved by a count from the file, so a false count just runs out of bytes.
  var input = cursor.new(tables), tracks = List<Track>()
  edit_lengths = read_runs(edit input)
  for _ in 0..read_number(edit input) { tracks.push(read_track(edit input, edit_lengths.size)) }
  if not input.is_at_end() { fail :malformed_tables }
  Recording.of(edit_lengths, tracks, data_size)
}

fn read_track(edit input: Cursor, edit_count: Total) -> Track fails Damage {
  role = read_role(edit input)
  rate = Rate.of(read_number(edit input)) else fail :malformed_tables
  durations = read_runs(edit input)
  sizes = read_runs(edit input)
  groups = read_runs(edit input)
  samples = Samples.of(durations, sizes, groups) else fail :bad_counts
  lengths = read_runs(edit input)
  steps = read_runs(edit input)

  var edit_starts = List<Instant>()
  for _ in 0..edit_count {
    edit_starts.push(Instant.of(read_number(edit input)) else fail :bad_edits)
  }

  Track { role, rate, samples, chunks: Chunks { lengths, steps }, edit_starts }
}

fn read_role(edit input: Cursor) -> Role fails Damage {
  bytes = input.length_prefixed() catch _ { fail :malformed_tables }
  if bytes.is_empty() { return :picture }
  name = bytes.utf8() else fail :malformed_tables
  :commentary(Language.of(name) else fail :malformed_tables)
}

fn read_runs(edit input: Cursor) -> Runs fails Damage {
  var table = Runs()
  for _ in 0..read_number(edit input) {
    count = Positive.of(read_number(edit input)) else fail :malformed_tables
    value = Positive.of(read_number(edit input)) else fail :malformed_tables
    table.push(value, count) catch _ { fail :malformed_tables }
  }

  table
}

fn read_number(edit input: Cursor) -> Int fails Damage {
  number = input.varint() catch _ { fail :malformed_tables }
  Int.of(number) else fail :malformed_tables
}
