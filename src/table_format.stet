// Writes and reads a file's tables, as FORMAT.md describes them.
//
// Each writer claims to append the bytes that a spec function gives. Each reader claims that if
// those come next, it returns the same value and moves past them.
import crc
import cursor { Cursor }
import leb128
import ./chunks { Chunks }
import ./damage { Damage }
import ./runs { Positive, Run, Runs, Total, next_run_follows, runs_decide_items }
import ./samples { Instant, Samples }
import ./seconds { Channel, Part, Second, SecondLength }
import ./tables { Language, Rate, Role, Tables, Track }

const checksum_size = 4

pub fn encode(tables: Tables) -> List<u8> {
  claim result == encoding(tables)

  var fields = List<u8>()
  put_runs(edit fields, tables.edit_lengths)
  put_tracks(edit fields, tables.tracks)
  concat([crc.crc32(0, fields).be_bytes(), fields])
}

fn put_tracks(edit out: List<u8>, tracks: [Track]) {
  claim out == old out + tracks_bytes(tracks)

  put_number(edit out, tracks.size)
  for track in tracks { put_track(edit out, track) }
}

fn put_track(edit out: List<u8>, track: Track) {
  claim out == old out + track_bytes(track)

  put_role(edit out, track.role)
  put_number(edit out, track.rate)
  put_samples(edit out, track.samples)
  put_runs(edit out, track.chunks.lengths)
  put_runs(edit out, track.chunks.steps)
  for start in track.edit_starts { put_number(edit out, start) }
}

fn put_role(edit out: List<u8>, role: Role) {
  claim out == old out + role_bytes(role)

  match role {
    :picture => cursor.put_length_prefixed(edit out, "")
    :commentary(language) => cursor.put_length_prefixed(edit out, language)
  }
}

fn put_samples(edit out: List<u8>, samples: Samples) {
  claim out == old out + samples_bytes(samples)

  put_runs(edit out, samples.durations)
  put_runs(edit out, samples.sizes)
  put_runs(edit out, samples.groups)
}

fn put_runs(edit out: List<u8>, table: Runs) {
  claim out == old out + runs_bytes(table)

  put_number(edit out, table.runs.size)
  for done, run in table.runs {
    invariant out
      == old out + leb128.encoding(table.runs.size) + table.runs[..done].flat_map(run_bytes)

    put_number(edit out, run.count)
    put_number(edit out, run.value)
  }
}

fn put_number(edit out: List<u8>, number: Int) { leb128.put(edit out, u64(number)) }

pub fn decode(bytes: [u8], data_size: Total) -> Tables fails Damage {
  // Whatever tables `encode` has written, the same ones are read back.
  claim every tables: Tables {
    if bytes == encoding(tables) and data_size == tables.data_size { succeeds and result == tables }
  }

  claim if succeeds { result.data_size == data_size }

  // A wrong checksum is always refused.
  claim if succeeds {
    bytes.size >= checksum_size and bytes.be32(0) == crc.crc32_of(0, bytes[checksum_size..])
  }

  checksum = bytes.be32(0) else fail :malformed_tables
  fields = bytes[checksum_size..]
  if crc.crc32(0, fields) != checksum { fail :bad_checksum }

  // Nothing is reserved by a count from the file, so a false count just runs out of bytes.
  var input = cursor.new(fields)
  edit_lengths = read_runs(edit input)
  tracks = read_tracks(edit input, edit_lengths.size)
  if not input.is_at_end() { fail :malformed_tables }
  Tables.of(edit_lengths, tracks, data_size)
}

fn read_tracks(edit input: Cursor, edit_count: Total) -> List<Track> fails Damage {
  claim every tracks: List<Track> {
    if (old input.rest).starts_with(tracks_bytes(tracks)) and all_have_edits(tracks, edit_count) {
      succeeds and result == tracks and old input.rest == tracks_bytes(tracks) + input.rest
    }
  }

  count = read_number(edit input)
  var found = List<Track>()
  for done in 0..count {
    invariant every tracks: List<Track> {
      if (old input.rest).starts_with(tracks_bytes(tracks)) and all_have_edits(tracks, edit_count) {
        count == tracks.size
          and found == tracks[..done]
          and old input.rest
            == leb128.encoding(count) + tracks[..done].flat_map(track_bytes) + input.rest
      }
    }

    found.push(read_track(edit input, edit_count))
  }

  found
}

spec fn all_have_edits(tracks: [Track], edit_count: Int) -> Bool {
  every track in tracks { track.edit_starts.size == edit_count }
}

fn read_track(edit input: Cursor, edit_count: Total) -> Track fails Damage {
  claim every track: Track {
    if (old input.rest).starts_with(track_bytes(track)) and track.edit_starts.size == edit_count {
      succeeds and result == track and old input.rest == track_bytes(track) + input.rest
    }
  }

  role = read_role(edit input)
  rate = Rate.of(read_number(edit input)) else fail :malformed_tables
  samples = read_samples(edit input)
  chunks = read_chunks(edit input)
  Track { role, rate, samples, chunks, edit_starts: read_instants(edit input, edit_count) }
}

fn read_role(edit input: Cursor) -> Role fails Damage {
  claim every role: Role {
    if (old input.rest).starts_with(role_bytes(role)) {
      succeeds and result == role and old input.rest == role_bytes(role) + input.rest
    }
  }

  bytes = input.length_prefixed() catch _ { fail :malformed_tables }
  if bytes.is_empty() { return :picture }
  name = bytes.utf8() else fail :malformed_tables
  :commentary(Language.of(name) else fail :malformed_tables)
}

fn read_samples(edit input: Cursor) -> Samples fails Damage {
  claim every samples: Samples {
    if (old input.rest).starts_with(samples_bytes(samples)) {
      succeeds and result == samples and old input.rest == samples_bytes(samples) + input.rest
    }
  }

  durations = read_runs(edit input)
  sizes = read_runs(edit input)
  groups = read_runs(edit input)
  Samples.of(durations, sizes, groups) else fail :bad_counts
}

fn read_chunks(edit input: Cursor) -> Chunks fails Damage {
  claim every chunks: Chunks {
    if (old input.rest).starts_with(chunks_bytes(chunks)) {
      succeeds and result == chunks and old input.rest == chunks_bytes(chunks) + input.rest
    }
  }

  lengths = read_runs(edit input)
  Chunks { lengths, steps: read_runs(edit input) }
}

fn read_instants(edit input: Cursor, count: Total) -> List<Instant> fails Damage {
  claim every instants: List<Instant> {
    if (old input.rest).starts_with(instants.flat_map(instant_bytes)) and instants.size == count {
      succeeds
        and result == instants
        and old input.rest == instants.flat_map(instant_bytes) + input.rest
    }
  }

  var found = List<Instant>()
  for done in 0..count {
    invariant every instants: List<Instant> {
      if (old input.rest).starts_with(instants.flat_map(instant_bytes)) and instants.size == count {
        found == instants[..done]
          and old input.rest == instants[..done].flat_map(instant_bytes) + input.rest
      }
    }

    found.push(Instant.of(read_number(edit input)) else fail :bad_edits)
  }

  found
}

fn read_runs(edit input: Cursor) -> Runs fails Damage {
  claim every table: Runs {
    if (old input.rest).starts_with(runs_bytes(table)) {
      succeeds and result == table and old input.rest == runs_bytes(table) + input.rest
    }
  }

  run_count = read_number(edit input)
  var found = Runs()
  for done in 0..run_count {
    invariant every table: Runs {
      if (old input.rest).starts_with(runs_bytes(table)) {
        run_count == table.runs.size
          and found.runs == table.runs[..done]
          and old input.rest
            == leb128.encoding(run_count) + table.runs[..done].flat_map(run_bytes) + input.rest
      }
    }

    read_run(edit input, edit found)
  }

  prove every table: Runs {
    if found.runs == table.runs { found == table }
  } by {
    runs_decide_items(found, table)
  }

  found
}

fn read_run(edit input: Cursor, edit found: Runs) fails Damage {
  spec done = (old found).runs.size
  claim every table: Runs {
    if done < table.runs.size
        and old found.runs == table.runs[..done]
        and (old input.rest).starts_with(run_bytes(table.runs[done])) {
      succeeds
        and found.runs == table.runs[..done + 1]
        and old input.rest == run_bytes(table.runs[done]) + input.rest
    }
  } by {
    next_run_follows(old found, table)
  }

  count = Positive.of(read_number(edit input)) else fail :malformed_tables
  value = Positive.of(read_number(edit input)) else fail :malformed_tables
  found.push(value, count) catch _ { fail :malformed_tables }
}

fn read_number(edit input: Cursor) -> Int fails Damage {
  claim every n: Int {
    if n >= 0 and (old input.rest).starts_with(leb128.encoding(n)) {
      succeeds and result == n and old input.rest == leb128.encoding(n) + input.rest
    }
  }

  number = input.varint() catch _ { fail :malformed_tables }
  Int.of(number) else fail :malformed_tables
}

// ## The tables of a live match, whose checksums are in its blocks' headers

pub fn encode_channels(channels: [Channel]) -> List<u8> {
  var out = List<u8>()
  for channel in channels {
    put_role(edit out, channel.role)
    put_number(edit out, channel.rate)
  }

  out
}

pub fn decode_channels(bytes: [u8]) -> List<Channel> fails Damage {
  var input = cursor.new(bytes), channels = List<Channel>()
  while not input.is_at_end() {
    role = read_role(edit input)
    rate = Rate.of(read_number(edit input)) else fail :malformed_tables
    channels.push(Channel { role, rate })
  }

  channels
}

pub fn encode_second(second: Second) -> List<u8> {
  var out = List<u8>()
  put_number(edit out, second.length)
  for part in second.parts {
    put_number(edit out, if part.is_mid_group { 1 } else { 0 })
    put_samples(edit out, part.samples)
  }

  out
}

pub fn decode_second(bytes: [u8]) -> Second fails Damage {
  var input = cursor.new(bytes), parts = List<Part>()
  length = SecondLength.of(read_number(edit input)) else fail :malformed_tables
  while not input.is_at_end() { parts.push(read_part(edit input)) }

  Second { length, parts }
}

fn read_part(edit input: Cursor) -> Part fails Damage {
  flag = read_number(edit input)
  if flag > 1 { fail :malformed_tables }
  Part { is_mid_group: flag == 1, samples: read_samples(edit input) }
}

// ## The bytes of each part of the tables

pub spec fn encoding(tables: Tables) -> List<u8> {
  fields = field_bytes(tables)
  big_endian_bytes(Int(crc.crc32_of(0, fields)), checksum_size) + fields
}

spec fn field_bytes(tables: Tables) -> List<u8> {
  runs_bytes(tables.edit_lengths) + tracks_bytes(tables.tracks)
}

spec fn tracks_bytes(tracks: [Track]) -> List<u8> {
  leb128.encoding(tracks.size) + tracks.flat_map(track_bytes)
}

spec fn track_bytes(track: Track) -> List<u8> {
  role_bytes(track.role)
    + leb128.encoding(track.rate)
    + samples_bytes(track.samples)
    + chunks_bytes(track.chunks)
    + track.edit_starts.flat_map(instant_bytes)
}

spec fn role_bytes(role: Role) -> List<u8> {
  match role {
    :picture => leb128.encoding(0)
    :commentary(language) => leb128.encoding(language.size) + language.bytes
  }
}

spec fn samples_bytes(samples: Samples) -> List<u8> {
  runs_bytes(samples.durations) + runs_bytes(samples.sizes) + runs_bytes(samples.groups)
}

spec fn chunks_bytes(chunks: Chunks) -> List<u8> {
  runs_bytes(chunks.lengths) + runs_bytes(chunks.steps)
}

spec fn runs_bytes(table: Runs) -> List<u8> {
  opaque

  leb128.encoding(table.runs.size) + table.runs.flat_map(run_bytes)
}

spec fn run_bytes(run: Run) -> List<u8> { leb128.encoding(run.count) + leb128.encoding(run.value) }

spec fn instant_bytes(instant: Instant) -> List<u8> { leb128.encoding(instant) }
