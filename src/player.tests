// A slow and plain player, written from FORMAT.md. It shares no code with the program, so that it
// can judge what the program writes.
import crc
import cursor { Cursor }

// Times are in thousandths of a tick.
data Sample { start: Int, duration: Int, is_keyframe: Bool, bytes: List<u8> }
data Track { language: Text, rate: Int, samples: List<Sample>, edit_starts: List<Int> }
data Movie { edit_lengths: List<Int>, tracks: List<Track> }

fn section(file: [u8], tag: Str) -> [u8] {
  at = if file[8..].starts_with(tag) { 8 } else { 8 + Int(file.load_be64(12)) }
  expect file[at..].starts_with(tag)
  file[at..at + Int(file.load_be64(at + 4))]
}

fn number(edit input: Cursor) -> Int { Int(input.varint()) }

fn expanded(edit input: Cursor) -> List<Int> {
  var items = List<Int>()
  for _ in 0..number(edit input) {
    count = number(edit input)
    items.grow_by(count, number(edit input))
  }

  items
}

fn load(file: [u8]) -> Movie {
  if file.starts_with("CRICLIVE") { return load_live(file).0 }
  table_section = section(file, "TABL")
  expect table_section.load_be32(12) == crc.crc32(0, table_section[16..])

  var input = cursor.new(table_section[16..]), tracks = List<Track>()
  edit_lengths = expanded(edit input)
  for _ in 0..number(edit input) {
    language = input.length_prefixed().utf8_lossy()
    rate = number(edit input)
    samples = load_samples(edit input, section(file, "DATA"))
    edit_starts = edit_lengths.map(_ => number(edit input))
    tracks.push(Track { language, rate, samples, edit_starts })
  }

  Movie { edit_lengths, tracks }
}

fn load_samples(edit input: Cursor, data: [u8]) -> List<Sample> {
  durations = expanded(edit input)
  sizes = expanded(edit input)
  keyframes = expanded(edit input).flat_map(count => List.filled_by(count, i => i == 0))
  chunk_lengths = expanded(edit input)
  chunk_steps = expanded(edit input)

  var samples = List<Sample>(), start = 0
  for chunk, length in chunk_lengths {
    var offset = chunk_steps[..chunk + 1].sum()
    for _ in 0..length {
      i = samples.size
      bytes = copy data[offset..offset + sizes[i]]
      samples.push(Sample {
        start,
        duration: durations[i] * 1000,
        is_keyframe: keyframes[i],
        bytes,
      })

      start += durations[i] * 1000
      offset += sizes[i]
    }
  }

  samples
}

// Reads a live match that stops at the end of a block. Also returns each block's tag and end.
fn load_live(file: [u8]) -> (Movie, List<(Text, Int)>) {
  var input = cursor.new(file), tracks = List<Track>(), blocks = List<(Text, Int)>(), length = 0
  var chained = copy input.bytes(16)
  while not input.is_at_end() {
    header = input.bytes(20)
    chained.extend(header[..16])
    table_bytes = input.bytes(Int(header.load_be64(4)))
    expect header.load_be32(12) == crc.crc32(0, table_bytes)
    expect header.load_be32(16) == crc.crc32(0, chained)

    var fields = cursor.new(table_bytes)
    if blocks.is_empty() {
      while not fields.is_at_end() {
        language = fields.length_prefixed().utf8_lossy()
        tracks.push(Track { language, rate: number(edit fields), samples: [], edit_starts: [0] })
      }
    } else {
      length += number(edit fields)
      for edit track in tracks {
        load_part(edit track, edit fields, edit input, blocks.size - 1)
      }
    }

    expect fields.is_at_end()
    blocks.push((header[..4].utf8_lossy(), input.position()))
  }

  (Movie { edit_lengths: [length], tracks }, blocks)
}

fn load_part(edit track: Track, edit fields: Cursor, edit data: Cursor, second: Int) {
  is_mid_group = number(edit fields) == 1
  durations = expanded(edit fields)
  sizes = expanded(edit fields)
  keyframes = expanded(edit fields).flat_map(count => List.filled_by(count, i => i == 0))
  for i, ticks in durations {
    start = if track.samples.last() is some(last) { last.start + last.duration } else { 0 }
    expect start / 1000 / track.rate == second
    track.samples.push(Sample {
      start,
      duration: ticks * 1000,
      is_keyframe: keyframes[i] and not (i == 0 and is_mid_group),
      bytes: copy data.bytes(sizes[i]),
    })
  }
}

// Returns the tag of each of a live match's blocks, and where it ends.
pub fn blocks_of(live: [u8]) -> List<(Text, Int)> { load_live(live).1 }

// Fails the test unless the two files have just the same tracks, samples and edits.
pub fn expect_same_match(one: [u8], other: [u8]) { expect load(one) == load(other) }

// Returns the edit that's playing at a millisecond, and where the track is then.
fn Movie.seek(self, track: Track, ms: Int) -> (Int, Int) {
  var left = ms, index = 0
  while left >= @edit_lengths[index] {
    left -= @edit_lengths[index]
    index += 1
  }

  (index, track.edit_starts[index] + left * track.rate)
}

// Returns the bytes that are playing at a millisecond, and how far into their sample it is.
fn Movie.playing(self, track: Track, ms: Int) -> (List<u8>, Int) {
  (_, now) = @seek(track, ms)
  sample = track.samples[track.samples.partition_point(each => each.start + each.duration <= now)]
  (sample.bytes, now - sample.start)
}

// Returns what a range should store: for each edit that it touches, the samples from the last
// keyframe at or before its start, up to its end.
fn Movie.needed(self, track: Track, start: Int, end: Int) -> List<Sample> {
  var needed = List<Sample>()
  moments = List.filled_by(end - start, ms => @seek(track, start + ms))
  for in_one_edit in moments.chunks_by(moment => moment.0) {
    from = in_one_edit[0].1
    to = from + in_one_edit.size * track.rate
    keyframe = track.samples.find_last_where(sample => sample.is_keyframe and sample.start <= from)
      else panic("the first sample is a keyframe")
    needed += track.samples[keyframe..].filter(sample => sample.start < to)
  }

  needed
}

fn contents(samples: [Sample]) -> List<(Int, Bool, List<u8>)> {
  samples.map(sample => (sample.duration, sample.is_keyframe, sample.bytes))
}

// Fails the test unless the highlight is just these ranges and languages of the source.
pub fn expect_highlight(highlight: [u8], source: [u8], ranges: [(Int, Int)], languages: [Text]) {
  cut = load(highlight)
  whole = load(source)
  expect cut.tracks.map(track => track.language) == [""] + languages
  expect cut.edit_lengths.sum() == ranges.sum(((start, end)) => end - start)
  expect section(highlight, "DATA").size
    == 12 + cut.tracks.sum(track => track.samples.sum(sample => sample.bytes.size))

  for track in cut.tracks {
    original = whole.tracks.first_where(each => each.language == track.language)
      else panic("the source has no such track")
    needed = ranges.flat_map(((start, end)) => whole.needed(original, start, end))
    expect track.rate == original.rate and contents(track.samples) == contents(needed)

    var now = 0
    for (start, end) in ranges {
      for ms in start..end {
        expect cut.playing(track, now) == whole.playing(original, ms)
        now += 1
      }
    }
  }
}
