// Small values that several files of tests share.
import random { Rng }
import ./chunks { Chunks }
import ./runs { Runs }
import ./samples { Samples }
import ./table_format
import ./tables { Role, Tables, Track }

pub fn table_of(items: [Int]) -> Runs {
  var table = Runs()
  for item in items { table.push(item) }
  table
}

// The samples begin at ticks 0, 10, 20, 40, 50 and 60. The keyframes are at 0, 40 and 60.
pub fn six_samples() -> Samples {
  durations = table_of([10, 10, 20, 10, 10, 10])
  Samples.of(durations, table_of([9, 1, 2, 8, 3, 7]), table_of([3, 2, 1])) else panic("they agree")
}

// It lasts for 700 ms. Its chunks are spread over 45 bytes from `offset`, so by default the last
// ends at byte 57.
pub fn six_sample_track(role: Role, offset: Int = 12) -> Track {
  chunks = Chunks { lengths: table_of([2, 3, 1]), steps: table_of([offset, 18, 20]) }
  Track { role, rate: 100, samples: six_samples(), chunks, edit_starts: [0] }
}

// A picture and then a commentary, in a data section of 102 bytes.
pub fn two_track_tables() -> Tables {
  tracks = [six_sample_track(:picture), six_sample_track(:commentary("en"), offset: 57)]
  Tables.of(table_of([700]), copy tracks, 102)
}

// Returns tables that are far less regular than a generated match's. They have a picture, en and
// hi, and last for `length` ms. The clocks are odd, the commentary has keyframes, and the chunks
// are badly interleaved, with unused bytes before, between and after them.
pub fn odd_tables(edit rng: Rng, length: Int) -> Tables {
  roles: List<Role> = [:picture, :commentary("en"), :commentary("hi")]
  rates = roles.map(_ => rng.choice([1, 7, 25, 999, 1000, 44_100, 0xffff_ffff]) else never)
  all_samples = rates.map(rate => odd_samples(edit rng, rate, length))
  (all_chunks, data_size) = odd_layout(edit rng, all_samples)
  tracks = List.filled_by(roles.size, i => Track {
    role: roles[i],
    rate: rates[i],
    samples: all_samples[i],
    chunks: all_chunks[i],
    edit_starts: [0],
  })

  Tables.of(table_of([length]), tracks, data_size)
}

// Returns a file for odd tables, which come first or last. Even its unused bytes are
// random, so a cut that takes one in place of a sample's is noticed.
pub fn odd_file(edit rng: Rng, length: Int) -> List<u8> {
  tables = odd_tables(edit rng, length)
  data = section("DATA", rng.bytes(tables.sample_bytes()))
  table_section = section("TABL", table_format.encode(tables))
  concat(["CRICKET1", if rng.chance(0.5) { data + table_section } else { table_section + data }])
}

pub fn section(tag: Str, contents: [u8]) -> List<u8> {
  concat([tag, u64(12 + contents.size).be_bytes(), contents])
}

fn odd_samples(edit rng: Rng, rate: Int, length: Int) -> Samples {
  var durations = Runs(), sizes = Runs(), groups = Runs()
  while durations.total * 1000 < length * rate {
    count = rng.between(1, 4)
    groups.push(count)
    for _ in 0..count {
      durations.push(rng.between(1, 2) * max(rate / 200, 1))
      sizes.push(rng.between(3, 4))
    }
  }

  Samples.of(durations, sizes, groups) else panic("they agree")
}

// Returns each track's chunks, and the size of the data section.
fn odd_layout(edit rng: Rng, tracks: [Samples]) -> (List<Chunks>, Int) {
  var placed = tracks.map(_ => Chunks { lengths: Runs(), steps: Runs() })
  var offset = 12 + odd_gap(edit rng)
  while placed.sum(chunks => chunks.lengths.total) < tracks.sum(samples => samples.count()) {
    track = rng.below(tracks.size)
    sizes = tracks[track].sizes
    edit chunks = placed[track]
    first = chunks.lengths.total
    end = min(first + rng.between(1, 5), sizes.size)
    if first < end {
      chunks.lengths.push(end - first)
      chunks.steps.push(offset - chunks.steps.total)
      offset += sizes.start(end) - sizes.start(first) + odd_gap(edit rng)
    }
  }

  (placed, offset)
}

// Half of the chunks have no gap after them, since a cut reads such neighbors together.
fn odd_gap(edit rng: Rng) -> Int {
  if rng.chance(0.5) { 0 } else { rng.between(1, 5) }
}
