// Small values that several files of tests share.
import random { Rng }
import ./chunks { Chunks, Layout }
import ./recording { Recording, Role, Track }
import ./runs { Runs }
import ./samples { Samples }
import ./tables

pub fn table_of(items: [Int]) -> Runs {
  var table = Runs()
  for item in items { table.push(item) }
  table
}

// The samples begin at ticks 0, 10, 20, 40, 50 and 60. The keyframes are at 0, 40 and 60.
pub fn six_samples() -> Samples {
  durations = table_of([10, 10, 20, 10, 10, 10])
  Samples.of(durations, table_of([9, 1, 2, 8, 3, 7]), table_of([3, 2, 1])) else panic("they agree")
}

// It lasts for 700 ms, and its last chunk ends at byte 57.
pub fn six_sample_track(role: Role) -> Track {
  chunks = Chunks { lengths: table_of([2, 3, 1]), steps: table_of([12, 18, 20]) }
  Track { role, rate: 100, samples: six_samples(), chunks, edit_starts: [0] }
}

// Returns a file that's far less regular than a generated match. It has a picture, en and hi, and
// lasts for `length` ms. Its clocks are odd, its commentary has keyframes, and its chunks are badly
// interleaved.
pub fn odd_file(edit rng: Rng, length: Int) -> List<u8> {
  roles: List<Role> = [:picture, :commentary("en"), :commentary("hi")]
  rates = roles.map(_ => rng.choice([1, 7, 25, 999, 1000, 44_100, 0xffff_ffff]) else never)
  all_samples = rates.map(rate => odd_samples(edit rng, rate, length))
  layout = odd_layout(edit rng, all_samples)
  tracks = List.filled_by(roles.size, i => Track {
    role: roles[i],
    rate: rates[i],
    samples: all_samples[i],
    chunks: layout.tracks[i],
    edit_starts: [0],
  })

  recording = Recording.of(table_of([length]), tracks, layout.section_size)
  data = concat(["DATA", u64(recording.data_size).be_bytes(), rng.bytes(recording.sample_bytes())])
  index = tables.encode(recording)
  concat(["CRICKET1", data, "TABL", u64(12 + index.size).be_bytes(), index])
}

fn odd_samples(edit rng: Rng, rate: Int, length: Int) -> Samples {
  var durations = Runs(), sizes = Runs(), groups = Runs()
  while durations.total * 1000 < length * rate {
    count = rng.between(1, 4)
    groups.push(count)
    for _ in 0..count {
      durations.push(rng.between(1, 2) * max(rate / 200, 1))
      sizes.push(rng.between(3, 4))
    }
  }

  Samples.of(durations, sizes, groups) else panic("they agree")
}

fn odd_layout(edit rng: Rng, tracks: [Samples]) -> Layout {
  var layout = Layout(tracks.size)
  while layout.tracks.sum(chunks => chunks.lengths.total) < tracks.sum(samples => samples.count()) {
    track = rng.below(tracks.size)
    sizes = tracks[track].sizes
    first = layout.tracks[track].lengths.total
    end = min(first + rng.between(1, 5), sizes.size)
    if first < end {
      layout.place(track, end - first, sizes.start(end) - sizes.start(first))
    }
  }

  layout
}
