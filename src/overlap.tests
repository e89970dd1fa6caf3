import ./chunks { Chunks }
import ./fixtures { six_sample_track, table_of }
import ./samples { Samples }

// A chunk of one sample, which comes `gap` bytes after the track's chunk before it.
data Spot { gap: Gap, size: SampleSize }
type Gap = Int where 0 <= it <= 12
type SampleSize = Int where 1 <= it <= 3
type Spots = List<Spot> where it.size <= 3
type FewTracks = List<Spots> where it.size <= 4

// Returns the track, and the offset of each byte that it uses.
fn track_at(spots: [Spot]) -> (Track, List<Int>) {
  var steps = List<Int>(), used = List<Int>(), free_from = 12
  for spot in spots {
    start = free_from + spot.gap
    steps.push(start - steps.sum())
    used += List.filled_by(spot.size, i => start + i)
    free_from = start + spot.size
  }

  ones = table_of(spots.map(_ => 1))
  samples = Samples.of(ones, table_of(spots.map(spot => spot.size)), ones) else panic("they agree")
  chunks = Chunks { lengths: ones, steps: table_of(steps) }
  (Track { role: :picture, rate: 1, samples, chunks, edit_starts: [] }, used)
}

fn expect_apart_unless_a_byte_is_used_twice(layouts: [List<Spot>]) {
  placed = layouts.map(spots => track_at(spots))
  used = placed.flat_map(((_, offsets)) => offsets)
  expect chunks_are_apart(placed.map(((track, _)) => track)) == (Set.of(used).size == used.size)
}

test "chunks are apart unless a byte is used twice" (layouts: FewTracks) {
  expect_apart_unless_a_byte_is_used_twice(layouts.map(spots => copy spots[..]))
}

test "a chunk may touch another track's, or fill its gap, but not cover any of it" {
  picture: List<Spot> = [Spot { gap: 1, size: 3 }, Spot { gap: 2, size: 1 }]
  english: List<Spot> = [Spot { gap: 9, size: 2 }]
  for gap in 0..=12 {
    for size in 1..=3 {
      expect_apart_unless_a_byte_is_used_twice([picture, english, [Spot { gap, size }]])
    }
  }
}

test "one track's chunks can't overlap each other" {
  track = six_sample_track(:picture)
  touching = Chunks { ..track.chunks, steps: table_of([12, 10, 13]) }
  overlapping = Chunks { ..track.chunks, steps: table_of([12, 9, 14]) }
  expect chunks_are_apart([Track { ..track, chunks: touching }])
  expect not chunks_are_apart([Track { ..track, chunks: overlapping }])
}
