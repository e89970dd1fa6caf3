// Small values that several files of tests share.
import ./chunks { Chunks }
import ./recording { Role, Track }
import ./runs { Runs }
import ./samples { Samples }

pub fn table_of(items: [Int]) -> Runs {
  var table = Runs()
  for item in items { table.push(item) }
  table
}

// The samples begin at ticks 0, 10, 20, 40, 50 and 60. The keyframes are at 0, 40 and 60.
pub fn six_samples() -> Samples {
  durations = table_of([10, 10, 20, 10, 10, 10])
  Samples.of(durations, table_of([9, 1, 2, 8, 3, 7]), table_of([3, 2, 1])) else panic("they agree")
}

// It lasts for 700 ms, and its last chunk ends at byte 57.
pub fn six_sample_track(role: Role) -> Track {
  chunks = Chunks { lengths: table_of([2, 3, 1]), steps: table_of([12, 18, 20]) }
  Track { role, rate: 100, samples: six_samples(), chunks, edit_starts: [0] }
}
