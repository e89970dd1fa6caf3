import ./runs { Positive }

fn table_of(items: [Positive]) -> Runs {
  var table = Runs()
  for item in items { table.push(item) }
  table
}

// The samples begin at ticks 0, 10, 20, 40, 50 and 60. The keyframes are at 0, 40 and 60.
fn six_samples() -> Samples {
  durations = table_of([10, 10, 20, 10, 10, 10])
  Samples.of(durations, table_of([9, 1, 2, 8, 3, 7]), table_of([3, 2, 1])) else panic("they agree")
}

test "a clip that starts between keyframes is stored from the one before" {
  expect six_samples().window(25_000, 45_000) == Window { first: 0, end: 4 }
  expect six_samples().window(39_999, 40_000) == Window { first: 0, end: 3 }
}

test "a clip that starts on a keyframe has no lead-in" {
  expect six_samples().window(0, 1) == Window { first: 0, end: 1 }
  expect six_samples().window(40_000, 50_000) == Window { first: 3, end: 4 }
}

test "a sample is stored if any of it is in the clip" {
  expect six_samples().window(40_000, 50_001) == Window { first: 3, end: 5 }
  expect six_samples().window(69_999, 70_000) == Window { first: 5, end: 6 }
}

test "tables that disagree about the number of samples are refused" {
  expect Samples.of(table_of([1, 1]), table_of([1]), table_of([2])) is none
  expect Samples.of(table_of([1, 1]), table_of([1, 1]), table_of([3])) is none
}
