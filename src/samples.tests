import ./fixtures { six_samples, table_of }

test "a clip that starts between keyframes is stored from the one before" {
  expect six_samples().window(25_000, 45_000) == Window { first: 0, end: 4 }
  expect six_samples().window(39_999, 40_000) == Window { first: 0, end: 3 }
}

test "a clip that starts on a keyframe has no lead-in" {
  expect six_samples().window(0, 1) == Window { first: 0, end: 1 }
  expect six_samples().window(40_000, 50_000) == Window { first: 3, end: 4 }
}

test "a sample is stored if any of it is in the clip" {
  expect six_samples().window(40_000, 50_001) == Window { first: 3, end: 5 }
  expect six_samples().window(69_999, 70_000) == Window { first: 5, end: 6 }
}

test "tables that disagree about the number of samples are refused" {
  expect Samples.of(table_of([1, 1]), table_of([1]), table_of([2])) is none
  expect Samples.of(table_of([1, 1]), table_of([1, 1]), table_of([3])) is none
}
