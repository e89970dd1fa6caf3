import ./fixtures { six_sample_track, table_of }

test "two clips are joined, and each edit skips its lead-in" {
  late = Piece { edit_index: 0, skip: 550, length: 100 }
  early = Piece { edit_index: 0, skip: 105, length: 20 }
  spliced = splice(six_sample_track(:picture), [late, early])
  expect spliced.samples.durations.runs == table_of([10, 10, 10, 10, 10]).runs
  expect spliced.samples.sizes.runs == table_of([8, 3, 7, 9, 1]).runs
  expect spliced.samples.groups.runs == table_of([2, 1, 2]).runs
  expect spliced.stored == [
    Stored { window: Window { first: 3, end: 6 }, at: 0, edit_start: 15_000 },
    Stored { window: Window { first: 0, end: 2 }, at: 3, edit_start: 40_500 },
  ]
}

test "a start between two ticks isn't rounded" {
  spliced = splice(six_sample_track(:picture), [Piece { edit_index: 0, skip: 401, length: 1 }])
  expect spliced.stored[0].edit_start == 100
}
