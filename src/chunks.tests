import ./fixtures { table_of }

fn sizes() -> Runs { table_of([9, 1, 2, 8, 3, 7]) }

// The chunks take up bytes 12 to 22, 30 to 43, and 50 to 57.
fn three_chunks() -> Chunks {
  Chunks { lengths: table_of([2, 3, 1]), steps: table_of([12, 18, 20]) }
}

test "a window may begin and end inside chunks" {
  expect three_chunks().locate(sizes(), Window { first: 1, end: 4 }) == [
    Extent { first: 1, samples: 1, offset: 21, size: 1 },
    Extent { first: 2, samples: 2, offset: 30, size: 10 },
  ]
  expect three_chunks().locate(sizes(), Window { first: 3, end: 4 })
    == [Extent { first: 3, samples: 1, offset: 32, size: 8 }]
}

test "chunks have to end inside the section" {
  expect three_chunks().fit(sizes(), 57)
  expect not three_chunks().fit(sizes(), 56)
}

test "chunks can't overlap the header" {
  expect Chunks { ..three_chunks(), steps: table_of([12, 10, 13]) }.fit(sizes(), 99)
  expect not Chunks { ..three_chunks(), steps: table_of([11, 18, 20]) }.fit(sizes(), 99)
}

test "each sample has a chunk, and each chunk an offset" {
  expect not Chunks { ..three_chunks(), lengths: table_of([2, 2, 1]) }.fit(sizes(), 99)
  expect not Chunks { ..three_chunks(), steps: table_of([12, 18]) }.fit(sizes(), 99)
}

test "a layout interleaves its tracks with no gaps" {
  var layout = Layout(2)
  layout.place(0, samples: 2, size: 10)
  layout.place(1, samples: 1, size: 8)
  layout.place(0, samples: 3, size: 13)
  layout.place(1, samples: 1, size: 7)
  layout.place(0, samples: 1, size: 7)
  expect layout.section_size == 57
  expect layout.tracks[0].locate(sizes(), Window { first: 0, end: 6 }).map(extent => extent.offset)
    == [12, 30, 50]
}
