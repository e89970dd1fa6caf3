import ./fixtures { table_of }

test "a clip inside one edit is one piece" {
  expect split(Clip { start: 100, end: 150 }, table_of([100, 50, 70]))
    == [Piece { edit_index: 1, skip: 0, length: 50 }]
}

test "a clip is split at each join that it crosses" {
  expect split(Clip { start: 99, end: 160 }, table_of([100, 50, 70])) == [
    Piece { edit_index: 0, skip: 99, length: 1 },
    Piece { edit_index: 1, skip: 0, length: 50 },
    Piece { edit_index: 2, skip: 0, length: 10 },
  ]
}
