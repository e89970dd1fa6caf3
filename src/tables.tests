import ./fixtures { six_sample_track, table_of }

fn with_roles(roles: [Role]) -> Tables {
  tracks = List.filled_by(roles.size, i => six_sample_track(roles[i], offset: 12 + 45 * i))
  Tables.of(table_of([700]), tracks, 12 + 45 * roles.size)
}

fn with_edits(lengths: [Int], starts: [Instant]) -> Tables {
  track = Track { ..six_sample_track(:picture), edit_starts: copy starts }
  Tables.of(table_of(lengths), [track], 57)
}

test "the picture comes first, and then each language once" {
  expect with_roles([:picture]).length() == 700
  expect with_roles([:picture, :commentary("en"), :commentary("hi")]).tracks.size == 3
  expect with_roles([]) fails :bad_tracks
  expect with_roles([:commentary("en"), :picture]) fails :bad_tracks
  expect with_roles([:picture, :picture]) fails :bad_tracks
  expect with_roles([:picture, :commentary("en"), :commentary("en")]) fails :bad_tracks
}

test "every edit lies inside every track" {
  expect with_edits([100, 700], [60_000, 0]).length() == 800
  expect with_edits([100, 700], [60_001, 0]) fails :bad_edits
  expect with_edits([100, 700], [0]) fails :bad_edits
  expect with_edits([1 << 52], [0]) fails :bad_edits
  expect with_edits([], []) fails :bad_edits
}

test "every chunk lies inside the data section" {
  expect Tables.of(table_of([700]), [six_sample_track(:picture)], 56) fails :bad_chunks
}
