type Length = Int where 1 <= it <= 20_000

test "a match of any length has sound tables, and wickets inside it" (seed: Int, length: Length) {
  var rng = random.new(seed)
  tables = invent_match(edit rng, length, ["en", "hi", "ta", "bn", "ur"])
  expect tables.length() == length
  expect tables.tracks.map(track => track.rate) == [90_000, 48_000, 44_100, 32_000, 8000, 48_000]
  expect tables.data_size == 12 + tables.tracks.sum(track => track.samples.sizes.total)
  expect invent_wickets(edit rng, length).all(wicket => wicket.clip.end <= length)
}

test "the picture is irregular enough to try a cutter" {
  var rng = random.new(1)
  picture = invent_match(edit rng, 120_000, []).tracks[0].samples
  expect picture.durations.runs.size > 5 and picture.groups.runs.size > 5
}

test "a match that the tables can't hold is refused" {
  var rng = random.new(1)
  expect invent_match(edit rng, 1 << 52, []) fails TooLarge {}
}

test "a supply gives the same bytes however they're asked for" (seed: Int) {
  var rng = random.new(seed)
  sizes = List.filled_by(5, _ => rng.below(rng.choice([2, 9000, 140_000]) else never))
  var supply = ByteSupply(rng, sizes.sum()), expected = List<u8>()
  invent_bytes(edit rng, sizes.sum(), block => expected.extend(block))
  expect sizes.flat_map(size => supply.next(size)) == expected
}
