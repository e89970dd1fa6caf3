import random
import ./fixtures { odd_tables, six_sample_track, table_of }
import ./generator
import ./table_format

// Joins a match's first seconds, with no bytes between their samples.
fn joined(tables: Tables, count: Int) -> Tables {
  var so_far = Joined(channels_of(tables)), offset = 12
  for index in 0..count {
    second = second_of(tables, index)
    so_far.add(second, offset)
    offset += Int(second.sample_bytes())
  }

  so_far.into_tables(offset)
}

// For each sample, its tick, its duration, its size and whether it's a keyframe.
fn listed(samples: Samples) -> List<(Int, Int, Int, Bool)> {
  Samples { durations, sizes, groups } = samples
  List.filled_by(samples.count(), i => {
    is_keyframe = groups.start(groups.index_at(i)) == i
    (Int(durations.start(i)), Int(durations.item(i)), Int(sizes.item(i)), is_keyframe)
  })
}

type Length = Int where 1 <= it <= 6000

test "all of a generated match's seconds join into its own tables" (seed: Int, length: Length) {
  var rng = random.new(seed)
  whole = generator.invent_match(edit rng, length, ["en", "hi", "ta", "ur"])
  expect table_format.encode(joined(whole, length.ceil_div(1000))) == table_format.encode(whole)
}

test "N seconds hold the samples that begin before N seconds" (seed: Int, length: Length) {
  var rng = random.new(seed)
  whole = odd_tables(edit rng, length)
  count = rng.between(1, length.ceil_div(1000))
  start = joined(whole, count)
  expect start.length() == min(count * 1000, length) and channels_of(start) == channels_of(whole)
  for index, track in whole.tracks {
    expect listed(start.tracks[index].samples)
      == listed(track.samples).filter(sample => sample.0 < count * track.rate)
  }
}

test "a group may cross several seconds, and a second may have no sample" {
  track = Track { ..six_sample_track(:picture), rate: 10 }
  whole = Tables.of(table_of([7000]), [track], 57)
  parts = List.filled_by(7, index => second_of(whole, index).parts[0])
  expect parts.map(part => Int(part.samples.count())) == [1, 1, 1, 0, 1, 1, 1]
  expect parts.map(part => part.is_mid_group) == [false, true, true, false, false, true, false]
  expect listed(joined(whole, 7).tracks[0].samples) == listed(track.samples)
}

test "a second that doesn't fit the match is refused" {
  part = Part { is_mid_group: false, samples: fixtures.six_samples() }
  var so_far = Joined([Channel { role: :picture, rate: 100 }])
  expect (copy so_far).into_tables(12) fails Damage.cut_short
  (second, damage) = each(
    (Second { length: 700, parts: [] }, Damage.bad_tracks),
    (Second { length: 700, parts: [Part { ..part, is_mid_group: true }] }, Damage.bad_counts),
    (Second { length: 701, parts: [part] }, Damage.bad_edits),
  )

  so_far.add(second, 12) catch Damage(found) {
    expect found == damage
    return
  }

  panic("it was accepted")
}
