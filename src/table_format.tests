import random
import ./fixtures { odd_tables, two_track_tables }
import ./generator
import ./runs { max_total }

// The tables of a picture with three samples, at 25 ticks a second. They're worked out by hand.
const by_hand: List<u8> = [
  1, 1, 120,      // one edit of 120 ms
  1,              // one track
  0, 25,          // the picture, and its rate
  1, 3, 1,        // durations
  2, 1, 9, 2, 4,  // sizes
  1, 1, 3,        // keyframes
  1, 1, 3,        // chunk lengths
  1, 1, 12,       // chunk offsets
  0,              // the edit's start
]

fn with_checksum(fields: [u8]) -> List<u8> { concat([crc.crc32(0, fields).be_bytes(), fields]) }

fn with_bytes_at(at: Int, bytes: [u8]) -> Tables {
  decode(with_checksum(concat([by_hand[..at], bytes, by_hand[at + 1..]])), 29)
}

test "the format, worked by hand" {
  tables = decode(with_checksum(by_hand), 29)
  expect tables.length() == 120 and tables.tracks[0].samples.sizes.total == 17
  expect encode(tables) == with_checksum(by_hand)
}

test "a run that's split in two, or a padded number, is read as the same tables" {
  split: List<u8> = [2, 1, 1, 2, 1]  // The durations, as one sample and then two.
  fields = each(concat([by_hand[..6], split, by_hand[9..]]), concat([by_hand[..23], [128, 0]]))
  expect encode(decode(with_checksum(fields), 29)) == with_checksum(by_hand)
}

test "commentary survives a round trip" {
  bytes = encode(two_track_tables())
  decoded = decode(bytes, 102)
  expect decoded.tracks.map(track => track.role) == [:picture, :commentary("en")]
  expect encode(decoded) == bytes
}

// A table has a field that's only for proofs, so tracks have no `==`.
fn fields(track: Track) -> (Role, Rate, List<List<Run>>, List<Instant>) {
  Track { role, rate, samples, chunks, edit_starts } = track
  all_tables = [samples.durations, samples.sizes, samples.groups, chunks.lengths, chunks.steps]
  (role, rate, all_tables.map(table => table.runs), edit_starts)
}

fn expect_round_trip(tables: Tables) {
  decoded = decode(encode(tables), tables.data_size)
  expect decoded.edit_lengths.runs == tables.edit_lengths.runs
  expect decoded.tracks.map(track => fields(track)) == tables.tracks.map(track => fields(track))
}

test "odd tables and generated matches survive a round trip" (seed: Int) {
  var rng = random.new(seed)
  length = rng.between(1, 150)
  expect_round_trip(odd_tables(edit rng, length))
  expect_round_trip(generator.invent_match(edit rng, 30 * length, ["en", "tam"]))
}

fn one_run(value: Positive, count: Positive = 1) -> Runs {
  var table = Runs()
  table.push(value, count)
  table
}

test "the largest numbers survive a round trip" {
  count = max_total - 12
  samples =
    Samples.of(one_run(1, count), one_run(1, count), one_run(count)) else panic("they agree")
  rate = 0xffff_ffff
  picture = Track {
    role: :picture,
    rate,
    samples,
    chunks: Chunks { lengths: one_run(count), steps: one_run(12) },
    edit_starts: [count * 1000 - rate, 0],
  }

  expect_round_trip(Tables.of(one_run(1, count: 2), [picture], max_total))
}

test "a flipped bit is caught by the checksum" {
  var bytes = encode(two_track_tables())
  bytes[each(0..bytes.size)] ^= 4
  expect decode(bytes, 102) fails :bad_checksum
}

test "tables that are too short or too long are refused" {
  expect decode([], 29) fails :malformed_tables
  expect decode(with_checksum(by_hand + [0]), 29) fails :malformed_tables
  expect decode(with_checksum(by_hand[..each(0..by_hand.size)]), 29) fails :malformed_tables
}

test "impossible values are refused, even with a right checksum" {
  huge: List<u8> = [255, 255, 255, 255, 255, 255, 255, 255, 127]
  expect with_bytes_at(4, [2, 'E', 'N']) fails :malformed_tables  // the language
  expect with_bytes_at(5, [0]) fails :malformed_tables            // the rate
  expect with_bytes_at(6, huge) fails :malformed_tables           // a number of runs
  expect with_bytes_at(8, [0]) fails :malformed_tables            // a duration
  expect with_bytes_at(8, huge) fails :malformed_tables
  expect with_bytes_at(7, [4]) fails :bad_counts
  expect with_bytes_at(22, [13]) fails :bad_chunks
  expect with_bytes_at(23, [1]) fails :bad_edits
  expect with_bytes_at(23, huge) fails :bad_edits
}

test "a live match's list of tracks, worked by hand" {
  bytes: List<u8> = [0, 25, 2, 'e', 'n', 0x80, 1]
  channels = [Channel { role: :picture, rate: 25 }, Channel { role: :commentary("en"), rate: 128 }]
  expect decode_channels(bytes) == channels and encode_channels(channels) == bytes
  expect decode_channels(bytes[..each(1, 3, 4, 5, 6)]) fails :malformed_tables
  expect decode_channels([0, 0]) fails :malformed_tables
}

const second_by_hand: List<u8> = [
  120,            // 120 ms
  1,              // the picture begins partway through a group
  1, 3, 1,        // durations
  2, 1, 9, 2, 4,  // sizes
  2, 1, 2, 1, 1,  // keyframes
  0, 0, 0, 0,     // a commentary with no samples
]

test "a second, worked by hand" {
  second = decode_second(second_by_hand)
  expect second.length == 120 and second.sample_bytes() == 17
  expect second.parts.map(part => (part.is_mid_group, Int(part.samples.groups.size)))
    == [(true, 2), (false, 0)]
  expect encode_second(second) == second_by_hand
}

test "a second with impossible values is refused" {
  expect decode_second([]) fails :malformed_tables
  expect decode_second(concat([[0], second_by_hand[1..]])) fails :malformed_tables
  expect decode_second(concat([[0xe9, 7], second_by_hand[1..]])) fails :malformed_tables  // 1001 ms
  expect decode_second(concat([[120, 2], second_by_hand[2..]])) fails :malformed_tables
  expect decode_second(concat([[120, 1, 1, 4], second_by_hand[4..]])) fails :bad_counts
  expect decode_second(second_by_hand + [0]) fails :malformed_tables
}
