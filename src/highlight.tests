import crc
import random
import ./fixtures { six_sample_track, table_of, two_track_tables }
import ./generator
import ./summary
import ./table_format

fn silent() -> Tables { Tables.of(table_of([700]), [six_sample_track(:picture)], 57) }

fn five_seconds() -> Tables {
  var rng = random.new(1)
  generator.invent_match(edit rng, 5000, ["en", "hi", "ta"])
}

test "a clip's bytes are copied from its keyframe on" {
  highlight = plan(silent(), [Clip { start: 550, end: 650 }, Clip { start: 105, end: 125 }], [])
  expect highlight.spans
    == [Span { offset: 32, size: 11 }, Span { offset: 50, size: 7 }, Span { offset: 12, size: 10 }]
  expect highlight.tables.edit_lengths.runs == table_of([100, 20]).runs
  expect highlight.tables.tracks[0].chunks.steps.runs == table_of([12, 11, 7]).runs
}

test "unused bytes are left behind, even by a cut of the whole file" {
  highlight = plan(silent(), [Clip { start: 0, end: 700 }], [])
  expect highlight.spans
    == [Span { offset: 12, size: 10 }, Span { offset: 30, size: 13 }, Span { offset: 50, size: 7 }]
  expect highlight.tables.sample_bytes() == 30
}

test "the whole of a match is one span" {
  source = five_seconds()
  expect plan(source, [Clip { start: 0, end: 5000 }], source.languages()).spans
    == [Span { offset: 12, size: source.sample_bytes() }]
}

test "the languages come in the order that they're asked for" {
  tables = plan(five_seconds(), [Clip { start: 0, end: 1 }], ["ta", "en"]).tables
  expect tables.tracks.map(track => (track.role.label(), track.rate))
    == [("picture", 90_000), ("ta", 32_000), ("en", 48_000)]
}

test "what the source doesn't have is refused" {
  whole = Clip { start: 0, end: 700 }
  expect plan(silent(), [], []) fails Refusal.no_clips
  expect plan(silent(), [whole, Clip { start: 0, end: 701 }], []) fails Refusal.past_the_end(_, 700)
  expect plan(silent(), [whole], ["en"]) fails Refusal.missing_language("en", [])
}

test "clips that extra play makes touch or overlap stay separate, in their order" {
  written = [
    Clip { start: 600, end: 690 },
    Clip { start: 10, end: 50 },
    Clip { start: 100, end: 590 },
  ]
  by_hand = [
    Clip { start: 580, end: 700 },
    Clip { start: 0, end: 80 },
    Clip { start: 80, end: 620 },
  ]
  highlight = plan(silent(), written, [], Extra { before: 20, after: 30 })
  expect highlight.tables.edit_lengths.runs == table_of([120, 80, 540]).runs
  expect highlight.spans == plan(silent(), by_hand, []).spans
}

test "a clip that runs past the end is refused without its extra play" {
  expect plan(silent(), [Clip { start: 600, end: 701 }], [], Extra {
    before: 5,
    after: 5,
  }) fails Refusal.past_the_end(Clip { start: 600, end: 701 }, 700)
}

// The checksum hides most damage from the checks behind it, so this test mends it.
test "tables that are wrong in one byte are refused, or else cut without a panic" {
  sound = table_format.encode(two_track_tables())
  for at in 4..sound.size {
    for byte in 0..256 {
      var bytes = copy sound[4..]
      bytes[at - 4] = u8(byte)
      source = table_format.decode(concat([crc.crc32(0, bytes).be_bytes(), bytes]), 102) catch _ {
        continue
      }

      ranges = [
        Clip { start: source.length() / 2, end: source.length() },
        Clip { start: 0, end: 1 },
      ]
      highlight = plan(source, ranges, source.languages())
      expect highlight.spans.all(span => span.offset >= 12 and span.offset + span.size <= 102)
      expect summary.describe(source).starts_with("plays for")
    }
  }
}
