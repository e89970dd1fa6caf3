// What a highlight plays, mostly as the plain player in player.tests sees it.
import random
import server/scenarios { CommandResult, run_command, write_file }
import ./clips
import ./fixtures
import ./main { with_tool }
import ./player
import ./scenes { bytes_of, cut_and_play, output_of, random_ranges, spelled, with_match }

// ## Ranges

test "a highlight has its tables first, and plays for as long as its ranges" with scenarios {
  with_match(() => {
    expect output_of("cut match 4.5-6 1-1.25 -o clip --languages ta") == ""
    expect bytes_of("clip").starts_with("CRICKET1TABL")
    lines = output_of("info clip").lines()
    expect lines[0] == "plays for 0:00:01.750"
    expect lines[3].starts_with("picture ") and lines[4].starts_with("ta ") and lines[5] == ""
  })
}

test "ranges may overlap, repeat, come in any order and touch either end" with scenarios {
  ranges = [(5900, 6000), (0, 1), (1999, 2300), (2000, 2040), (2000, 2040), (2040, 2041)]
  with_match(() => cut_and_play("match", "clip", ranges, ["ta", "en", "hi"]))
}

test "nothing drifts over 500 joins" with scenarios {
  var rng = random.new(1)
  ranges = random_ranges(edit rng, 501, length: 6000, longest: 7)
  with_match(() => cut_and_play("match", "clip", ranges, ["en", "hi"]))
}

test "odd files play as they should when they're cut, and cut again" (seed: Int) with scenarios {
  var rng = random.new(seed)
  length = rng.between(1, 150)
  first = random_ranges(edit rng, rng.between(1, 4), length, longest: 60)
  joined = first.sum(((start, end)) => end - start)
  second = random_ranges(edit rng, rng.between(1, 3), joined, longest: joined)
  source = fixtures.odd_file(edit rng, length)
  with_tool(() => {
    write_file("match", source)
    cut_and_play("match", "clip", first, ["hi", "en"])
    cut_and_play("clip", "again", second, ["en"])
  })
}

test "the wickets that generate prints can be cut as they are" with scenarios {
  with_tool(() => {
    write_file("wickets", output_of("generate -o match --length 0.3"))
    _ = output_of("cut match --clips wickets -o clip")
    expect output_of("info clip").starts_with("plays for 0:00:03.000")
  })
}

test "listed ranges come after those on the command line" with scenarios {
  with_match(() => {
    expect run_command("cut match --clips - 3-3.1 -o clip", input: "1-1.2\n") == CommandResult {}
    ranges = [(3000, 3100), (1000, 1200)]
    player.expect_highlight(bytes_of("clip"), bytes_of("match"), ranges, ["en", "hi", "ta"])
  })
}

// ## Extra play

test "extra play gives the very highlight that the longer ranges give" with scenarios {
  (arguments, by_hand) = each(
    ("2-3 --before 0.5 --after 0.25", "1.5-3.25"),
    ("2-3 --before 1", "1-3"),
    ("2-3 --after 1", "2-4"),
    ("2-3 0-6 --before 0 --after 0", "2-3 0-6"),
    ("5-6 0-1 --before 2 --after 3", "3-6 0-4"),
    ("3-4 1-2 1-2 --before 0.5 --after 0.5", "2.5-4.5 0.5-2.5 0.5-2.5"),
    ("2-3 --before 9223372036854775.807 --after 9223372036854775.807", "0-6"),
    ("2-3 --before 9223372036854775.808 --after 99999999999999999999:00:00", "0-6"),
  )

  with_match(() => {
    _ = output_of("cut match {arguments} -o clip")
    _ = output_of("cut match {by_hand} -o expected")
    expect bytes_of("clip") == bytes_of("expected")
  })
}

// Cuts with extra play, and has the plain player check every millisecond of the result. The ranges
// that it expects grow a millisecond at a time, for as long as the source has more.
fn widen_and_play(edit rng: random.Rng, source: Str, out: Str, length: Int) -> Int {
  ranges = random_ranges(edit rng, rng.between(1, 3), length, longest: 30)
  before = rng.below(40)
  after = rng.below(40)
  extra = "--before {clips.format_time(before)} --after {clips.format_time(after)}"
  _ = output_of("cut {source} {spelled(ranges)} {extra} -o {out}")

  var shown = copy ranges
  for edit range in shown {
    for _ in 0..before {
      if range.0 > 0 { range.0 -= 1 }
    }

    for _ in 0..after {
      if range.1 < length { range.1 += 1 }
    }
  }

  player.expect_highlight(bytes_of(out), bytes_of(source), shown, ["en", "hi"])
  shown.sum(((start, end)) => end - start)
}

test "extra play is what a viewer sees beside the range, even across a join" (seed: Int)
    with scenarios {
  var rng = random.new(seed)
  length = rng.between(1, 150)
  source = fixtures.odd_file(edit rng, length)
  with_tool(() => {
    write_file("match", source)
    joined = widen_and_play(edit rng, "match", "clip", length)
    _ = widen_and_play(edit rng, "clip", "again", joined)
  })
}
