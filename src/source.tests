// Cutting a file that's damaged or unfinished, or that changes meanwhile.
import crc
import random
import server/scenarios { CommandResult, read_file_bytes, run_command, write_file }
import ./clips { Clip }
import ./fixtures
import ./main { with_tool }
import ./player
import ./scenes {
  after_seconds, at_each_file_operation, bytes_of, cut_and_play, output_of, random_ranges, refusal,
  reset_match_and_clip, spelled, with_match, write_in_place,
}

// ## Damage

test "a file that isn't whole is refused" with scenarios {
  with_tool(() => {
    _ = output_of("generate -o match --length 1")
    whole = bytes_of("match")
    last = whole.size - 1
    cases: List<(List<u8>, Damage)> = [
      ([], :unknown_format),
      (concat(["CRICKET2", whole[8..]]), :unknown_format),
      (whole[..15], :cut_short),
      (whole[..last], :cut_short),
      (concat([whole[..12], u64(1 << 40).be_bytes(), whole[20..]]), :cut_short),
      (concat([whole[..12], u64(11).be_bytes(), whole[20..]]), :bad_sections),
      (concat([whole[..8], "TABL", whole[12..]]), :bad_sections),
      (concat([whole[..8], "JUNK", whole[12..]]), :bad_sections),
      (whole + [0], :bad_sections),
      (whole[..last] + [1], :bad_checksum),
    ]

    for (bytes, damage) in cases {
      write_file("damaged", bytes)
      expect run_command("info damaged") == refusal("can't read the input: {damage.message}")
    }

    expect run_command("info absent") == refusal("\"absent\": no such file or folder")
  })
}

// A picture and a commentary that each have one sample of 4 bytes. The picture's is at offset 12.
fn file_with_commentary_at(offset: u8) -> List<u8> {
  one_sample: List<u8> = [1, 1, 1, 1, 1, 4, 1, 1, 1, 1, 1, 1]  // Every table but the offsets.
  picture = concat([[0, 25], one_sample, [1, 1, 12, 0]])
  english = concat([[2, 'e', 'n', 25], one_sample, [1, 1, offset, 0]])
  tables = concat([[1, 1, 40, 2], picture, english])
  table_section = fixtures.section("TABL", concat([crc.crc32(0, tables).be_bytes(), tables]))
  concat(["CRICKET1", fixtures.section("DATA", "pictcomm"), table_section])
}

test "a file whose picture and commentary share bytes is refused" with scenarios {
  with_tool(() => {
    write_file("damaged", file_with_commentary_at(each(12, 15)))
    shared = refusal("can't read the input: two of its chunks are on the same bytes")
    expect run_command("cut damaged 0-0.04 -o clip") == shared
    expect run_command("info damaged") == shared and read_file_bytes("clip") is none

    write_file("match", file_with_commentary_at(16))
    cut_and_play("match", "clip", [(0, 40)], ["en"])
  })
}

test "damage to any byte but a sample's stops a cut, and the old highlight stays" with scenarios {
  sound = file_with_commentary_at(16)
  with_tool(() => {
    write_file("clip", "old")
    for at in 0..sound.size {
      if at is 20..=27 { continue }  // The samples have no checksum.
      var damaged = copy sound
      damaged[at] ^= 1
      write_file("damaged", damaged)
      result = run_command("cut damaged 0-0.04 -o clip")
      expect result.exit_code == 1 and result.stderr.starts_with("cutter: can't read the input: ")
      expect bytes_of("clip") == "old".bytes
    }
  })
}

test "damage to a live match's last second stops even a cut of its first" with scenarios {
  with_tool(() => {
    _ = output_of("generate -o match --live --length 6 --until 3")
    var damaged = bytes_of("match")
    damaged[after_seconds(damaged, 2).size + each(5, 25)] ^= 1
    write_file("match", damaged)
    refused = refusal("can't read the input: its tables don't match their checksum")
    expect run_command("cut match 0-1 -o clip") == refused and run_command("info match") == refused
  })
}

test "a cut refuses a device unread, but info looks at it" with scenarios {
  with_tool(() => {
    expect run_command("cut /dev/null 1-2 -o clip")
      == refusal("\"/dev/null\": the path or the operation is invalid")
    expect run_command("info /dev/null")
      == refusal("can't read the input: it isn't a match or a highlight file")
  })
}

// ## Live matches

test "wherever a live match stops, a cut of it is that of the plain match" (seed: Int)
    with scenarios {
  var rng = random.new(seed)
  length = rng.between(1, 6000)
  options = "--length {clips.format_time(length)} --seed {rng.below(1000)} --languages en,hi,ta,ur"
  languages = rng.sample(["en", "hi", "ta", "ur"], rng.between(1, 4)).join(",")
  with_tool(() => {
    _ = output_of("generate -o plain {options}")
    _ = output_of("generate -o whole --live {options}")
    whole = bytes_of("whole")
    ends = player.blocks_of(whole).map(block => block.1)
    count = rng.between(1, ends.size - 1)
    size = if count + 1 < ends.size {
      rng.between(ends[count], ends[count + 1] - 1)
    } else {
      whole.size
    }

    write_file("live", whole[..size])

    reached = min(count * 1000, length)
    ranges = random_ranges(edit rng, 3, reached, longest: reached) + [(reached - 1, reached)]
    for source in ["plain", "live"] {
      _ = output_of("cut {source} {spelled(ranges)} --languages {languages} -o from_{source}")
    }

    expect bytes_of("from_live") == bytes_of("from_plain")
    expect run_command("cut live {Clip { start: 0, end: reached + 1 }} -o clip").exit_code == 1
  })
}

test "a live match may grow at any point of a cut" with scenarios {
  with_match(() => {
    _ = output_of("cut match 0.5-2 -o expected")
    _ = output_of("generate -o whole --live --length 6")
    whole = bytes_of("whole")
    size = after_seconds(whole, 2).size + each(0, 10, 30, 1000)
    at_each_file_operation(
      "cut match 0.5-2 -o clip",
      prepare: () => reset_match_and_clip(whole[..size]),
      interrupt: _ => write_in_place(size, whole[size..]),
      check: (result, _) => {
        expect result == CommandResult {} and bytes_of("clip") == bytes_of("expected")
      },
    )
  })
}

// ## Files that are overwritten

test "a match that's overwritten during a cut never gives a mixed highlight" with scenarios {
  with_tool(() => {
    _ = output_of("generate -o first --length 6")
    _ = output_of("generate -o other --length 7 --seed 2")
    for source in ["first", "other"] { _ = output_of("cut {source} 1-1.1 -o from_{source}") }

    at_each_file_operation(
      "cut match 1-1.1 -o clip",
      prepare: () => {
        write_file("match", bytes_of("first"))
        scenarios.remove_file("clip")
      },
      interrupt: _ => write_file("match", bytes_of("other")),
      check: (result, _) => if read_file_bytes("clip") is some(clip) {
        expect result.exit_code == 0
        expect clip == bytes_of("from_first") or clip == bytes_of("from_other")
      } else {
        expect result.exit_code == 1
      },
    )

    expect bytes_of("clip") == bytes_of("from_first")
  })
}

test "a live match that's overwritten during a cut never gives a mixed highlight" with scenarios {
  other = each("--live --seed 2", "--live --languages hi,en,ta", "")
  with_tool(() => {
    _ = output_of("generate -o first --live --length 6 --until 3")
    _ = output_of("generate -o other --length 7 {other}")
    for source in ["first", "other"] { _ = output_of("cut {source} 0.5-3 -o from_{source}") }

    var refusals = 0
    at_each_file_operation(
      "cut match 0.5-3 -o clip",
      prepare: () => reset_match_and_clip(bytes_of("first")),
      interrupt: _ => write_in_place(0, bytes_of("other")),
      check: (result, _) => {
        if result.exit_code == 0 {
          expect bytes_of("clip") == bytes_of("from_first")
            or bytes_of("clip") == bytes_of("from_other")
        } else {
          expect result.exit_code == 1 and bytes_of("clip") == "old".bytes
          refusals += 1
        }
      },
    )

    expect refusals > 0
  })
}
