// These tests run the real main on a simulated machine.
import crc
import file_details
import sim
import unix
import server/scenarios {
  CommandResult, HostProcess, check_all_or_nothing, check_concurrent, main_host, read_file_bytes,
  run_command, write_file,
}
import ./fixtures
import ./player

fn with_tool(scene: fn()) { scenarios.run(main, autostart: false, scene) }

// Runs a command that has to succeed, and returns what it prints.
fn output_of(arguments: Str) -> Text {
  result = run_command(arguments)
  expect result.exit_code == 0 and result.stderr == ""
  result.stdout
}

fn bytes_of(path: Str) -> List<u8> { read_file_bytes(path) else panic("{path} is missing") }

fn refusal(message: Str, exit_code: Int = 1) -> CommandResult {
  CommandResult { exit_code, stderr: "cutter: {message}\n" }
}

test "the seed decides the match" with scenarios {
  with_tool(() => {
    expect output_of("generate -o a --length 30") == output_of("generate -o b --length 30")
    expect output_of("generate -o c --length 30 --seed 2").lines().size == 10
    expect bytes_of("a") == bytes_of("b") and bytes_of("a") != bytes_of("c")
    expect bytes_of("a").starts_with("CRICKET1DATA")
  })
}

test "generate refuses wrong options" with scenarios {
  with_tool(() => {
    for option in ["--length 0", "--length soon", "--languages en,en", "--languages English"] {
      expect run_command("generate -o a {option}").exit_code == 2
    }

    expect run_command("generate -o a --length 100000000:00:00")
      == refusal("the result would be too large for the container")
    expect read_file_bytes("a") is none
  })
}

test "whatever fails, a match is written whole or not at all" with scenarios {
  with_tool(() => check_all_or_nothing("generate -o a --length 1"))
}

test "info reads a generated match" with scenarios {
  with_tool(() => {
    _ = output_of("generate -o match --length 2.5 --languages ta")
    lines = output_of("info match").lines().map(line => line.words().list().join(" "))
    expect lines[0] == "plays for 0:00:02.500"
    expect lines[3].starts_with("picture 90000 ") and lines[4].starts_with("ta 48000 118 118 3 ")
  })
}

test "a file that isn't whole is refused" with scenarios {
  with_tool(() => {
    _ = output_of("generate -o match --length 1")
    whole = bytes_of("match")
    last = whole.size - 1
    cases: List<(List<u8>, Damage)> = [
      ([], :unknown_format),
      (concat(["CRICKET2", whole[8..]]), :unknown_format),
      (whole[..15], :cut_short),
      (whole[..last], :cut_short),
      (concat([whole[..12], u64(1 << 40).be_bytes(), whole[20..]]), :cut_short),
      (concat([whole[..12], u64(11).be_bytes(), whole[20..]]), :bad_sections),
      (concat([whole[..8], "TABL", whole[12..]]), :bad_sections),
      (concat([whole[..8], "JUNK", whole[12..]]), :bad_sections),
      (whole + [0], :bad_sections),
      (whole[..last] + [1], :bad_checksum),
    ]

    for (bytes, damage) in cases {
      write_file("damaged", bytes)
      expect run_command("info damaged") == refusal("can't read the input: {damage.message}")
    }

    expect run_command("info absent") == refusal("\"absent\": no such file or folder")
  })
}

// A picture and a commentary that each have one sample of 4 bytes. The picture's is at offset 12.
fn file_with_commentary_at(offset: u8) -> List<u8> {
  one_sample: List<u8> = [1, 1, 1, 1, 1, 4, 1, 1, 1, 1, 1, 1]  // Every table but the offsets.
  picture = concat([[0, 25], one_sample, [1, 1, 12, 0]])
  english = concat([[2, 'e', 'n', 25], one_sample, [1, 1, offset, 0]])
  tables = concat([[1, 1, 40, 2], picture, english])
  table_section = fixtures.section("TABL", concat([crc.crc32(0, tables).be_bytes(), tables]))
  concat(["CRICKET1", fixtures.section("DATA", "pictcomm"), table_section])
}

test "a file whose picture and commentary share bytes is refused" with scenarios {
  with_tool(() => {
    write_file("damaged", file_with_commentary_at(each(12, 15)))
    shared = refusal("can't read the input: two of its chunks are on the same bytes")
    expect run_command("cut damaged 0-0.04 -o clip") == shared
    expect run_command("info damaged") == shared and read_file_bytes("clip") is none

    write_file("match", file_with_commentary_at(16))
    cut_and_play("match", "clip", [(0, 40)], ["en"])
  })
}

test "damage to any byte but a sample's stops a cut, and the old highlight stays" with scenarios {
  sound = file_with_commentary_at(16)
  with_tool(() => {
    write_file("clip", "old")
    for at in 0..sound.size {
      if at is 20..=27 { continue }  // The samples have no checksum.
      var damaged = copy sound
      damaged[at] ^= 1
      write_file("damaged", damaged)
      result = run_command("cut damaged 0-0.04 -o clip")
      expect result.exit_code == 1 and result.stderr.starts_with("cutter: can't read the input: ")
      expect bytes_of("clip") == "old".bytes
    }
  })
}

fn with_match(scene: fn()) {
  with_tool(() => {
    _ = output_of("generate -o match --length 6")
    scene()
  })
}

test "a highlight has its tables first, and plays for as long as its ranges" with scenarios {
  with_match(() => {
    expect output_of("cut match 4.5-6 1-1.25 -o clip --languages ta") == ""
    expect bytes_of("clip").starts_with("CRICKET1TABL")
    lines = output_of("info clip").lines()
    expect lines[0] == "plays for 0:00:01.750"
    expect lines[3].starts_with("picture ") and lines[4].starts_with("ta ") and lines[5] == ""
  })
}

test "a refused cut leaves the match and the old highlight alone" with scenarios {
  with_match(() => {
    before = bytes_of("match")
    write_file("clip", "old")
    expect run_command("cut match -o clip") == refusal("there are no ranges to cut", exit_code: 2)
    expect run_command("cut match 1-2 5-6.001 -o clip")
      == refusal("0:00:05.000-0:00:06.001 runs past the end, at 0:00:06.000")
    expect run_command("cut match 1-2 -o clip --languages en,fr")
      == refusal("there's no commentary in fr, only in en, hi, ta")
    expect run_command("cut match 2-1 -o clip")
      == refusal("\"2-1\" isn't a range: it has to end after it starts", exit_code: 2)
    expect run_command("cut match 1-2 -o ./match")
      == refusal("--out is the file that's being cut", exit_code: 2)
    expect bytes_of("match") == before and bytes_of("clip") == "old".bytes
  })
}

test "whatever fails, a highlight is written whole or not at all" with scenarios {
  with_match(() => check_all_or_nothing("cut match 1-1.1 -o clip"))
}

fn all_files() -> Map<Text, List<u8>> { main_host().edit_disk(disk => disk.files) }

// Runs a command once for each of its file operations. Each run begins with `prepare`, and pauses
// just before that operation for `interrupt`. Then `check` gets what both of them gave. A last run
// is left alone, and has to succeed.
fn at_each_file_operation<T>(
  command: Str,
  prepare: fn(),
  interrupt: concurrent fn(HostProcess) -> T,
  check: fn(CommandResult, T),
) {
  for operation in 1..=150 {
    prepare()
    process = scenarios.start_command(command)

    // If `interrupt` has to wait its turn, the pause must end before a rename's limit of 30 s.
    (ended, interrupted) = sim.pause_at_file_operation(
      operation,
      10s,
      () => process.wait_for_exit(1m),
      _ => interrupt(process),
    )

    exit_code = ended else panic("the command didn't end")
    outcome = interrupted else {
      expect exit_code == 0 and operation > 1
      return
    }

    check(CommandResult { exit_code, stdout: process.stdout(), stderr: process.stderr() }, outcome)
  }

  panic("the command has more file operations than were tried")
}

test "a command that's told to stop leaves the files as they were, or finished" with scenarios {
  command = each("cut match 1-1.1 -o clip", "generate -o clip --length 1")
  signal: unix.SignalKind = each(:int, :term, :hup)
  with_match(() => {
    _ = output_of(command)
    finished = all_files()
    write_file("clip", "old")
    before = all_files()
    at_each_file_operation(
      command,
      prepare: () => write_file("clip", "old"),
      interrupt: process => process.signal(signal),
      check: (result, _) => {
        expect result.exit_code == 128 + signal.number
        expect all_files() == before or all_files() == finished
      },
    )

    expect all_files() == finished and finished.keys().sorted() == ["clip", "match"]
  })
}

test "a cut beside another command acts as if one ran after the other" with scenarios {
  other = each("cut match 3-3.1 -o clip", "generate -o match --length 2 --seed 2")
  with_match(() => check_concurrent("cut match 1-1.1 -o clip", other))
}

// Returns ranges of milliseconds as a command line has them.
fn spelled(ranges: [(Int, Int)]) -> Text {
  ranges.map(((start, end)) => "{Clip { start, end }}").join(" ")
}

// Cuts ranges of milliseconds, and has the plain player check every millisecond of the result.
fn cut_and_play(source: Str, out: Str, ranges: [(Int, Int)], languages: [Text]) {
  _ = output_of("cut {source} {spelled(ranges)} -o {out} --languages {languages.join(",")}")
  player.expect_highlight(bytes_of(out), bytes_of(source), ranges, languages)
}

fn random_ranges(edit rng: random.Rng, count: Int, length: Int, longest: Int) -> List<(Int, Int)> {
  List.filled_by(count, _ => {
    start = rng.below(length)
    (start, rng.between(start + 1, min(start + longest, length)))
  })
}

test "ranges may overlap, repeat, come in any order and touch either end" with scenarios {
  ranges = [(5900, 6000), (0, 1), (1999, 2300), (2000, 2040), (2000, 2040), (2040, 2041)]
  with_match(() => cut_and_play("match", "clip", ranges, ["ta", "en", "hi"]))
}

test "nothing drifts over 500 joins" with scenarios {
  var rng = random.new(1)
  ranges = random_ranges(edit rng, 501, length: 6000, longest: 7)
  with_match(() => cut_and_play("match", "clip", ranges, ["en", "hi"]))
}

test "odd files play as they should when they're cut, and cut again" (seed: Int) with scenarios {
  var rng = random.new(seed)
  length = rng.between(1, 150)
  first = random_ranges(edit rng, rng.between(1, 4), length, longest: 60)
  joined = first.sum(((start, end)) => end - start)
  second = random_ranges(edit rng, rng.between(1, 3), joined, longest: joined)
  source = fixtures.odd_file(edit rng, length)
  with_tool(() => {
    write_file("match", source)
    cut_and_play("match", "clip", first, ["hi", "en"])
    cut_and_play("clip", "again", second, ["en"])
  })
}

test "the wickets that generate prints can be cut as they are" with scenarios {
  with_tool(() => {
    write_file("wickets", output_of("generate -o match --length 0.3"))
    _ = output_of("cut match --clips wickets -o clip")
    expect output_of("info clip").starts_with("plays for 0:00:03.000")
  })
}

test "listed ranges come after those on the command line" with scenarios {
  with_match(() => {
    expect run_command("cut match --clips - 3-3.1 -o clip", input: "1-1.2\n") == CommandResult {}
    ranges = [(3000, 3100), (1000, 1200)]
    player.expect_highlight(bytes_of("clip"), bytes_of("match"), ranges, ["en", "hi", "ta"])
  })
}

test "a list of ranges is checked, and never overwritten" with scenarios {
  with_match(() => {
    write_file("list", "1-2\n4-3\n")
    expect run_command("cut match --clips list -o clip")
      == refusal("line 2 of --clips isn't a range: it has to end after it starts", exit_code: 2)
    expect run_command("cut match --clips list -o list")
      == refusal("--out is the --clips file", exit_code: 2)
  })
}

test "an option that's given twice is refused, so that neither value is lost" with scenarios {
  twice =
    each("--clips day_one --clips day_two", "1-2 --languages en --languages hi", "1-2 --out other")

  with_match(() => {
    write_file("day_one", "1-2\n")
    write_file("day_two", "3-5\n")
    expect run_command("cut match {twice} -o clip").exit_code == 2
    expect read_file_bytes("clip") is none and read_file_bytes("other") is none
  })
}

test "info ends quietly when its reader goes away" with scenarios {
  with_match(() => {
    process = scenarios.start_command("info match")
    process.close_output()
    expect process.wait_for_exit(1m) == 141
  })
}

// ## Live matches

test "a live match has the plain match's samples and wickets" with scenarios {
  (length, tags) = each(
    ("0.001", "TRKS LAST"),
    ("1", "TRKS LAST"),
    ("2.001", "TRKS PLAY PLAY LAST"),
    ("12", "TRKS{" PLAY".repeat(11)} LAST"),
  )

  with_tool(() => {
    options = "--length {length} --languages ur,en,hi,ta"
    expect output_of("generate -o live --live {options}")
      == output_of("generate -o plain {options}")
    player.expect_same_match(bytes_of("live"), bytes_of("plain"))
    expect player.blocks_of(bytes_of("live")).map(block => block.0).join(" ") == tags

    _ = output_of("generate -o again --live {options}")
    expect bytes_of("again") == bytes_of("live")
  })
}

// Returns what `generate --live` has written after so many seconds of a whole live match.
fn after_seconds(whole: [u8], count: Int) -> [u8] { whole[..player.blocks_of(whole)[count].1] }

test "--until leaves the start of the whole live match, and prints the wickets in it"
    with scenarios {
  with_tool(() => {
    wickets = output_of("generate -o whole --live --length 12.5").lines()
    for until in [1, 10, 12] {
      printed = output_of("generate -o match --live --length 12.5 --until {until}").lines()
      expect bytes_of("match") == after_seconds(bytes_of("whole"), until)
      expect printed == wickets.filter(line => clips.parse_list(line)[0].end <= until * 1000)
    }
  })
}

test "a wrong --speed or --until is refused" with scenarios {
  with_tool(() => {
    wrong_speeds = ["0", "-1", "1.5", "fast"].map(speed => "--live --speed {speed}")
    wrong_times = ["0", "1.5", "3", "4", "-1", "soon"].map(time => "--live --until {time}")
    for options in wrong_speeds + wrong_times + ["--speed 1", "--until 1"] {
      expect run_command("generate -o match --length 3 {options}").exit_code == 2
      expect read_file_bytes("match") is none
    }
  })
}

test "the first second is written at once, and each later one and its wickets once it's played"
    with scenarios {
  speed = each(1, 2, 4, 10)
  with_tool(() => {
    wickets = output_of("generate -o whole --live --length 14").lines()
    write_file("match", "old")
    process = scenarios.start_command("generate -o match --live --length 14 --speed {speed}")
    scenarios.wait(20ms)
    expect bytes_of("match") == after_seconds(bytes_of("whole"), 1)
    scenarios.wait(500ms / speed - 20ms)
    for count in 1..=14 {
      expect process.exit_code() is none
      scenarios.wait(1s / speed)
      expect bytes_of("match") == after_seconds(bytes_of("whole"), count)
      expect process.stdout().lines()
        == wickets.filter(line => clips.parse_list(line)[0].end <= count * 1000)
    }

    expect process.exit_code() == 0
  })
}

test "a recorder that's stopped leaves what was there, or what it has recorded" with scenarios {
  signal: unix.SignalKind = each(:int, :term, :hup, :kill)
  with_tool(() => {
    _ = output_of("generate -o whole --live --length 3")
    whole = bytes_of("whole")
    var lengths = Set<Int>()
    at_each_file_operation(
      "generate -o match --live --length 3",
      prepare: () => write_file("match", "old"),
      interrupt: process => process.signal(signal),
      check: (result, _) => {
        expect result.exit_code == 128 + signal.number
        if signal != :kill { expect all_files().keys().sorted() == ["match", "whole"] }

        left = bytes_of("match")
        if left != "old".bytes {
          count = player.blocks_of(left).size - 1
          expect count > 0 and left == after_seconds(whole, count)
          _ = lengths.add(count)
        }
      },
    )

    expect bytes_of("match") == whole and lengths.size == 3
    expect all_files().keys().sorted() == ["match", "whole"]
  })
}

test "a live match can be recorded to /dev/null, for its wickets" with scenarios {
  with_tool(() => {
    expect output_of("generate -o /dev/null --live --length 3")
      == output_of("generate -o plain --length 3")
  })
}

test "a recorder never writes into a file that has overwritten its own" with scenarios {
  other = each("--live --seed 2", "")
  with_tool(() => {
    _ = output_of("generate -o other --length 4 {other}")
    process = scenarios.start_command("generate -o match --length 4 --live --speed 1")
    scenarios.wait(2500ms)
    write_file("match", bytes_of("other"))
    expect process.wait_for_exit(1s) == 1 and process.stderr().contains("changed")
    expect bytes_of("match") == bytes_of("other")
  })
}

test "info describes a finished live match just as it does the plain one" with scenarios {
  options = "--length {each("0.001", "2", "2.001", "7.5")} --languages ur,en,hi,ta"
  with_tool(() => {
    _ = output_of("generate -o live --live {options}")
    _ = output_of("generate -o plain {options}")
    expect output_of("info live") == output_of("info plain")
  })
}

test "a full disk leaves the old file, or an unfinished match" with scenarios {
  with_tool(() => {
    _ = output_of("generate -o whole --live --length 3")
    ends = player.blocks_of(bytes_of("whole")).map(block => block.1)
    count = each(0, 1, 2)
    write_file("match", "old")
    main_host().edit_disk(disk => { disk.free_bytes = ends[count] + 5000 })
    expect run_command("generate -o match --live --length 3")
      == refusal("\"match\": the disk is full")
    if count == 0 {
      expect bytes_of("match") == "old".bytes
    } else {
      expect bytes_of("whole").starts_with(bytes_of("match"))
      expect output_of("info match").starts_with("plays for 0:00:0{count}.000, still recording\n")
    }
  })
}

test "wherever a live match stops, a cut of it is that of the plain match" (seed: Int)
    with scenarios {
  var rng = random.new(seed)
  length = rng.between(1, 6000)
  options = "--length {clips.format_time(length)} --seed {rng.below(1000)} --languages en,hi,ta,ur"
  languages = rng.sample(["en", "hi", "ta", "ur"], rng.between(1, 4)).join(",")
  with_tool(() => {
    _ = output_of("generate -o plain {options}")
    _ = output_of("generate -o whole --live {options}")
    whole = bytes_of("whole")
    ends = player.blocks_of(whole).map(block => block.1)
    count = rng.between(1, ends.size - 1)
    size = if count + 1 < ends.size {
      rng.between(ends[count], ends[count + 1] - 1)
    } else {
      whole.size
    }

    write_file("live", whole[..size])

    reached = min(count * 1000, length)
    ranges = random_ranges(edit rng, 3, reached, longest: reached) + [(reached - 1, reached)]
    for source in ["plain", "live"] {
      _ = output_of("cut {source} {spelled(ranges)} --languages {languages} -o from_{source}")
    }

    expect bytes_of("from_live") == bytes_of("from_plain")
    expect run_command("cut live {Clip { start: 0, end: reached + 1 }} -o clip").exit_code == 1
  })
}

test "a cut beyond a live match says whether more is to come" with scenarios {
  with_tool(() => {
    write_file("clip", "old")
    _ = output_of("generate -o match --live --length 6 --until 3")
    expect run_command("cut match 1-3 2-5 1-4 -o clip")
      == refusal("0:00:02.000-0:00:05.000 isn't recorded yet: the match has reached 0:00:03.000")
    expect run_command("cut match 2-5 -o clip --languages fr")
      == refusal("there's no commentary in fr, only in en, hi, ta")

    _ = output_of("generate -o match --live --length 6")
    expect run_command("cut match 5-6.001 -o clip")
      == refusal("0:00:05.000-0:00:06.001 runs past the end, at 0:00:06.000")
    expect bytes_of("clip") == "old".bytes
  })
}

test "damage to a live match's last second stops even a cut of its first" with scenarios {
  with_tool(() => {
    _ = output_of("generate -o match --live --length 6 --until 3")
    var damaged = bytes_of("match")
    damaged[after_seconds(damaged, 2).size + each(5, 25)] ^= 1
    write_file("match", damaged)
    refused = refusal("can't read the input: its tables don't match their checksum")
    expect run_command("cut match 0-1 -o clip") == refused and run_command("info match") == refused
  })
}

test "a match that's overwritten during a cut never gives a mixed highlight" with scenarios {
  with_tool(() => {
    _ = output_of("generate -o first --length 6")
    _ = output_of("generate -o other --length 7 --seed 2")
    for source in ["first", "other"] { _ = output_of("cut {source} 1-1.1 -o from_{source}") }

    at_each_file_operation(
      "cut match 1-1.1 -o clip",
      prepare: () => {
        write_file("match", bytes_of("first"))
        scenarios.remove_file("clip")
      },
      interrupt: _ => write_file("match", bytes_of("other")),
      check: (result, _) => if read_file_bytes("clip") is some(clip) {
        expect result.exit_code == 0
        expect clip == bytes_of("from_first") or clip == bytes_of("from_other")
      } else {
        expect result.exit_code == 1
      },
    )

    expect bytes_of("clip") == bytes_of("from_first")
  })
}

// Sets what `match` holds, and puts an old highlight in `clip`.
fn reset_match_and_clip(bytes: [u8]) {
  write_file("match", bytes)
  write_file("clip", "old")
}

// Adds to `match`, or overwrites it, without making a new file.
fn write_in_place(at: Int, bytes: [u8]) {
  main_host().edit_disk(disk => {
    edit contents = disk.files.get("match") else panic("there's no match")
    contents.truncate(at)
    contents.extend(bytes)
  })
}

test "a live match may grow at any point of a cut" with scenarios {
  with_match(() => {
    _ = output_of("cut match 0.5-2 -o expected")
    _ = output_of("generate -o whole --live --length 6")
    whole = bytes_of("whole")
    size = after_seconds(whole, 2).size + each(0, 10, 30, 1000)
    at_each_file_operation(
      "cut match 0.5-2 -o clip",
      prepare: () => reset_match_and_clip(whole[..size]),
      interrupt: _ => write_in_place(size, whole[size..]),
      check: (result, _) => {
        expect result == CommandResult {} and bytes_of("clip") == bytes_of("expected")
      },
    )
  })
}

test "a live match that's overwritten during a cut never gives a mixed highlight" with scenarios {
  other = each("--live --seed 2", "--live --languages hi,en,ta", "")
  with_tool(() => {
    _ = output_of("generate -o first --live --length 6 --until 3")
    _ = output_of("generate -o other --length 7 {other}")
    for source in ["first", "other"] { _ = output_of("cut {source} 0.5-3 -o from_{source}") }

    var refusals = 0
    at_each_file_operation(
      "cut match 0.5-3 -o clip",
      prepare: () => reset_match_and_clip(bytes_of("first")),
      interrupt: _ => write_in_place(0, bytes_of("other")),
      check: (result, _) => {
        if result.exit_code == 0 {
          expect bytes_of("clip") == bytes_of("from_first")
            or bytes_of("clip") == bytes_of("from_other")
        } else {
          expect result.exit_code == 1 and bytes_of("clip") == "old".bytes
          refusals += 1
        }
      },
    )

    expect refusals > 0
  })
}

test "whatever fails, a live match's highlight is written whole or not at all" with scenarios {
  with_tool(() => {
    _ = output_of("generate -o match --live --length 6 --until 2")
    check_all_or_nothing("cut match 1-1.1 -o clip")
  })
}

// Runs the scene 1.5 s into the recording of `match`, which is the live form of `plain`.
fn while_recording(scene: fn()) {
  with_tool(() => {
    _ = output_of("generate -o plain --length 5.5")
    write_file("clip", "old")
    recorder = scenarios.start_command("generate -o match --length 5.5 --live --speed 1")
    scenarios.wait(1500ms)
    scene()
    expect recorder.wait_for_exit(1m) == 0
  })
}

// Starts all these cuts at once, 1.5 s into a recording. They're looked at soon after that, and
// soon after later seconds are written. Each is given with the first look that finds it ended.
fn expect_cuts_to_wait(cases: [(Str, Duration)]) {
  while_recording(() => {
    began = Clock.monotonic() - 1500ms
    cuts = List.filled_by(cases.size, i => {
      scenarios.start_command("cut match {cases[i].0} --wait 1:00 -o clip{i}")
    })

    expect cuts.all(cut => cut.exit_code() is none)
    for now in [1600ms, 2100ms, 3100ms, 4100ms, 5600ms] {
      scenarios.wait(began + now - Clock.monotonic())
      for i, (_, due) in cases {
        expect cuts[i].exit_code() == if due <= now { 0 } else { none }
      }
    }

    for i, (arguments, _) in cases {
      _ = output_of("cut plain {arguments} -o expected")
      expect bytes_of("clip{i}") == bytes_of("expected")
    }
  })
}

test "several cuts wait at once, and each begins when its ranges are recorded" with scenarios {
  expect_cuts_to_wait([
    ("0-1", 1600ms),
    ("1-2", 2100ms),
    ("2-3.001 0-1", 4100ms),
    ("5-5.5", 5600ms),
  ])
}

test "cuts wait for their extra play, or for the match to finish without it" with scenarios {
  expect_cuts_to_wait([
    ("0.5-1 --after 1", 2100ms),
    ("0.5-1 --after 1.001", 3100ms),
    ("0.5-1 --after 3", 4100ms),
    ("0.5-1 --after 100:00:00", 5600ms),
  ])
}

// Runs a command that has to be refused after about so long, and to leave `clip` as it was.
fn expect_refusal_after(time: Duration, command: Str, message: Str, exit_code: Int = 1) {
  began = Clock.monotonic()
  expect run_command(command) == refusal(message, exit_code)
  expect time <= Clock.monotonic() - began < time + 200ms
  expect bytes_of("clip") == "old".bytes
  expect all_files().keys().sorted() == ["clip", "match", "plain"]
}

test "a wait that runs out names the first range that's still not recorded" with scenarios {
  while_recording(
    () => expect_refusal_after(
      2s,
      "cut match 1-2 3-5 3-4 --wait 2 -o clip",
      "0:00:03.000-0:00:05.000 isn't recorded yet: the match has reached 0:00:03.000",
    )
  )
}

test "a wait ends when the match finishes without its ranges" with scenarios {
  past = "0:00:05.000-0:00:05.501 runs past the end, at 0:00:05.500"
  while_recording(() => {
    expect_refusal_after(3950ms, "cut match 5-5.501 --wait 1:00 -o clip", past)
    expect_refusal_after(0s, "cut {each("match", "plain")} 5-5.501 --wait 1:00 -o clip", past)
  })
}

test "no other failure waits" with scenarios {
  (arguments, message) = each(
    ("absent 4-5 -o clip", "\"absent\": no such file or folder"),
    ("match 4-5 -o absent/clip", "\"absent/clip\": no such file or folder"),
    ("match 4-5 -o clip --languages en,fr", "there's no commentary in fr, only in en, hi, ta"),
  )

  while_recording(() => {
    expect_refusal_after(0s, "cut {arguments} --wait 1:00", message)
    expect_refusal_after(0s, "cut match -o clip --wait 1:00", "there are no ranges to cut", 2)
    expect run_command("cut match 4-5 -o clip --wait soon").exit_code == 2
  })
}

test "a signal ends a wait at once, and leaves the files as they were" with scenarios {
  signal: unix.SignalKind = each(:int, :term, :hup)
  while_recording(() => {
    process = scenarios.start_command("cut match 4-5 --wait 1:00 -o clip")
    scenarios.wait(1010ms)
    process.signal(signal)
    expect process.wait_for_exit(10ms) == 128 + signal.number
    expect bytes_of("clip") == "old".bytes
    expect all_files().keys().sorted() == ["clip", "match", "plain"]
  })
}

type Mishap =
  | overwritten
  | head_overwritten
  | tail_overwritten
  | shortened
  | replaced
  | removed
  | damaged

test "a wait ends at once if anything but its own seconds comes to the file" with scenarios {
  mishap = each(Mishap.all)
  with_tool(() => {
    _ = output_of("generate -o other --length 6 --live --seed 2")
    _ = output_of("generate -o match --length 6 --live --until 2")
    before = bytes_of("match")
    write_file("clip", "old")
    process = scenarios.start_command("cut match 1-4 --wait 1:00 -o clip")
    scenarios.wait(1s)
    match mishap {
      :overwritten => write_in_place(0, bytes_of("other"))
      :head_overwritten => write_in_place(0, bytes_of("other")[..1000] + before[1000..])
      :tail_overwritten => write_in_place(1000, bytes_of("other")[1000..])
      :shortened => write_in_place(before.size - 1, [])
      :replaced => _ = output_of("generate -o match --length 6 --live --seed 2")
      :removed => main_host().run_function(() => io.remove("match"))
      :damaged => write_in_place(before.size, after_seconds(bytes_of("other"), 4)[before.size..])
    }

    expect process.wait_for_exit(100ms) == 1 and bytes_of("clip") == "old".bytes
    expect process.stderr()
      == refusal(match mishap {
        :removed => "\"match\": no such file or folder"
        :damaged => "can't read the input: its tables don't match their checksum"
        else => "\"match\": it has changed since it was read"
      }).stderr
  })
}

test "an unfinished match is described and cut as far as it goes" with scenarios {
  with_tool(() => {
    wickets = output_of("generate --live --until 1:40 -o match.crk")
    expect wickets.lines() == [
      "0:00:10.783-0:00:30.783  # wicket 1, bowled",
      "0:01:17.701-0:01:37.701  # wicket 2, caught",
    ]

    recorded = output_of("info match.crk")
    expect recorded.lines() == [
      "plays for 0:01:40.000, still recording",
      "",
      "track     rate  samples  keyframes  chunks   bytes",
      "picture  90000     2485         62     100  490927",
      "en       48000     4688       4688     100  180806",
      "hi       44100     4307       4307     100  162934",
      "ta       32000     2778       2778     100   81013",
      "",
      "edit  plays at                 hidden lead-in",
      "   1  0:00:00.000-0:01:40.000            0 ms",
    ]

    expect output_of("cut match.crk 1:17.701-1:40 10.783-30.783 --languages ta,en -o two.crk") == ""

    expect run_command("cut match.crk 1:30-1:40.001 --wait 0.3 -o two.crk")
      == refusal("0:01:30.000-0:01:40.001 isn't recorded yet: the match has reached 0:01:40.000")

    highlight = output_of("info two.crk")
    expect highlight.lines() == [
      "plays for 0:00:42.299",
      "",
      "track     rate  samples  keyframes  chunks   bytes",
      "picture  90000     1100         28      45  215845",
      "ta       32000     1177       1177      44   39858",
      "en       48000     1984       1984      44   70194",
      "",
      "edit  plays at                 hidden lead-in",
      "   1  0:00:00.000-0:00:22.299          141 ms",
      "   2  0:00:22.299-0:00:42.299         1743 ms",
    ]
  })
}

test "a match that ends partway through a second is finished there" with scenarios {
  with_tool(() => {
    wickets =
      output_of("generate --live --speed 100 --length 30.5 --languages ur --seed 7 -o over.crk")
    expect wickets.lines() == [
      "0:00:00.000-0:00:10.899  # wicket 1, run out",
      "0:00:00.000-0:00:13.125  # wicket 2, stumped",
      "0:00:00.000-0:00:14.525  # wicket 3, lbw",
      "0:00:00.000-0:00:18.611  # wicket 4, caught",
      "0:00:00.784-0:00:20.784  # wicket 5, bowled",
      "0:00:06.281-0:00:26.281  # wicket 6, stumped",
      "0:00:07.996-0:00:27.996  # wicket 7, caught behind",
      "0:00:10.866-0:00:30.500  # wicket 8, caught behind",
      "0:00:14.809-0:00:30.500  # wicket 9, stumped",
      "0:00:16.120-0:00:30.500  # wicket 10, caught behind",
    ]

    recorded = output_of("info over.crk")
    expect recorded.lines() == [
      "plays for 0:00:30.500",
      "",
      "track     rate  samples  keyframes  chunks   bytes",
      "picture  90000      759         18      31  147586",
      "ur       48000     1430       1430      31   50541",
      "",
      "edit  plays at                 hidden lead-in",
      "   1  0:00:00.000-0:00:30.500            0 ms",
    ]

    expect run_command("cut over.crk 20-30.501 --wait 1:00 -o late.crk")
      == refusal("0:00:20.000-0:00:30.501 runs past the end, at 0:00:30.500")
  })
}

// ## Extra play

test "extra play gives the very highlight that the longer ranges give" with scenarios {
  (arguments, by_hand) = each(
    ("2-3 --before 0.5 --after 0.25", "1.5-3.25"),
    ("2-3 --before 1", "1-3"),
    ("2-3 --after 1", "2-4"),
    ("2-3 0-6 --before 0 --after 0", "2-3 0-6"),
    ("5-6 0-1 --before 2 --after 3", "3-6 0-4"),
    ("3-4 1-2 1-2 --before 0.5 --after 0.5", "2.5-4.5 0.5-2.5 0.5-2.5"),
    ("2-3 --before 9223372036854775.807 --after 9223372036854775.807", "0-6"),
    ("2-3 --before 9223372036854775.808 --after 99999999999999999999:00:00", "0-6"),
  )

  with_match(() => {
    _ = output_of("cut match {arguments} -o clip")
    _ = output_of("cut match {by_hand} -o expected")
    expect bytes_of("clip") == bytes_of("expected")
  })
}

// Cuts with extra play, and has the plain player check every millisecond of the result. The ranges
// that it expects grow a millisecond at a time, for as long as the source has more.
fn widen_and_play(edit rng: random.Rng, source: Str, out: Str, length: Int) -> Int {
  ranges = random_ranges(edit rng, rng.between(1, 3), length, longest: 30)
  before = rng.below(40)
  after = rng.below(40)
  extra = "--before {clips.format_time(before)} --after {clips.format_time(after)}"
  _ = output_of("cut {source} {spelled(ranges)} {extra} -o {out}")

  var shown = copy ranges
  for edit range in shown {
    for _ in 0..before {
      if range.0 > 0 { range.0 -= 1 }
    }

    for _ in 0..after {
      if range.1 < length { range.1 += 1 }
    }
  }

  player.expect_highlight(bytes_of(out), bytes_of(source), shown, ["en", "hi"])
  shown.sum(((start, end)) => end - start)
}

test "extra play is what a viewer sees beside the range, even across a join" (seed: Int)
    with scenarios {
  var rng = random.new(seed)
  length = rng.between(1, 150)
  source = fixtures.odd_file(edit rng, length)
  with_tool(() => {
    write_file("match", source)
    joined = widen_and_play(edit rng, "match", "clip", length)
    _ = widen_and_play(edit rng, "clip", "again", joined)
  })
}

test "a wrong or repeated --before or --after is refused by name" with scenarios {
  option = each("--before", "--after")
  with_match(() => {
    for value in ["soon", "-1", "1:60", "0.0001", "1 {option} 2", "0 {option} 0", ""] {
      result = run_command("cut match 1-2 -o clip {option} {value}")
      expect result.exit_code == 2 and result.stderr.lines()[0].contains(option)
      expect read_file_bytes("clip") is none
    }
  })
}

test "where a live match has got to is never taken for its end" with scenarios {
  with_match(() => {
    _ = output_of("generate -o live --live --length 6 --until 3")
    _ = output_of("cut live 1-2 --before 5 --after 1 -o clip")
    _ = output_of("cut match 0-3 -o expected")

    yet = "isn't recorded yet: the match has reached 0:00:03.000"
    expect run_command("cut live 1-2 --after {each("1.001", "9223372036854775.807")} -o clip")
      == refusal("the play after 0:00:01.000-0:00:02.000 {yet}")
    expect run_command("cut live 0-1 2-3 --after 0.001 -o clip")
      == refusal("the play after 0:00:02.000-0:00:03.000 {yet}")
    expect run_command("cut live 2-3.001 --before 1 --after 1 -o clip")
      == refusal("0:00:02.000-0:00:03.001 {yet}")
    expect bytes_of("clip") == bytes_of("expected")
  })
}

test "a wait for extra play may run out, or end with a range past the end" with scenarios {
  (time, arguments, message) = each(
    (
      2s,
      "0-1 --wait 2",
      "the play after 0:00:00.000-0:00:01.000 isn't recorded yet: the match has reached 0:00:03.000",
    ),
    (3950ms, "5-5.501 --wait 1:00", "0:00:05.000-0:00:05.501 runs past the end, at 0:00:05.500"),
  )

  while_recording(
    () => expect_refusal_after(time, "cut match {arguments} --after 3 -o clip", message)
  )
}

test "wickets are cut with extra play, and then cut again with more" with scenarios {
  with_tool(() => {
    wickets = output_of("generate --length 2:00 --seed 3 -o match.crk")
    expect wickets.lines() == [
      "0:00:00.000-0:00:16.363  # wicket 1, caught behind",
      "0:00:09.699-0:00:29.699  # wicket 2, stumped",
      "0:00:16.896-0:00:36.896  # wicket 3, caught",
      "0:00:31.242-0:00:51.242  # wicket 4, caught",
      "0:00:43.853-0:01:03.853  # wicket 5, stumped",
      "0:00:51.328-0:01:11.328  # wicket 6, caught behind",
      "0:01:02.084-0:01:22.084  # wicket 7, caught behind",
      "0:01:20.071-0:01:40.071  # wicket 8, caught",
      "0:01:35.585-0:01:55.585  # wicket 9, caught",
      "0:01:45.818-0:02:00.000  # wicket 10, lbw",
    ]

    expect run_command(
      "cut match.crk 1:00-1:20 --clips - --before 5 --after 2.5 -o wide.crk",
      input: "3-10  # first ball\n1:25-1:30\n1:50-1:59  # last man out\n",
    ) == CommandResult {}

    wide = output_of("info wide.crk")
    expect wide.lines() == [
      "plays for 0:01:07.500",
      "",
      "track     rate  samples  keyframes  chunks   bytes",
      "picture  90000     1781         42      74  349578",
      "en       48000     3166       3166      71  122048",
      "hi       44100     2910       2910      72  109618",
      "ta       32000     1879       1879      72   64294",
      "",
      "edit  plays at                 hidden lead-in",
      "   1  0:00:00.000-0:00:27.500         1680 ms",
      "   2  0:00:27.500-0:00:40.000            0 ms",
      "   3  0:00:40.000-0:00:52.500          920 ms",
      "   4  0:00:52.500-0:01:07.500         1200 ms",
    ]

    expect output_of(
      "cut wide.crk 28-30 --before 0.501 --after 100:00:00 --languages hi -o again.crk"
    ) == ""

    again = output_of("info again.crk")
    expect again.lines() == [
      "plays for 0:00:40.001",
      "",
      "track     rate  samples  keyframes  chunks   bytes",
      "picture  90000     1073         25      46  210597",
      "hi       44100     1726       1726      44   67765",
      "",
      "edit  plays at                 hidden lead-in",
      "   1  0:00:00.000-0:00:00.001          779 ms",
      "   2  0:00:00.001-0:00:12.501            0 ms",
      "   3  0:00:12.501-0:00:25.001          920 ms",
      "   4  0:00:25.001-0:00:40.001         1200 ms",
    ]

    expect run_command("cut match.crk 1:50-2:00.001 --before 5 --after 5 -o late.crk")
      == refusal("0:01:50.000-0:02:00.001 runs past the end, at 0:02:00.000")
    expect run_command("cut match.crk 30-30 --before 5 --after 5 -o empty.crk")
      == refusal("\"30-30\" isn't a range: it has to end after it starts", exit_code: 2)

    bad = run_command("cut match.crk 30-40 --after soon -o bad.crk")
    expect bad.exit_code == 2 and bad.stdout == "" and bad.stderr.lines()[0].contains("--after")
  })
}

// ## Cuts with no ranges

test "a list of only comments has no ranges, and a missing match doesn't hide that" with scenarios {
  no_ranges = refusal("there are no ranges to cut", exit_code: 2)
  with_tool(() => {
    expect output_of("generate --live --speed 1 --until 1 -o g") == ""
    expect run_command("cut g --clips - --wait 1:00 -o x", input: "# no wicket yet\n\n")
      == no_ranges
    expect run_command("cut missing.crk -o x") == no_ranges
  })
}

test "a cut with no ranges is a mistake in the request, whatever the match is" with scenarios {
  list = each("", "--clips empty", "--clips comments", "--clips -")
  with_match(() => {
    _ = output_of("generate -o unfinished --live --length 6 --until 2")
    write_file("damaged", bytes_of("unfinished")[..30])
    write_file("empty", "")
    write_file("comments", "# rain\n\n  # still raining\n")
    write_file("clip", "old")
    main_host().edit_disk(disk => { disk.denied = ["private"] })
    before = all_files()
    for source in ["match", "unfinished", "damaged", "empty", "private", "absent", "match/x", "."] {
      for rest in ["-o clip", "-o clip --wait 1:00 --languages fr", "-o absent/clip"] {
        expect run_command("cut {source} {list} {rest}", input: "# rain\n")
          == refusal("there are no ranges to cut", exit_code: 2)
      }
    }

    expect all_files() == before
  })
}

// ## A recorder's first second

test "a cut just after a recorder has started waits for the new match" with scenarios {
  has_old_match = each(true, false)
  with_tool(() => {
    if has_old_match { _ = output_of("generate -o g") }
    _ = scenarios.start_command("generate --live --speed 1 --seed 2 -o g")
    scenarios.wait(500ms)
    expect run_command("cut g 5:00-5:20 --wait 5 -o x")
      == refusal("0:05:00.000-0:05:20.000 isn't recorded yet: the match has reached 0:00:05.000")
  })
}

// ## What a killed save leaves behind

test "a leftover match isn't cut until it's renamed, but info reads it" with scenarios {
  leftover = ".k.af63e64c8601fd8a.saving~"
  with_tool(() => {
    expect output_of("generate --length 2:00 --seed 3 -o {leftover}")
      == output_of("generate --length 2:00 --seed 3 -o match")
    before = all_files()
    for range in ["0-11:00", "0-20"] {
      result = run_command("cut {leftover} {range} -o k")
      expect all_files().keys() == before.keys() and all_files() == before
      expect result.exit_code == 2 and result.stdout == "" and result.stderr.contains("rename")
    }

    description = output_of("info {leftover}")
    expect description.lines() == [
      "plays for 0:02:00.000",
      "",
      "track     rate  samples  keyframes  chunks   bytes",
      "picture  90000     2990         68     120  581518",
      "en       48000     5625       5625     120  218848",
      "hi       44100     5168       5168     120  198953",
      "ta       32000     3334       3334     120  129302",
      "",
      "edit  plays at                 hidden lead-in",
      "   1  0:00:00.000-0:02:00.000            0 ms",
    ]
  })
}

// ## Files that come to --out during a command

fn move(from: Path, to: Path) {
  main_host().run_function(() => io.rename(from, to, durable: false))
}

test "a match that's moved to --out as a wait ends is left alone" with scenarios {
  with_tool(() => {
    _ = output_of("generate -o whole --live --length 6")
    _ = output_of("generate -o match --live --length 6 --until 2")
    process = scenarios.start_command("cut match 1-4 --wait 1:00 -o k")
    scenarios.wait(1020ms)
    write_in_place(0, bytes_of("whole"))
    move("match", "k")
    expect process.wait_for_exit(1s) == 1 and bytes_of("k") == bytes_of("whole")
  })
}

// Whether the highlight had been saved when an input was moved, and whether that input was then
// lost.
data Moved { is_saved: Bool, is_lost: Bool }

test "an input that's moved to --out is safe until the highlight's own rename" with scenarios {
  form = each("", "--live")
  input: Path = each("match", "list")
  has_old_highlight = each(true, false)
  with_tool(() => {
    _ = output_of("generate -o whole --length 2 {form}")
    original = if input.display() == "match" { bytes_of("whole") } else { copy "1-1.1\n".bytes }
    var moments = List<Moved>()
    at_each_file_operation(
      "cut match --clips list -o clip",
      prepare: () => {
        reset_match_and_clip(bytes_of("whole"))
        write_file("list", "1-1.1\n")
        if not has_old_highlight { scenarios.remove_file("clip") }
      },
      interrupt: _ => {
        is_saved = read_file_bytes("clip") is some(clip) and clip != "old".bytes
        move(input, "clip")
        is_saved
      },
      check: (_, is_saved) => moments.push(Moved {
        is_saved,
        is_lost: bytes_of("clip") != original,
      }),
    )

    // The one loss that's allowed is the race that README.md names: the input is moved over an old
    // highlight after the cut's last look, so that the very next operation is the cut's rename.
    just_before_rename = moments.find_last_where(moment => not moment.is_saved)
    for at, moment in moments {
      if moment.is_lost { expect has_old_highlight and at == just_before_rename }
    }
  })
}

test "a change to the permissions of --out during a cut is undone" with scenarios {
  mode = each(0o400, 0o200, 0o600)
  while_recording(() => {
    before = main_host().run_function(() => file_details.metadata("clip", follow: true)?.mode)
    process = scenarios.start_command("cut match 1-3 --wait 1:00 -o clip")
    scenarios.wait(100ms)
    main_host().run_function(() => file_details.chmod("clip", mode))
    expect process.wait_for_exit(1m) == 0 and process.stderr() == ""
    expect main_host().run_function(() => file_details.metadata("clip", follow: true)?.mode)
      == before
  })
}

// ## Recordings in progress

test "a second recorder doesn't take the first one's name" with scenarios {
  with_tool(() => {
    wickets = output_of("generate --live --length 2:00 -o whole")
    recorder = scenarios.start_command("generate --live --length 2:00 --speed 100 -o match")
    scenarios.wait(1s)
    second = run_command("generate --live --length 2:00 --seed 2 -o match")
    expect second.exit_code == 1
      and second.stdout == ""
      and second.stderr.contains("being recorded")
    expect recorder.wait_for_exit(1m) == 0 and recorder.stdout() == wickets
    expect bytes_of("match") == bytes_of("whole")
  })
}

// One of each kind of command that saves, to be followed by its --out.
const savers: List<Text> = [
  "generate --length 2 --seed 2 -o",
  "generate --length 2 --seed 2 --live -o",
  "cut plain 1-1.1 -o",
]

fn being_recorded(name: Str) -> CommandResult {
  refusal("\"{name}\" is being recorded, so it's left alone")
}

test "no command replaces a recording, by any of its names" with scenarios {
  saver = each(savers)
  while_recording(() => {
    main_host().run_function(() => {
      io.make_folders("folder")
      file_details.make_symlink("match", at: "soft")
      file_details.make_hard_link("match", at: "folder/hard")
    })

    for name in ["match", "./match", "folder/../match", "soft", "folder/hard"] {
      expect run_command("{saver} {name}") == being_recorded(name)
    }

    expect run_command("cut plain 1-9 -o match") == being_recorded("match")
    expect run_command("cut match 0-1 -o soft")
      == refusal("--out is the file that's being cut", exit_code: 2)

    main_host().run_function(() => io.remove("folder/hard"))
    move("match", "moved")
    expect run_command("{saver} moved") == being_recorded("moved")
    _ = output_of("{saver} match")

    scenarios.wait(5s)
    player.expect_same_match(bytes_of("moved"), bytes_of("plain"))
  })
}

test "a recording that its user may only write is still known" with scenarios {
  while_recording(() => {
    main_host().run_function(() => file_details.chmod("match", 0o200))
    main_host().run_function(() => file_details.chmod("clip", 0o200))
    expect run_command("cut plain 1-2 -o match") == being_recorded("match")
    _ = output_of("cut plain 1-2 -o clip")
  })
}

test "a recording is safe from the moment that it has its name" with scenarios {
  saver = each(savers)
  with_tool(() => {
    _ = output_of("generate -o plain --length 2")
    _ = output_of("generate -o whole --length 3 --live")
    at_each_file_operation(
      "generate -o match --length 3 --live",
      prepare: () => write_file("match", "old"),
      interrupt: _ => run_command("{saver} match"),
      check: (result, _) => {
        expect result.exit_code == 0 and bytes_of("match") == bytes_of("whole")
      },
    )
  })
}

test "a recording can be replaced once its recorder has stopped" with scenarios {
  saver = each(savers)
  signal: unix.SignalKind? = each(none, :term, :kill)
  with_tool(() => {
    _ = output_of("generate -o plain --length 2")
    recorder = scenarios.start_command("generate -o match --length 3 --live --speed 1")
    scenarios.wait(2500ms)
    if signal is some(kind) { recorder.signal(kind) }
    expect recorder.wait_for_exit(1m) is not none

    for name in ["match", "expected"] { _ = output_of("{saver} {name}") }
    expect bytes_of("match") == bytes_of("expected")
  })
}

test "a recording that --until has stopped can be recorded over" with scenarios {
  options = "--live --length 30.5 --languages ur --seed 7"
  with_tool(() => {
    expect output_of("generate --live --speed 1 --until 1 -o g") == ""
    expect output_of("generate {options} -o g") == output_of("generate {options} -o expected")
    expect bytes_of("g") == bytes_of("expected")
  })
}

test "a cut that's waiting doesn't replace a recording that has begun meanwhile" with scenarios {
  while_recording(() => {
    cutter = scenarios.start_command("cut match 1-3 --wait 1:00 -o clip")
    scenarios.wait(100ms)
    recorder = scenarios.start_command("generate -o clip --length 5.5 --live --speed 1")
    expect cutter.wait_for_exit(1m) == 1 and cutter.stderr() == being_recorded("clip").stderr
    expect recorder.wait_for_exit(1m) == 0 and bytes_of("clip") == bytes_of("match")
  })
}

test "a recording that begins at any moment of another command isn't replaced" with scenarios {
  saver = each(savers)
  has_old_file = each(true, false)
  with_tool(() => {
    _ = output_of("generate -o plain --length 2")
    _ = output_of("generate -o whole --length 2 --live")
    at_each_file_operation(
      "{saver} match",
      prepare: () => {
        write_file("match", "old")
        if not has_old_file { scenarios.remove_file("match") }
      },
      interrupt: _ => {
        recorder = scenarios.start_command("generate -o match --length 2 --live --speed 1")
        scenarios.wait(500ms)
        recorder
      },
      check: (result, recorder) => if recorder.wait_for_exit(1m) == 0 {
        expect bytes_of("match") == bytes_of("whole")
      } else {
        // Only another recorder that got there first may stop it.
        expect recorder.stderr() == being_recorded("match").stderr
        expect saver.contains("--live") and result.exit_code == 0
      },
    )
  })
}

const lost_recording = "cutter: \"match\" was removed or replaced while it was being recorded, so the recording is lost\n"

test "a recorder whose file is removed stops at its next second" with scenarios {
  with_tool(() => {
    recorder = scenarios.start_command("generate -o match --length 14 --live --speed 1")
    scenarios.wait(2500ms)
    main_host().run_function(() => io.remove("match"))
    expect recorder.wait_for_exit(600ms) == 1
    expect recorder.stdout() == "" and recorder.stderr() == lost_recording
  })
}

type Fate = removed | replaced | moved | moved_and_removed | moved_by_link

test "a recorder prints a wicket only while its file has a name" with scenarios {
  fate = each(Fate.all)
  count = each(1, 9, 13)
  with_tool(() => {
    wickets = output_of("generate -o whole --length 14 --live")
    _ = output_of("generate -o other --length 14 --live --seed 2")
    other = bytes_of("other")
    recorder = scenarios.start_command("generate -o match --length 14 --live --speed 1")
    scenarios.wait(1s * count + 500ms)
    printed = recorder.stdout()
    main_host().run_function(() => match fate {
      :removed => io.remove("match")
      :replaced => io.rename("other", "match")
      :moved => io.rename("match", "moved")
      :moved_and_removed => {
        io.rename("match", "moved")
        io.remove("moved")
      }
      :moved_by_link => {
        file_details.make_hard_link("match", at: "moved")
        io.remove("match")
      }
    })

    if fate is :moved | :moved_by_link {
      expect recorder.wait_for_exit(1m) == 0 and recorder.stderr() == ""
      expect recorder.stdout() == wickets and bytes_of("moved") == bytes_of("whole")
    } else {
      expect recorder.wait_for_exit(600ms) == 1 and recorder.stderr() == lost_recording
      expect recorder.stdout() == printed
      expect read_file_bytes("match") == if fate is :replaced { other } else { none }
    }
  })
}

// ## What must never change

// Returns a file's size and its CRC-32.
fn fingerprint(path: Str) -> (Int, u32) {
  bytes = bytes_of(path)
  (bytes.size, crc.crc32(0, bytes))
}

test "the same options give the same bytes as they always have" with scenarios {
  options = "--length 20 --languages en,hi,ta,ur,ben --seed 5"
  with_tool(() => {
    _ = output_of("generate {options} -o plain.crk")
    expect fingerprint("plain.crk") == (247_772, 0xeca7b27c)

    expect output_of("generate --live --until 12 {options} -o live.crk").lines()
      == ["0:00:00.000-0:00:08.406  # wicket 1, caught", "0:00:00.000-0:00:10.092  # wicket 2, lbw"]
    expect fingerprint("live.crk") == (156_177, 0xc6abaec1)

    write_file(
      "list.txt",
      "# morning session\r0-0.001  # first ball\r\n\n 4.5 - 10 # overlaps the range before\r",
    )
    expect output_of("cut live.crk 9-12 --clips list.txt --languages ben,ur -o three.crk") == ""
    expect fingerprint("three.crk") == (92_455, 0x146479aa)

    before = all_files()
    yet = "isn't recorded yet: the match has reached 0:00:12.000"
    expect run_command("cut live.crk 9-12 --after 0.001 -o three.crk")
      == refusal("the play after 0:00:09.000-0:00:12.000 {yet}")
    expect run_command("cut live.crk 9-15 --wait 1:00 --languages fr -o three.crk")
      == refusal("there's no commentary in fr, only in en, hi, ta, ur, ben")
    expect run_command("cut live.crk --clips list.txt -o ./list.txt")
      == refusal("--out is the --clips file", exit_code: 2)
    expect run_command("cut three.crk 1-2 -o ./three.crk")
      == refusal("--out is the file that's being cut", exit_code: 2)
    expect run_command("cut list.txt 1-2 -o three.crk")
      == refusal("can't read the input: it isn't a match or a highlight file")
    expect all_files() == before

    expect output_of("info three.crk").lines() == [
      "plays for 0:00:08.501",
      "",
      "track     rate  samples  keyframes  chunks  bytes",
      "picture  90000      258          8      12  51346",
      "ben      48000      402        402      11  22318",
      "ur        8000      426        426      10  17791",
      "",
      "edit  plays at                 hidden lead-in",
      "   1  0:00:00.000-0:00:03.000         1400 ms",
      "   2  0:00:03.000-0:00:03.001            0 ms",
      "   3  0:00:03.001-0:00:08.501          500 ms",
    ]
  })
}

test "a cut with two mistakes is refused for the one that's looked for first" with scenarios {
  hidden = ".k.af63e64c8601fd8a.saving~"
  hidden_list = ".l.af63e64c8601fd8a.saving~"
  rename = "is named like an unfinished save, which the next save deletes: rename it"
  backwards = "isn't a range: it has to end after it starts"
  with_match(() => {
    for name in [hidden, hidden_list, "bad"] { write_file(name, "2-1\n") }
    write_file("empty", "")
    before = all_files()

    // Each has its own mistake, and that of a later line.
    for (arguments, exit_code, message) in [
      ("{hidden} --clips {hidden_list} -o clip", 2, "\"{hidden}\" {rename}"),
      ("match 2-1 --clips {hidden_list} -o clip", 2, "\"{hidden_list}\" {rename}"),
      ("match 2-1 --clips absent -o clip", 2, "\"2-1\" {backwards}"),
      ("match --clips absent -o match", 1, "\"absent\": no such file or folder"),
      ("match --clips bad -o bad", 2, "--out is the --clips file"),
      ("match --clips bad -o match", 2, "line 1 of --clips {backwards}"),
      ("match --clips empty -o match", 2, "there are no ranges to cut"),
      ("empty 1-2 -o empty", 2, "--out is the file that's being cut"),
      ("absent 1-2 -o nowhere/clip", 1, "\"absent\": no such file or folder"),
      ("empty 1-2 -o nowhere/clip", 1, "\"nowhere/clip\": no such file or folder"),
    ] {
      expect run_command("cut {arguments}") == refusal(message, exit_code)
    }

    expect all_files() == before
  })
}

test "a cut refuses a device unread, but info looks at it" with scenarios {
  with_tool(() => {
    expect run_command("cut /dev/null 1-2 -o clip")
      == refusal("\"/dev/null\": the path or the operation is invalid")
    expect run_command("info /dev/null")
      == refusal("can't read the input: it isn't a match or a highlight file")
  })
}
