// All that protects --out, and the files around it, while a command saves.
import server/scenarios {
  CommandResult, check_all_or_nothing, check_concurrent, main_host, read_file_bytes, run_command,
  write_file,
}
import ./main { with_tool }
import ./player
import ./scenes {
  all_files, at_each_file_operation, bytes_of, move, output_of, refusal, reset_match_and_clip,
  while_recording, with_match, write_in_place,
}

// One of each kind of command that saves, to be followed by its --out.
const savers: List<Text> = [
  "generate --length 2 --seed 2 -o",
  "generate --length 2 --seed 2 --live -o",
  "cut plain 1-1.1 -o",
]

fn being_recorded(name: Str) -> CommandResult {
  refusal("\"{name}\" is being recorded, so it's left alone")
}

// ## No other file changes
//
// The claims say which file each operation is given. These tests try what the library then does.

// Their names are as near to those of `folder/clip` and its drafts as they can be.
const bystanders: List<Text> = [
  "clip",
  ".clip.0123456789abcdef.saving~",
  "folder/clip~",
  "folder/clip.0123456789abcdef.saving~",
  "folder/.clip",
  "folder/.clip.saving~",
  "folder/below/clip",
]

// Unlike `all_files`, this leaves out a removed file that a killed command still had open, which
// the simulated disk keeps under a made-up key.
fn listed_files() -> Map<Text, List<u8>> {
  entries = main_host().run_function(() => io.walk(".", _ => true))
  files = entries.filter(entry => entry.stat.kind is :file)
  Map.of(files, entry => (entry.name, bytes_of(entry.name)))
}

// Starts a cut that waits, and kills it. That leaves a real leftover beside `out`.
fn leave_leftover(out: Str) {
  process = scenarios.start_command("cut unfinished 1-2 --wait 1:00 -o {out}")
  scenarios.wait(100ms)
  process.signal(:kill)
  expect process.wait_for_exit(1s) is not none
}

test "however a save ends, it changes only --out, its draft and leftovers of that name"
    with scenarios {
  saver = each(savers)
  out = each("folder/clip", "link")
  signal: unix.SignalKind = each(:term, :kill)
  with_tool(() => {
    _ = output_of("generate -o plain --length 2")
    _ = output_of("generate -o unfinished --length 2 --live --until 1")
    for name in bystanders { write_file(name, "bystander") }
    main_host().run_function(() => file_details.make_symlink("folder/clip", at: "link"))
    leave_leftover("folder/other")
    others = listed_files()
    leave_leftover("folder/clip")
    expect others.any((name, _) => name.starts_with("folder/.other."))
    expect listed_files().size == others.size + 1

    at_each_file_operation(
      "{saver} {out}",
      prepare: () => write_file("folder/clip", "old"),
      interrupt: process => process.signal(signal),
      check: (_, _) => {
        var left = listed_files()
        left.retain((name, _) => others.has(name) or not name.starts_with("folder/.clip."))
        _ = left.swap_remove("folder/clip")
        expect left == others
      },
    )

    var left = listed_files()
    expect left.swap_remove("folder/clip") is some(saved) and saved.starts_with("CRIC")
    expect left == others
  })
}

test "a save doesn't write into the file that it replaces" with scenarios {
  saver = each(savers)
  with_tool(() => {
    _ = output_of("generate -o plain --length 2")
    write_file("clip", "old")
    main_host().run_function(() => file_details.make_hard_link("clip", at: "twin"))
    _ = output_of("{saver} clip")
    expect bytes_of("clip").starts_with("CRIC") and bytes_of("twin") == "old".bytes
  })
}

// ## Whole or not at all

test "whatever fails, a match is written whole or not at all" with scenarios {
  with_tool(() => check_all_or_nothing("generate -o a --length 1"))
}

test "whatever fails, a highlight is written whole or not at all" with scenarios {
  with_match(() => check_all_or_nothing("cut match 1-1.1 -o clip"))
}

test "whatever fails, a live match's highlight is written whole or not at all" with scenarios {
  with_tool(() => {
    _ = output_of("generate -o match --live --length 6 --until 2")
    check_all_or_nothing("cut match 1-1.1 -o clip")
  })
}

test "a command that's told to stop leaves the files as they were, or finished" with scenarios {
  command = each("cut match 1-1.1 -o clip", "generate -o clip --length 1")
  signal: unix.SignalKind = each(:int, :term, :hup)
  with_match(() => {
    _ = output_of(command)
    finished = all_files()
    write_file("clip", "old")
    before = all_files()
    at_each_file_operation(
      command,
      prepare: () => write_file("clip", "old"),
      interrupt: process => process.signal(signal),
      check: (result, _) => {
        expect result.exit_code == 128 + signal.number
        expect all_files() == before or all_files() == finished
      },
    )

    expect all_files() == finished and finished.keys().sorted() == ["clip", "match"]
  })
}

test "a cut beside another command acts as if one ran after the other" with scenarios {
  other = each("cut match 3-3.1 -o clip", "generate -o match --length 2 --seed 2")
  with_match(() => check_concurrent("cut match 1-1.1 -o clip", other))
}

test "a change to the permissions of --out during a cut is undone" with scenarios {
  mode = each(0o400, 0o200, 0o600)
  while_recording(() => {
    before = main_host().run_function(() => file_details.metadata("clip", follow: true)?.mode)
    process = scenarios.start_command("cut match 1-3 --wait 1:00 -o clip")
    scenarios.wait(100ms)
    main_host().run_function(() => file_details.chmod("clip", mode))
    expect process.wait_for_exit(1m) == 0 and process.stderr() == ""
    expect main_host().run_function(() => file_details.metadata("clip", follow: true)?.mode)
      == before
  })
}

// ## Inputs that are moved to --out

test "a match that's moved to --out as a wait ends is left alone" with scenarios {
  with_tool(() => {
    _ = output_of("generate -o whole --live --length 6")
    _ = output_of("generate -o match --live --length 6 --until 2")
    process = scenarios.start_command("cut match 1-4 --wait 1:00 -o k")
    scenarios.wait(1020ms)
    write_in_place(0, bytes_of("whole"))
    move("match", "k")
    expect process.wait_for_exit(1s) == 1 and bytes_of("k") == bytes_of("whole")
  })
}

// Whether the highlight had been saved when an input was moved, and whether that input was then
// lost.
data Moved { is_saved: Bool, is_lost: Bool }

test "an input that's moved to --out is safe until the highlight's own rename" with scenarios {
  form = each("", "--live")
  input: Path = each("match", "list")
  has_old_highlight = each(true, false)
  with_tool(() => {
    _ = output_of("generate -o whole --length 2 {form}")
    original = if input.display() == "match" { bytes_of("whole") } else { copy "1-1.1\n".bytes }
    var moments = List<Moved>()
    at_each_file_operation(
      "cut match --clips list -o clip",
      prepare: () => {
        reset_match_and_clip(bytes_of("whole"))
        write_file("list", "1-1.1\n")
        if not has_old_highlight { scenarios.remove_file("clip") }
      },
      interrupt: _ => {
        is_saved = read_file_bytes("clip") is some(clip) and clip != "old".bytes
        move(input, "clip")
        is_saved
      },
      check: (_, is_saved) => moments.push(Moved {
        is_saved,
        is_lost: bytes_of("clip") != original,
      }),
    )

    // The one loss that's allowed is the race that README.md names: the input is moved over an old
    // highlight after the cut's last look, so that the very next operation is the cut's rename.
    just_before_rename = moments.find_last_where(moment => not moment.is_saved)
    for at, moment in moments {
      if moment.is_lost { expect has_old_highlight and at == just_before_rename }
    }
  })
}

// ## Recordings in progress

test "a second recorder doesn't take the first one's name" with scenarios {
  with_tool(() => {
    wickets = output_of("generate --live --length 2:00 -o whole")
    recorder = scenarios.start_command("generate --live --length 2:00 --speed 100 -o match")
    scenarios.wait(1s)
    second = run_command("generate --live --length 2:00 --seed 2 -o match")
    expect second.exit_code == 1
      and second.stdout == ""
      and second.stderr.contains("being recorded")
    expect recorder.wait_for_exit(1m) == 0 and recorder.stdout() == wickets
    expect bytes_of("match") == bytes_of("whole")
  })
}

test "no command replaces a recording, by any of its names" with scenarios {
  saver = each(savers)
  while_recording(() => {
    main_host().run_function(() => {
      io.make_folders("folder")
      file_details.make_symlink("match", at: "soft")
      file_details.make_hard_link("match", at: "folder/hard")
    })

    for name in ["match", "./match", "folder/../match", "soft", "folder/hard"] {
      expect run_command("{saver} {name}") == being_recorded(name)
    }

    expect run_command("cut plain 1-9 -o match") == being_recorded("match")
    expect run_command("cut match 0-1 -o soft")
      == refusal("--out is the file that's being cut", exit_code: 2)

    main_host().run_function(() => io.remove("folder/hard"))
    move("match", "moved")
    expect run_command("{saver} moved") == being_recorded("moved")
    _ = output_of("{saver} match")

    scenarios.wait(5s)
    player.expect_same_match(bytes_of("moved"), bytes_of("plain"))
  })
}

test "a recording that its user may only write is still known" with scenarios {
  while_recording(() => {
    main_host().run_function(() => file_details.chmod("match", 0o200))
    main_host().run_function(() => file_details.chmod("clip", 0o200))
    expect run_command("cut plain 1-2 -o match") == being_recorded("match")
    _ = output_of("cut plain 1-2 -o clip")
  })
}

test "a recording is safe from the moment that it has its name" with scenarios {
  saver = each(savers)
  with_tool(() => {
    _ = output_of("generate -o plain --length 2")
    _ = output_of("generate -o whole --length 3 --live")
    at_each_file_operation(
      "generate -o match --length 3 --live",
      prepare: () => write_file("match", "old"),
      interrupt: _ => run_command("{saver} match"),
      check: (result, _) => {
        expect result.exit_code == 0 and bytes_of("match") == bytes_of("whole")
      },
    )
  })
}

test "a cut that's waiting doesn't replace a recording that has begun meanwhile" with scenarios {
  while_recording(() => {
    cutter = scenarios.start_command("cut match 1-3 --wait 1:00 -o clip")
    scenarios.wait(100ms)
    recorder = scenarios.start_command("generate -o clip --length 5.5 --live --speed 1")
    expect cutter.wait_for_exit(1m) == 1 and cutter.stderr() == being_recorded("clip").stderr
    expect recorder.wait_for_exit(1m) == 0 and bytes_of("clip") == bytes_of("match")
  })
}

test "a recording that begins at any moment of another command isn't replaced" with scenarios {
  saver = each(savers)
  has_old_file = each(true, false)
  with_tool(() => {
    _ = output_of("generate -o plain --length 2")
    _ = output_of("generate -o whole --length 2 --live")
    at_each_file_operation(
      "{saver} match",
      prepare: () => {
        write_file("match", "old")
        if not has_old_file { scenarios.remove_file("match") }
      },
      interrupt: _ => {
        recorder = scenarios.start_command("generate -o match --length 2 --live --speed 1")
        scenarios.wait(500ms)
        recorder
      },
      check: (result, recorder) => if recorder.wait_for_exit(1m) == 0 {
        expect bytes_of("match") == bytes_of("whole")
      } else {
        // Only another recorder that got there first may stop it.
        expect recorder.stderr() == being_recorded("match").stderr
        expect saver.contains("--live") and result.exit_code == 0
      },
    )
  })
}

test "a recording can be replaced once its recorder has stopped" with scenarios {
  saver = each(savers)
  signal: unix.SignalKind? = each(none, :term, :kill)
  with_tool(() => {
    _ = output_of("generate -o plain --length 2")
    recorder = scenarios.start_command("generate -o match --length 3 --live --speed 1")
    scenarios.wait(2500ms)
    if signal is some(kind) { recorder.signal(kind) }
    expect recorder.wait_for_exit(1m) is not none

    for name in ["match", "expected"] { _ = output_of("{saver} {name}") }
    expect bytes_of("match") == bytes_of("expected")
  })
}

test "a recording that --until has stopped can be recorded over" with scenarios {
  options = "--live --length 30.5 --languages ur --seed 7"
  with_tool(() => {
    expect output_of("generate --live --speed 1 --until 1 -o g") == ""
    expect output_of("generate {options} -o g") == output_of("generate {options} -o expected")
    expect bytes_of("g") == bytes_of("expected")
  })
}
