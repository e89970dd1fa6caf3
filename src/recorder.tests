// What `generate --live` writes, when it writes it, and how it stops.
import unix
import server/scenarios { main_host, read_file_bytes, run_command, write_file }
import ./clips
import ./main { with_tool }
import ./player
import ./scenes {
  after_seconds, all_files, at_each_file_operation, bytes_of, move, output_of, refusal,
}

// ## What it writes

test "a live match has the plain match's samples and wickets" with scenarios {
  (length, tags) = each(
    ("0.001", "TRKS LAST"),
    ("1", "TRKS LAST"),
    ("2.001", "TRKS PLAY PLAY LAST"),
    ("12", "TRKS{" PLAY".repeat(11)} LAST"),
  )

  with_tool(() => {
    options = "--length {length} --languages ur,en,hi,ta"
    expect output_of("generate -o live --live {options}")
      == output_of("generate -o plain {options}")
    player.expect_same_match(bytes_of("live"), bytes_of("plain"))
    expect player.blocks_of(bytes_of("live")).map(block => block.0).join(" ") == tags

    _ = output_of("generate -o again --live {options}")
    expect bytes_of("again") == bytes_of("live")
  })
}

test "--until leaves the start of the whole live match, and prints the wickets in it"
    with scenarios {
  with_tool(() => {
    wickets = output_of("generate -o whole --live --length 12.5").lines()
    for until in [1, 10, 12] {
      printed = output_of("generate -o match --live --length 12.5 --until {until}").lines()
      expect bytes_of("match") == after_seconds(bytes_of("whole"), until)
      expect printed == wickets.filter(line => clips.parse_list(line)[0].end <= until * 1000)
    }
  })
}

test "a live match can be recorded to /dev/null, for its wickets" with scenarios {
  with_tool(() => {
    expect output_of("generate -o /dev/null --live --length 3")
      == output_of("generate -o plain --length 3")
  })
}

test "the first second is written at once, and each later one and its wickets once it's played"
    with scenarios {
  speed = each(1, 2, 4, 10)
  with_tool(() => {
    wickets = output_of("generate -o whole --live --length 14").lines()
    write_file("match", "old")
    process = scenarios.start_command("generate -o match --live --length 14 --speed {speed}")
    scenarios.wait(20ms)
    expect bytes_of("match") == after_seconds(bytes_of("whole"), 1)
    scenarios.wait(500ms / speed - 20ms)
    for count in 1..=14 {
      expect process.exit_code() is none
      scenarios.wait(1s / speed)
      expect bytes_of("match") == after_seconds(bytes_of("whole"), count)
      expect process.stdout().lines()
        == wickets.filter(line => clips.parse_list(line)[0].end <= count * 1000)
    }

    expect process.exit_code() == 0
  })
}

test "a cut just after a recorder has started waits for the new match" with scenarios {
  has_old_match = each(true, false)
  with_tool(() => {
    if has_old_match { _ = output_of("generate -o g") }
    _ = scenarios.start_command("generate --live --speed 1 --seed 2 -o g")
    scenarios.wait(500ms)
    expect run_command("cut g 5:00-5:20 --wait 5 -o x")
      == refusal("0:05:00.000-0:05:20.000 isn't recorded yet: the match has reached 0:00:05.000")
  })
}

// ## How it stops

test "a recorder that's stopped leaves what was there, or what it has recorded" with scenarios {
  signal: unix.SignalKind = each(:int, :term, :hup, :kill)
  with_tool(() => {
    _ = output_of("generate -o whole --live --length 3")
    whole = bytes_of("whole")
    var lengths = Set<Int>()
    at_each_file_operation(
      "generate -o match --live --length 3",
      prepare: () => write_file("match", "old"),
      interrupt: process => process.signal(signal),
      check: (result, _) => {
        expect result.exit_code == 128 + signal.number
        if signal != :kill { expect all_files().keys().sorted() == ["match", "whole"] }

        left = bytes_of("match")
        if left != "old".bytes {
          count = player.blocks_of(left).size - 1
          expect count > 0 and left == after_seconds(whole, count)
          _ = lengths.add(count)
        }
      },
    )

    expect bytes_of("match") == whole and lengths.size == 3
    expect all_files().keys().sorted() == ["match", "whole"]
  })
}

test "a full disk leaves the old file, or an unfinished match" with scenarios {
  with_tool(() => {
    _ = output_of("generate -o whole --live --length 3")
    ends = player.blocks_of(bytes_of("whole")).map(block => block.1)
    count = each(0, 1, 2)
    write_file("match", "old")
    main_host().edit_disk(disk => { disk.free_bytes = ends[count] + 5000 })
    expect run_command("generate -o match --live --length 3")
      == refusal("\"match\": the disk is full")
    if count == 0 {
      expect bytes_of("match") == "old".bytes
    } else {
      expect bytes_of("whole").starts_with(bytes_of("match"))
      expect output_of("info match").starts_with("plays for 0:00:0{count}.000, still recording\n")
    }
  })
}

test "a recorder never writes into a file that has overwritten its own" with scenarios {
  other = each("--live --seed 2", "")
  with_tool(() => {
    _ = output_of("generate -o other --length 4 {other}")
    process = scenarios.start_command("generate -o match --length 4 --live --speed 1")
    scenarios.wait(2500ms)
    write_file("match", bytes_of("other"))
    expect process.wait_for_exit(1s) == 1 and process.stderr().contains("changed")
    expect bytes_of("match") == bytes_of("other")
  })
}

const lost_recording = "cutter: \"match\" was removed or replaced while it was being recorded, so the recording is lost\n"

test "a recorder whose file is removed stops at its next second" with scenarios {
  with_tool(() => {
    recorder = scenarios.start_command("generate -o match --length 14 --live --speed 1")
    scenarios.wait(2500ms)
    main_host().run_function(() => io.remove("match"))
    expect recorder.wait_for_exit(600ms) == 1
    expect recorder.stdout() == "" and recorder.stderr() == lost_recording
  })
}

type Fate = removed | replaced | moved | moved_and_removed | moved_by_link

test "a recorder prints a wicket only while its file has a name" with scenarios {
  fate = each(Fate.all)
  count = each(1, 9, 13)
  with_tool(() => {
    wickets = output_of("generate -o whole --length 14 --live")
    _ = output_of("generate -o other --length 14 --live --seed 2")
    other = bytes_of("other")
    recorder = scenarios.start_command("generate -o match --length 14 --live --speed 1")
    scenarios.wait(1s * count + 500ms)
    printed = recorder.stdout()
    main_host().run_function(() => match fate {
      :removed => io.remove("match")
      :replaced => io.rename("other", "match")
      :moved => io.rename("match", "moved")
      :moved_and_removed => {
        io.rename("match", "moved")
        io.remove("moved")
      }
      :moved_by_link => {
        file_details.make_hard_link("match", at: "moved")
        io.remove("match")
      }
    })

    if fate is :moved | :moved_by_link {
      expect recorder.wait_for_exit(1m) == 0 and recorder.stderr() == ""
      expect recorder.stdout() == wickets and bytes_of("moved") == bytes_of("whole")
    } else {
      expect recorder.wait_for_exit(600ms) == 1 and recorder.stderr() == lost_recording
      expect recorder.stdout() == printed
      expect read_file_bytes("match") == if fate is :replaced { other } else { none }
    }
  })
}
