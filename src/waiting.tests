// Cuts of play that isn't recorded yet, with and without --wait.
import unix
import server/scenarios { main_host, run_command, write_file }
import ./main { with_tool }
import ./scenes {
  after_seconds, all_files, bytes_of, move, output_of, refusal, while_recording, with_match,
  write_in_place,
}

// ## Without a wait

test "a cut beyond a live match says whether more is to come" with scenarios {
  with_tool(() => {
    write_file("clip", "old")
    _ = output_of("generate -o match --live --length 6 --until 3")
    expect run_command("cut match 1-3 2-5 1-4 -o clip")
      == refusal("0:00:02.000-0:00:05.000 isn't recorded yet: the match has reached 0:00:03.000")
    expect run_command("cut match 2-5 -o clip --languages fr")
      == refusal("there's no commentary in fr, only in en, hi, ta")

    _ = output_of("generate -o match --live --length 6")
    expect run_command("cut match 5-6.001 -o clip")
      == refusal("0:00:05.000-0:00:06.001 runs past the end, at 0:00:06.000")
    expect bytes_of("clip") == "old".bytes
  })
}

test "where a live match has got to is never taken for its end" with scenarios {
  with_match(() => {
    _ = output_of("generate -o live --live --length 6 --until 3")
    _ = output_of("cut live 1-2 --before 5 --after 1 -o clip")
    _ = output_of("cut match 0-3 -o expected")

    yet = "isn't recorded yet: the match has reached 0:00:03.000"
    expect run_command("cut live 1-2 --after {each("1.001", "9223372036854775.807")} -o clip")
      == refusal("the play after 0:00:01.000-0:00:02.000 {yet}")
    expect run_command("cut live 0-1 2-3 --after 0.001 -o clip")
      == refusal("the play after 0:00:02.000-0:00:03.000 {yet}")
    expect run_command("cut live 2-3.001 --before 1 --after 1 -o clip")
      == refusal("0:00:02.000-0:00:03.001 {yet}")
    expect bytes_of("clip") == bytes_of("expected")
  })
}

// ## Waits that end in a cut

// Starts all these cuts at once, 1.5 s into a recording. They're looked at soon after that, and
// soon after later seconds are written. Each is given with the first look that finds it ended.
fn expect_cuts_to_wait(cases: [(Str, Duration)]) {
  while_recording(() => {
    began = Clock.monotonic() - 1500ms
    cuts = List.filled_by(cases.size, i => {
      scenarios.start_command("cut match {cases[i].0} --wait 1:00 -o clip{i}")
    })

    expect cuts.all(cut => cut.exit_code() is none)
    for now in [1600ms, 2100ms, 3100ms, 4100ms, 5600ms] {
      scenarios.wait(began + now - Clock.monotonic())
      for i, (_, due) in cases {
        expect cuts[i].exit_code() == if due <= now { 0 } else { none }
      }
    }

    for i, (arguments, _) in cases {
      _ = output_of("cut plain {arguments} -o expected")
      expect bytes_of("clip{i}") == bytes_of("expected")
    }
  })
}

test "several cuts wait at once, and each begins when its ranges are recorded" with scenarios {
  expect_cuts_to_wait([
    ("0-1", 1600ms),
    ("1-2", 2100ms),
    ("2-3.001 0-1", 4100ms),
    ("5-5.5", 5600ms),
  ])
}

test "cuts wait for their extra play, or for the match to finish without it" with scenarios {
  expect_cuts_to_wait([
    ("0.5-1 --after 1", 2100ms),
    ("0.5-1 --after 1.001", 3100ms),
    ("0.5-1 --after 3", 4100ms),
    ("0.5-1 --after 100:00:00", 5600ms),
  ])
}

// ## Waits that fail

// Runs a command that has to be refused after about so long, and to leave `clip` as it was.
fn expect_refusal_after(time: Duration, command: Str, message: Str, exit_code: Int = 1) {
  began = Clock.monotonic()
  expect run_command(command) == refusal(message, exit_code)
  expect time <= Clock.monotonic() - began < time + 200ms
  expect bytes_of("clip") == "old".bytes
  expect all_files().keys().sorted() == ["clip", "match", "plain"]
}

test "a wait that runs out names the first range that's still not recorded" with scenarios {
  while_recording(
    () => expect_refusal_after(
      2s,
      "cut match 1-2 3-5 3-4 --wait 2 -o clip",
      "0:00:03.000-0:00:05.000 isn't recorded yet: the match has reached 0:00:03.000",
    )
  )
}

test "a wait ends when the match finishes without its ranges" with scenarios {
  past = "0:00:05.000-0:00:05.501 runs past the end, at 0:00:05.500"
  while_recording(() => {
    expect_refusal_after(3950ms, "cut match 5-5.501 --wait 1:00 -o clip", past)
    expect_refusal_after(0s, "cut {each("match", "plain")} 5-5.501 --wait 1:00 -o clip", past)
  })
}

test "a wait for extra play may run out, or end with a range past the end" with scenarios {
  (time, arguments, message) = each(
    (
      2s,
      "0-1 --wait 2",
      "the play after 0:00:00.000-0:00:01.000 isn't recorded yet: the match has reached 0:00:03.000",
    ),
    (3950ms, "5-5.501 --wait 1:00", "0:00:05.000-0:00:05.501 runs past the end, at 0:00:05.500"),
  )

  while_recording(
    () => expect_refusal_after(time, "cut match {arguments} --after 3 -o clip", message)
  )
}

test "no other failure waits" with scenarios {
  (arguments, message) = each(
    ("absent 4-5 -o clip", "\"absent\": no such file or folder"),
    ("match 4-5 -o absent/clip", "\"absent/clip\": no such file or folder"),
    ("match 4-5 -o clip --languages en,fr", "there's no commentary in fr, only in en, hi, ta"),
  )

  while_recording(() => {
    expect_refusal_after(0s, "cut {arguments} --wait 1:00", message)
    expect_refusal_after(0s, "cut match -o clip --wait 1:00", "there are no ranges to cut", 2)
    expect run_command("cut match 4-5 -o clip --wait soon").exit_code == 2
  })
}

test "a signal ends a wait at once, and leaves the files as they were" with scenarios {
  signal: unix.SignalKind = each(:int, :term, :hup)
  while_recording(() => {
    process = scenarios.start_command("cut match 4-5 --wait 1:00 -o clip")
    scenarios.wait(1010ms)
    process.signal(signal)
    expect process.wait_for_exit(10ms) == 128 + signal.number
    expect bytes_of("clip") == "old".bytes
    expect all_files().keys().sorted() == ["clip", "match", "plain"]
  })
}

type Mishap =
  | overwritten
  | head_overwritten
  | tail_overwritten
  | shortened
  | replaced
  | removed
  | damaged

test "a wait ends at once if anything but its own seconds comes to the file" with scenarios {
  mishap = each(Mishap.all)
  with_tool(() => {
    _ = output_of("generate -o other --length 6 --live --seed 2")
    _ = output_of("generate -o match --length 6 --live --until 2")
    before = bytes_of("match")
    write_file("clip", "old")
    process = scenarios.start_command("cut match 1-4 --wait 1:00 -o clip")
    scenarios.wait(1s)
    match mishap {
      :overwritten => write_in_place(0, bytes_of("other"))
      :head_overwritten => write_in_place(0, bytes_of("other")[..1000] + before[1000..])
      :tail_overwritten => write_in_place(1000, bytes_of("other")[1000..])
      :shortened => write_in_place(before.size - 1, [])
      :replaced => _ = output_of("generate -o match --length 6 --live --seed 2")
      :removed => main_host().run_function(() => io.remove("match"))
      :damaged => write_in_place(before.size, after_seconds(bytes_of("other"), 4)[before.size..])
    }

    expect process.wait_for_exit(100ms) == 1 and bytes_of("clip") == "old".bytes
    expect process.stderr()
      == refusal(match mishap {
        :removed => "\"match\": no such file or folder"
        :damaged => "can't read the input: its tables don't match their checksum"
        else => "\"match\": it has changed since it was read"
      }).stderr
  })
}
