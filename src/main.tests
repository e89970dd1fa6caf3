// The command line, and `info`. Tests of the whole program are also beside the modules that they
// try, and in cuts.tests and examples.tests. Their helpers are in scenes.tests.
import server/scenarios { read_file_bytes, run_command, write_file }
import ./scenes { output_of, refusal, with_match }

pub fn with_tool(scene: fn()) { scenarios.run(main, autostart: false, scene) }

// ## Options

test "generate refuses wrong options" with scenarios {
  with_tool(() => {
    for option in ["--length 0", "--length soon", "--languages en,en", "--languages English"] {
      expect run_command("generate -o a {option}").exit_code == 2
    }

    expect run_command("generate -o a --length 100000000:00:00")
      == refusal("the result would be too large for the container")
    expect read_file_bytes("a") is none
  })
}

test "a wrong --speed or --until is refused" with scenarios {
  with_tool(() => {
    wrong_speeds = ["0", "-1", "1.5", "fast"].map(speed => "--live --speed {speed}")
    wrong_times = ["0", "1.5", "3", "4", "-1", "soon"].map(time => "--live --until {time}")
    for options in wrong_speeds + wrong_times + ["--speed 1", "--until 1"] {
      expect run_command("generate -o match --length 3 {options}").exit_code == 2
      expect read_file_bytes("match") is none
    }
  })
}

test "an option that's given twice is refused, so that neither value is lost" with scenarios {
  twice =
    each("--clips day_one --clips day_two", "1-2 --languages en --languages hi", "1-2 --out other")

  with_match(() => {
    write_file("day_one", "1-2\n")
    write_file("day_two", "3-5\n")
    expect run_command("cut match {twice} -o clip").exit_code == 2
    expect read_file_bytes("clip") is none and read_file_bytes("other") is none
  })
}

test "a wrong or repeated --before or --after is refused by name" with scenarios {
  option = each("--before", "--after")
  with_match(() => {
    for value in ["soon", "-1", "1:60", "0.0001", "1 {option} 2", "0 {option} 0", ""] {
      result = run_command("cut match 1-2 -o clip {option} {value}")
      expect result.exit_code == 2 and result.stderr.lines()[0].contains(option)
      expect read_file_bytes("clip") is none
    }
  })
}

// ## Describing a file

test "info reads a generated match" with scenarios {
  with_tool(() => {
    _ = output_of("generate -o match --length 2.5 --languages ta")
    lines = output_of("info match").lines().map(line => line.words().list().join(" "))
    expect lines[0] == "plays for 0:00:02.500"
    expect lines[3].starts_with("picture 90000 ") and lines[4].starts_with("ta 48000 118 118 3 ")
  })
}

test "info describes a finished live match just as it does the plain one" with scenarios {
  options = "--length {each("0.001", "2", "2.001", "7.5")} --languages ur,en,hi,ta"
  with_tool(() => {
    _ = output_of("generate -o live --live {options}")
    _ = output_of("generate -o plain {options}")
    expect output_of("info live") == output_of("info plain")
  })
}

test "info ends quietly when its reader goes away" with scenarios {
  with_match(() => {
    process = scenarios.start_command("info match")
    process.close_output()
    expect process.wait_for_exit(1m) == 141
  })
}
