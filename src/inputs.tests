// What a cut refuses before it saves. test/inputs_survive.sh and test/leftovers.sh try more names.
import server/scenarios { main_host, run_command, write_file }
import ./main { with_tool }
import ./scenes { all_files, bytes_of, output_of, refusal, with_match }

test "a refused cut leaves the match and the old highlight alone" with scenarios {
  with_match(() => {
    before = bytes_of("match")
    write_file("clip", "old")
    expect run_command("cut match -o clip") == refusal("there are no ranges to cut", exit_code: 2)
    expect run_command("cut match 1-2 5-6.001 -o clip")
      == refusal("0:00:05.000-0:00:06.001 runs past the end, at 0:00:06.000")
    expect run_command("cut match 1-2 -o clip --languages en,fr")
      == refusal("there's no commentary in fr, only in en, hi, ta")
    expect run_command("cut match 2-1 -o clip")
      == refusal("\"2-1\" isn't a range: it has to end after it starts", exit_code: 2)
    expect run_command("cut match 1-2 -o ./match")
      == refusal("--out is the file that's being cut", exit_code: 2)
    expect bytes_of("match") == before and bytes_of("clip") == "old".bytes
  })
}

test "a list of ranges is checked, and never overwritten" with scenarios {
  with_match(() => {
    write_file("list", "1-2\n4-3\n")
    expect run_command("cut match --clips list -o clip")
      == refusal("line 2 of --clips isn't a range: it has to end after it starts", exit_code: 2)
    expect run_command("cut match --clips list -o list")
      == refusal("--out is the --clips file", exit_code: 2)
  })
}

test "a cut with two mistakes is refused for the one that's looked for first" with scenarios {
  hidden = ".k.af63e64c8601fd8a.saving~"
  hidden_list = ".l.af63e64c8601fd8a.saving~"
  rename = "is named like an unfinished save, which the next save deletes: rename it"
  backwards = "isn't a range: it has to end after it starts"
  with_match(() => {
    for name in [hidden, hidden_list, "bad"] { write_file(name, "2-1\n") }
    write_file("empty", "")
    before = all_files()

    // Each has its own mistake, and that of a later line.
    for (arguments, exit_code, message) in [
      ("{hidden} --clips {hidden_list} -o clip", 2, "\"{hidden}\" {rename}"),
      ("match 2-1 --clips {hidden_list} -o clip", 2, "\"{hidden_list}\" {rename}"),
      ("match 2-1 --clips absent -o clip", 2, "\"2-1\" {backwards}"),
      ("match --clips absent -o match", 1, "\"absent\": no such file or folder"),
      ("match --clips bad -o bad", 2, "--out is the --clips file"),
      ("match --clips bad -o match", 2, "line 1 of --clips {backwards}"),
      ("match --clips empty -o match", 2, "there are no ranges to cut"),
      ("empty 1-2 -o empty", 2, "--out is the file that's being cut"),
      ("absent 1-2 -o nowhere/clip", 1, "\"absent\": no such file or folder"),
      ("empty 1-2 -o nowhere/clip", 1, "\"nowhere/clip\": no such file or folder"),
    ] {
      expect run_command("cut {arguments}") == refusal(message, exit_code)
    }

    expect all_files() == before
  })
}

test "a list of only comments has no ranges, and a missing match doesn't hide that" with scenarios {
  no_ranges = refusal("there are no ranges to cut", exit_code: 2)
  with_tool(() => {
    expect output_of("generate --live --speed 1 --until 1 -o g") == ""
    expect run_command("cut g --clips - --wait 1:00 -o x", input: "# no wicket yet\n\n")
      == no_ranges
    expect run_command("cut missing.crk -o x") == no_ranges
  })
}

test "a cut with no ranges is a mistake in the request, whatever the match is" with scenarios {
  list = each("", "--clips empty", "--clips comments", "--clips -")
  with_match(() => {
    _ = output_of("generate -o unfinished --live --length 6 --until 2")
    write_file("damaged", bytes_of("unfinished")[..30])
    write_file("empty", "")
    write_file("comments", "# rain\n\n  # still raining\n")
    write_file("clip", "old")
    main_host().edit_disk(disk => { disk.denied = ["private"] })
    before = all_files()
    for source in ["match", "unfinished", "damaged", "empty", "private", "absent", "match/x", "."] {
      for rest in ["-o clip", "-o clip --wait 1:00 --languages fr", "-o absent/clip"] {
        expect run_command("cut {source} {list} {rest}", input: "# rain\n")
          == refusal("there are no ranges to cut", exit_code: 2)
      }
    }

    expect all_files() == before
  })
}

test "a leftover match isn't cut until it's renamed, but info reads it" with scenarios {
  leftover = ".k.af63e64c8601fd8a.saving~"
  with_tool(() => {
    expect output_of("generate --length 2:00 --seed 3 -o {leftover}")
      == output_of("generate --length 2:00 --seed 3 -o match")
    before = all_files()
    for range in ["0-11:00", "0-20"] {
      result = run_command("cut {leftover} {range} -o k")
      expect all_files().keys() == before.keys() and all_files() == before
      expect result.exit_code == 2 and result.stdout == "" and result.stderr.contains("rename")
    }

    description = output_of("info {leftover}")
    expect description.lines() == [
      "plays for 0:02:00.000",
      "",
      "track     rate  samples  keyframes  chunks   bytes",
      "picture  90000     2990         68     120  581518",
      "en       48000     5625       5625     120  218848",
      "hi       44100     5168       5168     120  198953",
      "ta       32000     3334       3334     120  129302",
      "",
      "edit  plays at                 hidden lead-in",
      "   1  0:00:00.000-0:02:00.000            0 ms",
    ]
  })
}
