// Whole sessions, with exactly what they print and write.
import crc
import server/scenarios { CommandResult, run_command, write_file }
import ./main { with_tool }
import ./scenes { all_files, bytes_of, output_of, refusal }

// Returns a file's size and its CRC-32.
fn fingerprint(path: Str) -> (Int, u32) {
  bytes = bytes_of(path)
  (bytes.size, crc.crc32(0, bytes))
}

test "the same options give the same bytes as they always have" with scenarios {
  options = "--length 20 --languages en,hi,ta,ur,ben --seed 5"
  with_tool(() => {
    _ = output_of("generate {options} -o plain.crk")
    expect fingerprint("plain.crk") == (247_772, 0xeca7b27c)

    expect output_of("generate --live --until 12 {options} -o live.crk").lines()
      == ["0:00:00.000-0:00:08.406  # wicket 1, caught", "0:00:00.000-0:00:10.092  # wicket 2, lbw"]
    expect fingerprint("live.crk") == (156_177, 0xc6abaec1)

    write_file(
      "list.txt",
      "# morning session\r0-0.001  # first ball\r\n\n 4.5 - 10 # overlaps the range before\r",
    )
    expect output_of("cut live.crk 9-12 --clips list.txt --languages ben,ur -o three.crk") == ""
    expect fingerprint("three.crk") == (92_455, 0x146479aa)

    before = all_files()
    yet = "isn't recorded yet: the match has reached 0:00:12.000"
    expect run_command("cut live.crk 9-12 --after 0.001 -o three.crk")
      == refusal("the play after 0:00:09.000-0:00:12.000 {yet}")
    expect run_command("cut live.crk 9-15 --wait 1:00 --languages fr -o three.crk")
      == refusal("there's no commentary in fr, only in en, hi, ta, ur, ben")
    expect run_command("cut live.crk --clips list.txt -o ./list.txt")
      == refusal("--out is the --clips file", exit_code: 2)
    expect run_command("cut three.crk 1-2 -o ./three.crk")
      == refusal("--out is the file that's being cut", exit_code: 2)
    expect run_command("cut list.txt 1-2 -o three.crk")
      == refusal("can't read the input: it isn't a match or a highlight file")
    expect all_files() == before

    expect output_of("info three.crk").lines() == [
      "plays for 0:00:08.501",
      "",
      "track     rate  samples  keyframes  chunks  bytes",
      "picture  90000      258          8      12  51346",
      "ben      48000      402        402      11  22318",
      "ur        8000      426        426      10  17791",
      "",
      "edit  plays at                 hidden lead-in",
      "   1  0:00:00.000-0:00:03.000         1400 ms",
      "   2  0:00:03.000-0:00:03.001            0 ms",
      "   3  0:00:03.001-0:00:08.501          500 ms",
    ]
  })
}

test "the seed decides the match" with scenarios {
  with_tool(() => {
    expect output_of("generate -o a --length 30") == output_of("generate -o b --length 30")
    expect output_of("generate -o c --length 30 --seed 2").lines().size == 10
    expect bytes_of("a") == bytes_of("b") and bytes_of("a") != bytes_of("c")
    expect bytes_of("a").starts_with("CRICKET1DATA")
  })
}

test "an unfinished match is described and cut as far as it goes" with scenarios {
  with_tool(() => {
    wickets = output_of("generate --live --until 1:40 -o match.crk")
    expect wickets.lines() == [
      "0:00:10.783-0:00:30.783  # wicket 1, bowled",
      "0:01:17.701-0:01:37.701  # wicket 2, caught",
    ]

    recorded = output_of("info match.crk")
    expect recorded.lines() == [
      "plays for 0:01:40.000, still recording",
      "",
      "track     rate  samples  keyframes  chunks   bytes",
      "picture  90000     2485         62     100  490927",
      "en       48000     4688       4688     100  180806",
      "hi       44100     4307       4307     100  162934",
      "ta       32000     2778       2778     100   81013",
      "",
      "edit  plays at                 hidden lead-in",
      "   1  0:00:00.000-0:01:40.000            0 ms",
    ]

    expect output_of("cut match.crk 1:17.701-1:40 10.783-30.783 --languages ta,en -o two.crk") == ""

    expect run_command("cut match.crk 1:30-1:40.001 --wait 0.3 -o two.crk")
      == refusal("0:01:30.000-0:01:40.001 isn't recorded yet: the match has reached 0:01:40.000")

    highlight = output_of("info two.crk")
    expect highlight.lines() == [
      "plays for 0:00:42.299",
      "",
      "track     rate  samples  keyframes  chunks   bytes",
      "picture  90000     1100         28      45  215845",
      "ta       32000     1177       1177      44   39858",
      "en       48000     1984       1984      44   70194",
      "",
      "edit  plays at                 hidden lead-in",
      "   1  0:00:00.000-0:00:22.299          141 ms",
      "   2  0:00:22.299-0:00:42.299         1743 ms",
    ]
  })
}

test "a match that ends partway through a second is finished there" with scenarios {
  with_tool(() => {
    wickets =
      output_of("generate --live --speed 100 --length 30.5 --languages ur --seed 7 -o over.crk")
    expect wickets.lines() == [
      "0:00:00.000-0:00:10.899  # wicket 1, run out",
      "0:00:00.000-0:00:13.125  # wicket 2, stumped",
      "0:00:00.000-0:00:14.525  # wicket 3, lbw",
      "0:00:00.000-0:00:18.611  # wicket 4, caught",
      "0:00:00.784-0:00:20.784  # wicket 5, bowled",
      "0:00:06.281-0:00:26.281  # wicket 6, stumped",
      "0:00:07.996-0:00:27.996  # wicket 7, caught behind",
      "0:00:10.866-0:00:30.500  # wicket 8, caught behind",
      "0:00:14.809-0:00:30.500  # wicket 9, stumped",
      "0:00:16.120-0:00:30.500  # wicket 10, caught behind",
    ]

    recorded = output_of("info over.crk")
    expect recorded.lines() == [
      "plays for 0:00:30.500",
      "",
      "track     rate  samples  keyframes  chunks   bytes",
      "picture  90000      759         18      31  147586",
      "ur       48000     1430       1430      31   50541",
      "",
      "edit  plays at                 hidden lead-in",
      "   1  0:00:00.000-0:00:30.500            0 ms",
    ]

    expect run_command("cut over.crk 20-30.501 --wait 1:00 -o late.crk")
      == refusal("0:00:20.000-0:00:30.501 runs past the end, at 0:00:30.500")
  })
}

test "wickets are cut with extra play, and then cut again with more" with scenarios {
  with_tool(() => {
    wickets = output_of("generate --length 2:00 --seed 3 -o match.crk")
    expect wickets.lines() == [
      "0:00:00.000-0:00:16.363  # wicket 1, caught behind",
      "0:00:09.699-0:00:29.699  # wicket 2, stumped",
      "0:00:16.896-0:00:36.896  # wicket 3, caught",
      "0:00:31.242-0:00:51.242  # wicket 4, caught",
      "0:00:43.853-0:01:03.853  # wicket 5, stumped",
      "0:00:51.328-0:01:11.328  # wicket 6, caught behind",
      "0:01:02.084-0:01:22.084  # wicket 7, caught behind",
      "0:01:20.071-0:01:40.071  # wicket 8, caught",
      "0:01:35.585-0:01:55.585  # wicket 9, caught",
      "0:01:45.818-0:02:00.000  # wicket 10, lbw",
    ]

    expect run_command(
      "cut match.crk 1:00-1:20 --clips - --before 5 --after 2.5 -o wide.crk",
      input: "3-10  # first ball\n1:25-1:30\n1:50-1:59  # last man out\n",
    ) == CommandResult {}

    wide = output_of("info wide.crk")
    expect wide.lines() == [
      "plays for 0:01:07.500",
      "",
      "track     rate  samples  keyframes  chunks   bytes",
      "picture  90000     1781         42      74  349578",
      "en       48000     3166       3166      71  122048",
      "hi       44100     2910       2910      72  109618",
      "ta       32000     1879       1879      72   64294",
      "",
      "edit  plays at                 hidden lead-in",
      "   1  0:00:00.000-0:00:27.500         1680 ms",
      "   2  0:00:27.500-0:00:40.000            0 ms",
      "   3  0:00:40.000-0:00:52.500          920 ms",
      "   4  0:00:52.500-0:01:07.500         1200 ms",
    ]

    expect output_of(
      "cut wide.crk 28-30 --before 0.501 --after 100:00:00 --languages hi -o again.crk"
    ) == ""

    again = output_of("info again.crk")
    expect again.lines() == [
      "plays for 0:00:40.001",
      "",
      "track     rate  samples  keyframes  chunks   bytes",
      "picture  90000     1073         25      46  210597",
      "hi       44100     1726       1726      44   67765",
      "",
      "edit  plays at                 hidden lead-in",
      "   1  0:00:00.000-0:00:00.001          779 ms",
      "   2  0:00:00.001-0:00:12.501            0 ms",
      "   3  0:00:12.501-0:00:25.001          920 ms",
      "   4  0:00:25.001-0:00:40.001         1200 ms",
    ]

    expect run_command("cut match.crk 1:50-2:00.001 --before 5 --after 5 -o late.crk")
      == refusal("0:01:50.000-0:02:00.001 runs past the end, at 0:02:00.000")
    expect run_command("cut match.crk 30-30 --before 5 --after 5 -o empty.crk")
      == refusal("\"30-30\" isn't a range: it has to end after it starts", exit_code: 2)

    bad = run_command("cut match.crk 30-40 --after soon -o bad.crk")
    expect bad.exit_code == 2 and bad.stdout == "" and bad.stderr.lines()[0].contains("--after")
  })
}
