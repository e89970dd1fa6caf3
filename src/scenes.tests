// What the tests share that run the real main on a simulated machine.
import io
import random
import sim
import server/scenarios {
  CommandResult, HostProcess, main_host, read_file_bytes, run_command, write_file,
}
import ./clips { Clip }
import ./main { with_tool }
import ./player

// ## Running commands

pub fn with_match(scene: fn()) {
  with_tool(() => {
    _ = output_of("generate -o match --length 6")
    scene()
  })
}

// Runs the scene 1.5 s into the recording of `match`, which is the live form of `plain`.
pub fn while_recording(scene: fn()) {
  with_tool(() => {
    _ = output_of("generate -o plain --length 5.5")
    write_file("clip", "old")
    recorder = scenarios.start_command("generate -o match --length 5.5 --live --speed 1")
    scenarios.wait(1500ms)
    scene()
    expect recorder.wait_for_exit(1m) == 0
  })
}

// Runs a command that has to succeed, and returns what it prints.
pub fn output_of(arguments: Str) -> Text {
  result = run_command(arguments)
  expect result.exit_code == 0 and result.stderr == ""
  result.stdout
}

pub fn refusal(message: Str, exit_code: Int = 1) -> CommandResult {
  CommandResult { exit_code, stderr: "cutter: {message}\n" }
}

// Runs a command once for each of its file operations. Each run begins with `prepare`, and pauses
// just before that operation for `interrupt`. Then `check` gets what both of them gave. A last run
// is left alone, and has to succeed.
pub fn at_each_file_operation<T>(
  command: Str,
  prepare: fn(),
  interrupt: concurrent fn(HostProcess) -> T,
  check: fn(CommandResult, T),
) {
  for operation in 1..=150 {
    prepare()
    process = scenarios.start_command(command)

    // If `interrupt` has to wait its turn, the pause must end before a rename's limit of 30 s.
    (ended, interrupted) = sim.pause_at_file_operation(
      operation,
      10s,
      () => process.wait_for_exit(1m),
      _ => interrupt(process),
    )

    exit_code = ended else panic("the command didn't end")
    outcome = interrupted else {
      expect exit_code == 0 and operation > 1
      return
    }

    check(CommandResult { exit_code, stdout: process.stdout(), stderr: process.stderr() }, outcome)
  }

  panic("the command has more file operations than were tried")
}

// ## Files

pub fn bytes_of(path: Str) -> List<u8> { read_file_bytes(path) else panic("{path} is missing") }

pub fn all_files() -> Map<Text, List<u8>> { main_host().edit_disk(disk => disk.files) }

// Sets what `match` holds, and puts an old highlight in `clip`.
pub fn reset_match_and_clip(bytes: [u8]) {
  write_file("match", bytes)
  write_file("clip", "old")
}

// Adds to `match`, or overwrites it, without making a new file.
pub fn write_in_place(at: Int, bytes: [u8]) {
  main_host().edit_disk(disk => {
    edit contents = disk.files.get("match") else panic("there's no match")
    contents.truncate(at)
    contents.extend(bytes)
  })
}

pub fn move(from: Path, to: Path) {
  main_host().run_function(() => io.rename(from, to, durable: false))
}

// Returns what `generate --live` has written after so many seconds of a whole live match.
pub fn after_seconds(whole: [u8], count: Int) -> [u8] { whole[..player.blocks_of(whole)[count].1] }

// ## Ranges

pub fn random_ranges(
  edit rng: random.Rng,
  count: Int,
  length: Int,
  longest: Int,
) -> List<(Int, Int)> {
  List.filled_by(count, _ => {
    start = rng.below(length)
    (start, rng.between(start + 1, min(start + longest, length)))
  })
}

// Returns ranges of milliseconds as a command line has them.
pub fn spelled(ranges: [(Int, Int)]) -> Text {
  ranges.map(((start, end)) => "{Clip { start, end }}").join(" ")
}

// Cuts ranges of milliseconds, and has the plain player check every millisecond of the result.
pub fn cut_and_play(source: Str, out: Str, ranges: [(Int, Int)], languages: [Text]) {
  _ = output_of("cut {source} {spelled(ranges)} -o {out} --languages {languages.join(",")}")
  player.expect_highlight(bytes_of(out), bytes_of(source), ranges, languages)
}
