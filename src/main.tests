// These tests run the real main on a simulated machine.
import server/scenarios { CommandResult, check_all_or_nothing, read_file_bytes, run_command }

fn with_tool(scene: fn()) { scenarios.run(main, autostart: false, scene) }

// Runs a command that has to succeed, and returns what it prints.
fn output_of(arguments: Str) -> Text {
  result = run_command(arguments)
  expect result.exit_code == 0 and result.stderr == ""
  result.stdout
}

fn bytes_of(path: Str) -> List<u8> { read_file_bytes(path) else panic("{path} is missing") }

fn refusal(message: Str) -> CommandResult {
  CommandResult { exit_code: 1, stderr: "cutter: {message}\n" }
}

test "the seed decides the match" with scenarios {
  with_tool(() => {
    expect output_of("generate -o a --length 30") == output_of("generate -o b --length 30")
    expect output_of("generate -o c --length 30 --seed 2").lines().size == 10
    expect bytes_of("a") == bytes_of("b") and bytes_of("a") != bytes_of("c")
    expect bytes_of("a").starts_with("CRICKET1DATA")
  })
}

test "generate refuses wrong options" with scenarios {
  with_tool(() => {
    for option in ["--length 0", "--length soon", "--languages en,en", "--languages English"] {
      expect run_command("generate -o a {option}").exit_code == 2
    }

    expect run_command("generate -o a --length 100000000:00:00")
      == refusal("the result would be too large for the container")
    expect read_file_bytes("a") is none
  })
}

test "whatever fails, a match is written whole or not at all" with scenarios {
  with_tool(() => check_all_or_nothing("generate -o a --length 1"))
}
