// The commands, and the messages and exit codes for their failures.
import cli
import io
import random
import system
import ./container { Source }
import ./generator
import ./options { Command, Generate }
import ./recording { Damage }
import ./runs { TooLarge }
import ./summary

fn generate(options: Generate) {
  var rng = random.new(options.seed)
  recording = generator.invent_match(edit rng, options.length.ms, options.languages.codes)
  wickets = generator.invent_wickets(edit rng, options.length.ms)
  io.save_with(options.out.path(), add => container.write(recording, :back, add, () => {
    generator.invent_bytes(edit rng, recording.sample_bytes(), add)
  }))

  for index, wicket in wickets {
    Console.print("{wicket.clip}  # wicket {index + 1}, {wicket.dismissal}")
  }
}

fn info(path: Path) {
  io.write_stdout(summary.describe(Source.read(io.open(path)).recording))
}

fn run(command: Command) {
  match command {
    :generate(options) => generate(options)
    :info(file) => info(file.path())
  }
}

fn main() -> u8 {
  command = cli.read<Command>("cutter") catch e { return cli.report(e) }
  run(command) catch e {
    message: Text = match e {
      io.Error(error) => "{error}"
      Damage(damage) => "can't read the input: {damage.message}"
      TooLarge(_) => "the result would be too large for the container"
    }

    return io.report(1, "cutter: {system.unquoted_line(message)}")
  }

  0
}
