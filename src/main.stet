// The commands, and the messages and exit codes for their failures.
import cli
import io
import random
import system
import ./container
import ./generator
import ./options { Command, Generate }
import ./runs { TooLarge }

fn generate(options: Generate) {
  var rng = random.new(options.seed)
  recording = generator.invent_match(edit rng, options.length.ms, options.languages.codes)
  wickets = generator.invent_wickets(edit rng, options.length.ms)
  io.save_with(options.out.path(), add => container.write(recording, :back, add, () => {
    generator.invent_bytes(edit rng, recording.sample_bytes(), add)
  }))

  for index, wicket in wickets {
    Console.print("{wicket.clip}  # wicket {index + 1}, {wicket.dismissal}")
  }
}

fn run(command: Command) {
  match command {
    :generate(options) => generate(options)
  }
}

fn main() -> u8 {
  command = cli.read<Command>("cutter") catch e { return cli.report(e) }
  run(command) catch e {
    message: Text = match e {
      io.Error(error) => "{error}"
      TooLarge(_) => "the result would be too large for the container"
    }

    return io.report(1, "cutter: {system.unquoted_line(message)}")
  }

  0
}
