// The commands, and the messages and exit codes for their failures.
import cli
import io
import random
import system
import ./clips { Clip, Extra }
import ./container
import ./damage { Damage }
import ./generator { Wicket }
import ./highlight { Refusal }
import ./inputs { Inputs }
import ./live
import ./options { BadRequest, Command, Cut, Generate }
import ./output { Taken }
import ./recorder { Lost }
import ./runs { TooLarge }
import ./seconds { second_ms }
import ./source { Opened, Source }
import ./summary
import ./waiting { NotRecorded }

// Every command saves through output.stet, which spares a recording. A recorder then adds to its
// own.
claim never uses files except [
  files.read,
  output.save,
  output.start_recording,
  io.File.write_at,
  io.File.sync,
]

fn generate(options: Generate) {
  if not options.live and (options.speed is not none or options.until is not none) {
    fail BadRequest { message: "--speed and --until need --live" }
  }

  if options.until is some(until) and (until.ms % second_ms != 0 or until.ms >= options.length.ms) {
    fail BadRequest { message: "--until must be a whole number of seconds, below --length" }
  }

  var rng = random.new(options.seed)
  tables = generator.invent_match(edit rng, options.length.ms, options.languages.codes)
  wickets = generator.invent_wickets(edit rng, options.length.ms)
  if options.live {
    recorder.record(options, tables, rng, (after, up_to) => print_wickets(wickets, after, up_to))
    return
  }

  output.save(options.out.path(), add => container.write_match(tables, add, () => {
    generator.invent_bytes(edit rng, tables.sample_bytes(), add)
  }))

  print_wickets(wickets, after: 0, up_to: tables.length())
}

// Prints the wickets whose ranges end between two times.
fn print_wickets(wickets: [Wicket], after: Int, up_to: Int) {
  io.with_stdout(
    add => for index, wicket in wickets {
      if after < wicket.clip.end <= up_to {
        add("{wicket.clip}  # wicket {index + 1}, {wicket.dismissal}\n")
      }
    }
  )
}

fn cut(path: Path, ranges: [Text], options: Cut) {
  // Nothing is saved over the file that's being cut.
  claim before output.save(saved, _, _) { io.is_same_file(path, saved) returned false }
  claim never uses files except [files.read, output.save]

  // The source is the file that was named, and a cut that succeeds has been saved to --out.
  claim before container.read_outline(file) { file.name == path.display() }
  claim before live.Reader.open(file) { file.name == path.display() }
  claim before output.save(saved, _, _) { saved == options.out.path() }
  claim if succeeds { output.save returned _ }

  // What's written is the plan for this source, once.
  claim Source.write_highlight.calls.size <= 1
  claim if succeeds { Source.write_highlight returned _ }
  claim before Source.write_highlight(source, written, _) {
    any highlight.plan(from, _, _, _) returned planned {
      identical(from, source.tables) and identical(planned, written)
    }
  }

  // The plan begins with the ranges of the command line, in their order.
  claim before highlight.plan(_, planned_clips, _, _) {
    ranges.size <= planned_clips.size
      and (options.clips is not none or ranges.size == planned_clips.size)
      and every i, range in ranges {
        if Clip.parse(range) returns clip { planned_clips[i] == clip }
      }
  }

  // The rest of the plan is the ranges of --clips, in their order.
  claim before highlight.plan(_, planned_clips, _, _) {
    if options.clips is not none {
      any clips.parse_list(_) returned listed { planned_clips[ranges.size..] == listed }
    }
  }

  // The plan is for the languages that were asked for, or else for all of them.
  claim before highlight.plan(from, _, languages, _) {
    languages == if options.languages is some(asked) { asked.codes } else { from.languages() }
  }

  // The plan has the extra play that was asked for, each on its own side.
  claim before highlight.plan(_, _, _, extra) {
    extra.before == options.before.ms and extra.after == options.after.ms
  }

  // An unfinished match is cut only once it has all the extra play, unless a language is missing.
  claim before highlight.plan(from, planned_clips, languages, extra) {
    every live.Reader.into_tables(reader) returned _ {
      reader.is_finished
        or (every clip in planned_clips { clip.end + extra.after <= from.length() })
        or any code in languages { not reader.joined.languages().has(code) }
    }
  }

  out = options.out.path()
  inputs = Inputs.open_or_refuse(path, ranges, options.clips, out)

  // A wait comes inside the save, so that an --out which can't be written is reported before it.
  output.save(out, inputs.stats(), add => {
    opened = waiting.open_when_recorded(inputs.match_file, path, inputs.clips, options)
    opened.with_unchanged_source(source => write_cut(source, inputs.clips, options, add))
  })
}

fn write_cut(source: Source, wanted: [Clip], options: Cut, add: fn([u8]) fails io.Error) {
  languages = options.languages?.codes else source.tables.languages()
  extra = Extra { before: options.before.ms, after: options.after.ms }
  planned = highlight.plan(source.tables, wanted, languages, extra)
  _ = source.write_highlight(planned, add)
}

fn info(path: Path) {
  file = io.open(path)
  source = Opened.of(file).into_source()
  io.with_stdout(add => add(summary.describe(source.tables, source.is_finished)))
}

fn run(command: Command) {
  match command {
    :generate(options) => generate(options)
    :cut(file, ranges, options) => cut(file.path(), ranges, options)
    :info(file) => info(file.path())
  }
}

fn report(exit_code: u8, message: Str) -> u8 {
  io.report(exit_code, "cutter: {system.unquoted_line(message)}")
}

fn main() -> u8 {
  command = cli.read<Command>("cutter", reject_repeats: true) catch e { return cli.report(e) }
  run(command) catch e {
    return match e {
      BadRequest(request) => report(2, request.message)
      Refusal(refusal) => report(1, refusal.message())
      NotRecorded(late) => report(1, late.message())
      Taken(taken) => report(1, taken.message())
      Lost(lost) => report(1, lost.message())
      Damage(damage) => report(1, "can't read the input: {damage.message}")
      TooLarge(_) => report(1, "the result would be too large for the container")
      io.Error(error) => report(1, "{error}")
    }
  }

  0
}
