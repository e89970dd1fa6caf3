// The command line.
import cli
import ./clips
import ./runs { Positive }
import ./tables { Language }

// Cuts highlights from a cricket match, without decoding it.
pub type Command =
  | generate(Generate)  // write a sample match, and print a range for each wicket
  // join ranges such as 12:30-12:48.5 into a highlight
  | cut(file: cli.File, ranges: List<Text>, Cut)
  | info(file: cli.File)  // print a file's tracks and its edit list

pub Command is cli.Cli

// The user asked for something that makes no sense, whatever the match holds. It exits with 2.
pub data BadRequest { message: Text }

pub data Generate {
  out: cli.File,  // where to write the match
  length: MatchTime = MatchTime { ms: 600_000 },  // how long it lasts
  languages: Languages = Languages { codes: ["en", "hi", "ta"] },  // its commentaries
  seed: Int = 1,  // the same seed gives the same match
  live: Bool,  // record it a second at a time, so that it can be cut meanwhile
  speed: Speed?,  // with --live, record N seconds of play each second (no pause by default)
  until: MatchTime?,  // with --live, stop at this whole second, and leave the match unfinished
}

type Speed = Int where it >= 1, "must be a whole number from 1"

pub Generate is cli.Cli {
  out as "-o --out",
  length as "--length TIME",
  languages as "--languages LIST",
  speed as "--speed N",
  until as "--until TIME"
}

pub data Cut {
  out: cli.File,  // where to write the highlight
  clips: cli.FileOrDash?,  // more ranges, one on each line
  languages: Languages?,  // the commentaries to keep, such as en,hi (all by default)
  wait: WaitTime = WaitTime { ms: 0 },  // how long to wait for a live match to reach the ranges
  before: ExtraTime = ExtraTime { ms: 0 },  // how much more play to show before each range
  after: ExtraTime = ExtraTime { ms: 0 },  // how much more play to show after each range
}

pub Cut is cli.Cli {
  out as "-o --out",
  clips as "--clips FILE",
  languages as "--languages LIST",
  wait as "--wait TIME",
  before as "--before TIME",
  after as "--after TIME"
}

// ## Times
//
// All three kinds are written alike. They differ in which times they refuse, and so in their
// messages, and the command line's parser takes both of those from the type.

// A length of a match that's to be written, so it can't be 0, and the tables have to hold it.
pub data MatchTime { ms: Positive }

pub MatchTime is Shown {
  fn text(self) -> Text { clips.format_time(@ms) }
}

pub MatchTime is FromText {
  misfit = "must be a time above 0, such as 90 or 1:30:00, that the container can hold"

  fn read(text: Str) -> MatchTime? {
    MatchTime { ms: try Positive.of(try clips.parse_time(text)) }
  }
}

// A wait may be 0, and is never stored. One that's too large for a number is refused.
pub data WaitTime { ms: clips.Millis }

pub WaitTime is Shown {
  fn text(self) -> Text { clips.format_time(@ms) }
}

pub WaitTime is FromText {
  misfit = "must be a time, such as 30 or 1:30"

  fn read(text: Str) -> WaitTime? { WaitTime { ms: try clips.parse_time(text) } }
}

// Extra play stops at either end of the file, so no time is too long for it.
pub data ExtraTime { ms: clips.Millis }

pub ExtraTime is Shown {
  fn text(self) -> Text { clips.format_time(@ms) }
}

pub ExtraTime is FromText {
  misfit = "must be a time, such as 5 or 2.5"

  fn read(text: Str) -> ExtraTime? { ExtraTime { ms: try clips.parse_time_of_any_length(text) } }
}

// ## Languages

pub data Languages { codes: List<Language> }

pub Languages is Shown {
  fn text(self) -> Text { @codes.join(",") }
}

pub Languages is FromText {
  misfit = "must be different codes of two or three lower-case letters, such as en,hi"

  fn read(text: Str) -> Languages? {
    var codes = List<Language>()
    for part in text.split(',') {
      code = try Language.of(part)
      if codes.has(code) { return none }
      codes.push(code)
    }

    Languages { codes }
  }
}
