// Opens a cut's match and reads its ranges, and refuses any input that saving would destroy.
//
// A save replaces --out, and deletes the hidden file that a killed save has left beside it. So an
// input can be neither of those. output.stet spares one that's moved to --out later.
import cli
import file_trees
import io
import unix { FileInfo }
import ./clips { Clip }
import ./highlight { Refusal }
import ./options { BadRequest }

// The list stays open until the highlight is saved, or a new file could be given its identity.
pub type Inputs {
  pub readonly match_file: io.File,
  list_file: io.File?,  // It's none if there's no --clips, or that's a stream on standard input.
  pub readonly clips: List<Clip>,
}

// Only the first refusal is reported, so their order matters. A leftover's name comes first, since
// the user has to hear of it before another save deletes the file. The match is opened last, so
// that its state can't hide a mistake in the request, which has another exit code.
pub fn Inputs.open_or_refuse(
  path: Path,
  ranges: [Text],
  list: cli.FileOrDash?,
  out: Path,
) -> Inputs {
  claim never uses files except [files.read]

  refuse_leftover(path)
  if list?.path() is some(list_path) { refuse_leftover(list_path) }

  var clips = ranges.map(range => parse_range(range))
  var list_file: io.File? = none
  if list is some(named) {
    list_file = open_list(named.path())
    if list_file is some(file) {
      if named.path() is none { refuse_redirected_leftover(file) }
      refuse_list_as_out(file, out)
    }

    clips += read_list(list_file)
  }

  // The plan would refuse this too, but only after the match had been read.
  if clips.is_empty() { fail BadRequest { message: Refusal.no_clips.message() } }
  refuse_match_as_out(path, out)
  Inputs { match_file: io.open(path), list_file, clips }
}

// Returns what a save needs to know these files by, whatever their names have become.
pub fn Inputs.stats(self) -> List<io.Stat> fails io.Error {
  var stats: List<io.Stat> = [@match_file.stat()]
  if @list_file is some(file) { stats.push(file.stat()) }
  stats
}

// ## Reading the ranges

fn parse_range(text: Str) -> Clip fails BadRequest {
  Clip.parse(text) catch mistake {
    fail BadRequest { message: "\"{text}\" isn't a range: {mistake.message}" }
  }
}

// With no path, the list is standard input, which is only a file after `< file`.
fn open_list(path: Path?) -> io.File? {
  if path is some(list) { io.open(list) } else { io.open_stdin() }
}

// Reads standard input if there's no file.
fn read_list(list: read io.File?) -> List<Clip> {
  claim if succeeds { clips.parse_list returned result }

  reader = if list is some(file) { file.reader() } else { io.stdin() }
  text = reader.read_all().utf8_lossy()
  clips.parse_list(text) catch line {
    fail BadRequest {
      message: "line {line.number} of --clips isn't a range: {line.mistake.message}",
    }
  }
}

// ## Inputs that a save would replace

fn refuse_match_as_out(path: Path, out: Path) {
  if io.is_same_file(path, out) {
    fail BadRequest { message: "--out is the file that's being cut" }
  }
}

fn refuse_list_as_out(list: io.File, out: Path) {
  if io.stat(out) is some(saved) and list.stat().is_same_file(saved) {
    fail BadRequest { message: "--out is the --clips file" }
  }
}

// ## Inputs that a save would delete

// Looks at the name as it's written, and at the one that it leads to.
fn refuse_leftover(input: Path) {
  // Whatever else is wrong with the input is reported when it's opened.
  real = io.real_path(input) catch e {
    if e.reason is :missing { return }
    input.display()
  }

  for path in [input.display(), real] { refuse_leftover_name(path) }
}

// After `< file`, only the open file can tell its name.
fn refuse_redirected_leftover(input: io.File) {
  if FileInfo.real_path_of(input.handle) is :ok(real) { refuse_leftover_name(real) }
}

fn refuse_leftover_name(path: Str) {
  name = path.cut_last('/').1 else path
  if name.ends_with(".saving~") and file_trees.is_unfinished(name) {
    fail BadRequest {
      message: "\"{path}\" is named like an unfinished save, which the next save deletes: rename it",
    }
  }
}
