// Makes a cut wait for a live match to reach its ranges.
import io
import tasks
import ./clips { Clip, format_time }
import ./live
import ./options { Cut }
import ./source { Opened }

const poll_interval = 50ms  // How often a cut that's waiting looks for more seconds.

// When the wait ran out, the match lacked some of this clip, or of the extra play after it.
pub data NotRecorded { clip: Clip, reached: Int }

pub fn NotRecorded.message(self) -> Text {
  missing = if @clip.end > @reached { "{@clip}" } else { "the play after {@clip}" }
  "{missing} isn't recorded yet: the match has reached {format_time(@reached)}"
}

// `path` is the name that `file` was opened by. Only a live match has anything to wait for.
pub fn open_when_recorded(file: io.File, path: Path, wanted: [Clip], options: Cut) -> Opened {
  deadline = Clock.monotonic() + Duration.from_ms(options.wait.ms)
  var opened = Opened.of(file)
  if edit opened is :live(reader) { follow(edit reader, path, wanted, options, deadline) }
  opened
}

// Reads new seconds until more play couldn't help the cut, or fails at the deadline.
fn follow(
  edit reader: live.Reader,
  path: Path,
  wanted: [Clip],
  options: Cut,
  deadline: MonotonicTime,
) {
  // So only a finished match is ever said to end before a range does, or cuts its extra play short.
  claim if succeeds {
    reader.is_finished
      or (every clip in wanted { clip.end + options.after.ms <= reader.joined.length })
      or (options.languages is some(asked)
        and any code in asked.codes { not reader.joined.languages().has(code) })
  }

  // No wait would bring a missing language, and the plan refuses the cut for that.
  present = reader.joined.languages()
  if options.languages is some(asked) and not asked.codes.all(code => present.has(code)) { return }

  file = reader.file
  while not reader.is_finished
      and wanted.first_where(clip => options.after.ms > reader.joined.length - clip.end)
        is some(late) {
    time_left = deadline - Clock.monotonic()
    if time_left <= 0s {
      fail NotRecorded { clip: late, reached: reader.joined.length }
    }

    // A new recording replaces the file by name, and the one that's open may never grow again.
    named = io.stat(path) else fail file.error(:missing)
    if not named.is_same_file(file.stat()) { fail file.error(:changed) }

    if tasks.sleep(min(poll_interval, time_left)) is not :woke { fail file.error(:canceled) }
    reader.catch_up()
  }
}
