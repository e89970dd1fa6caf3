// Times and time ranges, as people write them.

const digits = ascii_set("0123456789")

pub type Millis = Int where it >= 0

// The part of a match or a highlight from `start` up to `end`.
pub data Clip { start: Millis, end: Millis } where start < end

// How much more play to show on each side of a range.
pub data Extra { before: Millis = 0, after: Millis = 0 }

// Adds the extra play, or as much of it as a file of this length has.
pub fn Clip.widened(self, extra: Extra, length: Millis) -> Clip {
  require @end <= length

  Clip { start: @start - min(extra.before, @start), end: @end + min(extra.after, length - @end) }
}

pub table Mistake | message: Str {
  not_a_range     | "expected START-END, such as 12:30-12:48.5"
  not_a_time      | "a time is [[HOURS:]MINUTES:]SECONDS, with up to three decimal places"
  empty_range     | "it has to end after it starts"
}

pub fn Clip.parse(text: Str) -> Clip fails Mistake {
  (first, some(second)) = text.cut('-') else fail :not_a_range
  start = parse_time(first.trim()) else fail :not_a_time
  end = parse_time(second.trim()) else fail :not_a_time
  if start >= end { fail :empty_range }
  Clip { start, end }
}

pub data BadLine { number: Int, mistake: Mistake }

// Reads a range from each line. A # begins a comment, and blank lines are skipped.
pub fn parse_list(text: Str) -> List<Clip> fails BadLine {
  var clips = List<Clip>()
  for index, line in with_plain_line_ends(text).lines() {
    (range, _) = line.cut('#')
    if range.is_blank() { continue }
    clips.push(Clip.parse(range) catch mistake { fail BadLine { number: index + 1, mistake } })
  }

  clips
}

// A comment would run on past any line end that `lines` doesn't know, and hide the ranges after it.
fn with_plain_line_ends(text: Str) -> Text {
  var plain = text.replace("\r\n", "\n")
  for end in ["\r", "\u{b}", "\u{c}", "\u{85}", "\u{2028}", "\u{2029}"] {
    plain = plain.replace(end, "\n")
  }

  plain
}

pub Clip is Shown {
  fn text(self) -> Text { "{format_time(@start)}-{format_time(@end)}" }
}

// Reads a time such as 95, 1:35.5 or 2:01:35.040. Only its first field may be 60 or more.
pub fn parse_time(text: Str) -> Millis? {
  (whole, fraction) = text.cut('.')
  var seconds = 0
  for index, field in whole.split(':').list() {
    value = try field.parse_digits(10)
    if index > 2 or (index > 0 and (field.size != 2 or value >= 60)) { return none }
    seconds = try Int.of(i128(seconds) * 60 + value)
  }

  decimals = fraction else "0"
  if not (1 <= decimals.size <= 3) { return none }
  millis = try decimals.pad_end(3, '0').parse_digits(10)
  Millis.of(try Int.of(i128(seconds) * 1000 + millis))
}

// Like `parse_time`, but a time that's too large for a number is read as the largest, which is
// already longer than any match. Only the first field can make it so large.
pub fn parse_time_of_any_length(text: Str) -> Millis? {
  if parse_time(text) is some(time) { return time }
  first_field_end = text.bytes.skip(0, digits)
  if first_field_end == 0 or parse_time("0{text[first_field_end..]}") is none { return none }
  Int.max_value()
}

pub fn format_time(time: Millis) -> Text {
  hours = time / 3_600_000
  minutes = time / 60_000 % 60
  seconds = time / 1000 % 60
  "{hours}:{minutes.zero_pad(2)}:{seconds.zero_pad(2)}.{(time % 1000).zero_pad(3)}"
}
