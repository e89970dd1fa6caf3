expect parse_time("0") == 0
expect parse_time("95") == 95_000
expect parse_time("1:35.5") == 95_500
expect parse_time("90:00") == 5_400_000
expect parse_time("2:01:35.04") == 7_295_040
expect format_time(7_295_040) == "2:01:35.040"

test "what isn't a time is refused" {
  expect parse_time(each("", ".5", "5.", "1.2345", "1.2.3", "+5", "5s", "1: 05")) is none
  expect parse_time(each("1:60", "1:5", "1:", ":05", "1:00:00:00")) is none
}

test "a time that's too large for a number is refused" {
  expect parse_time("9223372036854775.807") == Int.max_value()
  expect parse_time(each("9223372036854775.808", "9223372036854775807:00:00")) is none
}

test "a time of any length may be too large for a number, but has to be a time" {
  huge = each("9223372036854776", "9".repeat(50))
  expect parse_time_of_any_length(huge + each("", ".5", ":59", ":00:00.001")) == Int.max_value()
  expect parse_time_of_any_length(huge + each("s", "é", ".", ".1234", ":60", ":00:00:00")) is none
  expect parse_time_of_any_length(each("", ".5", ":05", "-{huge}", "1:{huge}")) is none
  expect parse_time_of_any_length("{"0".repeat(50)}1:35.5") == 95_500
}

test "a time reads back as it was written" (time: Millis) {
  expect parse_time(format_time(time)) == time
}

test "a range is two times in order" {
  expect Clip.parse("1:00-1:20.5") == Clip { start: 60_000, end: 80_500 }
  expect Clip.parse("5 - 6").text() == "0:00:05.000-0:00:06.000"
  expect Clip.parse("5") fails :not_a_range
  expect Clip.parse(each("-5", "5-", "1-2-3")) fails :not_a_time
  expect Clip.parse(each("5-5", "6-5")) fails :empty_range
}

test "extra play stops at the file's start and end, however long it is" {
  clip = Clip { start: 30, end: 60 }
  expect clip.widened(Extra {}, 100) == clip
  expect clip.widened(Extra { before: 29, after: 39 }, 100) == Clip { start: 1, end: 99 }

  extra = Extra { before: each(30, 31, Int.max_value()), after: each(40, 41, Int.max_value()) }
  expect clip.widened(extra, 100) == Clip { start: 0, end: 100 }
}

test "a list may have comments, blank lines and Windows line ends" {
  expect parse_list("\u{feff}# day one\r\n\r\n5-6  # bowled\r\n 1-2")
    == [Clip { start: 5000, end: 6000 }, Clip { start: 1000, end: 2000 }]
  expect parse_list("1-2\n\n3") fails BadLine { number: 3, mistake: :not_a_range }
}

test "a comment ends at a line end that's just a carriage return" {
  expect parse_list("1-2  # bowled\r5-6  # caught\r")
    == [Clip { start: 1000, end: 2000 }, Clip { start: 5000, end: 6000 }]
}

// Everything that Unicode says must end a line, so an editor may show a new line after it.
table LineEnd         | text: Str {
  unix                | "\n"
  windows             | "\r\n"
  mac                 | "\r"
  vertical_tab        | "\u{b}"
  form_feed           | "\u{c}"
  next_line           | "\u{85}"
  line_separator      | "\u{2028}"
  paragraph_separator | "\u{2029}"
}

table Comment  | text: Str {
  absent       | ""
  bare         | "#"
  words        | "  # विकेट 2… bowled"
  like_a_range | "# was 7-8 # or 9-10"
}

data Line { clip: Clip?, comment: Comment, end: LineEnd }

test "a list gives the range on each of its lines, however they end" (lines: List<Line>) {
  text =
    lines.map(line => "{line.clip?.text() else " "}{line.comment.text}{line.end.text}").join("")
  expect parse_list(text) == lines.filter_map(line => line.clip)
  expect parse_list(text + "3") fails BadLine { number: lines.size + 1, mistake: :not_a_range }
}
