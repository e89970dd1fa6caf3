// Describes a recording for a person.
import unicode
import ./clips { Clip, format_time }
import ./recording { Recording }

pub fn describe(recording: Recording, is_finished: Bool = true) -> Text {
  state = if is_finished { "" } else { ", still recording" }
  heading = "plays for {format_time(recording.length())}{state}"
  "{heading}\n\n{track_table(recording)}\n{edit_table(recording)}"
}

fn track_table(recording: Recording) -> Text {
  var rows: List<List<Text>> = [["track", "rate", "samples", "keyframes", "chunks", "bytes"]]
  for track in recording.tracks {
    rows.push([
      track.role.label(),
      "{track.rate}",
      "{track.samples.count()}",
      "{track.samples.groups.size}",
      "{track.chunks.lengths.size}",
      "{track.samples.sizes.total}",
    ])
  }

  unicode.format_table(rows, [:left, :right, :right, :right, :right, :right])
}

fn edit_table(recording: Recording) -> Text {
  lengths = recording.edit_lengths
  picture = recording.tracks[0]
  var rows: List<List<Text>> = [["edit", "plays at", "hidden lead-in"]]
  for index, start in picture.edit_starts {
    shown = Clip { start: lengths.start(index), end: lengths.start(index + 1) }
    lead_in_ms = picture.samples.lead_in(start) / picture.rate
    rows.push(["{index + 1}", "{shown}", "{lead_in_ms} ms"])
  }

  unicode.format_table(rows, [:right, :left, :right])
}
