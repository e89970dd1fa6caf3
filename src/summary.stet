// Describes a match or a highlight for a person.
import unicode
import ./clips { Clip, format_time }
import ./tables { Tables }

pub fn describe(tables: Tables, is_finished: Bool = true) -> Text {
  state = if is_finished { "" } else { ", still recording" }
  heading = "plays for {format_time(tables.length())}{state}"
  "{heading}\n\n{track_table(tables)}\n{edit_table(tables)}"
}

fn track_table(tables: Tables) -> Text {
  var rows: List<List<Text>> = [["track", "rate", "samples", "keyframes", "chunks", "bytes"]]
  for track in tables.tracks {
    rows.push([
      track.role.label(),
      "{track.rate}",
      "{track.samples.count()}",
      "{track.samples.groups.size}",
      "{track.chunks.lengths.size}",
      "{track.samples.sizes.total}",
    ])
  }

  unicode.format_table(rows, [:left, :right, :right, :right, :right, :right])
}

fn edit_table(tables: Tables) -> Text {
  lengths = tables.edit_lengths
  picture = tables.tracks[0]
  var rows: List<List<Text>> = [["edit", "plays at", "hidden lead-in"]]
  for index, start in picture.edit_starts {
    shown = Clip { start: lengths.start(index), end: lengths.start(index + 1) }
    lead_in_ms = picture.samples.lead_in(start) / picture.rate
    rows.push(["{index + 1}", "{shown}", "{lead_in_ms} ms"])
  }

  unicode.format_table(rows, [:right, :left, :right])
}
