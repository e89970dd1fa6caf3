// Plans a highlight: its tables, and which of the source's bytes go after them.
import ./chunks { Extent, Layout }
import ./clips { Clip, format_time }
import ./pieces { Piece }
import ./recording { Language, Recording, Track }
import ./runs { Runs, TooLarge }
import ./splice { Spliced, splice }

// Bytes to copy from the source's data section.
pub data Span { offset: Int, size: Int }

pub data Highlight { recording: Recording, spans: List<Span> }

pub type Refusal =
  | no_clips
  | past_the_end(clip: Clip, length: Int)
  | missing_language(wanted: Language, present: List<Language>)

pub fn Refusal.message(self) -> Text {
  match self {
    :no_clips => "there are no ranges to cut"
    :past_the_end(clip, length) => "{clip} runs past the end, at {format_time(length)}"
    :missing_language(wanted, []) => "there's no commentary in {wanted}, or in any language"
    :missing_language(wanted, present) =>
      "there's no commentary in {wanted}, only in {present.join(", ")}"
  }
}

// The languages have to be distinct.
pub fn plan(source: Recording, clips: [Clip], languages: [Language]) -> Highlight
    fails Refusal | TooLarge {
  chosen = choose_tracks(source, languages)
  all_pieces = find_pieces(source, clips)
  var edit_lengths = Runs()
  for piece in all_pieces { edit_lengths.push(piece.length) }

  spliced = chosen.map(index => splice(source.tracks[index], all_pieces))
  var layout = Layout(chosen.size), spans = List<Span>()
  for piece in 0..all_pieces.size {
    for (track, extent) in extents_of(source, chosen, spliced, piece) {
      layout.place(track, extent.samples, extent.size)
      add_span(edit spans, extent)
    }
  }

  var tracks = List<Track>()
  for track, rebuilt in take spliced {
    original = source.tracks[chosen[track]]
    tracks.push(Track {
      role: original.role,
      rate: original.rate,
      edit_starts: rebuilt.stored.map(stored => stored.edit_start),
      samples: take rebuilt.samples,
      chunks: layout.tracks[track],
    })
  }

  recording = Recording.of(edit_lengths, tracks, layout.section_size) catch damage {
    panic("a sound source gives a sound highlight, but {damage.message}")
  }

  Highlight { recording, spans }
}

// Returns the positions in the source of the picture, and then of each language.
fn choose_tracks(source: Recording, languages: [Language]) -> List<Int> fails Refusal {
  var chosen: List<Int> = [0]
  for language in languages {
    index = source.tracks.find_where(track => track.role == :commentary(language))
      else fail :missing_language(language, source.languages())
    chosen.push(index)
  }

  chosen
}

fn find_pieces(source: Recording, clips: [Clip]) -> List<Piece> fails Refusal {
  if clips.is_empty() { fail :no_clips }
  if clips.first_where(clip => clip.end > source.length()) is some(late) {
    fail :past_the_end(late, source.length())
  }

  clips.flat_map(clip => pieces.split(clip, source.edit_lengths))
}

// Returns where one piece's samples are, each with the number of its track in the highlight. They
// keep the source's order, so the tracks stay interleaved and the source is read forward.
fn extents_of(
  source: Recording,
  chosen: [Int],
  spliced: [Spliced],
  piece: Int,
) -> List<(Int, Extent)> {
  var extents = List<(Int, Extent)>()
  for track, index in chosen {
    original = source.tracks[index]
    window = spliced[track].stored[piece].window
    for extent in original.chunks.locate(original.samples.sizes, window) {
      extents.push((track, extent))
    }
  }

  extents.sort_by(((_, extent)) => extent.offset)
  extents
}

// Neighboring extents share a span, so that they're read together.
fn add_span(edit spans: List<Span>, extent: Extent) {
  if edit spans.last() is some(last) and last.offset + last.size == extent.offset {
    last.size += extent.size
  } else {
    spans.push(Span { offset: extent.offset, size: extent.size })
  }
}
