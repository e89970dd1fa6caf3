// Plans a highlight: its tables, and which of the source's bytes go after them.
import ./chunks { Layout, section_header_size }
import ./clips { Clip, format_time }
import ./pieces { Piece, play_all }
import ./recording { Language, Recording, Track }
import ./runs { Runs, TooLarge }
import ./spans { Span, are_copies, lay_out, origins_of }
import ./splice { Spliced, Stored, is_splice, splice }

pub data Highlight {
  recording: Recording,
  spans: List<Span>,
  pieces: ProofOnly<List<Piece>>,         // For each edit, what it shows of the source.
  stored: ProofOnly<List<List<Stored>>>,  // For each track and edit, the samples that it stores.
}

pub type Refusal =
  | no_clips
  | past_the_end(clip: Clip, length: Int)
  | not_recorded_yet(clip: Clip, length: Int)
  | missing_language(wanted: Language, present: List<Language>)

pub fn Refusal.message(self) -> Text {
  match self {
    :no_clips => "there are no ranges to cut"
    :past_the_end(clip, length) => "{clip} runs past the end, at {format_time(length)}"
    :not_recorded_yet(clip, length) =>
      "{clip} isn't recorded yet: the match has reached {format_time(length)}"
    :missing_language(wanted, []) => "there's no commentary in {wanted}, or in any language"
    :missing_language(wanted, present) =>
      "there's no commentary in {wanted}, only in {present.join(", ")}"
  }
}

// The languages have to be distinct.
pub fn plan(source: Recording, clips: [Clip], languages: [Language]) -> Highlight
    fails Refusal | TooLarge {
  claim fails Refusal
    == (clips.is_empty()
      or (any clip in clips { clip.end > source.length() })
      or any language in languages { not has_language(source, language) })

  // It has the picture, and then just the languages that were asked for.
  claim if succeeds {
    tracks = result.recording.tracks
    tracks.size == 1 + languages.size
      and tracks[0].role is :picture
      and every i, language in languages { tracks[1 + i].role == :commentary(language) }
  }

  // Its edits are the clips, in order.
  claim if succeeds {
    play_all(result.pieces, clips, source.edit_lengths)
      and result.recording.edit_lengths.items == result.pieces.map(piece => Int(piece.length))
      and result.recording.length() == clips.sum(clip => clip.end - clip.start)
  }

  // The spans are inside the source's data section, and just fill the highlight's.
  claim if succeeds {
    (every span in result.spans { span.is_inside(source.data_size) })
      and result.recording.data_size == section_header_size + origins_of(result.spans).size
  }

  // Each track is cut from the source's track in the same role, and its samples get their bytes.
  claim if succeeds {
    result.stored.size == result.recording.tracks.size
      and every t, track in result.recording.tracks {
        any original in source.tracks {
          is_cut_from(track, original, result.pieces, result.stored[t], result.spans)
        }
      }
  }

  chosen = choose_tracks(source, languages)
  all_pieces = find_pieces(source, clips)
  edit_lengths = lengths_of(all_pieces)
  spliced = chosen.map(index => splice(source.tracks[index], all_pieces))
  (layout, spans) = lay_out(source, chosen, spliced, all_pieces)
  spec stored = spliced.map(rebuilt => rebuilt.stored)
  tracks = assemble(source, chosen, spliced, layout)
  recording = Recording.of(edit_lengths, tracks, layout.section_size) catch damage {
    panic("a sound source gives a sound highlight, but {damage.message}")
  }

  Highlight { recording, spans, pieces: proof_only(all_pieces), stored: proof_only(stored) }
}

spec fn has_language(source: Recording, language: Language) -> Bool {
  any track in source.tracks { track.role == :commentary(language) }
}

pub spec fn is_cut_from(
  track: Track,
  original: Track,
  pieces: [Piece],
  stored: [Stored],
  spans: [Span],
) -> Bool {
  track.role == original.role
    and track.rate == original.rate
    and track.edit_starts == stored.map(each => each.edit_start)
    and is_splice(track.samples, stored, original, pieces)
    and track.chunks.hold(track.samples.sizes)
    and are_copies(track.chunks, track.samples.sizes, stored, original, origins_of(spans))
}

// Returns the positions in the source of the picture, and then of each language.
fn choose_tracks(source: Recording, languages: [Language]) -> List<Int> fails Refusal {
  claim fails == any language in languages { not has_language(source, language) }
  claim if succeeds {
    result.size == 1 + languages.size
      and result[0] == 0
      and (every index in result { 0 <= index < source.tracks.size })
      and every i, language in languages {
        source.tracks[result[1 + i]].role == :commentary(language)
      }
  }

  var chosen: List<Int> = [0]
  for language in languages {
    index = source.tracks.find_where(track => track.role == :commentary(language))
      else fail :missing_language(language, source.languages())
    chosen.push(index)
  }

  chosen
}

fn find_pieces(source: Recording, clips: [Clip]) -> List<Piece> fails Refusal {
  if clips.is_empty() { fail :no_clips }
  if clips.first_where(clip => clip.end > source.length()) is some(late) {
    fail :past_the_end(late, source.length())
  }

  pieces.split_all(clips, source.edit_lengths)
}

fn lengths_of(all_pieces: [Piece]) -> Runs fails TooLarge {
  claim if succeeds {
    result.items == all_pieces.map(piece => Int(piece.length))
      and result.total == all_pieces.sum(piece => piece.length)
  }

  var lengths = Runs()
  for piece in all_pieces { lengths.push(piece.length) }

  lengths
}

fn assemble(
  source: Recording,
  chosen: [Int],
  take spliced: List<Spliced>,
  layout: Layout,
) -> List<Track> {
  require chosen.size == spliced.size == layout.tracks.size
  proved require every index in chosen { 0 <= index < source.tracks.size }
  claim result.size == chosen.size and every t, track in result {
    track.role == source.tracks[chosen[t]].role
      and track.rate == source.tracks[chosen[t]].rate
      and track.edit_starts == (old spliced)[t].stored.map(stored => stored.edit_start)
      and track.samples == (old spliced)[t].samples
      and track.chunks == layout.tracks[t]
  }

  var tracks = List<Track>()
  for track, rebuilt in take spliced {
    original = source.tracks[chosen[track]]
    tracks.push(Track {
      role: original.role,
      rate: original.rate,
      edit_starts: rebuilt.stored.map(stored => stored.edit_start),
      samples: take rebuilt.samples,
      chunks: layout.tracks[track],
    })
  }

  tracks
}
