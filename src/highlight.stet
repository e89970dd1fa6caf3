// Plans a highlight: its tables, and which of the source's bytes go after them.
import ./chunks { Layout, section_header_size }
import ./clips { Clip, Extra, format_time }
import ./pieces { Piece, play_all }
import ./runs { Runs, TooLarge, Total }
import ./spans { Span, are_copies, lay_out, origins_of }
import ./splice { Spliced, Stored, is_splice, splice }
import ./tables { Language, Tables, Track }

pub data Highlight {
  tables: Tables,
  spans: List<Span>,
  shown: ProofOnly<List<Clip>>,           // For each clip, its range with the extra play.
  pieces: ProofOnly<List<Piece>>,         // For each edit, what it shows of the source.
  stored: ProofOnly<List<List<Stored>>>,  // For each track and edit, the samples that it stores.
}

pub type Refusal =
  | no_clips
  | past_the_end(clip: Clip, length: Int)
  | missing_language(wanted: Language, present: List<Language>)

pub fn Refusal.message(self) -> Text {
  match self {
    :no_clips => "there are no ranges to cut"
    :past_the_end(clip, length) => "{clip} runs past the end, at {format_time(length)}"
    :missing_language(wanted, []) => "there's no commentary in {wanted}, or in any language"
    :missing_language(wanted, present) =>
      "there's no commentary in {wanted}, only in {present.join(", ")}"
  }
}

// The languages have to be distinct.
pub fn plan(
  source: Tables,
  clips: [Clip],
  languages: [Language],
  extra: Extra = Extra {},
) -> Highlight fails Refusal | TooLarge {
  claim fails Refusal
    == (clips.is_empty()
      or (any clip in clips { clip.end > source.length() })
      or any language in languages { not has_language(source, language) })

  // It has the picture, and then just the languages that were asked for.
  claim if succeeds {
    tracks = result.tables.tracks
    tracks.size == 1 + languages.size
      and tracks[0].role is :picture
      and every i, language in languages { tracks[1 + i].role == :commentary(language) }
  }

  // Each clip has all of its extra play and no more, unless the source starts or ends first.
  claim if succeeds {
    result.shown.size == clips.size and every i, clip in clips {
      result.shown[i].start == max(clip.start - extra.before, 0)
        and result.shown[i].end == min(clip.end + extra.after, source.length())
    }
  }

  // No clip loses any of its own range, and without extra play it's just that range.
  claim if succeeds {
    (every i, clip in clips {
      result.shown[i].start <= clip.start and clip.end <= result.shown[i].end
    }) and (extra.before > 0 or extra.after > 0 or result.shown == clips)
  }

  // Its edits are those clips, in order.
  claim if succeeds {
    play_all(result.pieces, result.shown, source.edit_lengths)
      and result.tables.edit_lengths.items == result.pieces.map(piece => Int(piece.length))
      and result.tables.length() == result.shown.sum(clip => clip.end - clip.start)
  }

  // The spans are inside the source's data section, and just fill the highlight's.
  claim if succeeds {
    (every span in result.spans { span.is_inside(source.data_size) })
      and result.tables.data_size == section_header_size + origins_of(result.spans).size
  }

  // Each track is cut from the source's track in the same role, and its samples get their bytes.
  claim if succeeds {
    result.stored.size == result.tables.tracks.size and every t, track in result.tables.tracks {
      any original in source.tracks {
        is_cut_from(track, original, result.pieces, result.stored[t], result.spans)
      }
    }
  }

  chosen = choose_tracks(source, languages)
  shown = widen_all(clips, extra, source.length())
  all_pieces = pieces.split_all(shown, source.edit_lengths)
  edit_lengths = lengths_of(all_pieces)
  spliced = chosen.map(index => splice(source.tracks[index], all_pieces))
  (layout, spans) = lay_out(source, chosen, spliced, all_pieces)
  spec stored = spliced.map(rebuilt => rebuilt.stored)
  tracks = assemble(source, chosen, spliced, layout)
  tables = Tables.of(edit_lengths, tracks, layout.section_size) catch damage {
    panic("a sound source gives a sound highlight, but {damage.message}")
  }

  Highlight {
    tables,
    spans,
    shown: proof_only(shown),
    pieces: proof_only(all_pieces),
    stored: proof_only(stored),
  }
}

spec fn has_language(source: Tables, language: Language) -> Bool {
  any track in source.tracks { track.role == :commentary(language) }
}

pub spec fn is_cut_from(
  track: Track,
  original: Track,
  pieces: [Piece],
  stored: [Stored],
  spans: [Span],
) -> Bool {
  track.role == original.role
    and track.rate == original.rate
    and track.edit_starts == stored.map(each => each.edit_start)
    and is_splice(track.samples, stored, original, pieces)
    and track.chunks.hold(track.samples.sizes)
    and are_copies(track.chunks, track.samples.sizes, stored, original, origins_of(spans))
}

// Returns the positions in the source of the picture, and then of each language.
fn choose_tracks(source: Tables, languages: [Language]) -> List<Int> fails Refusal {
  claim fails == any language in languages { not has_language(source, language) }
  claim if succeeds {
    result.size == 1 + languages.size
      and result[0] == 0
      and (every index in result { 0 <= index < source.tracks.size })
      and every i, language in languages {
        source.tracks[result[1 + i]].role == :commentary(language)
      }
  }

  var chosen: List<Int> = [0]
  for language in languages {
    index = source.tracks.find_where(track => track.role == :commentary(language))
      else fail :missing_language(language, source.languages())
    chosen.push(index)
  }

  chosen
}

// A clip is judged as it was written, before it has its extra play.
fn widen_all(clips: [Clip], extra: Extra, length: Total) -> List<Clip> fails Refusal {
  if clips.is_empty() { fail :no_clips }
  if clips.first_where(clip => clip.end > length) is some(late) { fail :past_the_end(late, length) }

  clips.map(clip => clip.widened(extra, length))
}

fn lengths_of(all_pieces: [Piece]) -> Runs fails TooLarge {
  claim if succeeds {
    result.items == all_pieces.map(piece => Int(piece.length))
      and result.total == all_pieces.sum(piece => piece.length)
  }

  var lengths = Runs()
  for piece in all_pieces { lengths.push(piece.length) }

  lengths
}

fn assemble(
  source: Tables,
  chosen: [Int],
  take spliced: List<Spliced>,
  layout: Layout,
) -> List<Track> {
  require chosen.size == spliced.size == layout.tracks.size
  proved require every index in chosen { 0 <= index < source.tracks.size }
  claim result.size == chosen.size and every t, track in result {
    track.role == source.tracks[chosen[t]].role
      and track.rate == source.tracks[chosen[t]].rate
      and track.edit_starts == (old spliced)[t].stored.map(stored => stored.edit_start)
      and track.samples == (old spliced)[t].samples
      and track.chunks == layout.tracks[t]
  }

  var tracks = List<Track>()
  for track, rebuilt in take spliced {
    original = source.tracks[chosen[track]]
    tracks.push(Track {
      role: original.role,
      rate: original.rate,
      edit_starts: rebuilt.stored.map(stored => stored.edit_start),
      samples: take rebuilt.samples,
      chunks: layout.tracks[track],
    })
  }

  tracks
}
