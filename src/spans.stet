// Lays out a highlight's data section, and lists the source's bytes that fill it.
part proofs/spans

import ./chunks {
  Chunks, Extent, Layout, bytes_between, make_up, offset_after_adding, samples_in,
  section_header_size,
}
import ./pieces { Piece }
import ./runs { Runs, TooLarge, sums_grow }
import ./samples { Window }
import ./splice { Spliced, Stored, are_back_to_back, first_sample_of, is_splice }
import ./tables { Tables, Track, chunks_are_sound }

// Bytes to copy from the source's data section.
pub data Span { offset: Int, size: Int }

// Some of the source's samples, which become a chunk of this track of the highlight.
data Move { track: Int, extent: Extent }

// Each piece's samples come after those of the piece before, with no unused bytes.
pub fn lay_out(
  source: Tables,
  chosen: [Int],
  spliced: [Spliced],
  pieces: [Piece],
) -> (Layout, List<Span>) fails TooLarge {
  proved require are_spliced(source, chosen, spliced, pieces)
  claim if succeeds { is_filled(result.0, result.1, source, chosen, spliced) }

  var layout = Layout(chosen.size), spans = List<Span>()
  for piece in 0..pieces.size {
    invariant is_filled(layout, spans, source, chosen, spliced)
    invariant every track, chunks in layout.tracks {
      chunks.lengths.total == first_sample_of(spliced[track].stored, piece)
    }

    prove every track, index in chosen {
      is_stored(spliced[track], piece, source.tracks[index])
    } by {
      each_piece_is_stored(spliced[track], source.tracks[index], pieces, piece)
    }

    moves = moves_of(source, chosen, spliced, piece)
    for done, move in moves {
      invariant is_filled(layout, spans, source, chosen, spliced)
      invariant every track, chunks in layout.tracks {
        chunks.lengths.total
          == spliced[track].stored[piece].at + samples_in(extents_for(moves[..done], track))
      }

      spec layout_before = layout
      spec spans_before = spans
      layout.place(move.track, move.extent.samples, move.extent.size)
      add_span(edit spans, move.extent)
      proof move_comes_next(moves, done, spliced[move.track].stored[piece].window)
      proof move_keeps_it_filled(
        layout_before, spans_before, layout, spans, source, chosen, spliced, piece, move,
      )
    }
  }

  (layout, spans)
}

// Returns where one piece's samples are. They keep the source's order, so the tracks stay
// interleaved and the source is read forward.
fn moves_of(source: Tables, chosen: [Int], spliced: [Spliced], piece: Int) -> List<Move> {
  proved require chosen.size == spliced.size and every track, index in chosen {
    0 <= index < source.tracks.size
      and 0 <= piece < spliced[track].stored.size
      and spliced[track].stored[piece].window.end <= source.tracks[index].samples.count()
  }

  claim every move in result { is_in_source(move, source, chosen) }
  claim every track in 0..chosen.size {
    make_up(extents_for(result, track), spliced[track].stored[piece].window)
  }

  var moves = List<Move>()
  for track, index in chosen {
    invariant every move in moves { move.track < track and is_in_source(move, source, chosen) }
    invariant every done in 0..track {
      make_up(extents_for(moves, done), spliced[done].stored[piece].window)
        and are_forward(extents_for(moves, done))
    }

    original = source.tracks[index]
    proof chunks_are_sound(source, index)
    extents = original.chunks.locate(original.samples.sizes, spliced[track].stored[piece].window)
    spec before = moves
    for extent in extents { moves.push(Move { track, extent }) }
    prove every done in 0..=track {
      extents_for(moves, done) == if done == track { extents } else { extents_for(before, done) }
    } by {
      adding_a_track(before, moves, track, extents, done)
    }
  }

  spec unsorted = moves
  moves.sort_by(move => move.extent.offset)
  prove every track in 0..chosen.size {
    extents_for(moves, track) == extents_for(unsorted, track)
  } by {
    sorting_keeps_each_track(unsorted, moves, track)
  }

  moves
}

// Neighboring extents share a span, so that they're read together.
fn add_span(edit spans: List<Span>, extent: Extent) {
  proved require every span in spans { span.size > 0 }
  claim origins_of(spans)
    == origins_of(old spans) + range_list(extent.offset, extent.offset + extent.size)
  claim every section_size: Int {
    if (every span in old spans { span.is_inside(section_size) })
        and section_header_size <= extent.offset
        and extent.offset + extent.size <= section_size {
      every span in spans { span.is_inside(section_size) }
    }
  }

  if edit spans.last() is some(last) and last.offset + last.size == extent.offset {
    last.size += extent.size
  } else {
    spans.push(Span { offset: extent.offset, size: extent.size })
  }
}

// ## What it means for the bytes to be copied, for the claims

// Whether each track of the highlight has been spliced from the source's track that was chosen.
pub spec fn are_spliced(
  source: Tables,
  chosen: [Int],
  spliced: [Spliced],
  pieces: [Piece],
) -> Bool {
  chosen.size == spliced.size and every track, index in chosen {
    0 <= index < source.tracks.size
      and is_splice(spliced[track].samples, spliced[track].stored, source.tracks[index], pieces)
  }
}

// For each byte that the spans copy, its offset in the source's data section.
pub spec fn origins_of(spans: [Span]) -> [Int] {
  opaque

  spans.flat_map(span => range_list(span.offset, span.offset + span.size))
}

pub spec fn Span.is_inside(self, section_size: Int) -> Bool {
  section_header_size <= @offset and 0 < @size and @offset + @size <= section_size
}

// Whether one of a highlight's samples, where its chunks say it is, gets the bytes of one of the
// source's samples, from where the source's chunks say that is.
pub spec fn is_copy(
  chunks: Chunks,
  sizes: Runs,
  sample: Int,
  original: Track,
  from: Int,
  origins: [Int],
) -> Bool {
  at = chunks.offset_of(sizes, sample) - section_header_size
  origin = original.chunks.offset_of(original.samples.sizes, from)
  size = bytes_between(sizes, sample, sample + 1)
  0 <= at
    and at + size <= origins.size
    and every byte in 0..size { origins[at + byte] == origin + byte }
}

// Whether that holds for every stored sample that the chunks have.
pub spec fn are_copies(
  chunks: Chunks,
  sizes: Runs,
  stored: [Stored],
  original: Track,
  origins: [Int],
) -> Bool {
  opaque

  every each in stored {
    every sample in each.at..min(each.end(), chunks.lengths.total) {
      is_copy(chunks, sizes, sample, original, each.window.first + sample - each.at, origins)
    }
  }
}

// Whether the spans fill the layout's section, with the right bytes for each of its samples.
pub spec fn is_filled(
  layout: Layout,
  spans: [Span],
  source: Tables,
  chosen: [Int],
  spliced: [Spliced],
) -> Bool {
  layout.section_size == section_header_size + origins_of(spans).size
    and (every span in spans { span.is_inside(source.data_size) })
    and layout.tracks.size == chosen.size == spliced.size
    and every track, chunks in layout.tracks {
      0 <= chosen[track] < source.tracks.size
        and chunks.steps.size == chunks.lengths.size
        and are_copies(
          chunks,
          spliced[track].samples.sizes,
          spliced[track].stored,
          source.tracks[chosen[track]],
          origins_of(spans),
        )
    }
}
