// Lays out a highlight's data section, and lists the source's bytes that fill it.
part proofs/spans

import ./chunks { Extent, Layout, make_up }
import ./pieces { Piece }
import ./recording { Recording, chunks_are_sound }
import ./runs { TooLarge }
import ./splice { Spliced, is_splice }

// Bytes to copy from the source's data section.
pub data Span { offset: Int, size: Int }

// Some of the source's samples, which become a chunk of this track of the highlight.
data Move { track: Int, extent: Extent }

// Whether each track of the highlight has been spliced from the source's track that was chosen.
pub spec fn are_spliced(
  source: Recording,
  chosen: [Int],
  spliced: [Spliced],
  pieces: [Piece],
) -> Bool {
  chosen.size == spliced.size and every track, index in chosen {
    0 <= index < source.tracks.size
      and is_splice(spliced[track].samples, spliced[track].stored, source.tracks[index], pieces)
  }
}

pub fn lay_out(
  source: Recording,
  chosen: [Int],
  spliced: [Spliced],
  pieces: [Piece],
) -> (Layout, List<Span>) fails TooLarge {
  proved require are_spliced(source, chosen, spliced, pieces)

  var layout = Layout(chosen.size), spans = List<Span>()
  for piece in 0..pieces.size {
    for move in moves_of(source, chosen, spliced, piece) {
      layout.place(move.track, move.extent.samples, move.extent.size)
      add_span(edit spans, move.extent)
    }
  }

  (layout, spans)
}

// Returns where one piece's samples are. They keep the source's order, so the tracks stay
// interleaved and the source is read forward.
fn moves_of(source: Recording, chosen: [Int], spliced: [Spliced], piece: Int) -> List<Move> {
  proved require chosen.size == spliced.size and every track, index in chosen {
    0 <= index < source.tracks.size
      and 0 <= piece < spliced[track].stored.size
      and spliced[track].stored[piece].window.end <= source.tracks[index].samples.count()
  }

  claim every move in result { is_in_source(move, source, chosen) }
  claim every track in 0..chosen.size {
    make_up(extents_for(result, track), spliced[track].stored[piece].window)
  }

  var moves = List<Move>()
  for track, index in chosen {
    invariant every move in moves { move.track < track and is_in_source(move, source, chosen) }
    invariant every done in 0..track {
      make_up(extents_for(moves, done), spliced[done].stored[piece].window)
        and are_forward(extents_for(moves, done))
    }

    original = source.tracks[index]
    proof chunks_are_sound(source, index)
    extents = original.chunks.locate(original.samples.sizes, spliced[track].stored[piece].window)
    spec before = moves
    for extent in extents { moves.push(Move { track, extent }) }
    prove moves == before + extents.map(extent => Move { track, extent })
    prove every done in 0..=track {
      extents_for(moves, done) == if done == track { extents } else { extents_for(before, done) }
    } by {
      adding_a_track(before, moves, track, extents, done)
    }
  }

  spec unsorted = moves
  moves.sort_by(move => move.extent.offset)
  prove every track in 0..chosen.size {
    extents_for(moves, track) == extents_for(unsorted, track)
  } by {
    sorting_keeps_each_track(unsorted, moves, track)
  }

  moves
}

// Neighboring extents share a span, so that they're read together.
fn add_span(edit spans: List<Span>, extent: Extent) {
  if edit spans.last() is some(last) and last.offset + last.size == extent.offset {
    last.size += extent.size
  } else {
    spans.push(Span { offset: extent.offset, size: extent.size })
  }
}
