// Rebuilds one track's sample tables and edit starts for a highlight.
import ./pieces { Piece }
import ./runs { TooLarge, Total }
import ./samples { Instant, Samples, Window }
import ./tables { Track }

// The source's samples for one piece, the index of their first copy in the highlight, and the
// instant at which the highlight begins to show them.
pub data Stored { window: Window, at: Total, edit_start: Instant }

// The index in the highlight just past the last of these samples.
pub spec fn Stored.end(self) -> Int { @at + @window.end - @window.first }

pub data Spliced { samples: Samples, stored: List<Stored> }

pub fn splice(track: Track, pieces: [Piece]) -> Spliced fails TooLarge {
  claim if succeeds { is_splice(result.samples, result.stored, track, pieces) }

  var samples = Samples.empty(), stored = List<Stored>()
  for done, piece in pieces {
    invariant stored.size == done and are_back_to_back(stored, samples.count())
    invariant every k in 0..done { is_faithful(samples, stored[k], track, pieces[k]) }

    from = track.edit_starts[piece.edit_index] + piece.skip * track.rate
    window = track.samples.window(from, from + piece.length * track.rate)
    lead_in = from - track.samples.start(window.first)
    at = samples.count()
    spec before = samples
    samples = samples.followed_by(track.samples, window)
    prove every k in 0..done { samples.begins(stored[k].at) == before.begins(stored[k].at) } by {
      prove samples.durations.items[..stored[k].at] == before.durations.items[..stored[k].at]
    }

    stored.push(Stored { window, at, edit_start: samples.start(at) + lead_in })
  }

  prove every k, piece in pieces { is_in_step(samples, stored[k], track, piece) } by {
    faithful_is_in_step(samples, stored[k], track, piece)
  }

  Spliced { samples, stored }
}

pub spec fn is_splice(
  highlight: Samples,
  stored: [Stored],
  source: Track,
  pieces: [Piece],
) -> Bool {
  opaque

  stored.size == pieces.size
    and (every k, piece in pieces { is_faithful(highlight, stored[k], source, piece) })
    // It stores each piece separately, and nothing else.
    and are_back_to_back(stored, highlight.count())
    // No drift: in every clip, each sample comes just as long after the clip's start as it did in
    // the source. That holds for each track, so the tracks stay together.
    and every k, piece in pieces { is_in_step(highlight, stored[k], source, piece) }
}

// Whether the highlight stores just the samples that a piece needs, and hides just its lead-in.
spec fn is_faithful(highlight: Samples, stored: Stored, source: Track, piece: Piece) -> Bool {
  if piece.edit_index >= source.edit_starts.size { return false }
  from = source.edit_starts[piece.edit_index] + piece.skip * source.rate
  source.samples.is_window_for(stored.window, from, from + piece.length * source.rate)
    and highlight.holds(stored.at, source.samples, stored.window)
    and stored.edit_start - highlight.begins(stored.at)
      == from - source.samples.begins(stored.window.first)
}

pub spec fn are_back_to_back(stored: [Stored], count: Int) -> Bool {
  count == first_sample_of(stored, stored.size)
    and every k, each in stored { each.at == first_sample_of(stored, k) }
}

// The index in the highlight at which this piece's samples are due: where the piece before it ends.
pub spec fn first_sample_of(stored: [Stored], piece: Int) -> Int {
  previous = stored.get(piece - 1) else return 0
  previous.end()
}

spec fn is_in_step(highlight: Samples, stored: Stored, source: Track, piece: Piece) -> Bool {
  from = source.edit_starts[piece.edit_index] + piece.skip * source.rate
  every i in 0..=stored.window.end - stored.window.first {
    highlight.begins(stored.at + i) - stored.edit_start
      == source.samples.begins(stored.window.first + i) - from
  }
}

proof fn faithful_is_in_step(highlight: Samples, stored: Stored, source: Track, piece: Piece) {
  require is_faithful(highlight, stored, source, piece)
  claim is_in_step(highlight, stored, source, piece)
}
