// Finds where clips are in their source's edit list. A match has one edit, so each clip is one
// piece. A clip of a highlight has a piece for each of the edits that it crosses.
import ./clips { Clip }
import ./runs { Positive, Runs, Total, only_one_start_in_item }

// `length` milliseconds of one edit, from `skip` milliseconds into it.
pub data Piece { edit_index: Total, skip: Total, length: Positive }

pub spec fn Piece.is_inside(self, edit_lengths: Runs) -> Bool {
  @edit_index < edit_lengths.size and @skip + @length <= edit_lengths.items[@edit_index]
}

// Whether the pieces, in order, play just the clip, and are split only at the source's joins.
pub spec fn play_just(pieces: [Piece], clip: Clip, edit_lengths: Runs) -> Bool {
  pieces.sum(piece => piece.length) == clip.end - clip.start and every k, piece in pieces {
    piece.is_inside(edit_lengths)
      and edit_lengths.items[..piece.edit_index].sum() + piece.skip
        == clip.start + pieces[..k].sum(earlier => earlier.length)
      and (k == 0 or piece.skip == 0)
  }
}

// Whether they're the first clip's pieces, then the second's, and so on.
pub spec fn play_all(pieces: [Piece], clips: [Clip], edit_lengths: Runs) -> Bool {
  last = clips.last() else return pieces.is_empty()
  any at in 0..=pieces.size {
    play_all(pieces[..at], clips[..clips.size - 1], edit_lengths)
      and play_just(pieces[at..], last, edit_lengths)
  }
}

pub fn split_all(clips: [Clip], edit_lengths: Runs) -> List<Piece> {
  proved require every clip in clips { clip.end <= edit_lengths.total }
  claim play_all(result, clips, edit_lengths)
  claim result.sum(piece => piece.length) == clips.sum(clip => clip.end - clip.start)

  var pieces = List<Piece>()
  for clip in clips {
    spec before = pieces
    pieces += split(clip, edit_lengths)
    prove pieces[..before.size] == before and play_just(pieces[before.size..], clip, edit_lengths)
  }

  pieces
}

fn split(clip: Clip, edit_lengths: Runs) -> List<Piece> {
  require clip.end <= edit_lengths.total
  claim play_just(result, clip, edit_lengths)

  var pieces = List<Piece>(), at = clip.start
  while at < clip.end {
    invariant at <= clip.end and at == clip.start + pieces.sum(piece => piece.length)
    invariant if pieces.size > 0 and at < clip.end { edit_lengths.has_start_at(at) }

    edit_index = edit_lengths.index_at(at)
    proof only_one_start_in_item(edit_lengths, edit_index, at)
    end = min(edit_lengths.start(edit_index + 1), clip.end)
    pieces.push(Piece { edit_index, skip: at - edit_lengths.start(edit_index), length: end - at })
    at = end
  }

  pieces
}
