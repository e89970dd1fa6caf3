// Finds where clips are in their source's edit list. A match has one edit, so each clip is one
// piece. A clip of a highlight has a piece for each of the edits that it crosses.
import ./clips { Clip }
import ./runs { Positive, Runs, Total }

// `length` milliseconds of one edit, from `skip` milliseconds into it.
pub data Piece { edit_index: Total, skip: Total, length: Positive }

pub spec fn Piece.is_inside(self, edit_lengths: Runs) -> Bool {
  @edit_index < edit_lengths.size and @skip + @length <= edit_lengths.items[@edit_index]
}

pub fn split(clip: Clip, edit_lengths: Runs) -> List<Piece> {
  require clip.end <= edit_lengths.total
  claim every piece in result { piece.is_inside(edit_lengths) }

  // The pieces, in order, play just the clip.
  claim result.sum(piece => piece.length) == clip.end - clip.start
  claim every k, piece in result {
    edit_lengths.items[..piece.edit_index].sum() + piece.skip
      == clip.start + result[..k].sum(earlier => earlier.length)
  }

  var pieces = List<Piece>(), at = clip.start
  while at < clip.end {
    invariant at <= clip.end and at == clip.start + pieces.sum(piece => piece.length)

    edit_index = edit_lengths.index_at(at)
    end = min(edit_lengths.start(edit_index + 1), clip.end)
    pieces.push(Piece { edit_index, skip: at - edit_lengths.start(edit_index), length: end - at })
    at = end
  }

  pieces
}
