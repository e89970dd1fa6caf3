// Checks that no byte of the data section is in two chunks, whether of one track or of two.
import ./recording { Track }
import ./runs { Total }

// The first chunk of a track that hasn't been visited yet. Keeping `bytes_before` from the chunk
// before halves the searches of the table of sizes, which are most of the time that a cut takes.
data Upcoming { track: Int, chunk: Total, start: Total, bytes_before: Total }

fn is_earlier(a: Upcoming, b: Upcoming) -> Bool { a.start < b.start }

// Visits all the chunks in the order of their offsets. It merges the tracks, and doesn't list and
// sort their chunks, since a few bytes of tables can describe millions.
pub fn chunks_are_apart(tracks: [Track]) -> Bool {
  var upcoming = Heap<Upcoming>()
  for index, track in tracks {
    if track.chunks.lengths.size > 0 {
      first = Upcoming { track: index, chunk: 0, start: track.chunks.start(0), bytes_before: 0 }
      upcoming.push(first, is_earlier)
    }
  }

  var free_from = 0
  while upcoming.pop(is_earlier) is some(visited) {
    if visited.start < free_from { return false }

    track = tracks[visited.track]
    chunk = visited.chunk + 1
    bytes_before = track.chunks.bytes_before(track.samples.sizes, chunk)
    free_from = visited.start + bytes_before - visited.bytes_before
    if chunk < track.chunks.lengths.size {
      next = Upcoming { ..visited, chunk, start: track.chunks.start(chunk), bytes_before }
      upcoming.push(next, is_earlier)
    }
  }

  true
}
