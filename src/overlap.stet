// Checks that no byte of the data section is in two chunks, whether of one track or of two.
part proofs/overlap

import ./chunks { later_chunks_begin_later, no_chunk_is_empty }
import ./runs { Total }
import ./tables { Track }

// The first chunk of a track that hasn't been visited yet. Keeping `bytes_before` from the chunk
// before halves the searches of the table of sizes, which are most of the time that a cut takes.
data Upcoming { track: Int, chunk: Total, start: Total, bytes_before: Total }

fn is_earlier(a: Upcoming, b: Upcoming) -> Bool { a.start < b.start }

pub spec fn no_chunks_overlap(tracks: [Track]) -> Bool {
  every a, one in tracks {
    every b, other in tracks {
      every i in 0..one.chunks.lengths.size {
        every j in 0..other.chunks.lengths.size {
          if a != b or i != j {
            comes_before(one, i, other, j) or comes_before(other, j, one, i)
          }
        }
      }
    }
  }
}

pub spec fn comes_before(one: Track, i: Int, other: Track, j: Int) -> Bool {
  one.chunks.ends(one.samples.sizes, i) <= other.chunks.begins(j)
}

// Visits all the chunks in the order of their offsets. It merges the tracks, and doesn't list and
// sort their chunks, since a few bytes of tables can describe millions.
pub fn chunks_are_apart(tracks: [Track]) -> Bool {
  proved require every track in tracks { track.chunks.hold(track.samples.sizes) }
  claim result == no_chunks_overlap(tracks)

  var upcoming = Heap<Upcoming>()
  spec var done = tracks.map(_ => 0)  // For each track, how many chunks have been visited.
  for index, track in tracks {
    invariant is_heap(upcoming.items(), is_earlier)
    invariant every each in upcoming.items() { each.track < index and is_next(each, tracks, done) }
    invariant every t in 0..tracks.size {
      upcoming.items().count(each => each.track == t)
        == if t < index and tracks[t].chunks.lengths.size > 0 { 1 } else { 0 }
    }

    if track.chunks.lengths.size > 0 {
      first = Upcoming { track: index, chunk: 0, start: track.chunks.start(0), bytes_before: 0 }
      upcoming.push(first, is_earlier)
    }
  }

  var free_from = 0
  while upcoming.pop(is_earlier) is some(visited) {
    invariant is_heap(upcoming.items(), is_earlier) and done.size == tracks.size
    invariant every each in upcoming.items() { is_next(each, tracks, done) }
    invariant every t in 0..tracks.size {
      0 <= done[t] <= tracks[t].chunks.lengths.size
        and upcoming.items().count(each => each.track == t)
          == if done[t] < tracks[t].chunks.lengths.size { 1 } else { 0 }
    }

    // This is why true is the right answer at the end, and the next is why false is right before
    // it.
    invariant are_apart_so_far(tracks, done, free_from)
    invariant if no_chunks_overlap(tracks) {
      every each in upcoming.items() { free_from <= each.start }
    }

    if visited.start < free_from { return false }

    track = tracks[visited.track]
    chunk = visited.chunk + 1
    bytes_before = track.chunks.bytes_before(track.samples.sizes, chunk)
    proof one_more_is_apart(tracks, done, free_from, visited.track)
    free_from = visited.start + bytes_before - visited.bytes_before
    prove upcoming.items().count(each => each.track == visited.track) == 0
    prove every each in upcoming.items() {
      each.track != visited.track and visited.start <= each.start
    }

    prove every each in upcoming.items() {
      if no_chunks_overlap(tracks) { free_from <= each.start }
    } by {
      begins_after(tracks, visited.track, visited.chunk, each.track, each.chunk)
    }

    spec done = done.with_item_at(visited.track, chunk)
    if chunk < track.chunks.lengths.size {
      next = Upcoming { ..visited, chunk, start: track.chunks.start(chunk), bytes_before }
      proof later_chunks_begin_later(track.chunks, visited.chunk, chunk)
      proof begins_after(tracks, visited.track, visited.chunk, visited.track, chunk)
      upcoming.push(next, is_earlier)
    }
  }

  true
}
