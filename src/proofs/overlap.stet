// Why the merge in `chunks_are_apart` finds an overlap just when there is one.
part of overlap

spec fn is_next(upcoming: Upcoming, tracks: [Track], done: [Int]) -> Bool {
  if not (0 <= upcoming.track < tracks.size == done.size) { return false }
  track = tracks[upcoming.track]
  upcoming.chunk == done[upcoming.track]
    and upcoming.chunk < track.chunks.lengths.size
    and upcoming.start == track.chunks.begins(upcoming.chunk)
    and upcoming.bytes_before
      == track.samples.sizes.sum_before(track.chunks.first_sample(upcoming.chunk))
}

// Whether the chunks that have been visited are apart, and all end by `free_from`.
spec fn are_apart_so_far(tracks: [Track], done: [Int], free_from: Int) -> Bool {
  every a, one in tracks {
    every i in 0..done[a] {
      one.chunks.ends(one.samples.sizes, i) <= free_from and every b, other in tracks {
        every j in 0..done[b] {
          if a != b or i != j {
            comes_before(one, i, other, j) or comes_before(other, j, one, i)
          }
        }
      }
    }
  }
}

proof fn one_more_is_apart(tracks: [Track], done: [Int], free_from: Int, index: Int) {
  require 0 <= index < tracks.size == done.size
  require every t, track in tracks {
    track.chunks.hold(track.samples.sizes) and 0 <= done[t] <= track.chunks.lengths.size
  }

  require done[index] < tracks[index].chunks.lengths.size
  require are_apart_so_far(tracks, done, free_from)
  require free_from <= tracks[index].chunks.begins(done[index])
  claim are_apart_so_far(
    tracks,
    done.with_item_at(index, done[index] + 1),
    tracks[index].chunks.ends(tracks[index].samples.sizes, done[index]),
  )

  no_chunk_is_empty(tracks[index].chunks, tracks[index].samples.sizes, done[index])
}

// If no chunks overlap, one that doesn't begin before another begins after that has ended.
pub proof fn begins_after(tracks: [Track], a: Int, i: Int, b: Int, j: Int) {
  require every track in tracks { track.chunks.hold(track.samples.sizes) }
  require 0 <= a < tracks.size, 0 <= i < tracks[a].chunks.lengths.size
  require 0 <= b < tracks.size, 0 <= j < tracks[b].chunks.lengths.size
  require a != b or i != j, tracks[a].chunks.begins(i) <= tracks[b].chunks.begins(j)
  claim if no_chunks_overlap(tracks) { comes_before(tracks[a], i, tracks[b], j) }

  no_chunk_is_empty(tracks[b].chunks, tracks[b].samples.sizes, j)
}
