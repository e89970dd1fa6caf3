// Why the spans bring each sample to where the new chunks say it is.
part of spans

spec fn is_in_source(move: Move, source: Recording, chosen: [Int]) -> Bool {
  index = chosen.get(move.track) else return false
  original = source.tracks.get(index) else return false
  original.chunks.have(original.samples.sizes, move.extent, source.data_size)
}

spec fn extents_for(moves: [Move], track: Int) -> [Extent] {
  opaque

  moves.filter(move => move.track == track).map(move => move.extent)
}

spec fn are_forward(extents: [Extent]) -> Bool {
  every k in 1..extents.size { extents[k - 1].offset < extents[k].offset }
}

proof fn adding_a_track(before: [Move], after: [Move], track: Int, extents: [Extent], other: Int) {
  require every move in before { move.track < track }
  require after == before + extents.map(extent => Move { track, extent })
  claim extents_for(after, other)
    == if other == track { extents } else { extents_for(before, other) }
}

proof fn sorting_keeps_each_track(unsorted: [Move], sorted: [Move], track: Int) {
  require is_permutation(sorted, unsorted), are_forward(extents_for(unsorted, track))
  require sorted.sorted((a, b) => a.extent.offset < b.extent.offset)
  claim extents_for(sorted, track) == extents_for(unsorted, track)

  permutation_filter(sorted, unsorted, move => move.track == track)
  permutation_sorted(
    sorted.filter(move => move.track == track),
    unsorted.filter(move => move.track == track),
    (a, b) => a.extent.offset < b.extent.offset,
  )
}
