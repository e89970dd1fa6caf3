// Why the spans bring each sample to where the new chunks say it is.
part of spans

spec fn is_in_source(move: Move, source: Tables, chosen: [Int]) -> Bool {
  index = chosen.get(move.track) else return false
  original = source.tracks.get(index) else return false
  original.chunks.have(original.samples.sizes, move.extent, source.data_size)
}

spec fn extents_for(moves: [Move], track: Int) -> [Extent] {
  opaque

  moves.filter(move => move.track == track).map(move => move.extent)
}

spec fn are_forward(extents: [Extent]) -> Bool {
  every k in 1..extents.size { extents[k - 1].offset < extents[k].offset }
}

proof fn adding_a_track(before: [Move], after: [Move], track: Int, extents: [Extent], other: Int) {
  require every move in before { move.track < track }
  require after == before + extents.map(extent => Move { track, extent })
  claim extents_for(after, other)
    == if other == track { extents } else { extents_for(before, other) }
}

proof fn sorting_keeps_each_track(unsorted: [Move], sorted: [Move], track: Int) {
  require is_permutation(sorted, unsorted), are_forward(extents_for(unsorted, track))
  require sorted.sorted((a, b) => a.extent.offset < b.extent.offset)
  claim extents_for(sorted, track) == extents_for(unsorted, track)

  permutation_filter(sorted, unsorted, move => move.track == track)
  permutation_sorted(
    sorted.filter(move => move.track == track),
    unsorted.filter(move => move.track == track),
    (a, b) => a.extent.offset < b.extent.offset,
  )
}

// All that a layout needs to know about how a piece was spliced.
spec fn is_stored(spliced: Spliced, piece: Int, original: Track) -> Bool {
  this = spliced.stored.get(piece) else return false
  this.at == first_sample_of(spliced.stored, piece)
    and this.window.end <= original.samples.count()
    and has_own_samples(spliced, piece, original)
}

spec fn has_own_samples(spliced: Spliced, piece: Int, original: Track) -> Bool {
  opaque

  this = spliced.stored.get(piece) else return false
  sizes = spliced.samples.sizes
  this.end() <= sizes.size
    and (every k, other in spliced.stored {
      k == piece or other.end() <= this.at or this.end() <= other.at
    })
    and every sample in this.at..=this.end() {
      bytes_between(sizes, this.at, sample) == bytes_between(
        original.samples.sizes,
        this.window.first,
        this.window.first + sample - this.at,
      )
    }
}

proof fn each_piece_is_stored(spliced: Spliced, original: Track, pieces: [Piece], piece: Int) {
  require is_splice(spliced.samples, spliced.stored, original, pieces), 0 <= piece < pieces.size
  claim is_stored(spliced, piece, original)

  this = spliced.stored[piece]
  prove spliced.samples.holds(this.at, original.samples, this.window)
  prove every k, other in spliced.stored {
    k == piece or other.end() <= this.at or this.end() <= other.at
  } by {
    if k != piece {
      later_pieces_come_later(spliced.stored, spliced.samples.count(), min(k, piece), max(k, piece))
    }
  }

  prove every sample in this.at..=this.end() {
    bytes_between(spliced.samples.sizes, this.at, sample) == bytes_between(
      original.samples.sizes,
      this.window.first,
      this.window.first + sample - this.at,
    )
  } by {
    same_sizes_have_same_bytes(
      spliced.samples.sizes,
      this.at,
      original.samples.sizes,
      this.window.first,
      this.end() - this.at,
      sample - this.at,
    )
  }
}

proof fn later_pieces_come_later(stored: [Stored], count: Int, earlier: Int, later: Int) {
  require are_back_to_back(stored, count), 0 <= earlier < later < stored.size
  claim stored[earlier].end() <= stored[later].at
  decreases later

  if later > earlier + 1 { later_pieces_come_later(stored, count, earlier, later - 1) }
}

proof fn same_sizes_have_same_bytes(one: Runs, i: Int, other: Runs, j: Int, count: Int, part: Int) {
  require 0 <= part <= count, 0 <= i, i + count <= one.size, 0 <= j, j + count <= other.size
  require one.items[i..i + count] == other.items[j..j + count]
  claim bytes_between(one, i, i + part) == bytes_between(other, j, j + part)
  decreases part

  if part > 0 {
    same_sizes_have_same_bytes(one, i, other, j, count, part - 1)
  }
}

// A move takes up its track's window where the moves before it left off.
proof fn move_comes_next(moves: [Move], done: Int, window: Window) {
  require 0 <= done < moves.size, make_up(extents_for(moves, moves[done].track), window)

  spec move = moves[done]
  claim move.extent.first == window.first + samples_in(extents_for(moves[..done], move.track))
  claim window.first <= move.extent.first and move.extent.first + move.extent.samples <= window.end
  claim every track: Int {
    samples_in(extents_for(moves[..done + 1], track))
      == samples_in(extents_for(moves[..done], track))
        + if track == move.track { move.extent.samples } else { 0 }
  }

  earlier = extents_for(moves[..done], move.track)
  all = extents_for(moves, move.track)
  prove all == earlier + [move.extent] + extents_for(moves[done + 1..], move.track)
}

proof fn move_keeps_it_filled(
  layout_before: Layout,
  spans_before: [Span],
  layout: Layout,
  spans: [Span],
  source: Tables,
  chosen: [Int],
  spliced: [Spliced],
  piece: Int,
  move: Move,
) {
  require is_filled(layout_before, spans_before, source, chosen, spliced),
    is_in_source(move, source, chosen)

  spec extent = move.extent
  spec original = source.tracks[chosen[move.track]]
  spec before = layout_before.tracks[move.track]

  require is_stored(spliced[move.track], piece, original)
  require is_next_in(spliced[move.track].stored[piece], before.lengths.total, extent)
  require layout.section_size == layout_before.section_size + extent.size
  require layout.tracks.size == layout_before.tracks.size
  require layout.tracks == layout_before.tracks.with_item_at(move.track, layout.tracks[move.track])
  require layout.tracks[move.track].add_one_to(before, extent.samples, layout_before.section_size)
  require origins_of(spans)
    == origins_of(spans_before) + range_list(extent.offset, extent.offset + extent.size)
  require every span in spans { span.is_inside(source.data_size) }

  claim is_filled(layout, spans, source, chosen, spliced)

  added = range_list(extent.offset, extent.offset + extent.size)
  prove every track, chunks in layout.tracks {
    are_copies(
      chunks,
      spliced[track].samples.sizes,
      spliced[track].stored,
      source.tracks[chosen[track]],
      origins_of(spans),
    )
  } by {
    more_bytes_keep_copies(
      layout_before.tracks[track],
      spliced[track],
      source.tracks[chosen[track]],
      origins_of(spans_before),
      added,
    )
    if track == move.track {
      new_chunk_has_copies(
        before,
        chunks,
        spliced[track],
        piece,
        original,
        source.data_size,
        extent,
        origins_of(spans_before),
      )
    }
  }
}

// Whether the extent has the piece's next samples, when the highlight has `placed` so far.
spec fn is_next_in(stored: Stored, placed: Int, extent: Extent) -> Bool {
  stored.window.first <= extent.first
    and extent.first + extent.samples <= stored.window.end
    and placed - stored.at == extent.first - stored.window.first
}

proof fn more_bytes_keep_copies(
  chunks: Chunks,
  spliced: Spliced,
  original: Track,
  origins: [Int],
  added: [Int],
) {
  require are_copies(chunks, spliced.samples.sizes, spliced.stored, original, origins)
  claim are_copies(chunks, spliced.samples.sizes, spliced.stored, original, origins + added)
}

proof fn new_chunk_has_copies(
  before: Chunks,
  after: Chunks,
  spliced: Spliced,
  piece: Int,
  original: Track,
  data_size: Int,
  extent: Extent,
  origins: [Int],
) {
  spec sizes = spliced.samples.sizes
  spec offset = section_header_size + origins.size
  spec all = origins + range_list(extent.offset, extent.offset + extent.size)

  require is_stored(spliced, piece, original),
    is_next_in(spliced.stored[piece], before.lengths.total, extent)
  require original.chunks.have(original.samples.sizes, extent, data_size)
  require before.steps.size == before.lengths.size, after.add_one_to(before, extent.samples, offset)
  require are_copies(before, sizes, spliced.stored, original, all)

  claim are_copies(after, sizes, spliced.stored, original, all)

  placed = before.lengths.total
  prove every sample in 0..placed {
    after.offset_of(sizes, sample) == before.offset_of(sizes, sample)
  } by {
    offset_after_adding(before, after, sizes, extent.samples, offset, sample)
  }

  prove every sample in placed..after.lengths.total {
    is_copy(after, sizes, sample, original, extent.first + sample - placed, all)
  } by {
    from = extent.first + sample - placed
    offset_after_adding(before, after, sizes, extent.samples, offset, sample)
    sums_grow(original.samples.sizes, extent.first, from)
    sums_grow(original.samples.sizes, from + 1, extent.first + extent.samples)
    prove bytes_between(sizes, placed, sample)
      == bytes_between(original.samples.sizes, extent.first, from)
    prove bytes_between(sizes, placed, sample + 1)
      == bytes_between(original.samples.sizes, extent.first, from + 1)
  }
}
