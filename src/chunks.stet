// Where a track's samples are in the data section. A chunk is some samples that lie back to back.
part proofs/chunks

import ./runs { Positive, Runs, TooLarge, Total, sums_grow }
import ./samples { Window }

// Offsets count from the start of the data section, which begins with a header of this size.
pub const section_header_size = 12

pub data Chunks {
  lengths: Runs,  // For each chunk, how many samples it has.
  steps: Runs,    // For each chunk, its offset less that of the chunk before, or 0 for the first.
}

// Some samples of one chunk, and the bytes that they take up.
pub data Extent { first: Total, samples: Positive, offset: Int, size: Positive }

// Whether each sample has a chunk, and each chunk an offset.
pub spec fn Chunks.hold(self, sizes: Runs) -> Bool {
  @lengths.total == sizes.size and @steps.size == @lengths.size
}

pub spec fn Chunks.first_sample(self, chunk: Int) -> Int { @lengths.sum_before(chunk) }

pub spec fn Chunks.begins(self, chunk: Int) -> Int { @steps.sum_before(chunk + 1) }

pub spec fn Chunks.ends(self, sizes: Runs, chunk: Int) -> Int {
  @begins(chunk) + bytes_between(sizes, @first_sample(chunk), @first_sample(chunk + 1))
}

// How many bytes the samples from `first` up to `end` have.
pub spec fn bytes_between(sizes: Runs, first: Int, end: Int) -> Int {
  sizes.sum_before(end) - sizes.sum_before(first)
}

// Where a sample's first byte is, as FORMAT.md has it.
pub spec fn Chunks.offset_of(self, sizes: Runs, sample: Int) -> Int {
  opaque

  chunk = range_list(0, @lengths.size).find_where(each => sample < @first_sample(each + 1)) else 0
  @begins(chunk) + bytes_between(sizes, @first_sample(chunk), sample)
}

pub spec fn Chunks.are_in_order(self, sizes: Runs) -> Bool {
  every chunk in 1..@lengths.size { @ends(sizes, chunk - 1) <= @begins(chunk) }
}

pub spec fn Chunks.are_inside(self, sizes: Runs, section_size: Int) -> Bool {
  every chunk in 0..@lengths.size {
    section_header_size <= @begins(chunk) and @ends(sizes, chunk) <= section_size
  }
}

// Whether the chunks hold just these samples, and the first and the last are inside the section.
// The others lie between those two, unless some overlap.
pub fn Chunks.fit(self, sizes: Runs, section_size: Int) -> Bool {
  claim result
    == (@hold(sizes)
      and if @lengths.size > 0 {
        section_header_size <= @begins(0) and @ends(sizes, @lengths.size - 1) <= section_size
      })

  if @lengths.total != sizes.size or @steps.size != @lengths.size { return false }
  if @lengths.size == 0 { return true }

  last = @lengths.size - 1
  end = @start(last) + sizes.total - @bytes_before(sizes, last)
  @start(0) >= section_header_size and end <= section_size
}

// Returns the offset of a chunk's first byte.
pub fn Chunks.start(self, chunk: Int) -> Total {
  require 0 <= chunk < @steps.size
  claim result == @begins(chunk)

  @steps.start(chunk + 1)
}

// Returns how many of the track's bytes are in the chunks before this one.
pub fn Chunks.bytes_before(self, sizes: Runs, chunk: Int) -> Total {
  require 0 <= chunk <= @lengths.size, @lengths.total == sizes.size
  claim result == sizes.sum_before(@first_sample(chunk))

  sizes.start(@lengths.start(chunk))
}

// Whether the extent's samples are where it says, inside a section of this size.
pub spec fn Chunks.have(self, sizes: Runs, extent: Extent, section_size: Int) -> Bool {
  opaque

  end = extent.first + extent.samples
  section_header_size <= extent.offset
    and extent.offset + extent.size <= section_size
    and extent.size == bytes_between(sizes, extent.first, end)
    and every sample in extent.first..end {
      @offset_of(sizes, sample) == extent.offset + bytes_between(sizes, extent.first, sample)
    }
}

// Whether the extents have each of the window's samples once, in order.
pub spec fn make_up(extents: [Extent], window: Window) -> Bool {
  window.first + samples_in(extents) == window.end and every k, extent in extents {
    extent.first == window.first + samples_in(extents[..k])
      and extent.first + extent.samples <= window.end
  }
}

pub spec fn samples_in(extents: [Extent]) -> Int { extents.sum(extent => extent.samples) }

// Returns where the window's samples are, with an extent for each chunk that has some of them.
pub fn Chunks.locate(self, sizes: Runs, window: Window) -> List<Extent> {
  proved require @hold(sizes) and @are_in_order(sizes) and window.end <= sizes.size
  claim make_up(result, window)
  claim every k in 1..result.size { result[k - 1].offset < result[k].offset }
  claim every section_size: Total {
    if @are_inside(sizes, section_size) {
      every extent in result { @have(sizes, extent, section_size) }
    }
  }

  first_chunk = @lengths.index_at(window.first)
  end_chunk = @lengths.index_at(window.end - 1) + 1
  prove first_chunk < end_chunk

  var extents = List<Extent>()
  for chunk in first_chunk..end_chunk {
    invariant window.first + samples_in(extents)
      == @first_sample(chunk).clamp(window.first, window.end)

    invariant if extents.last() is some(last) {
      chunk > 0 and last.offset < @ends(sizes, chunk - 1)
    }

    proof sums_grow(@lengths, first_chunk + 1, chunk + 1)
    proof sums_grow(@lengths, chunk, end_chunk - 1)
    first = max(@lengths.start(chunk), window.first)
    end = min(@lengths.start(chunk + 1), window.end)
    extents.push(@extent(sizes, chunk, first, end))
  }

  extents
}

fn Chunks.extent(self, sizes: Runs, chunk: Int, first: Int, end: Int) -> Extent {
  proved require @hold(sizes) and 0 <= chunk < @lengths.size
  proved require @first_sample(chunk) <= first < end <= @first_sample(chunk + 1)
  claim result.first == first and result.samples == end - first
  claim @begins(chunk) <= result.offset < @ends(sizes, chunk)
  claim every section_size: Total {
    if @are_inside(sizes, section_size) { @have(sizes, result, section_size) }
  }

  proof no_chunk_is_empty(self, sizes, chunk)
  proof sums_grow(sizes, end, @first_sample(chunk + 1))
  prove every sample in first..end {
    @offset_of(sizes, sample) == @begins(chunk) + bytes_between(sizes, @first_sample(chunk), sample)
  } by {
    offset_in_chunk(self, sizes, chunk, sample)
  }

  skipped = sizes.start(first) - @bytes_before(sizes, chunk)
  Extent {
    first,
    samples: end - first,
    offset: @start(chunk) + skipped,
    size: sizes.start(end) - sizes.start(first),
  }
}

// A new data section, in which the chunks of several tracks are placed one after another.
pub type Layout {
  pub readonly tracks: List<Chunks>,
  pub readonly section_size: Total = section_header_size,
}

pub fn Layout.new(track_count: Size) -> Layout {
  claim result.tracks.size == track_count and result.section_size == section_header_size
  claim every chunks in result.tracks { chunks.lengths.total == 0 }

  Layout { tracks: List.filled(track_count, Chunks { lengths: Runs(), steps: Runs() }) }
}

pub fn Layout.place(edit self, track: Int, samples: Positive, size: Positive) fails TooLarge {
  require 0 <= track < @tracks.size
  claim if succeeds {
    @section_size == old @section_size + size
      and @tracks == (old @tracks).with_item_at(track, @tracks[track])
      and @tracks[track].add_one_to((old @tracks)[track], samples, old @section_size)
  }

  edit chunks = @tracks[track]
  chunks.lengths.push(samples)
  chunks.steps.push(@section_size - chunks.steps.total)
  @section_size = Total.of(@section_size + size) else fail TooLarge {}
}

// Leaves the bytes up to this offset unused.
pub fn Layout.skip_to(edit self, offset: Total) {
  require offset >= @section_size

  @section_size = offset
}

// Whether these are the chunks of `before`, and then one of so many samples at an offset.
pub spec fn Chunks.add_one_to(self, before: Chunks, samples: Int, offset: Int) -> Bool {
  @lengths.items == before.lengths.items + [samples]
    and @lengths.total == before.lengths.total + samples
    and @steps.items == before.steps.items + [offset - before.steps.total]
}
