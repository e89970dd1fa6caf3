// Where a track's samples are in the data section. A chunk is some samples that lie back to back.
import ./runs { Positive, Runs, TooLarge, Total, sums_grow }
import ./samples { Window }

// Offsets count from the start of the data section, which begins with a header of this size.
pub const section_header_size = 12

pub data Chunks {
  lengths: Runs,  // For each chunk, how many samples it has.
  steps: Runs,    // For each chunk, its offset less that of the chunk before, or 0 for the first.
}

// Some samples of one chunk, and the bytes that they take up.
pub data Extent { samples: Positive, offset: Int, size: Positive }

// Whether each sample has a chunk, and each chunk an offset.
pub spec fn Chunks.hold(self, sizes: Runs) -> Bool {
  @lengths.total == sizes.size and @steps.size == @lengths.size
}

pub spec fn Chunks.first_sample(self, chunk: Int) -> Int { @lengths.sum_before(chunk) }

pub spec fn Chunks.begins(self, chunk: Int) -> Int { @steps.sum_before(chunk + 1) }

pub spec fn Chunks.ends(self, sizes: Runs, chunk: Int) -> Int {
  @begins(chunk) + bytes_between(sizes, @first_sample(chunk), @first_sample(chunk + 1))
}

// How many bytes the samples from `first` up to `end` have.
pub spec fn bytes_between(sizes: Runs, first: Int, end: Int) -> Int {
  sizes.sum_before(end) - sizes.sum_before(first)
}

pub spec fn Chunks.are_inside(self, sizes: Runs, section_size: Int) -> Bool {
  every chunk in 0..@lengths.size {
    section_header_size <= @begins(chunk) and @ends(sizes, chunk) <= section_size
  }
}

// Whether the chunks hold just these samples, and the first and the last are inside the section.
// The others lie between those two, unless some overlap.
pub fn Chunks.fit(self, sizes: Runs, section_size: Int) -> Bool {
  claim result
    == (@hold(sizes)
      and if @lengths.size > 0 {
        section_header_size <= @begins(0) and @ends(sizes, @lengths.size - 1) <= section_size
      })

  if @lengths.total != sizes.size or @steps.size != @lengths.size { return false }
  if @lengths.size == 0 { return true }

  last = @lengths.size - 1
  end = @start(last) + sizes.total - @bytes_before(sizes, last)
  @start(0) >= section_header_size and end <= section_size
}

// Returns the offset of a chunk's first byte.
pub fn Chunks.start(self, chunk: Int) -> Total {
  require 0 <= chunk < @steps.size
  claim result == @begins(chunk)

  @steps.start(chunk + 1)
}

// Returns how many of the track's bytes are in the chunks before this one.
pub fn Chunks.bytes_before(self, sizes: Runs, chunk: Int) -> Total {
  require 0 <= chunk <= @lengths.size, @lengths.total == sizes.size
  claim result == sizes.sum_before(@first_sample(chunk))

  sizes.start(@lengths.start(chunk))
}

// Returns where the window's samples are, with an extent for each chunk that has some of them.
pub fn Chunks.locate(self, sizes: Runs, window: Window) -> List<Extent> {
  var extents = List<Extent>()
  for chunk in @lengths.index_at(window.first)..=@lengths.index_at(window.end - 1) {
    first = max(@lengths.start(chunk), window.first)
    end = min(@lengths.start(chunk + 1), window.end)
    extents.push(@extent(sizes, chunk, first, end))
  }

  extents
}

fn Chunks.extent(self, sizes: Runs, chunk: Int, first: Int, end: Int) -> Extent {
  skipped = sizes.start(first) - @bytes_before(sizes, chunk)
  Extent {
    samples: end - first,
    offset: @start(chunk) + skipped,
    size: sizes.start(end) - sizes.start(first),
  }
}

// A new data section, in which the chunks of several tracks are placed one after another.
pub type Layout {
  pub readonly tracks: List<Chunks>,
  pub readonly section_size: Total = section_header_size,
}

pub fn Layout.new(track_count: Size) -> Layout {
  Layout { tracks: List.filled(track_count, Chunks { lengths: Runs(), steps: Runs() }) }
}

pub fn Layout.place(edit self, track: Int, samples: Positive, size: Positive) fails TooLarge {
  edit chunks = @tracks[track]
  chunks.lengths.push(samples)
  chunks.steps.push(@section_size - chunks.steps.total)
  @section_size = Total.of(@section_size + size) else fail TooLarge {}
}

pub proof fn no_chunk_is_empty(chunks: Chunks, sizes: Runs, chunk: Int) {
  require chunks.hold(sizes), 0 <= chunk < chunks.lengths.size
  claim 0 <= chunks.first_sample(chunk) < chunks.first_sample(chunk + 1) <= sizes.size
  claim 0 < chunks.begins(chunk) < chunks.ends(sizes, chunk)

  sums_grow(chunks.steps, 0, chunk + 1)
  sums_grow(chunks.lengths, 0, chunk)
  sums_grow(chunks.lengths, chunk + 1, chunks.lengths.size)
  sums_grow(sizes, chunks.first_sample(chunk), chunks.first_sample(chunk + 1))
}

pub proof fn later_chunks_begin_later(chunks: Chunks, earlier: Int, later: Int) {
  require 0 <= earlier <= later < chunks.steps.size
  claim chunks.begins(earlier) + (later - earlier) <= chunks.begins(later)

  sums_grow(chunks.steps, earlier + 1, later + 1)
}
