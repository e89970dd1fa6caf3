// Where a track's samples are in the data section. A chunk is some samples that lie back to back.
import ./runs { Positive, Runs, TooLarge, Total }
import ./samples { Window }

// Offsets count from the start of the data section, which begins with a header of this size.
pub const section_header_size = 12

pub data Chunks {
  lengths: Runs,  // For each chunk, how many samples it has.
  steps: Runs,    // For each chunk, its offset less that of the chunk before, or 0 for the first.
}

// Some samples of one chunk, and the bytes that they take up.
pub data Extent { samples: Positive, offset: Int, size: Positive }

// Whether the chunks hold just these samples, and lie in order inside the section without overlap.
pub fn Chunks.fit(self, sizes: Runs, section_size: Int) -> Bool {
  if @lengths.total != sizes.size or @steps.size != @lengths.size { return false }

  var free_from = section_header_size
  for chunk in 0..@lengths.size {
    extent = @extent(sizes, chunk, @lengths.start(chunk), @lengths.start(chunk + 1))
    if extent.offset < free_from or extent.offset + extent.size > section_size { return false }
    free_from = extent.offset + extent.size
  }

  true
}

// Returns where the window's samples are, with an extent for each chunk that has some of them.
pub fn Chunks.locate(self, sizes: Runs, window: Window) -> List<Extent> {
  var extents = List<Extent>()
  for chunk in @lengths.index_at(window.first)..=@lengths.index_at(window.end - 1) {
    first = max(@lengths.start(chunk), window.first)
    end = min(@lengths.start(chunk + 1), window.end)
    extents.push(@extent(sizes, chunk, first, end))
  }

  extents
}

fn Chunks.extent(self, sizes: Runs, chunk: Int, first: Int, end: Int) -> Extent {
  skipped = sizes.start(first) - sizes.start(@lengths.start(chunk))
  Extent {
    samples: end - first,
    offset: @steps.start(chunk + 1) + skipped,
    size: sizes.start(end) - sizes.start(first),
  }
}

// A new data section, in which the chunks of several tracks are placed one after another.
pub type Layout {
  pub readonly tracks: List<Chunks>,
  pub readonly section_size: Total = section_header_size,
}

pub fn Layout.new(track_count: Size) -> Layout {
  Layout { tracks: List.filled(track_count, Chunks { lengths: Runs(), steps: Runs() }) }
}

pub fn Layout.place(edit self, track: Int, samples: Positive, size: Positive) fails TooLarge {
  edit chunks = @tracks[track]
  chunks.lengths.push(samples)
  chunks.steps.push(@section_size - chunks.steps.total)
  @section_size = Total.of(@section_size + size) else fail TooLarge {}
}
