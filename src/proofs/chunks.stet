// Facts about where chunks and their samples are.
part of chunks

pub proof fn no_chunk_is_empty(chunks: Chunks, sizes: Runs, chunk: Int) {
  require chunks.hold(sizes), 0 <= chunk < chunks.lengths.size
  claim 0 <= chunks.first_sample(chunk) < chunks.first_sample(chunk + 1) <= sizes.size
  claim 0 < chunks.begins(chunk) < chunks.ends(sizes, chunk)
}

pub proof fn later_chunks_begin_later(chunks: Chunks, earlier: Int, later: Int) {
  require 0 <= earlier <= later < chunks.steps.size
  claim chunks.begins(earlier) + (later - earlier) <= chunks.begins(later)
}

proof fn offset_in_chunk(chunks: Chunks, sizes: Runs, chunk: Int, sample: Int) {
  require 0 <= chunk < chunks.lengths.size
  require chunks.first_sample(chunk) <= sample < chunks.first_sample(chunk + 1)
  claim chunks.offset_of(sizes, sample)
    == chunks.begins(chunk) + bytes_between(sizes, chunks.first_sample(chunk), sample)

  prove every earlier in 0..chunk { chunks.first_sample(earlier + 1) <= sample }
}

// A new chunk holds the next samples back to back, and doesn't move any others.
pub proof fn offset_after_adding(
  before: Chunks,
  after: Chunks,
  sizes: Runs,
  samples: Int,
  offset: Int,
  sample: Int,
) {
  require before.steps.size == before.lengths.size, after.add_one_to(before, samples, offset)
  require 0 <= sample < after.lengths.total
  claim after.offset_of(sizes, sample)
    == if sample < before.lengths.total {
      before.offset_of(sizes, sample)
    } else {
      offset + bytes_between(sizes, before.lengths.total, sample)
    }

  if sample < before.lengths.total {
    chunk = before.lengths.index_at(sample)
    prove after.first_sample(chunk) == before.first_sample(chunk)
    prove after.begins(chunk) == before.begins(chunk)
    offset_in_chunk(before, sizes, chunk, sample)
    offset_in_chunk(after, sizes, chunk, sample)
  } else {
    chunk = before.lengths.size
    prove after.first_sample(chunk) == before.lengths.total and after.begins(chunk) == offset
    offset_in_chunk(after, sizes, chunk, sample)
  }
}
