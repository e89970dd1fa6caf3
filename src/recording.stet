// All the tables of one file, which may be a whole match or a highlight.
import ./chunks { Chunks, section_header_size }
import ./overlap
import ./runs { Runs, Total }
import ./samples { Instant, Samples }

pub type Language = Text
  where 2 <= it.size <= 3 and it.bytes.all(letter => letter is 'a'..='z'),
    "must be two or three lower-case letters"

pub type Role = picture | commentary(Language)

// Ticks in a second, which is also the number of an Instant's units in a millisecond.
pub type Rate = Int where 1 <= it <= 0xffff_ffff

pub data Track {
  role: Role,
  rate: Rate,
  samples: Samples,
  chunks: Chunks,
  edit_starts: List<Instant>,  // For each edit, where it begins on this track's clock.
}

// A player shows the edits one after another. An edit's length is stored once, for all the tracks,
// so no track can reach the next edit before another does.
pub type Recording {
  pub readonly edit_lengths: Runs,  // In milliseconds.
  pub readonly tracks: List<Track>,
  pub readonly data_size: Total,  // The size of the data section, with its header.
}
  claim every track in @tracks { track.covers(@edit_lengths) }

pub table Damage   | message: Str {
  not_a_recording  | "it isn't a match or a highlight file"
  cut_short        | "it's cut short"
  bad_sections     | "it doesn't consist of one table section and one data section"
  bad_checksum     | "its tables don't match their checksum"
  malformed_tables | "its tables are malformed"
  bad_tracks       | "it doesn't have a picture track and then one track for each language"
  bad_counts       | "a track's tables disagree about the number of samples"
  bad_chunks       | "a track's chunks don't fit its samples or the data section"
  shared_bytes     | "two of its chunks are on the same bytes"
  bad_edits        | "its edit list is empty, or runs past the end of a track"
}

pub fn Recording.of(
  take edit_lengths: Runs,
  take tracks: List<Track>,
  data_size: Total,
) -> Recording fails Damage {
  roles = tracks.map(track => track.role)
  if roles.first() is not some(:picture) or Set.of(roles).size < roles.size { fail :bad_tracks }
  if not tracks.all(track => track.chunks.fit(track.samples.sizes, data_size)) { fail :bad_chunks }
  if not overlap.chunks_are_apart(tracks) { fail :shared_bytes }
  if edit_lengths.size == 0 or not tracks.all(track => track.has_samples_for(edit_lengths)) {
    fail :bad_edits
  }

  Recording { edit_lengths, tracks, data_size }
}

// Returns how many milliseconds it plays for.
pub fn Recording.length(self) -> Total { @edit_lengths.total }

pub fn Recording.sample_bytes(self) -> Int { @data_size - section_header_size }

pub fn Recording.languages(self) -> List<Language> {
  @tracks.filter_map(track => if track.role is :commentary(language) { language } else { none })
}

// Whether the track has samples for the whole of each edit.
pub spec fn Track.covers(self, edit_lengths: Runs) -> Bool {
  @edit_starts.size == edit_lengths.size and every index, start in @edit_starts {
    start + edit_lengths.items[index] * @rate <= @samples.end()
  }
}

fn Track.has_samples_for(self, edit_lengths: Runs) -> Bool {
  claim result == @covers(edit_lengths)

  if @edit_starts.size != edit_lengths.size { return false }
  for index, start in @edit_starts {
    if start + i128(edit_lengths.item(index)) * @rate > @samples.end() { return false }
  }

  true
}

pub fn Role.label(self) -> Text {
  match self {
    :picture => "picture"
    :commentary(language) => language
  }
}
