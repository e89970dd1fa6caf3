// All the tables of one file, which may be a whole match or a highlight.
import ./chunks { Chunks, later_chunks_begin_later, no_chunk_is_empty, section_header_size }
import ./damage { Damage }
import ./overlap { begins_after, no_chunks_overlap }
import ./runs { Runs, Total }
import ./samples { Instant, Samples }

pub type Language = Text
  where 2 <= it.size <= 3 and it.bytes.all(letter => letter is 'a'..='z'),
    "must be two or three lower-case letters"

pub type Role = picture | commentary(Language)

// Ticks in a second, which is also the number of an Instant's units in a millisecond.
pub type Rate = Int where 1 <= it <= 0xffff_ffff

pub data Track {
  role: Role,
  rate: Rate,
  samples: Samples,
  chunks: Chunks,
  edit_starts: List<Instant>,  // For each edit, where it begins on this track's clock.
}

// A player shows the edits one after another. An edit's length is stored once, for all the tracks,
// so no track can reach the next edit before another does.
pub type Tables {
  pub readonly edit_lengths: Runs,  // In milliseconds.
  pub readonly tracks: List<Track>,
  pub readonly data_size: Total,  // The size of the data section, with its header.
}
  claim is_sound(@edit_lengths, @tracks, @data_size)

// Whether the tables keep the rules of FORMAT.md that their types don't already.
pub spec fn is_sound(edit_lengths: Runs, tracks: [Track], data_size: Int) -> Bool {
  has_sound_roles(tracks)
    and (every track in tracks {
      track.chunks.hold(track.samples.sizes)
        and track.chunks.are_inside(track.samples.sizes, data_size)
    })
    and no_chunks_overlap(tracks)
    and edit_lengths.size > 0
    and every track in tracks { track.covers(edit_lengths) }
}

// Whether the picture is first, and no role comes twice.
pub spec fn has_sound_roles(tracks: [Track]) -> Bool {
  tracks.size > 0 and tracks[0].role is :picture and every later in 0..tracks.size {
    every earlier in 0..later { tracks[earlier].role != tracks[later].role }
  }
}

pub fn Tables.of(take edit_lengths: Runs, take tracks: List<Track>, data_size: Total) -> Tables
    fails Damage {
  claim succeeds == is_sound(old edit_lengths, old tracks, data_size)
  claim if succeeds {
    result.edit_lengths == old edit_lengths
      and result.tracks == old tracks
      and result.data_size == data_size
  }

  if not roles_are_sound(tracks) { fail :bad_tracks }
  if not tracks.all(track => track.chunks.fit(track.samples.sizes, data_size)) { fail :bad_chunks }
  if not overlap.chunks_are_apart(tracks) { fail :shared_bytes }
  if edit_lengths.size == 0 or not tracks.all(track => track.has_samples_for(edit_lengths)) {
    fail :bad_edits
  }

  prove every index, track in tracks {
    track.chunks.are_inside(track.samples.sizes, data_size)
  } by {
    all_are_inside(tracks, index, data_size)
  }

  Tables { edit_lengths, tracks, data_size }
}

fn roles_are_sound(tracks: [Track]) -> Bool {
  claim result == has_sound_roles(tracks)

  can_be_roles(tracks.map(track => track.role))
}

pub fn can_be_roles(roles: [Role]) -> Bool {
  roles.first() is some(:picture) and Set.of(roles).size == roles.size
}

// Returns how many milliseconds it plays for.
pub fn Tables.length(self) -> Total { @edit_lengths.total }

pub fn Tables.sample_bytes(self) -> Int { @data_size - section_header_size }

pub fn Tables.languages(self) -> List<Language> {
  claim result.size == @tracks.size - 1
  claim every i, language in result { @tracks[1 + i].role == :commentary(language) }

  languages_of(@tracks.map(track => track.role))
}

pub fn languages_of(roles: [Role]) -> List<Language> {
  roles.filter_map(role => if role is :commentary(language) { language } else { none })
}

// Whether the track has samples for the whole of each edit.
pub spec fn Track.covers(self, edit_lengths: Runs) -> Bool {
  @edit_starts.size == edit_lengths.size and every index, start in @edit_starts {
    start + edit_lengths.items[index] * @rate <= @samples.end()
  }
}

fn Track.has_samples_for(self, edit_lengths: Runs) -> Bool {
  claim result == @covers(edit_lengths)

  if @edit_starts.size != edit_lengths.size { return false }
  for index, start in @edit_starts {
    if start + i128(edit_lengths.item(index)) * @rate > @samples.end() { return false }
  }

  true
}

pub fn Role.label(self) -> Text {
  match self {
    :picture => "picture"
    :commentary(language) => language
  }
}

// If no chunks overlap, a track's all lie between its first and its last.
proof fn all_are_inside(tracks: [Track], index: Int, data_size: Int) {
  require 0 <= index < tracks.size
  require every track in tracks { track.chunks.hold(track.samples.sizes) }
  require no_chunks_overlap(tracks)

  spec chunks = tracks[index].chunks
  spec sizes = tracks[index].samples.sizes
  spec last = chunks.lengths.size - 1

  require if last >= 0 {
    section_header_size <= chunks.begins(0) and chunks.ends(sizes, last) <= data_size
  }

  claim chunks.are_inside(sizes, data_size)

  prove every chunk in 0..=last {
    chunks.begins(0) <= chunks.begins(chunk)
      and chunks.ends(sizes, chunk) <= chunks.ends(sizes, last)
  } by {
    later_chunks_begin_later(chunks, 0, chunk)
    later_chunks_begin_later(chunks, chunk, last)
    no_chunk_is_empty(chunks, sizes, last)
    if chunk < last { begins_after(tracks, index, chunk, index, last) }
  }
}

pub proof fn chunks_are_sound(tables: Tables, index: Int) {
  require 0 <= index < tables.tracks.size

  spec chunks = tables.tracks[index].chunks
  spec sizes = tables.tracks[index].samples.sizes
  claim chunks.hold(sizes)
    and chunks.are_in_order(sizes)
    and chunks.are_inside(sizes, tables.data_size)

  prove every chunk in 1..chunks.lengths.size {
    chunks.ends(sizes, chunk - 1) <= chunks.begins(chunk)
  } by {
    begins_after(tables.tracks, index, chunk - 1, index, chunk)
  }
}
