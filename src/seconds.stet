// Splits a match's tables into seconds, and joins seconds into the tables of what's been recorded.
import ./chunks { Chunks, Layout }
import ./damage { Damage }
import ./runs { Runs, TooLarge, Total }
import ./samples { Samples, Window, per_tick }
import ./tables { Language, Rate, Role, Tables, Track, can_be_roles, languages_of }

pub const second_ms = 1000

// What's known of a track before it has any samples.
pub data Channel { role: Role, rate: Rate }

// One track's samples that begin in one second. If `is_mid_group`, the first of them isn't a
// keyframe, and their first group is the rest of one from an earlier second.
pub data Part { is_mid_group: Bool, samples: Samples }

pub type SecondLength = Int where 1 <= it <= second_ms

// It has a part for each track. Only a match's last second may be short.
pub data Second { length: SecondLength, parts: List<Part> }

pub fn channels_of(tables: Tables) -> List<Channel> {
  tables.tracks.map(track => Channel { role: track.role, rate: track.rate })
}

// Returns one second of a match that plays from the start of its tracks. The first is number 0.
pub fn second_of(tables: Tables, index: Int) -> Second fails TooLarge {
  require 0 <= index < tables.length().ceil_div(second_ms)

  Second {
    length: min(tables.length() - index * second_ms, second_ms),
    parts: tables.tracks.map(track => part_of(track, index)),
  }
}

fn part_of(track: Track, index: Int) -> Part fails TooLarge {
  first = track.samples.count_before_tick(index * track.rate)
  end = track.samples.count_before_tick((index + 1) * track.rate)
  if first == end {
    return Part { is_mid_group: false, samples: Samples.empty() }
  }

  groups = track.samples.groups
  Part {
    is_mid_group: groups.start(groups.index_at(first)) < first,
    samples: track.samples.excerpt(Window { first, end }),
  }
}

// Returns how many bytes the second's samples have.
pub fn Second.sample_bytes(self) -> i128 { @parts.sum(part => i128(part.samples.sizes.total)) }

// The tables of the seconds so far. Offsets count from the start of the live match's file.
pub type Joined {
  tracks: List<GrowingTrack>,
  layout: Layout,
  pub readonly length: Total = 0,  // In milliseconds.
}

// The last group is kept out of `groups`, since the next second may add to it.
data GrowingTrack {
  channel: Channel,
  durations: Runs = Runs(),
  sizes: Runs = Runs(),
  groups: Runs = Runs(),
}

pub fn Joined.new(channels: [Channel]) -> Joined fails Damage {
  if not can_be_roles(channels.map(channel => channel.role)) { fail :bad_tracks }
  Joined {
    tracks: channels.map(channel => GrowingTrack { channel }),
    layout: Layout(channels.size),
  }
}

pub fn Joined.languages(self) -> List<Language> {
  languages_of(@tracks.map(track => track.channel.role))
}

// Adds a second whose samples lie back to back from `offset`, with a chunk for each track.
pub fn Joined.add(edit self, second: Second, offset: Total) fails Damage | TooLarge {
  if second.parts.size != @tracks.size { fail Damage.bad_tracks }

  @length = Total.of(@length + second.length) else fail TooLarge {}
  @layout.skip_to(offset)
  for index, part in second.parts {
    edit track = @tracks[index]
    if part.samples.count() > 0 {
      track.add(part)
      @layout.place(index, part.samples.count(), part.samples.sizes.total)
    }

    if track.durations.total * per_tick < i128(@length) * track.channel.rate {
      fail Damage.bad_edits
    }
  }
}

fn GrowingTrack.add(edit self, part: Part) fails Damage | TooLarge {
  require part.samples.count() > 0

  Samples { durations, sizes, groups } = part.samples
  if not part.is_mid_group {
    @end_group(@sizes.size)
  } else if @sizes.size == 0 {
    fail Damage.bad_counts
  }

  if groups.size > 1 {
    @end_group(@sizes.size + groups.item(0))
    @groups.extend(groups, 1, groups.size - 1)
  }

  @durations.extend(durations, 0, durations.size)
  @sizes.extend(sizes, 0, sizes.size)
}

// Ends the last group just before this sample, unless that would leave it empty.
fn GrowingTrack.end_group(edit self, sample: Int) fails TooLarge {
  if sample > @groups.total { @groups.push(sample - @groups.total) }
}

pub fn Joined.into_tables(take self, data_size: Total) -> Tables fails Damage | TooLarge {
  claim if succeeds {
    result.data_size == data_size and result.length() == old @length
  }

  if @length == 0 { fail Damage.cut_short }

  var tracks = List<Track>(), edit_lengths = Runs()
  edit_lengths.push(@length)
  for index, track in take @tracks { tracks.push(track.into_track(@layout.tracks[index])) }

  Tables.of(edit_lengths, tracks, data_size)
}

fn GrowingTrack.into_track(take self, take chunks: Chunks) -> Track fails TooLarge {
  @end_group(@sizes.size)
  GrowingTrack { channel, durations, sizes, groups } = take self
  samples = Samples.of(durations, sizes, groups) else panic("each sample is in every table")
  Track { role: channel.role, rate: channel.rate, samples, chunks, edit_starts: [0] }
}
