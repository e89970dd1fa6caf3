// Invents a match: its tables, its wickets, and random bytes for its samples.
import crc
import random { Rng }
import ./chunks { Layout }
import ./clips { Clip }
import ./runs { Positive, Runs, TooLarge }
import ./samples { Samples }
import ./tables { Language, Rate, Role, Tables, Track }

const picture_rate = 90_000
const frame_ticks = 3600    // 25 frames a second
const frames_in_group = 50  // unless the director changes camera

// The languages take these in turn, so that their clocks differ.
table Codec | rate: Rate | sample_ticks: Positive {
  studio    | 48_000     | 1024
  broadcast | 44_100     | 1024
  radio     | 32_000     | 1152
  phone     | 8000       | 160
}

const block_size = 1 << 16  // Random bytes are drawn so many at a time.

const wicket_count = 10
const run_up_ms = 12_000
const celebration_ms = 8000
const dismissals: List<Text> = ["bowled", "caught", "caught behind", "lbw", "run out", "stumped"]

pub data Wicket { clip: Clip, dismissal: Text }

// `length` is in milliseconds. The languages have to be distinct.
pub fn invent_match(edit rng: Rng, length: Positive, languages: [Language]) -> Tables
    fails TooLarge {
  var feeds: List<Feed> = [invent_picture(edit rng, length)]
  for index, language in languages {
    codec = Codec.all[index % Codec.all.size]
    feeds.push(invent_commentary(edit rng, length, language, codec))
  }

  layout = interleave(feeds, length)
  var tracks = List<Track>(), edit_lengths = Runs()
  edit_lengths.push(length)
  for index, feed in take feeds {
    Feed { role, rate, samples } = take feed
    tracks.push(Track { role, rate, samples, chunks: layout.tracks[index], edit_starts: [0] })
  }

  Tables.of(edit_lengths, tracks, layout.section_size) catch damage {
    panic("an invented match is sound, but {damage.message}")
  }
}

// A track whose samples have no place in the file yet.
data Feed { role: Role, rate: Rate, samples: Samples }

fn invent_picture(edit rng: Rng, length: Positive) -> Feed fails TooLarge {
  end = ticks_to_cover(length, picture_rate)
  var durations = Runs(), sizes = Runs(), groups = Runs()
  while durations.total < end {
    planned = if rng.chance(0.25) { rng.between(1, frames_in_group) } else { frames_in_group }
    var frames = 0
    while frames < planned and durations.total < end {
      // Now and then the next frame is dropped, and this one stays on the screen in its place.
      durations.push(if rng.chance(0.005) { 2 * frame_ticks } else { frame_ticks })
      sizes.push(if frames == 0 { rng.between(1200, 2000) } else { rng.between(60, 260) })
      frames += 1
    }

    groups.push(frames)
  }

  samples = Samples.of(durations, sizes, groups) else panic("each frame is in every table")
  Feed { role: :picture, rate: picture_rate, samples }
}

// Spells of speech and of quiet each have one sample size. Playback can begin at any sample.
fn invent_commentary(edit rng: Rng, length: Positive, language: Language, codec: Codec) -> Feed
    fails TooLarge {
  count = ticks_to_cover(length, codec.rate).ceil_div(codec.sample_ticks)
  var durations = Runs(), sizes = Runs(), groups = Runs()
  durations.push(codec.sample_ticks, count)
  groups.push(1, count)
  while sizes.size < count {
    spell = min(rng.between(20, 200), count - sizes.size)
    sizes.push(if rng.chance(0.7) { rng.between(32, 64) } else { 8 }, spell)
  }

  samples = Samples.of(durations, sizes, groups) else panic("each sample is in every table")
  Feed { role: :commentary(language), rate: codec.rate, samples }
}

fn ticks_to_cover(length: Positive, rate: Rate) -> Positive fails TooLarge {
  ticks = length.mul_div(rate, 1000, :up) else fail TooLarge {}
  Positive.of(ticks) else fail TooLarge {}
}

// Gives each track a chunk for each second, of the samples that begin in that second.
fn interleave(feeds: [Feed], length: Positive) -> Layout fails TooLarge {
  var layout = Layout(feeds.size)
  for second in 1..=length.ceil_div(1000) {
    for track, feed in feeds {
      sizes = feed.samples.sizes
      first = layout.tracks[track].lengths.total
      end = feed.samples.count_before_tick(second * feed.rate)
      if first < end {
        layout.place(track, end - first, sizes.start(end) - sizes.start(first))
      }
    }
  }

  layout
}

// One wicket falls in each tenth of the match. Its clip runs from the run-up to the celebration.
pub fn invent_wickets(edit rng: Rng, length: Positive) -> List<Wicket> {
  List.filled_by(wicket_count, index => {
    fall = rng.between(length * index / wicket_count, length * (index + 1) / wicket_count)
    clip = Clip { start: max(fall - run_up_ms, 0), end: min(fall + celebration_ms, length) }
    Wicket { clip, dismissal: dismissals[rng.below(dismissals.size)] }
  })
}

// Passes `size` random bytes to `add`, a block at a time.
pub fn invent_bytes<E>(edit rng: Rng, size: Int, add: fn([u8]) fails E) {
  for at in 0..size by block_size { add(rng.bytes(min(block_size, size - at))) }
}

// Gives the same bytes as `invent_bytes`, in pieces of any size.
pub type ByteSupply { rng: Rng, undrawn: Int, drawn: List<u8> = [] }

pub fn ByteSupply.new(take rng: Rng, size: Int) -> ByteSupply { ByteSupply { rng, undrawn: size } }

pub fn ByteSupply.next(edit self, size: Size) -> List<u8> {
  require size <= @drawn.size + @undrawn

  while @drawn.size < size {
    block = @rng.bytes(min(block_size, @undrawn))
    @undrawn -= block.size
    @drawn.extend(block)
  }

  rest = @drawn.split_off(size)
  replace(edit @drawn, rest)
}

// These three decide all of a match, so they tell one recording from another.
pub fn identity(seed: Int, length: Positive, languages: [Language]) -> u64 {
  crc.crc64(0, "{seed} {length} {languages.join(",")}")
}
