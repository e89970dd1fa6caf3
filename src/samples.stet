// The tables that describe one track's samples, and the rule for which of them a clip has to store.
part proofs/samples

import ./runs { Runs, Total, TooLarge, later_items_start_later, max_total, only_one_start_in_item }

// A time on one track's clock, in thousandths of a tick. At any clock rate, a millisecond is a
// whole number of these, so a cut never has to round.
pub type Instant = Int where 0 <= it <= max_total * per_tick
pub const per_tick = 1000

pub type Samples {
  pub readonly durations: Runs,  // For each sample, its ticks.
  pub readonly sizes: Runs,      // For each sample, its bytes.
  pub readonly groups: Runs,     // For each keyframe, the samples from it up to the next keyframe.
}
  claim @sizes.size == @durations.size and @groups.total == @durations.size

// The samples from `first` up to, but not including, `end`.
pub data Window { first: Total, end: Total } where first < end

pub fn Samples.empty() -> Samples {
  claim result.durations.size == 0

  Samples { durations: Runs(), sizes: Runs(), groups: Runs() }
}

// Returns none if the tables disagree about the number of samples.
pub fn Samples.of(take durations: Runs, take sizes: Runs, take groups: Runs) -> Samples? {
  if sizes.size != durations.size or groups.total != durations.size { return none }
  Samples { durations, sizes, groups }
}

pub fn Samples.count(self) -> Total {
  claim result == @durations.items.size

  @durations.size
}

// Returns when the last sample ends.
pub fn Samples.end(self) -> Instant {
  claim result == @begins(@count())

  @durations.total * per_tick
}

pub fn Samples.start(self, sample: Int) -> Instant {
  require 0 <= sample <= @count()
  claim result == @begins(sample)

  @durations.start(sample) * per_tick
}

// Returns how many samples begin before a tick.
pub fn Samples.count_before_tick(self, tick: Int) -> Total {
  end = min(tick, @durations.total)
  if end <= 0 { 0 } else { @durations.index_at(end - 1) + 1 }
}

pub spec fn Samples.begins(self, sample: Int) -> Int { @durations.items[..sample].sum() * per_tick }

pub spec fn Samples.is_keyframe(self, sample: Int) -> Bool { @groups.has_start_at(sample) }

// Whether the window holds all that's needed to play from one instant to another, and no more.
pub spec fn Samples.is_window_for(self, window: Window, from: Int, to: Int) -> Bool {
  window.end <= @count()
    // It begins at the last keyframe at or before `from`.
    and @is_keyframe(window.first)
    and @begins(window.first) <= from
    and (every later in window.first + 1..@count() {
      if @is_keyframe(later) { @begins(later) > from }
    })
    // It ends with the sample that's playing just before `to`.
    and @begins(window.end - 1) < to <= @begins(window.end)
}

// Returns how long before an instant its keyframe begins. That's what an edit from there hides.
pub fn Samples.lead_in(self, at: Instant) -> Int {
  require at < @end()

  at - @start(@window(at, at + 1).first)
}

// Returns the samples that a clip has to store.
pub fn Samples.window(self, from: Instant, to: Instant) -> Window {
  require from < to <= @end()
  claim @is_window_for(result, from, to)

  playing = @durations.index_at(from / per_tick)
  last = @durations.index_at((to - 1) / per_tick)
  group = @groups.index_at(playing)
  first = @groups.start(group)

  // No keyframe lies between `first` and `playing`, and every later sample begins after `from`.
  proof later_items_start_later(@durations, first, playing)
  prove every other in 0..@groups.size {
    @groups.items[..other].sum() <= first or @groups.items[..other].sum() > playing
  }

  prove every later in playing + 1..@count() { @begins(later) > from }

  Window { first, end: last + 1 }
}

// Whether the samples from `at` on have the durations and sizes of those in the source's window,
// begin with a keyframe, and have neither lost a later keyframe nor gained one.
pub spec fn Samples.holds(self, at: Int, source: Samples, window: Window) -> Bool {
  end = at + window.end - window.first
  0 <= at
    and end <= @count()
    and window.end <= source.count()
    and @durations.items[at..end] == source.durations.items[window.first..window.end]
    and @sizes.items[at..end] == source.sizes.items[window.first..window.end]
    and @is_keyframe(at)
    and every sample in at..end {
      @is_keyframe(sample) == source.is_keyframe(window.first + sample - at)
    }
}

// Returns these samples, followed by those in a window of the source that begins with a keyframe.
pub fn Samples.followed_by(take self, source: Samples, window: Window) -> Samples fails TooLarge {
  require window.end <= source.count()
  proved require source.is_keyframe(window.first)
  claim if succeeds {
    result.durations.items
        == (old self).durations.items + source.durations.items[window.first..window.end]
      and result.sizes.items
        == (old self).sizes.items + source.sizes.items[window.first..window.end]
      and (every sample in 0..(old self).count() {
        result.is_keyframe(sample) == (old self).is_keyframe(sample)
      })
      and every sample in (old self).count()..result.count() {
        result.is_keyframe(sample) == source.is_keyframe(window.first + sample - (old self).count())
      }
  }

  var durations = take @durations, sizes = take @sizes, groups = take @groups
  durations.extend(source.durations, window.first, window.end)
  sizes.extend(source.sizes, window.first, window.end)
  extend_groups(edit groups, source.groups, window)
  Samples { durations, sizes, groups }
}

// Returns the samples in a window, with the groups at its ends shortened to fit. So the first
// counts as a keyframe, even if it wasn't one.
pub fn Samples.excerpt(self, window: Window) -> Samples fails TooLarge {
  require window.end <= @count()

  var durations = Runs(), sizes = Runs(), groups = Runs()
  durations.extend(@durations, window.first, window.end)
  sizes.extend(@sizes, window.first, window.end)
  next_keyframe = min(@groups.start(@groups.index_at(window.first) + 1), window.end)
  groups.push(next_keyframe - window.first)
  if next_keyframe < window.end {
    extend_groups(edit groups, @groups, Window { first: next_keyframe, end: window.end })
  }

  Samples { durations, sizes, groups }
}

// The window may end partway through its last group, which is then shortened.
fn extend_groups(edit groups: Runs, source: Runs, window: Window) fails TooLarge {
  require window.end <= source.total
  proved require source.has_start_at(window.first)
  claim if succeeds {
    groups.total == old groups.total + window.end - window.first
      and (every sample in 0..old groups.total {
        groups.has_start_at(sample) == (old groups).has_start_at(sample)
      })
      and every sample in old groups.total..groups.total {
        groups.has_start_at(sample) == source.has_start_at(window.first + sample - old groups.total)
      }
  }

  first = source.index_at(window.first)
  last = source.index_at(window.end - 1)
  proof only_one_start_in_item(source, first, window.first)
  groups.extend(source, first, last)
  groups.push(window.end - source.start(last))
  prove every sample in 0..old groups.total {
    groups.has_start_at(sample) == (old groups).has_start_at(sample)
  } by {
    same_groups_begin_alike(groups, 0, old groups, 0, (old groups).size - 1, sample)
  }

  // The new groups begin where the old ones end, and all but the last are the source's.
  spec added = (old groups).size
  prove groups.items[..added].sum() == old groups.total
  prove groups.size == added + last - first + 1
    and groups.items[..groups.size].sum() == groups.total
  prove groups.items[added..added + last - first] == source.items[first..last]
  prove every sample in old groups.total..groups.total {
    groups.has_start_at(sample) == source.has_start_at(window.first + sample - old groups.total)
  } by {
    same_groups_begin_alike(groups, added, source, first, last - first, sample - old groups.total)
  }
}
