// A run-length table of positive numbers. Every table in the container is one of these.
//
// Think of the items as lengths that are laid end to end. `start` says where one begins, and
// `index_at` says which one covers a position. Both search the runs, and never expand them.

// The container's limit on the sum of a table. A thousand times this still fits in an Int.
pub const max_total = 1 << 52

pub type Total = Int where 0 <= it <= max_total
pub type Positive = Int where 1 <= it <= max_total

pub data TooLarge {}

// `count` items that all equal `value`. The first has the index `first`, and begins at `start`.
pub data Run { count: Positive, value: Positive, first: Total, start: Total }

pub type Runs {
  pub readonly runs: List<Run> = [],
  pub readonly size: Total = 0,
  pub readonly total: Total = 0,
  pub readonly items: ProofOnly<List<Int>> = proof_only([]),  // The table, written out in full.
}
  claim @items.size == @size and @items.sum() == @total and @size <= @total
  claim every item in @items { item >= 1 }

  // The runs cover the items, in order, with no gap.
  claim if @runs.is_empty() {
    @size == 0
  } else {
    @runs[0].first == 0 and @runs[@runs.size - 1].first + @runs[@runs.size - 1].count == @size
  }
  claim every i in 1..@runs.size { @runs[i].first == @runs[i - 1].first + @runs[i - 1].count }
  claim every run in @runs { describes(run, @items) }

  // Equal neighbors share a run, so there's only one way to store a table.
  claim every i in 1..@runs.size { @runs[i].value != @runs[i - 1].value }

spec fn describes(run: Run, items: [Int]) -> Bool {
  run.first + run.count <= items.size
    and run.start == items[..run.first].sum()
    and every i in run.first..run.first + run.count { items[i] == run.value }
}

pub fn Runs.new() -> Runs {
  claim result.size == 0 and result.runs.is_empty()

  Runs {}
}

pub spec fn repeated(value: Int, count: Int) -> [Int] {
  claim result.size == max(count, 0) and result.sum() == max(count, 0) * value
  claim every item in result { item == value }

  if count <= 0 { [] } else { repeated(value, count - 1) + [value] }
}

// Adds `count` items. They join the last run if it has the same value.
pub fn Runs.push(edit self, value: Positive, count: Positive = 1) fails TooLarge {
  claim fails == (old @total + count * value > max_total)
  claim if succeeds { @items == old @items + repeated(value, count) }
  claim if succeeds and (old @runs).last()?.value != value {
    @runs == old @runs + [Run { count, value, first: old @size, start: old @total }]
  }

  total = @total + i128(count) * value
  if total > max_total { fail TooLarge {} }

  last = @runs.size - 1
  if last >= 0 and @runs[last].value == value {
    @runs[last].count += count
  } else {
    @runs.push(Run { count, value, first: @size, start: @total })
  }

  @size += count
  @total = Int(total)
  @items = proof_only(@items + repeated(value, count))
}

// Adds the source's items from `first` up to `end`, a run at a time.
pub fn Runs.extend(edit self, source: Runs, first: Int, end: Int) fails TooLarge {
  require 0 <= first <= end <= source.size
  claim if succeeds { @items == old @items + source.items[first..end] }

  var at = first
  while at < end {
    invariant first <= at <= end and @items == old @items + source.items[first..at]

    run = source.run_of(at)
    count = min(run.first + run.count, end) - at
    @push(run.value, count)
    at += count
  }
}

pub fn Runs.item(self, index: Int) -> Positive {
  require 0 <= index < @size
  claim result == @items[index]

  @run_of(index).value
}

// The sum of the items before an index. Unlike a slice, it has a value for any index.
pub spec fn Runs.sum_before(self, index: Int) -> Int {
  opaque

  @items[..index.clamp(0, @items.size)].sum()
}

pub spec fn Runs.has_start_at(self, position: Int) -> Bool {
  any index in 0..@size { @items[..index].sum() == position }
}

// Returns where an item begins, which is the sum of those before it.
pub fn Runs.start(self, index: Int) -> Total {
  require 0 <= index <= @size
  claim result == @items[..index].sum() and result == @sum_before(index)

  if index == @size { return @total }
  run = @run_of(index)
  proof sum_into_run(run, @items, index)
  run.start + (index - run.first) * run.value
}

// Returns the index of the item that covers a position.
pub fn Runs.index_at(self, position: Int) -> Total {
  require 0 <= position < @total
  claim result < @size and @items[..result].sum() <= position < @items[..result + 1].sum()
  claim @sum_before(result) <= position < @sum_before(result + 1)

  run = @runs[@runs.partition_point(each => each.start <= position) - 1]
  proof sum_into_run(run, @items, run.first + run.count)
  prove run.start <= position < run.start + run.count * run.value
  run.first + (position - run.start) / run.value
}

fn Runs.run_of(self, index: Int) -> Run {
  require 0 <= index < @size
  claim result.first <= index < result.first + result.count and describes(result, @items)

  @runs[@runs.partition_point(run => run.first <= index) - 1]
}

proof fn sum_into_run(run: Run, items: [Int], index: Int) {
  require describes(run, items), run.first <= index <= run.first + run.count
  claim items[..index].sum() == run.start + (index - run.first) * run.value
  decreases index

  if index > run.first { sum_into_run(run, items, index - 1) }
}

pub proof fn later_items_start_later(table: Runs, earlier: Int, later: Int) {
  require 0 <= earlier <= later <= table.size
  claim table.items[..earlier].sum() + (later - earlier) <= table.items[..later].sum()
  decreases later

  if later > earlier { later_items_start_later(table, earlier, later - 1) }
}

pub proof fn sums_grow(table: Runs, earlier: Int, later: Int) {
  require 0 <= earlier <= later <= table.size
  claim table.sum_before(earlier) + (later - earlier) <= table.sum_before(later)
  claim table.sum_before(0) == 0 and table.sum_before(table.size) == table.total
}

// If one table has the first runs of another, the next run goes on from where it ends.
pub proof fn next_run_follows(head: Runs, whole: Runs) {
  require head.runs.size < whole.runs.size, head.runs == whole.runs[..head.runs.size]

  spec next = whole.runs[head.runs.size]
  claim next.first == head.size and next.start == head.total
  claim head.total + next.count * next.value <= max_total
  claim head.runs.last()?.value != next.value

  runs_decide_items(head, whole)
  sum_into_run(next, whole.items, next.first + next.count)
}

pub proof fn runs_decide_items(head: Runs, whole: Runs) {
  require head.runs.size <= whole.runs.size, head.runs == whole.runs[..head.runs.size]
  claim head.size <= whole.size and head.items == whole.items[..head.size]
  claim if head.runs.size == whole.runs.size { head == whole }

  prove every index in 0..head.size {
    index < whole.size and head.items[index] == whole.items[index]
  } by {
    prove describes(head.run_of(index), whole.items)
  }
}

pub proof fn only_one_start_in_item(table: Runs, index: Int, position: Int) {
  require 0 <= index < table.size
  require table.items[..index].sum() <= position < table.items[..index + 1].sum()
  claim table.has_start_at(position) == (position == table.items[..index].sum())
}
