// Why copying a table of groups copies its keyframes.
part of samples

// Two tables have `count` equal groups, from group `i` of one and group `j` of the other. Then they
// agree on where groups begin, from there until the group after those ends in either table.
proof fn same_groups_begin_alike(one: Runs, i: Int, other: Runs, j: Int, count: Int, skip: Int) {
  require 0 <= count, 0 <= i, i + count < one.size, 0 <= j, j + count < other.size, 0 <= skip
  require one.items[i..i + count] == other.items[j..j + count]

  spec here = one.items[..i].sum() + skip
  spec there = other.items[..j].sum() + skip

  require here < one.items[..i + count + 1].sum(), there < other.items[..j + count + 1].sum()

  claim begins_group(one, here) == begins_group(other, there)

  decreases count

  if count > 0 and skip >= one.items[i] {
    same_groups_begin_alike(one, i + 1, other, j + 1, count - 1, skip - one.items[i])
  } else {
    only_one_start_in_group(one, i, here)
    only_one_start_in_group(other, j, there)
  }
}

proof fn only_one_start_in_group(groups: Runs, group: Int, sample: Int) {
  require 0 <= group < groups.size
  require groups.items[..group].sum() <= sample < groups.items[..group + 1].sum()
  claim begins_group(groups, sample) == (sample == groups.items[..group].sum())

  prove every other in 0..groups.size {
    if groups.items[..other].sum() == sample { other == group }
  } by {
    if other < group { later_items_start_later(groups, other, group) }
    if other > group { later_items_start_later(groups, group + 1, other) }
  }
}
