// Why copying a table of groups copies its keyframes.
part of samples

// Two tables have `count` equal groups, from group `i` of one and group `j` of the other. Then they
// agree on where groups begin, from there until the group after those ends in either table.
proof fn same_groups_begin_alike(one: Runs, i: Int, other: Runs, j: Int, count: Int, skip: Int) {
  require 0 <= count, 0 <= i, i + count < one.size, 0 <= j, j + count < other.size, 0 <= skip
  require one.items[i..i + count] == other.items[j..j + count]

  spec here = one.items[..i].sum() + skip
  spec there = other.items[..j].sum() + skip

  require here < one.items[..i + count + 1].sum(), there < other.items[..j + count + 1].sum()

  claim one.has_start_at(here) == other.has_start_at(there)

  decreases count

  if count > 0 and skip >= one.items[i] {
    same_groups_begin_alike(one, i + 1, other, j + 1, count - 1, skip - one.items[i])
  } else {
    only_one_start_in_item(one, i, here)
    only_one_start_in_item(other, j, there)  // So in both, only a skip of 0 begins a group.
  }
}
