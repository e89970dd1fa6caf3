import sim
import ./fixtures { table_of }

// There are few values, so that neighbors are often equal.
type Small = Int where 1 <= it <= 3

test "equal neighbors share a run" {
  expect table_of([2, 2, 3, 2]).runs.map(run => (run.count, run.value)) == [(2, 2), (1, 3), (1, 2)]
}

test "lookups match the table written out in full" (items: List<Small>) {
  table = table_of(items)
  var position = 0
  for index, item in items {
    expect table.item(index) == item and table.start(index) == position
    for inside in position..position + item { expect table.index_at(inside) == index }
    position += item
  }

  expect table.size == items.size and table.start(items.size) == position
}

test "a part of one table is added to another" (head: List<Small>, source: List<Small>) {
  first = Sim.below(source.size + 1)
  end = first + Sim.below(source.size - first + 1)
  var table = table_of(head)
  table.extend(table_of(source), first, end)
  expect table.runs == table_of(head + source[first..end]).runs
}

test "a table holds up to its limit and no more" {
  var table = Runs()
  expect table.push(max_total, count: max_total) fails TooLarge {}
  table.push(2, count: max_total / 2)
  expect table.index_at(max_total - 1) == max_total / 2 - 1
  expect table.push(1) fails TooLarge {}
}
