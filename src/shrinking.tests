// Lists the groups that are proposed, if the list can lose any group but one with a needed item.
fn proposals(needed: [Bool]) -> List<(Size, Size)> {
  var items = copy needed, halving = Halving.new(needed.size), groups = List<(Size, Size)>()
  while halving.next_group(items.size) is some((start, end)) {
    groups.push((start, end))
    if not items[start..end].has(true) { items.remove_range(start, end) }
  }

  expect items == needed.filter(is_needed => is_needed)
  groups
}

test "groups are halved in each pass, from the end" {
  expect proposals([]) == []
  expect proposals([true]) == [(0, 1)]
  expect proposals([true, true, true]) == [(1, 3), (0, 1), (2, 3), (1, 2), (0, 1)]
}

test "single items are proposed again after a pass that dropped one" {
  expect proposals([true, false]) == [(1, 2), (0, 1), (0, 1)]
}

test "halving ends with just the items that are needed" (needed: List<Bool>) {
  _ = proposals(needed)
}

test "tries only run out when one too many is wanted" {
  var tries = Tries.new(1)
  expect tries.spend() and not tries.have_run_out
  expect not tries.spend() and tries.have_run_out
}
