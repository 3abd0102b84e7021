fn child(k: Int, parent: Size, start: Size, end: Size) -> Group {
  Group { k, parent, children: [], start, deeper: end, end }
}

test "the check on a tree refuses a child that isn't deeper, or isn't inside its parent" {
  groups = [Group { k: 1, parent: none, children: [1], start: 0, deeper: 2, end: 6 }]
  expect is_nested(groups[0], groups) and is_nested(child(2, 0, 2, 6), groups)
  expect not is_nested(child(1, 0, 2, 6), groups)
  expect not is_nested(child(2, 0, 1, 6), groups)
  expect not is_nested(child(2, 0, 2, 7), groups)
  expect not is_nested(child(2, 1, 2, 6), groups)
}

test "items below the least rank are left out, and join nothing" {
  ranks: List<u32> = [4, 2, 3, 5, 1]
  rows: List<List<u32>> = [[], [0, 2], [3], [], [1]]
  tree = tree_of(ranks, 3, item => rows[item], proof_only(Web { ranks, rows, least: 3 }))
  expect tree.groups.map(group => group.k) == [3, 4, 5] and tree.roots == [0, 1]
  expect tree.members(0) == [2, 3] and tree.members(1) == [0] and tree.items.size == 3
}
