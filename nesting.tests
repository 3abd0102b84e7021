fn child(k: Int, parent: Size, start: Size, end: Size) -> Group {
  Group { k, parent, children: [], start, deeper: end, end }
}

test "the check on a tree refuses a child that isn't deeper, or isn't inside its parent" {
  groups = [Group { k: 1, parent: none, children: [1], start: 0, deeper: 2, end: 6 }]
  expect is_nested(groups[0], groups) and is_nested(child(2, 0, 2, 6), groups)
  expect not is_nested(child(1, 0, 2, 6), groups)
  expect not is_nested(child(2, 0, 1, 6), groups)
  expect not is_nested(child(2, 0, 2, 7), groups)
  expect not is_nested(child(2, 1, 2, 6), groups)
}
