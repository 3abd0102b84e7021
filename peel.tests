test "items go weakest first, and never fall below the level" {
  var peel = Peel.new([5, 2, 3, 2])
  expect peel.next() == 1 and peel.level == 2
  for _ in 0..4 { peel.weaken(0) }
  expect peel.next() == 3 and peel.next() == 0 and peel.level == 2
  expect peel.next() == 2 and peel.level == 3
  expect peel.next() is none
  expect peel.strengths == [2, 2, 3, 2]
}

test "left alone, items go in order of strength" (strengths: List<u8>) {
  var peel = Peel.new(strengths.map(strength => u32(strength))), seen = List<u8>()
  while peel.next() is some(item) { seen.push(strengths[item]) }
  expect seen == strengths.sorted()
  expect peel.is_peeled.all(is_peeled => is_peeled)
}
