fn region(members: Positive, past_burden: Size = 0) -> Region {
  Region { name: "", members, past_burden }
}

test "sharing is preferred to a smaller total that one region bears" {
  expect is_fairer([region(1), region(1)], [6, 6], [0, 10])
  expect not is_fairer([region(1), region(1)], [0, 10], [6, 6])
}

test "a region that has suffered before is spared" {
  expect is_fairer([region(1, 100), region(1)], [0, 50], [10, 0])
}

test "a small region's night counts as much as a large one's" {
  expect is_fairer([region(10), region(1000)], [0, 2000], [100, 0])
}

test "if the worst off can't be helped, the next worst off are" {
  expect is_fairer([region(1, 100), region(1), region(1)], [0, 4, 4], [0, 0, 5])
}

test "level loads are a tie, whoever bears them" {
  regions = [region(1), region(3)]
  expect not is_fairer(regions, [1, 0], [0, 3]) and not is_fairer(regions, [0, 3], [1, 0])
}

test "a difference too small for a float still decides" {
  huge = Int.max_value()
  expect is_fairer([region(huge)], [huge - 1], [huge])
}
