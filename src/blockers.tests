test "a bystander isn't named" {
  expect blocking_groups([0, 1, 2], [[0, 1], [0], [2]]) == [[0, 2]]
}

test "two speakers who each rule out every time are both named" {
  expect blocking_groups([0, 1, 2], [[0, 2], [0, 1, 2]]) == [[0], [2]]
}

test "three can block a session though any two could meet" {
  expect blocking_groups([0, 1, 2], [[0], [1], [2]]) == [[0, 1, 2]]
}

test "nobody is named if there's a time for all" {
  expect blocking_groups([0, 1], [[0], [], [1]]).is_empty()
}
