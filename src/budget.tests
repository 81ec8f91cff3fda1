test "each phase has its share, up to the greatest effort" {
  expect Phase.all.map(phase => phase.tries(1_004)) == [200, 200, 200, 602, 2_008]
  expect Phase.relieve.tries(1 << 56) == 1 << 57
}
