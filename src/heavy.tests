test "galloping finds the first number that passes" {
  for answer in 5..=100 { expect gallop(5, 100, number => number >= answer) == answer }
}
