test "actions are lettered in order with all but X, one letter and then two and three" {
  letters = "ABCDEFGHIJKLMNOPQRSTUVWYZ".chars.map(char => "{char}")
  twos = letters.flat_map(first => letters.map(last => first + last))
  threes = twos.flat_map(start => letters.map(last => start + last))
  for at, expected in letters + twos + threes { expect letter(at) == expected }
}
