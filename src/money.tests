test "every code that a caller can send has a smallest unit, which is a cent unless ISO 4217 differs" {
  letters = "ABCDEFGHIJKLMNOPQRSTUVWXYZ".char_list()
  for a in letters {
    for b in letters {
      for c in letters { expect 0 < smallest_unit("{a}{b}{c}") <= 1 }
    }
  }

  expect (smallest_unit("JPY"), smallest_unit("KWD"), smallest_unit("ZZZ")) == (1, 0.001, 0.01)
}
