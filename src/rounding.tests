fn shown(exact_parts: [Int], divisor: Int) -> Text {
  breakdown = break_down(exact_parts.map(part => Integer.from_int(part)), Integer.from_int(divisor))
  "{breakdown.total} = {breakdown.parts.map(part => part.decimal()).join(" ")} + {breakdown.rounding}"
}

test "rounding is kept apart from the parts" {
  expect shown([1, 1, 1], 3) == "1 = 0 0 0 + 1"
  expect shown([2, 2, 2], 3) == "2 = 1 1 1 + -1"
  expect shown([5, -5], 10) == "0 = 1 -1 + 0"
  expect shown([], 7) == "0 =  + 0"
}

test "an amount is written with exactly its places" {
  for (units, places, text) in [
    (0, 2, "0.00"),
    (-5, 2, "-0.05"),
    (1234, 3, "1.234"),
    (-7, 0, "-7"),
  ] {
    expect decimal_text(Integer.from_int(units), places) == text
  }
}
