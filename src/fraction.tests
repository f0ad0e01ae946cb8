expect "{Fraction(6, 8)}" == "3/4"
expect "{Fraction(6, 2)}" == "3"
expect "{Fraction(0, 7)}" == "0"
expect Fraction(1, 3).add(Fraction(1, 6)) == Fraction(1, 2)
expect Fraction(2, 3).mul(Fraction(9, 4)) == Fraction(3, 2)
expect Fraction(1, 3).checked_sub(Fraction(1, 2)) is none
expect Fraction(3, 8).to_float() == 0.375
expect round_down(Fraction(2, 3), 3) == Fraction(666, 1_000)
expect round_down(Fraction(2, 3), 0) == Fraction(0)
expect round_down(Fraction(29, 100), 2) == Fraction(29, 100)

test "fractions that no float can tell apart are still ordered" {
  largest = Int.max_value()
  nearer_to_one = Fraction(largest - 1, largest)
  further = Fraction(largest - 2, largest - 1)
  expect nearer_to_one.to_float() == further.to_float()
  expect further.compare(nearer_to_one) == -1 and nearer_to_one.compare(further) == 1
}

test "equal values are ==, however they were made" (numerator: u16, below: u16, factor: u32) {
  denominator = Int(below) + 1
  scale = Int(factor) + 1
  expect Fraction(numerator * scale, denominator * scale) == Fraction(numerator, denominator)
}

test "subtracting undoes adding" (a: u32, b: u32, c: u32, d: u32) {
  first = Fraction(a, Int(b) + 1)
  second = Fraction(c, Int(d) + 1)
  expect first.add(second).checked_sub(second) == first
}
