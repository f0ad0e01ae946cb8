test "huge prices keep their exact ratios" {
  factor = Integer.from_int(7).pow(90)
  expect to_whole([factor.mul_int(3), factor.mul_int(0), factor]) == [3, 0, 1]
}

test "huge prices with no common factor are cut to fit" {
  huge = Integer.from_int(1).shl(300)
  expect to_whole([huge.add_int(1), huge.shr(1)]) == [1 << 99, 1 << 98]
}
