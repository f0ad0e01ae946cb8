fn integers(numbers: [i128]) -> List<Integer> { numbers.map(number => Integer.from_i128(number)) }

test "huge prices keep their exact ratios" {
  factor = Integer.from_int(7).pow(90)
  expect in_lowest_terms([factor.mul_int(3), factor.mul_int(0), factor]) == integers([3, 0, 1])
}

test "huge prices are cut to fit" {
  huge = Integer.from_int(1).shl(300)
  expect shortened([huge.add_int(1), huge.shr(1)], 100) == integers([1 << 99, 1 << 98])
}
