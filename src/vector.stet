// Arithmetic on two lists of floats that have the same size.

pub fn dot(left: [F64], right: [F64]) -> F64 {
  var total = 0.0
  for at, number in left { total += number * right[at] }
  total
}

pub fn add_multiple(edit sums: [F64], terms: [F64], factor: F64) {
  require sums.size == terms.size

  for at, edit sum in sums { sum += factor * terms[at] }
}
