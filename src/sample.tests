test "a gap has room exactly when there's a double inside it" {
  // These are where halving rounds, where the spacing changes, and where a sum would overflow.
  start = each(
    -5e-323,
    -2.2250738585072034e-308,
    4.450147717014398e-308,
    1.9999999999999991,
    -F64.max_value(),
  )
  doubles = List.filled_by(20, index => doubles_after(start, index))
  for i, left in doubles {
    for j in i..doubles.size {
      gap = Gap {
        left: Sample { x: left, value: 1.0 },
        right: Sample { x: doubles[j], value: 1.0 },
      }

      expect gap.has_room() == (j - i >= 2)
    }
  }
}

fn doubles_after(start: F64, count: Int) -> F64 {
  var x = start
  for _ in 0..count { x = x.nextafter(F64.infinity()) }
  x
}
