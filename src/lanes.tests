test "exp2 is close over its whole range, and tiny below it" {
  for i in 0..=6000 {
    x = F32(-i) / 100.0
    expect (F64(exp2(x)) / F64(x).exp2() - 1.0).abs() < 4e-6
  }

  expect 0.0 < exp2(-1e30) < 1e-18
}
