test "a number reads back exactly" (bits: u64) {
  value = F64.from_bits(bits)
  if value.is_finite() { expect number(value).to_float() == value }
}

test "only zero is written as 0" {
  expect number(each(0.0, -0.0)) == "0"
  expect number(each(5e-324, -1e-300, 1e-17)).to_float() is some(tiny) and tiny != 0.0
}

test "a station's numbers have four decimals, and no sign if they round to zero" {
  expect [0.20483, -0.00006, 1e9].map(four_places) == ["0.2048", "-0.0001", "1000000000.0000"]
  expect four_places(each(0.0, -0.0, -0.00004)) == "0.0000"
}
