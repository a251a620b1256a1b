test "ticks are round numbers inside the scale, and include its ends if they're round" {
  expect Scale { low: -0.35, high: 0.6, from: 0.0, to: 500.0 }.ticks(60.0).map(short)
    == ["-0.2", "0", "0.2", "0.4", "0.6"]
  expect Scale { low: 0.0, high: 30.0, from: 100.0, to: 0.0 }.ticks(24.0) == [0.0, 10.0, 20.0, 30.0]
}

test "a label can't add markup" {
  expect label(0.0, 0.0, :start, "<b>A & B").xml().contains("&lt;b&gt;A &amp; B")
}
