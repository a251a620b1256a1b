const free = Condition { imposed_m: none, strength_mpa: 5.0, initial_mpa: 0.0 }

test "a patch may stick up to its strength, in either sense" {
  expect free.allows(:stuck, each(-5.0, 0.0, 5.0, 5.0000009))
  expect not free.allows(:stuck, each(-5.000002, 5.000002, F64.nan()))
}

test "a patch slides only at its strength, and only the way that it's pushed" {
  expect free.allows(:sliding(0.1), 5.0) and free.allows(:sliding(-0.1), -5.0)
  expect not free.allows(:sliding(0.1), each(-5.0, 4.999998, 5.000002, F64.nan()))
  expect not free.allows(:sliding(each(0.0, F64.nan())), each(5.0, -5.0))
}

test "only an imposed patch is imposed, with its given slip and whatever its stress" {
  forced = Condition { ..free, imposed_m: 2.0 }
  expect forced.allows(:imposed(2.0), 99.0)
  expect not forced.allows(each(State.imposed(1.0), :stuck, :sliding(2.0)), 5.0)
  expect not free.allows(:imposed(0.0), 0.0)
}
