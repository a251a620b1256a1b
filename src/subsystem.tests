import math
import random

test "each answer solves its own equations, however the choice changes" (seed: u32) {
  var rng = random.new(seed)
  rows = List.filled_by(60, at => {
    List.filled_by(60, column => rng.normal() + if column == at { 30.0 } else { 0.0 })
  })

  var system = Subsystem(), is_chosen = List.filled_by(60, _ => rng.chance(0.8))
  for _ in 0..12 {
    // Usually only a few change, so that the same ones are dropped and chosen again.
    for at in 0..if rng.chance(0.9) { 4 } else { 60 } { is_chosen[7 * at % 60] = rng.chance(0.5) }
    chosen = List.filled_by(60, at => at).filter(at => is_chosen[at])
    loads = List.filled_by(60, _ => rng.normal())
    found = system.solve(chosen, at => loads[at], _ => 30.0, (at, column) => rows[at][column])
    for at in chosen {
      expect math.dot(chosen.map(column => rows[at][column]), found).is_near(loads[at], 1e-12)
    }
  }
}

// Each member has a load of 1 and stands alone, but for 0 and 1, which pull on each other.
fn Subsystem.solve_coupled(edit self, first: Int, last: Int, coupling: F64) -> List<F64> {
  @solve(
    List.filled_by(last - first + 1, at => first + at),
    _ => 1.0,
    _ => 1.0,
    (at, column) => {
      if at == column { 1.0 } else if at + column == 1 { -coupling } else { 0.0 }
    },
  )
}

test "a small change adds an unknown for each member that changed, and a large one starts again" {
  var system = Subsystem()
  for (first, last, unknowns) in [(0, 49, 50), (2, 50, 53), (1, 50, 54), (30, 50, 21)] {
    _ = system.solve_coupled(first, last, 0.5)
    expect system.unknowns.size == unknowns
  }
}

test "a choice that's unstable or loose is refused at its own row, whatever came before" {
  (coupling, refusal) = each((2.0, linear.BadPivot.unstable(1)), (1.0, linear.BadPivot.loose(1)))
  var system = Subsystem()
  _ = system.solve_coupled(1, 20, coupling)
  _ = system.solve_coupled(0, 20, coupling) catch e {
    expect e == refusal
    return
  }

  panic("it was solved")
}

test "a choice that was nearly loose doesn't spoil the next answer" {
  var system = Subsystem()
  _ = system.solve_coupled(0, 20, 1.0 - 1e-10)
  expect system.solve_coupled(1, 20, 1.0 - 1e-10) == List.filled(20, 1.0)
}
