import math { pi }
import random
import ./friction { Condition }
import ./samples { Trace }
import ./sketches { Background, Imposed, Sketch, Splay, Surface, numbered, splayed }
import ./vector { Vector }

// Slip is imposed on the first trace, and every fault has the same strength.
data Setup {
  traces: List<Trace>,
  slip_m: F64 = 0.0,
  shear_xz_mpa: F64 = 0.0,
  shear_yz_mpa: F64 = 0.0,
  strength_mpa: F64 = 10.0,
  patch_length_km: F64 = 0.5,
  has_surface: Bool = false,
}

fn Setup.problem(self, resting: [Outcome]? = none) -> Problem {
  Sketch {
    patch_length_km: @patch_length_km,
    background: Background {
      shear_xz_mpa: @shear_xz_mpa,
      shear_yz_mpa: @shear_yz_mpa,
      normal_mpa: 1,
    },
    faults: numbered(@traces, friction: @strength_mpa),
    imposed: Imposed { fault: "0", slip_m: @slip_m },
    surface: if @has_surface { Surface {} } else { none },
  }.problem(resting)
}

const far_away: Trace = [(900.0, 900.0), (900.1, 900.0)]

fn gamma_ratio(k: Int) -> F64 { (F64(k) + 0.5).gamma() / F64(k).gamma() }

test "a crack with a uniform stress drop takes the textbook's ellipse, in any direction" {
  (cos, sin) = each((1.0, 0.0), (0.6, 0.8), (-1.0, 0.0))
  sense = each(1.0, -1.0)
  problem = Setup {
    traces: [far_away, [(-5.0 * cos, -5.0 * sin), (5.0 * cos, 5.0 * sin)]],
    shear_xz_mpa: -13.0 * sin * sense,
    shear_yz_mpa: 13.0 * cos * sense,
    patch_length_km: 0.1,
  }.problem()

  outcomes = solve(problem)
  for at in 1..outcomes.size {
    // Equal patches have an exact answer in gamma functions, which tends to the ellipse.
    slip_m = sense * outcomes[at].state.slip_m()
    exact_m = 2.0 * 3.0 / 30.0 * 0.1 * gamma_ratio(at) * gamma_ratio(101 - at)
    expect slip_m.is_near(exact_m, 1e-10)

    x = problem.patches[at].center().length()
    if x < 4.0 {
      expect (slip_m / (2.0 * 3.0 / 30.0 * (25.0 - x * x).sqrt())).is_near(1.0, 0.015)
    }

    expect outcomes[at].state is :sliding(_)
  }
}

test "a crack that breaks the surface slips as half of one that's twice as long" {
  outcomes = solve(
    Setup {
      traces: [[(900.0, -1.0), (900.1, -1.0)], [(0.0, 0.0), (0.0, -5.0)]],
      shear_xz_mpa: 13.0,
      patch_length_km: 0.1,
      has_surface: true,
    }.problem()
  )

  for at in 1..=50 {
    exact_m = 2.0 * 3.0 / 30.0 * 0.1 * gamma_ratio(50 + at) * gamma_ratio(51 - at)
    expect outcomes[at].state.slip_m().is_near(exact_m, 1e-10)
  }
}

// Slip on |x| < a spreads to |x| < c, where the stress is no longer singular. If the fault starts m
// below its strength, the gradient of slip between them is (2 m / modulus) times
// sqrt((c^2 - x^2) / (x^2 - a^2)), and its integral is the imposed slip.
test "slip spreads along its own fault as far as the closed form says" {
  (a, c) = (2.0, 4.0)

  var integral = 0.0
  for step in 0..1000 {
    angle = (F64(step) + 0.5) / 1000.0 * pi / 2.0
    x = (a * a + (c * c - a * a) * angle.sin().powi(2)).sqrt()
    integral += (c * c - x * x) / x * pi / 2.0 / 1000.0
  }

  problem = Setup {
    traces: [[(-a, 0.0), (a, 0.0)], [(a, 0.0), (6.0, 0.0)], [(-6.0, 0.0), (-a, 0.0)]],
    slip_m: 2.0 * 3.0 / 30.0 * integral,
    shear_yz_mpa: 7.0,
    patch_length_km: 0.05,
  }.problem()

  for at, outcome in solve(problem) {
    x = problem.patches[at].center().x.abs()
    if x < a { expect outcome.state is :imposed(_) }
    if a < x < c - 0.05 { expect outcome.state is :sliding(_) }
    if x > c + 0.05 { expect outcome.state == :stuck }
  }
}

test "a fault in the stress shadow stays stuck, though the background alone would move it" {
  traces: List<Trace> = [[(-5.0, 0.0), (5.0, 0.0)], [(-1.0, 2.0), (1.0, 2.0)]]
  expect solve(Setup { traces, shear_yz_mpa: 10.5 }.problem())[20..]
    .all(outcome => outcome.state is :sliding(_))
  expect solve(Setup { traces, shear_yz_mpa: 10.5, slip_m: 1.0 }.problem())[20..]
    .all(outcome => outcome.state == :stuck)
}

test "a patch that's exactly at its strength stays stuck" {
  outcomes =
    solve(Setup { traces: [far_away, [(0.0, 0.0), (2.0, 0.0)]], shear_yz_mpa: 10.0 }.problem())
  expect outcomes[1..].all(outcome => outcome.state == :stuck)
}

test "faults that enclose a block are solved" {
  ring: Trace = [(0.0, 0.0), (3.0, 0.0), (1.0, 2.0), (0.0, 0.0)]
  problem = Setup { traces: [far_away, ring], shear_xz_mpa: 20.0, shear_yz_mpa: 40.0 }.problem()
  expect_same_as_relaxing(problem)
}

const source_trace: Trace = [(-5.0, 0.0), (0.0, 0.0)]

test "a distant ring with no strength slips by centimeters" {
  problem = Setup {
    traces: [source_trace, [(50.0, 1.0), (52.0, 1.0), (52.0, 3.0), (50.0, 3.0), (50.0, 1.0)]],
    slip_m: 1.0,
    shear_yz_mpa: 1.0,
    strength_mpa: 0.0,
    patch_length_km: 1.0,
  }.problem()

  for outcome in solve(problem)[5..] { expect outcome.state.slip_m().abs() < 0.1 }
}

test "a fault that a moving block leaves unloaded is stuck" {
  problem = Setup {
    traces: [source_trace, [(-5.0, 0.0), (-2.0, 3.0), (0.0, 0.0)], [(1.0, 1.0), (5.0, 1.0)]],
    slip_m: 1.0,
    strength_mpa: 0.0,
  }.problem()

  for outcome in solve(problem).last_items(8) { expect outcome.state == :stuck }
}

test "two weak blocks side by side are solved" {
  problem = Setup {
    traces: [
      source_trace,
      [(2.0, 0.0), (3.0, 2.0), (7.0, 1.0), (6.0, -3.0), (2.0, 0.0)],
      [(2.0, 0.0), (7.0, 1.0)],
    ],
    slip_m: 2.0,
    strength_mpa: 0.1,
    patch_length_km: 1.0,
  }.problem()

  expect_same_as_relaxing(problem)
}

test "a weak ring of a few hundred patches is solved in good time" {
  problem = Setup {
    traces: [
      [(-10.0, 0.0), (0.0, 0.0)],
      [(5.4, 3.0), (2.4, 2.9), (1.6, 0.0), (4.1, -1.6), (6.4, 0.2), (5.4, 3.0)],
    ],
    slip_m: 2.4,
    shear_yz_mpa: 11.0,
    strength_mpa: 0.2,
    patch_length_km: 0.04,
  }.problem()

  expect solve(problem).any(outcome => outcome.state == :stuck)
}

// Two traces that are close together for their patches, beyond the end of the imposed one.
fn close_pair(lower: Trace, upper: Trace) -> List<Trace> {
  [[(-4.0, 0.0), (-2.0, 0.0)], lower, upper]
}

test "a search that goes in a circle still finds the answer" {
  problem = Setup {
    traces: close_pair([(0.0, 0.0), (1.8, 0.15)], [(0.0, 0.2), (2.8, 0.35)]),
    slip_m: 1.0,
    strength_mpa: 0.5,
    patch_length_km: 2.0,
  }.problem()

  expect_same_as_relaxing(problem)
}

test "faults with no strength are solved, whichever way they first seem to slide" {
  problem = Setup {
    traces: close_pair([(0.2, 0.0), (2.2, 0.1)], [(1.0, 0.1), (2.6, 0.2)]),
    slip_m: 4.0,
    shear_xz_mpa: 1.0,
    shear_yz_mpa: 1.0,
    strength_mpa: 0.0,
    patch_length_km: 2.0,
  }.problem()

  expect solve(problem)[1..].all(outcome => outcome.shear_mpa.abs() < 1e-9)
}

test "an unstable pair is refused at one of its own patches, and shorter patches cure it" {
  coarse = Setup {
    traces: close_pair([(0.1, 0.0), (1.8, 0.0)], [(0.9, 0.1), (2.2, 0.1)]),
    slip_m: 1.0,
    strength_mpa: 0.0,
    patch_length_km: 1.0,
  }

  // Each trace has two patches.
  expect solve(coarse.problem()) fails NoEquilibrium { patch: 4 | 5 }
  expect_same_as_relaxing(Setup { ..coarse, patch_length_km: 0.1 }.problem())
}

// A slow model, with formulas of its own: each patch in turn slips just enough to be within its
// strength, until nothing moves. Returns the slips and the shear stresses.
fn relax(problem: Problem) -> (List<F64>, List<F64>) {
  influence = problem.patches.map(on => problem.patches.map(of => {
    (x, y) = ((on.start.x + on.end.x) / 2.0, (on.start.y + on.end.y) / 2.0)
    strike = (on.end.y - on.start.y).atan2(on.end.x - on.start.x)
    images = [of.end, of.start].map(tip => Vector { x: tip.x, y: -tip.y })
    pulls = [of.end, of.start, images[0], images[1]].map(
      tip => ((y - tip.y).atan2(x - tip.x) - strike).cos() / (x - tip.x).hypot(y - tip.y)
    )

    // A dislocation's image in a free surface has the opposite sign.
    of_images = if problem.solid.has_surface { pulls[3] - pulls[2] } else { 0.0 }
    problem.solid.shear_modulus_gpa / (2.0 * pi) * (pulls[0] - pulls[1] + of_images)
  }))

  var slips = problem.conditions.map(condition => condition.imposed_m else 0.0)
  var shears = problem.conditions.map(_ => 0.0)
  loop {
    var largest_move = 0.0
    for at, condition in problem.conditions {
      shears[at] = condition.initial_mpa + math.dot(influence[at], slips)
      if condition.imposed_m is not none { continue }
      stiffness = -influence[at][at]
      if_stuck = shears[at] + stiffness * slips[at]
      slip = if_stuck.sign() * max(if_stuck.abs() - condition.strength_mpa, 0.0) / stiffness
      largest_move = max(largest_move, (slip - slips[at]).abs())
      slips[at] = slip
    }

    if largest_move < 1e-12 { return (slips, shears) }
  }
}

fn expect_same_as_relaxing(problem: Problem) {
  outcomes = solve(problem)
  (slips, shears) = relax(problem)
  for at, outcome in outcomes {
    expect outcome.state.slip_m().is_near(slips[at], 1e-6)
    expect outcome.shear_mpa.is_near(shears[at], 1e-5)
  }
}

// Four bent traces, each in a band of its own.
fn random_setup(seed: u32) -> Setup {
  var rng = random.new(seed), traces = List<Trace>()
  for band in 0..4 {
    left = 4.0 * rng.float()
    trace = List.filled_by(3, at => (left + 2.0 * F64(at), 2.5 * F64(band) + 1.5 * rng.float()))
    traces.push(if rng.chance(0.5) { trace } else { trace.reversed() })
  }

  rng.shuffle(edit traces)
  Setup {
    traces,
    slip_m: 2.0 * rng.normal(),
    shear_xz_mpa: rng.normal(),
    shear_yz_mpa: rng.normal(),
    strength_mpa: if rng.chance(0.1) { 0.0 } else { 3.0 * rng.float() },
  }
}

test "matches a slow model on random faults" (seed: u32) {
  expect_same_as_relaxing(random_setup(seed).problem())
}

test "matches a slow model on random faults under a surface" (seed: u32) {
  setup = random_setup(seed)
  var traces = setup.traces.map(trace => trace.map(((x, y)) => (x, -0.5 - y)))
  traces.push([(-2.0, 0.0), (-1.0, -4.0)])
  expect_same_as_relaxing(Setup { ..setup, traces, shear_yz_mpa: 0.0, has_surface: true }.problem())
}

test "matches a slow model on random faults that start from their resting state" (seed: u32) {
  setup = random_setup(seed)
  expect_same_as_relaxing(setup.problem(resting: solve(Setup { ..setup, slip_m: 0.0 }.problem())))
}

test "a stuck patch stays stuck if its strength is lowered to the stress that it bears" (
  seed: u32,
) {
  problem = random_setup(seed).problem()
  outcomes = solve(problem)
  conditions = List.filled_by(outcomes.size, at => {
    condition = problem.conditions[at]
    if outcomes[at].state is not :stuck { return condition }
    Condition { ..condition, strength_mpa: outcomes[at].shear_mpa.abs() }
  })

  for at, outcome in solve(Problem { ..problem, conditions }) {
    if outcomes[at].state is :stuck { expect outcome.state == :stuck }
  }
}

// Three to eight corners around a point on the x axis, and then the first again.
fn random_ring(edit rng: random.Rng, x_km: F64) -> Trace {
  (count, turn, radius_km) = (3 + rng.below(6), rng.float(), 1.0 + 2.0 * rng.float())
  List.filled_by(count + 1, at => {
    angle = 2.0 * pi * (turn + F64(at % count) / F64(count))
    (x_km + radius_km * angle.cos(), radius_km * angle.sin())
  })
}

// Moving a whole block changes no stress, so the friction check can't see it. But the forces on a
// block balance, so its ring or wedge, which is the second trace, can't slip one way all around.
fn expect_block_is_held(setup: Setup) {
  problem = setup.problem()
  outcomes = solve(problem) catch _ {
    expect setup.strength_mpa < 0.1  // Only a ring with little or no strength may have no answer.
    return
  }

  slips = outcomes[10..].map(outcome => outcome.state.slip_m())
  expect slips.any(slip_m => slip_m <= 0.0) and slips.any(slip_m => slip_m >= 0.0)
}

test "a block is never carried away, however weak its ring" (seed: u32) {
  var rng = random.new(seed)
  x_km = 4.0 * F64(100).pow(rng.float())
  expect_block_is_held(Setup {
    traces: [source_trace, random_ring(edit rng, x_km)],
    slip_m: 2.0 * rng.normal(),
    shear_yz_mpa: rng.normal(),
    strength_mpa: if rng.chance(0.3) { 0.0 } else { F64(10).pow(-10.0 * rng.float()) },
  })
}

test "a block isn't carried away by a push that's within the tolerance" {
  expect_block_is_held(Setup {
    traces: [
      source_trace,
      [
        (27.9275, -0.6924),
        (26.1498, 2.4701),
        (22.9873, 0.6924),
        (24.765, -2.4701),
        (27.9275, -0.6924),
      ],
    ],
    slip_m: -1.96,
    shear_yz_mpa: 0.073,
    strength_mpa: 8.5e-7,
  })
}

test "weak faults around one block or two always get an answer" (seed: u32) {
  var rng = random.new(seed)
  ring = random_ring(edit rng, 5.0)
  var traces: List<Trace> = [source_trace, ring]
  if ring.size > 4 and rng.chance(0.5) { traces.push([ring[0], ring[ring.size / 2]]) }
  problem = Setup {
    traces,
    slip_m: 5.0 * rng.float(),
    shear_yz_mpa: 10.0 * rng.float(),
    strength_mpa: 0.1 + 0.1 * rng.float(),
    patch_length_km: 0.07 + 0.1 * rng.float(),
  }.problem()

  expect solve(problem).size == problem.patches.size
}

// The second trace goes down from the surface at `x_km`, and comes back up 2 km further on.
fn wedge(x_km: F64, depth_km: F64) -> Setup {
  Setup {
    traces: [[(0.0, 0.0), (0.0, -5.0)], [(x_km, 0.0), (x_km + 1.0, -depth_km), (x_km + 2.0, 0.0)]],
    slip_m: 1.0,
    has_surface: true,
  }
}

test "faults that cut off a wedge are solved" {
  expect_same_as_relaxing(
    Setup { ..wedge(1.0, 2.0), shear_xz_mpa: 5.0, strength_mpa: 0.1 }.problem()
  )
}

test "a wedge is never carried away, however weak or thin" (seed: u32) {
  var rng = random.new(seed)
  expect_block_is_held(Setup {
    ..wedge(4.0 * F64(100).pow(rng.float()), depth_km: 3.0 * F64(10).pow(-6.0 * rng.float())),
    shear_xz_mpa: rng.normal(),
    strength_mpa: if rng.chance(0.3) { 0.0 } else { F64(10).pow(-10.0 * rng.float()) },
  })
}

test "a wedge a few meters thick isn't carried away by rounding" {
  expect_block_is_held(Setup {
    traces: [[(0.0, 0.0), (0.0, -5.0)], [(10.0, 0.0), (12.35, -0.004124), (14.7, 0.0)]],
    slip_m: 1.0,
    shear_xz_mpa: 1.0,
    strength_mpa: 1e-7,
    has_surface: true,
  })
}

test "matches a slow model on splays that end near either end of the imposed segment" (seed: u32) {
  var rng = random.new(seed)
  end_km = each(4.0, 12.0)
  offset_km = F64(10).pow(-1.0 - 3.0 * rng.float()) * each(1.0, -1.0)

  // They branch at 19 to 39 degrees. A sharper one may have no equilibrium on such long patches.
  splay = Splay { x_km: end_km * (0.35 + 0.45 * rng.float()), depth_km: end_km + offset_km }
  expect_same_as_relaxing(splayed([splay]).with_patch_length(0.25 + 0.75 * rng.float()).problem())
}

// Creep comes to rest with a wedge 713 m out in the first, and over 100 m in the second.
test "a wedge isn't carried away to get past an unstable guess" {
  (first, second, slip_m) =
    each(((0.74, 4.39916), (2.5, 4.41054), 2.54), ((1.03, 4.39298), (-2.0, 4.55029), 2.64))

  sketch = splayed([
    Splay { name: "First", x_km: first.0, depth_km: first.1, friction: 0.4 },
    Splay { name: "Second", x_km: second.0, depth_km: second.1, friction: 0.4 },
  ]).with_slip(slip_m)

  expect solve(sketch.with_patch_length(1).problem()) fails NoEquilibrium { .. }
  expect_same_as_relaxing(sketch.with_patch_length(0.25).problem())
}

test "a splay that runs away as it creeps has no answer" {
  problem = splayed([Splay { x_km: 0.72, depth_km: 4.076 }]).with_patch_length(0.25).problem()
  expect solve(problem) fails NoEquilibrium { .. }
}

test "rounding in updated factors doesn't lose the answer for kilometers of slip" {
  problem = Setup {
    traces: [source_trace, [(0.0, 0.0), (0.00001, 0.0), (9.0, 0.0)], [(-1.0, 3.0), (9.0, 3.0)]],
    slip_m: 22_000.0,
    shear_yz_mpa: 11_000.0,
    strength_mpa: 1000.0,
  }.problem()

  expect solve(problem).size == problem.patches.size
}
