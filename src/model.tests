import math
import random
import ./samples
import ./sketches { Grid, Sketch, Surface, numbered }

const sample = Sketch {
  patch_length_km: 0.5,
  background: sketches.Background { shear_xz_mpa: 1, shear_yz_mpa: -2, normal_mpa: 20 },
  faults: [
    sketches.Fault("野島", [(0, 0), (4, 0), (8, 1)], friction: 0.5),
    sketches.Fault {
      name: "B",
      trace_km: [(1, 2), (3, 2)],
      friction: 0.25,
      cohesion_mpa: 1,
      normal_mpa: 8,
    },
  ],
  imposed: sketches.Imposed { fault: "野島", segment: 2, slip_m: 1.5 },
}

// Returns why the text is refused, or "accepted".
fn verdict_on_text(source: Str) -> Text {
  _ = parse(source) catch e { return e.message }
  "accepted"
}

fn Sketch.verdict(self) -> Text { verdict_on_text(@json()) }

fn Sketch.verdict_after(self, change: fn(edit Sketch)) -> Text {
  var changed = copy self
  change(edit changed)
  changed.verdict()
}

// This is for a mistake in the JSON itself, which a Sketch can't hold.
fn Sketch.verdict_with_typo(self, meant: Str, typed: Str) -> Text {
  expect @json().count(meant) == 1
  verdict_on_text(@json().replace(meant, typed))
}

test "strength is cohesion plus friction times the fault's own or the background's normal stress" {
  depth_km = each(-5.0, 0.0, 5.0)
  expect sample.parsed().faults.map(fault => "{fault.name} {fault.strength_at(depth_km)}")
    == ["野島 10", "B 3"]
}

test "slip is imposed on one segment, or on a whole trace" {
  one = sample.parsed()
  expect one.network.legs.map(leg => one.imposed.covers(leg)) == [false, true, false]
  whole = sample.with_imposed_segment(none).parsed()
  expect whole.network.legs.map(leg => whole.imposed.covers(leg)) == [true, true, false]
}

test "crossing traces are refused by name" {
  rule = "; traces may only meet where one of them ends"
  expect sample.with_trace("B", [(1, 2), (3, -2)]).verdict()
    == `segment 1 of "野島" crosses segment 1 of "B"` + rule
  expect sample.with_trace("B", [(1, 0), (3, 0)]).verdict()
    == `segment 1 of "野島" overlaps segment 1 of "B"` + rule
  expect sample.with_trace("B", [(1, 2), (2, 0), (3, -2)]).verdict()
    == `segment 1 of "野島" crosses or touches segment 1 of "B"` + rule
}

test "each mistake in a model is named" {
  expect sample.verdict_after(file => file.faults[1].name = "野島") == `two faults are named "野島"`
  expect sample.with_trace("B", [(1, 2)]).verdict() == `"B" needs at least two points`
  expect sample.with_trace("B", [(1, 2), (1, 2.0000001)]).verdict()
    == `point 2 of "B" repeats the one before it`
  expect sample.with_trace("B", [(1, 2), (3, 2e6)]).verdict()
    == `"B" has a coordinate beyond 100000 km`
  expect sample.verdict_after(file => file.imposed.fault = "C")
    == `slip is imposed on "C", but no fault has that name`
  expect sample.verdict_after(file => file.imposed.segment = each(0, 3))
    == `the imposed segment must be from 1 to 2 for "野島"`
}

test "a value out of range or a misspelled field is refused" {
  expect sample.with_patch_length(0).verdict().contains("patch_length_km")
  expect sample
    .verdict_after(file => file.faults[1].name = each(" ", "a\nb"))
    .contains("can't be blank")
  expect sample.verdict_with_typo("1.5", each("1e999", `"NaN"`)).contains("slip_m")
  expect sample.verdict_with_typo("cohesion_mpa", "cohesion").contains("cohesion")
}

fn expect_range_end(sketch: Sketch, inside: F64, beyond: F64, set: fn(edit Sketch, F64)) {
  expect sketch.verdict_after(file => set(edit file, inside)) == "accepted"
  expect sketch.verdict_after(file => set(edit file, beyond)).contains("must be from")
}

test "a number is accepted at each end of its range, and refused just beyond it" {
  expect_range_end(sample, 1e-6, 0.99e-6, (file, km) => file.patch_length_km = km)
  expect_range_end(sample, 1e9, 1.01e9, (file, km) => file.patch_length_km = km)
  expect_range_end(sample, 0, -1e-9, (file, value) => file.faults[1].friction = value)
  expect_range_end(sample, 1e9, 1.01e9, (file, mpa) => file.background.normal_mpa = mpa)
  expect_range_end(sample, 1e9, 1.01e9, (file, mpa) => file.background.shear_xz_mpa = mpa)
  expect_range_end(sample, -1e9, -1.01e9, (file, meters) => file.imposed.slip_m = meters)
}

fn line_with(part: Str, source: Str) -> Int {
  1 + (source.lines().find_where(line => line.contains(part)) else panic("no line has {part}"))
}

test "a mistake in the JSON is given its line" {
  negative = json.pretty(sample.with_friction("B", -0.25).json())
  expect verdict_on_text(negative)
    == "line {line_with("-0.25", negative)}: \"faults[1].friction\": must be from 0 to 1e9"

  // The first comma to go missing is the one before the faults.
  no_commas = json.pretty(sample.json()).replace("},", "}")
  expect verdict_on_text(no_commas).starts_with("line {line_with("faults", no_commas)}: ")
}

test "damaged input is read or refused, without a panic" (position: u16, new_byte: u8?) {
  var input = json.pretty(sample.json()).into_bytes()
  index = Int(position) % input.size
  if new_byte is some(byte) { input[index] = byte } else { input.truncate(index) }
  _ = parse(input) catch e {
    expect not e.message.is_empty()
    return
  }
}

const section = Sketch {
  patch_length_km: 0.5,
  background: sketches.Background { shear_xz_mpa: 1, normal_mpa: 20 },
  faults: [
    sketches.Fault("A", [(0, 0), (-8, -0.000001)], friction: 0.5),
    sketches.Fault("B", [(1, -2), (3, -2)], friction: 0.25),
  ],
  imposed: sketches.Imposed { fault: "A", slip_m: 1.5 },
  map: Grid { y_km: (-9, 0) },
  surface: Surface {},
}

fn verdict_on(trace: samples.Trace) -> Text {
  section.with_trace("B", trace)
    .verdict()
    .trim_suffix("; a trace may only reach y = 0 with its ends")
}

test "a trace may touch the surface with either end, or both" {
  expect verdict_on(each([(1, 0), (3, -2)], [(1, -2), (3, 0)], [(1, 0), (2, -1), (3, 0)]))
    == "accepted"
}

test "any other contact with the surface is refused by name, even at a ring's first point" {
  expect verdict_on(each([(1, 1), (3, -2)], [(1, 1), (3, 2)], [(1, -1), (2, 1), (3, -1)]))
    == `"B" goes above the surface`
  expect verdict_on(each([(1, 0), (3, 0)], [(1, -1), (2, 0), (3, 0)]))
    == `"B" lies along the surface`
  expect verdict_on(each([(1, -1), (2, 0), (3, -1)], [(2, 0), (1, -1), (3, -1), (2, 0)]))
    == `"B" touches the surface at a point that isn't an end`
}

test "contact with the surface is judged once traces are rounded and joined" {
  expect verdict_on([(1, 0.0000004), (3, -2)]) == "accepted"
  expect verdict_on([(1, 0.000001), (3, -2)]) == `"B" goes above the surface`
  expect verdict_on([(1, -1), (2, -0.000001), (3, -1)]) == "accepted"
  expect verdict_on([(1, -1), (2, -0.0000004), (3, -1)]).starts_with(`"B" touches`)

  // The first moves down to A's end, and the second bends A up to the surface.
  expect verdict_on([(0, 0.000001), (3, -2)]) == "accepted"
  expect verdict_on([(-1, 0), (-1, -2)]) == `"A" lies along the surface`
}

test "a yz stress on the surface, or a map above it, is refused by name" {
  expect section.verdict_after(file => file.background.shear_yz_mpa = each(1e-300, -3))
    == "background.shear_yz_mpa must be 0, since the surface is free"
  expect section.with_map(Grid { y_km: each((-9, 1e-12), (1, 2)) }).verdict()
    == "map.y_km can't go above 0, which is the surface"
  expect section.with_map(Grid { y_km: (-9, -1) }).verdict() == "accepted"
}

test "a surface or a range that's null counts as left out" {
  expect parse(section.json().replace(`"surface":{}`, `"surface":null`)).surface is none
  expect parse(section.json().replace(`"surface":{}`, `"surface":{"x_km":null}`)).surface
    == SurfaceOptions {}
}

test "a fault's own normal stress and rate each replace only their like" {
  (own_mpa, own_rate, normal_mpa) = each<(F64?, F64?, F64)>(
    (none, none, 20.0 + 2.0 * 10.0),
    (8, none, 8.0 + 2.0 * 10.0),
    (none, 0, 20.0),
    (8, 3, 8.0 + 2.0 * 3.0),
  )

  var sketch = section
  sketch.background.normal_mpa_per_km = 10
  sketch.faults[1].cohesion_mpa = 1
  sketch.faults[1].normal_mpa = own_mpa
  sketch.faults[1].normal_mpa_per_km = own_rate
  expect sketch.parsed().faults[1].strength_at(2.0) == 1.0 + 0.25 * normal_mpa
}

fn expect_rate(name: Str, least: F64, too_low: F64, set: fn(edit Sketch, F64)) {
  message = sample.verdict_after(file => set(edit file, 0))
  expect message.contains(name) and message.contains(`needs "surface"`)
  expect_range_end(section, least, too_low, set)
  expect_range_end(section, 1e9, 1.01e9, set)
}

test "a rate needs a surface even if it's 0, and has the range of its stress" {
  expect_rate("shear_xz_mpa_per_km", -1e9, -1.01e9, (file, rate) => {
    file.background.shear_xz_mpa_per_km = rate
  })

  expect_rate("normal_mpa_per_km", 0, -1e-9, (file, rate) => {
    file.background.normal_mpa_per_km = rate
  })

  expect_rate("normal_mpa_per_km", 0, -1e-9, (file, rate) => {
    file.faults[1].normal_mpa_per_km = rate
  })
}

fn verdict_on_stations(second_name: Str, x_km: F64) -> Text {
  section.with_stations([("A", x_km), (second_name, x_km)]).verdict()
}

fn verdict_on_profile(x_km: (F64, F64)) -> Text {
  Sketch { ..section, surface: Surface { x_km } }.verdict()
}

test "stations are named as faults are, and the profile's range is like the map's" {
  expect verdict_on_stations("東", each(-1e9, 1e9)) == "accepted"
  expect verdict_on_stations("東", each(-1.01e9, 1.01e9)).contains("stations[0].x_km")
  expect verdict_on_stations("A", 7) == `two stations are named "A"`
  expect verdict_on_stations(each("", " ", "a\nb"), 7).contains("can't be blank")
  expect verdict_on_profile((-5, 5)) == "accepted"
  expect verdict_on_profile(each((5, -5), (5, 5), (0, 2e9))).contains("surface.x_km")
}

// Returns why these traces are refused. Each point is in meters along a drawn line, and in
// millimeters across it. The traces' order and directions are drawn too.
fn verdict_along_line(traces: List<List<(F64, F64)>>, edit rng: random.Rng) -> Text {
  origin = Vector { x: 5000.0 * rng.float(), y: 400.0 + rng.float() }  // Clear of the sample.
  strike = math.tau * rng.float()
  ahead = Vector { x: strike.cos(), y: strike.sin() }
  var drawn = List<samples.Trace>()
  for trace in traces {
    points = (if rng.chance(0.5) { trace } else { trace.reversed() }).map(
      ((along_m, across_mm)) => {
        point =
          origin.plus(ahead.times(along_m / 1e3)).plus(ahead.turned_left().times(across_mm / 1e6))
        (point.x, point.y)
      }
    )

    drawn.push(points)
  }

  var faults = numbered(drawn, friction: 1)
  rng.shuffle(edit faults)
  Sketch { ..sample, faults: faults + sample.faults }.verdict()
}

// Rounding moves a point and a segment by up to 0.71 mm each, which the offsets below allow for.
test "a stretch that's traced twice overlaps, at any slant and in any order" (seed: u32) {
  var rng = random.new(seed)
  size = 1.01 * F64(10).pow(5.0 * rng.float())
  [start, end] = [(0.0, 0.0), (3.0 * size, 0.0)]
  [from, to] = [(size, rng.float() - 0.5), (2.0 * size, rng.float() - 0.5)]
  aside = 1000.0 * size
  layouts: List<List<List<(F64, F64)>>> = [
    [[start, end], [from, to]],
    [[start, end], [start, from, to, end]],
    [[start, (2.0 * size, 0.0)], [from, end]],
    [[start, end], [(0.0, aside), from, to, (3.0 * size, aside)]],
    [[start, end], [(0.0, aside), from, to, (3.0 * size, -aside)]],
    [[start, end, from, (0.0, aside)]],
  ]

  for traces in layouts {
    expect verdict_along_line(traces, edit rng).contains(" overlaps ")
  }
}

test "traces that only come close, branch or go straight on don't overlap" (seed: u32) {
  var rng = random.new(seed)
  size = 1.01 * F64(10).pow(5.0 * rng.float())
  [start, middle, end] = [(0.0, 0.0), (size, 0.0), (3.0 * size, 0.0)]
  layouts: List<List<List<(F64, F64)>>> = [
    [[start, end], [(size, 3.5), (2.0 * size, 3.5)]],
    [[start, end], [middle, (2.0 * size, 3.5)]],
    [[start, middle], [middle, end]],
    [[start, middle, end]],
  ]

  for traces in layouts { expect verdict_along_line(traces, edit rng) == "accepted" }
}
