import math
import random

const sample = """
  \{
    "patch_length_km": 0.5,
    "background": \{ "shear_xz_mpa": 1, "shear_yz_mpa": -2, "normal_mpa": 20 },
    "faults": [
      \{ "name": "野島", "trace_km": [[0, 0], [4, 0], [8, 1]], "friction": 0.5 },
      \{ "name": "B", "trace_km": [[1, 2], [3, 2]], "friction": 0.25,
        "cohesion_mpa": 1, "normal_mpa": 8 }
    ],
    "imposed": \{ "fault": "野島", "segment": 2, "slip_m": 1.5 }
  }
  """

// Returns why the sample is refused once `from` has been changed to `to`.
fn refusal(from: Str, to: Str, source: Str = sample) -> Text {
  _ = parse(source.replace(from, to)) catch e { return e.message }
  "accepted"
}

test "strength is cohesion plus friction times the fault's own or the background's normal stress" {
  depth_km = each(-5.0, 0.0, 5.0)
  expect parse(sample).faults.map(fault => "{fault.name} {fault.strength_at(depth_km)}")
    == ["野島 10", "B 3"]
}

test "slip is imposed on one segment, or on a whole trace" {
  one = parse(sample)
  expect one.network.legs.map(leg => one.imposed.covers(leg)) == [false, true, false]
  whole = parse(sample.replace(`"segment": 2,`, ""))
  expect whole.network.legs.map(leg => whole.imposed.covers(leg)) == [true, true, false]
}

test "crossing traces are refused by name" {
  rule = "; traces may only meet where one of them ends"
  expect refusal("[3, 2]", "[3, -2]") == `segment 1 of "野島" crosses segment 1 of "B"` + rule
  expect refusal("[[1, 2], [3, 2]]", "[[1, 0], [3, 0]]")
    == `segment 1 of "野島" overlaps segment 1 of "B"` + rule
  expect refusal("[3, 2]", "[2, 0], [3, -2]")
    == `segment 1 of "野島" crosses or touches segment 1 of "B"` + rule
}

test "each mistake in a model is named" {
  expect refusal(`"B"`, `"野島"`) == `two faults are named "野島"`
  expect refusal(", [3, 2]", "") == `"B" needs at least two points`
  expect refusal("[3, 2]", "[1, 2.0000001]") == `point 2 of "B" repeats the one before it`
  expect refusal("[3, 2]", "[3, 2e6]") == `"B" has a coordinate beyond 100000 km`
  expect refusal(`"fault": "野島"`, `"fault": "C"`)
    == `slip is imposed on "C", but no fault has that name`
  expect refusal(`"segment": 2`, `"segment": ` + each("0", "3"))
    == `the imposed segment must be from 1 to 2 for "野島"`
}

test "a value out of range or a misspelled field is refused" {
  expect refusal("0.25", "-0.25") == `line 6: "faults[1].friction": must be from 0 to 1e9`
  expect refusal(": 0.5,", ": 0,").contains("patch_length_km")
  expect refusal("1.5", each("1e999", `"NaN"`)).contains("slip_m")
  expect refusal(`"B"`, each(`" "`, `"a\nb"`)).contains("can't be blank")
  expect refusal("cohesion_mpa", "cohesion").contains("cohesion")
}

test "a number is accepted at each end of its range, and refused just beyond it" {
  (field, inside, beyond) = each(
    (`"patch_length_km": 0.5`, "1e-6", "0.99e-6"),
    (`"patch_length_km": 0.5`, "1e9", "1.01e9"),
    (`"friction": 0.25`, "0", "-1e-9"),
    (`"normal_mpa": 20`, "1e9", "1.01e9"),
    (`"shear_xz_mpa": 1`, "1e9", "1.01e9"),
    (`"slip_m": 1.5`, "-1e9", "-1.01e9"),
  )

  (name, _) = field.cut(':')
  expect refusal(field, "{name}: {inside}") == "accepted"
  expect refusal(field, "{name}: {beyond}").contains("must be from")
}

test "a mistake in the JSON is given its line" {
  expect refusal("20 },", "20 }").starts_with("line 4: ")
}

test "damaged input is read or refused, without a panic" (position: u16, new_byte: u8?) {
  var input = copy sample.bytes
  index = Int(position) % input.size
  if new_byte is some(byte) { input[index] = byte } else { input.truncate(index) }
  _ = parse(input) catch e {
    expect not e.message.is_empty()
    return
  }
}

const section = """
  \{
    "patch_length_km": 0.5,
    "surface": \{},
    "background": \{ "shear_xz_mpa": 1, "shear_yz_mpa": 0, "normal_mpa": 20 },
    "faults": [
      \{ "name": "A", "trace_km": [[0, 0], [-8, -0.000001]], "friction": 0.5 },
      \{ "name": "B", "trace_km": [[1, -2], [3, -2]], "friction": 0.25 }
    ],
    "imposed": \{ "fault": "A", "slip_m": 1.5 },
    "map": \{ "y_km": [-9, 0] }
  }
  """

fn verdict_on(trace: Str) -> Text {
  refusal("[[1, -2], [3, -2]]", trace, section)
    .trim_suffix("; a trace may only reach y = 0 with its ends")
}

test "a trace may touch the surface with either end, or both" {
  expect verdict_on(each("[[1, 0], [3, -2]]", "[[1, -2], [3, 0]]", "[[1, 0], [2, -1], [3, 0]]"))
    == "accepted"
}

test "any other contact with the surface is refused by name, even at a ring's first point" {
  expect verdict_on(each("[[1, 1], [3, -2]]", "[[1, 1], [3, 2]]", "[[1, -1], [2, 1], [3, -1]]"))
    == `"B" goes above the surface`
  expect verdict_on(each("[[1, 0], [3, 0]]", "[[1, -1], [2, 0], [3, 0]]"))
    == `"B" lies along the surface`
  expect verdict_on(each("[[1, -1], [2, 0], [3, -1]]", "[[2, 0], [1, -1], [3, -1], [2, 0]]"))
    == `"B" touches the surface at a point that isn't an end`
}

test "contact with the surface is judged once traces are rounded and joined" {
  expect verdict_on("[[1, 0.0000004], [3, -2]]") == "accepted"
  expect verdict_on("[[1, 0.000001], [3, -2]]") == `"B" goes above the surface`
  expect verdict_on("[[1, -1], [2, -0.000001], [3, -1]]") == "accepted"
  expect verdict_on("[[1, -1], [2, -0.0000004], [3, -1]]").starts_with(`"B" touches`)

  // The first moves down to A's end, and the second bends A up to the surface.
  expect verdict_on("[[0, 0.000001], [3, -2]]") == "accepted"
  expect verdict_on("[[-1, 0], [-1, -2]]") == `"A" lies along the surface`
}

test "a yz stress on the surface, or a map above it, is refused by name" {
  expect refusal(`"shear_yz_mpa": 0`, `"shear_yz_mpa": ` + each("1e-300", "-3"), section)
    == "background.shear_yz_mpa must be 0, since the surface is free"
  expect refusal("[-9, 0]", each("[-9, 1e-12]", "[1, 2]"), section)
    == "map.y_km can't go above 0, which is the surface"
  expect refusal("[-9, 0]", "[-9, -1]", section) == "accepted"
}

test "a fault's own normal stress and rate each replace only their like" {
  (own, normal_mpa) = each(
    ("", 20.0 + 2.0 * 10.0),
    (`, "normal_mpa": 8`, 8.0 + 2.0 * 10.0),
    (`, "normal_mpa_per_km": 0`, 20.0),
    (`, "normal_mpa": 8, "normal_mpa_per_km": 3`, 8.0 + 2.0 * 3.0),
  )

  given = parse(
    section
      .replace(": 20", `: 20, "normal_mpa_per_km": 10`)
      .replace("0.25", `0.25, "cohesion_mpa": 1` + own)
  )
  expect given.faults[1].strength_at(2.0) == 1.0 + 0.25 * normal_mpa
}

test "a rate needs a surface even if it's 0, and has the range of its stress" {
  (after, rate, least, too_low) = each(
    (": 20", "shear_xz_mpa_per_km", "-1e9", "-1.01e9"),
    (": 20", "normal_mpa_per_km", "0", "-1e-9"),
    ("0.25", "normal_mpa_per_km", "0", "-1e-9"),
  )

  field = "{after}, \"{rate}\": "
  message = refusal(after, field + "0")
  expect message.contains(rate) and message.contains(`needs "surface"`)
  expect refusal(after, field + each(least, "1e9"), section) == "accepted"
  expect refusal(after, field + each(too_low, "1.01e9"), section).contains("must be from")
}

test "stations are named as faults are, and the profile's range is like the map's" {
  source = section.replace(
    "\{}",
    `{ "x_km": [-5, 5], "stations": [{ "name": "A", "x_km": 7 }, { "name": "東", "x_km": 7 }] }`,
  )

  expect refusal(": 7", each(": -1e9", ": 1e9"), source) == "accepted"
  expect refusal(": 7", each(": -1.01e9", ": 1.01e9"), source).contains("stations[0].x_km")
  expect refusal("東", "A", source) == `two stations are named "A"`
  expect refusal("東", each("", " ", `a\nb`), source).contains("can't be blank")
  expect refusal("[-5, 5]", each("[5, -5]", "[5, 5]", "[0, 2e9]"), source).contains("surface.x_km")
}

// Returns why these traces are refused. Each point is in meters along a drawn line, and in
// millimeters across it. The traces' order and directions are drawn too.
fn verdict_along_line(traces: List<List<(F64, F64)>>, edit rng: random.Rng) -> Text {
  origin = Vector { x: 5000.0 * rng.float(), y: 400.0 + rng.float() }  // Clear of the sample.
  strike = math.tau * rng.float()
  ahead = Vector { x: strike.cos(), y: strike.sin() }
  var faults = List<Text>()
  for at, trace in traces {
    points = (if rng.chance(0.5) { trace } else { trace.reversed() }).map(
      ((along_m, across_mm)) => {
        point =
          origin.plus(ahead.times(along_m / 1e3)).plus(ahead.turned_left().times(across_mm / 1e6))
        "[{point.x}, {point.y}]"
      }
    )

    faults.push("\{ \"name\": \"{at}\", \"trace_km\": [{points.join(", ")}], \"friction\": 1 },")
  }

  rng.shuffle(edit faults)
  refusal(`"faults": [`, `"faults": [` + faults.join(""))
}

// Rounding moves a point and a segment by up to 0.71 mm each, which the offsets below allow for.
test "a stretch that's traced twice overlaps, at any slant and in any order" (seed: u32) {
  var rng = random.new(seed)
  size = 1.01 * F64(10).pow(5.0 * rng.float())
  [start, end] = [(0.0, 0.0), (3.0 * size, 0.0)]
  [from, to] = [(size, rng.float() - 0.5), (2.0 * size, rng.float() - 0.5)]
  aside = 1000.0 * size
  layouts: List<List<List<(F64, F64)>>> = [
    [[start, end], [from, to]],
    [[start, end], [start, from, to, end]],
    [[start, (2.0 * size, 0.0)], [from, end]],
    [[start, end], [(0.0, aside), from, to, (3.0 * size, aside)]],
    [[start, end], [(0.0, aside), from, to, (3.0 * size, -aside)]],
    [[start, end, from, (0.0, aside)]],
  ]

  for traces in layouts {
    expect verdict_along_line(traces, edit rng).contains(" overlaps ")
  }
}

test "traces that only come close, branch or go straight on don't overlap" (seed: u32) {
  var rng = random.new(seed)
  size = 1.01 * F64(10).pow(5.0 * rng.float())
  [start, middle, end] = [(0.0, 0.0), (size, 0.0), (3.0 * size, 0.0)]
  layouts: List<List<List<(F64, F64)>>> = [
    [[start, end], [(size, 3.5), (2.0 * size, 3.5)]],
    [[start, end], [middle, (2.0 * size, 3.5)]],
    [[start, middle], [middle, end]],
    [[start, middle, end]],
  ]

  for traces in layouts { expect verdict_along_line(traces, edit rng) == "accepted" }
}
