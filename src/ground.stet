// The displacement of the ground surface, along a profile and at the model's stations.
import parallel
import ./axes { extent }
import ./blanking
import ./elastic
import ./model { Range, SurfaceOptions }
import ./patches { Patch }
import ./problems { Outcome }
import ./solution { Answer, Solution }
import ./vector { Vector }

// Unless the model says otherwise, the profile goes beyond the faults by this many times their
// greatest depth.
const margin_depths = 3.0

// Toward +z, and zero far away.
pub data Displacement { total_m: F64, from_sliding_m: F64 }

// A point of the profile has an empty `station`, and a blank place has no displacement.
pub data Reading { station: Text, x_km: F64, displacement: Displacement? }

pub data Ground {
  range: Range,
  profile: List<Reading>,
  stations: List<Reading>,
  outcrops_km: List<F64>,  // The places where a trace reaches the surface.
}

// The profile has the model's number of points, and the stations are the model's, in its order.
pub spec fn is_ground_of(ground: Ground, solved: Solution, options: SurfaceOptions) -> Bool {
  ground.profile.size == solved.model.map.points
    and (every reading in ground.profile {
      reading.station == "" and is_reading_of(reading, solved.answer)
    })
    and ground.stations.size == options.stations.size
    and every at, reading in ground.stations {
      reading.station == options.stations[at].name
        and identical(reading.x_km, F64(options.stations[at].x_km))
        and is_reading_of(reading, solved.answer)
    }
}

// It's blank where a map point would be, and otherwise comes from the slips that are reported.
spec fn is_reading_of(reading: Reading, answer: Answer) -> Bool {
  (patches, point) = (answer.problem.patches, Vector { x: reading.x_km, y: 0.0 })
  is_blank = any patch in patches { blanking.is_too_close(point, patch) }
  found = reading.displacement else return is_blank
  not is_blank and identical(found, displacement_from(patches, answer.outcomes, reading.x_km))
}

// Imposed slip adds to the total, and sliding adds to both parts.
spec fn displacement_from(patches: [Patch], outcomes: [Outcome], x_km: F64) -> Displacement {
  if patches.is_empty() or outcomes.is_empty() {
    return Displacement { total_m: 0.0, from_sliding_m: 0.0 }
  }

  earlier = displacement_from(patches[..patches.size - 1], outcomes[..outcomes.size - 1], x_km)
  per_meter = elastic.ground_per_meter(patches[patches.size - 1], x_km)
  match outcomes[outcomes.size - 1].state {
    :stuck => earlier
    :imposed(slip_m) => Displacement { ..earlier, total_m: earlier.total_m + slip_m * per_meter }
    :sliding(slip_m) => Displacement {
      total_m: earlier.total_m + slip_m * per_meter,
      from_sliding_m: earlier.from_sliding_m + slip_m * per_meter,
    }
  }
}

pub fn Ground.new(solved: Solution, options: SurfaceOptions) -> Ground {
  claim is_ground_of(result, solved, options)

  answer = solved.answer
  ends = answer.problem.patches.flat_map(patch => [patch.start, patch.end])
  range = options.x_km else default_range(ends)
  profile_km = axes.end_to_end(range, solved.model.map.points)
  Ground {
    range,
    profile: parallel.filled_by(profile_km.size, at => reading_at("", profile_km[at], answer)),
    stations: options.stations.map(station => reading_at(station.name, station.x_km, answer)),
    outcrops_km: ends.filter(end => end.y == 0.0).map(end => end.x),
  }
}

fn default_range(ends: [Vector]) -> Range {
  (left, right) = extent(ends.map(end => end.x))
  (bottom, _) = extent(ends.map(end => end.y))
  margin = margin_depths * -bottom

  // Traces are in whole millimeters, so this only takes out the floats' error.
  ((left - margin).round_to(6), (right + margin).round_to(6))
}

fn reading_at(station: Str, x_km: F64, answer: Answer) -> Reading {
  claim result.station == station and identical(result.x_km, x_km) and is_reading_of(result, answer)

  patches = answer.problem.patches
  if blanking.is_blank_at(Vector { x: x_km, y: 0.0 }, patches) {
    return Reading { station, x_km, displacement: none }
  }

  Reading { station, x_km, displacement: displacement_at(x_km, patches, answer.outcomes) }
}

fn displacement_at(x_km: F64, patches: [Patch], outcomes: [Outcome]) -> Displacement {
  require outcomes.size == patches.size
  claim identical(result, displacement_from(patches, outcomes, x_km))

  var sum = Displacement { total_m: 0.0, from_sliding_m: 0.0 }
  for at, outcome in outcomes {
    invariant identical(sum, displacement_from(patches[..at], outcomes[..at], x_km))

    if outcome.state is :stuck { continue }
    moved_m = outcome.state.slip_m() * elastic.ground_per_meter(patches[at], x_km)
    sum.total_m += moved_m
    if outcome.state is :sliding(_) { sum.from_sliding_m += moved_m }
  }

  sum
}
