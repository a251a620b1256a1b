// The one way that tests write a model. A Sketch has the fields of the JSON file but none of its
// checks, so it can hold a mistake too. A field that's none is left out of the file.
import json { Json }
import ./model { Model }
import ./patches
import ./problems { Outcome, Problem }
import ./samples { Trace }
import ./solution { Solution }

pub data Sketch {
  shear_modulus_gpa: F64? = none,
  patch_length_km: F64,
  background: Background,
  faults: List<Fault>,
  imposed: Imposed,
  map: Grid? = none,
  surface: Surface? = none,
  event_only: Bool? = none,
}

Sketch is Json

pub data Background {
  shear_xz_mpa: F64 = 0,
  shear_xz_mpa_per_km: F64? = none,
  shear_yz_mpa: F64 = 0,
  normal_mpa: F64,
  normal_mpa_per_km: F64? = none,
}

pub data Fault {
  name: Text,
  trace_km: Trace,
  friction: F64,
  cohesion_mpa: F64? = none,
  normal_mpa: F64? = none,
  normal_mpa_per_km: F64? = none,
}

pub fn Fault.new(name: Str, trace_km: Trace, friction: F64) -> Fault {
  Fault { name, trace_km, friction }
}

// A fault for each trace, named by its index.
pub fn numbered(traces: [Trace], friction: F64) -> List<Fault> {
  List.filled_by(traces.size, at => Fault("{at}", traces[at], friction))
}

pub data Imposed { fault: Text, segment: Int? = none, slip_m: F64 }
pub data Grid { x_km: (F64, F64)? = none, y_km: (F64, F64)? = none, points: Int? = none }
pub data Surface { x_km: (F64, F64)? = none, stations: List<Station>? = none }
pub data Station { name: Text, x_km: F64 }

pub fn Sketch.json(self) -> Text { json.encode(self) }
pub fn Sketch.parsed(self) -> Model { model.parse(@json()) }

const max_patches = 10_000

pub fn Sketch.solved(self) -> Solution { Solution(@parsed(), max_patches) }

pub fn Sketch.problem(self, resting: [Outcome]? = none) -> Problem {
  given = @parsed()
  Problem(given, patches.divide(given.network, given.patch_length_km, max_patches), resting)
}

pub fn Sketch.with_patch_length(self, km: F64) -> Sketch { Sketch { ..self, patch_length_km: km } }
pub fn Sketch.with_map(self, map: Grid) -> Sketch { Sketch { ..self, map } }

pub fn Sketch.with_slip(self, slip_m: F64) -> Sketch {
  Sketch { ..self, imposed: Imposed { ..@imposed, slip_m } }
}

// With none, the whole trace slips.
pub fn Sketch.with_imposed_segment(self, segment: Int?) -> Sketch {
  Sketch { ..self, imposed: Imposed { ..@imposed, segment } }
}

pub fn Sketch.with_event_only(self, event_only: Bool = true) -> Sketch {
  Sketch { ..self, event_only }
}

// Each station is a name and an x. The profile gets its default range.
pub fn Sketch.with_stations(self, places: List<(Text, F64)>) -> Sketch {
  stations = places.map(((name, x_km)) => Station { name, x_km })
  Sketch { ..self, surface: Surface { stations } }
}

pub fn Sketch.with_more_faults(self, more: List<Fault>) -> Sketch {
  Sketch { ..self, faults: @faults + more }
}

pub fn Sketch.with_trace(self, name: Str, trace_km: Trace) -> Sketch {
  var changed = self
  changed.faults[@position_of(name)].trace_km = trace_km
  changed
}

pub fn Sketch.with_friction(self, name: Str, friction: F64) -> Sketch {
  var changed = self
  changed.faults[@position_of(name)].friction = friction
  changed
}

fn Sketch.position_of(self, name: Str) -> Int {
  @faults.find_where(fault => fault.name == name) else panic("no fault is named {name}")
}

// Three patches in a row, each 2 km long. The first is imposed, and the second is weak.
pub const row_of_three = Sketch {
  patch_length_km: 2,
  background: Background { shear_xz_mpa: 7, shear_yz_mpa: 4, normal_mpa: 10 },
  faults: [
    Fault("野島", [(0, 0), (2, 0), (4, 0)], friction: 0.5),
    Fault { name: "B, east", trace_km: [(4, 0), (6, 0)], friction: 0.6, cohesion_mpa: 1 },
  ],
  imposed: Imposed { fault: "野島", segment: 1, slip_m: 1 },
  map: Grid { x_km: (0, 2), y_km: (0, 1), points: 3 },
}

// This keeps a test quick.
const small_map = Grid { points: 11 }

// A model with no surface, in which the first fault's first segment slips a meter. The background
// alone overloads a fault along x whose friction is under 0.55.
pub fn plan_of(faults: List<Fault>) -> Sketch {
  Sketch {
    patch_length_km: 0.5,
    background: Background { shear_yz_mpa: 11, normal_mpa: 20 },
    faults,
    imposed: Imposed { fault: faults[0].name, segment: 1, slip_m: 1 },
    map: small_map,
  }
}

// The same, with one fault near a straight Main.
pub fn main_and(other: Fault) -> Sketch {
  plan_of([Fault("Main", [(-10, 0), (0, 0)], friction: 0.6), other])
}

// Next slides, but only once Main has slipped.
pub const main_and_next = main_and(Fault("Next", [(1, 1), (9, 1)], friction: 0.56))

// A vertical section, in which all of the first fault slips a meter. The background alone overloads
// a vertical fault whose friction is under 0.55.
pub fn section_of(faults: List<Fault>) -> Sketch {
  Sketch {
    ..plan_of(faults).with_imposed_segment(none),
    background: Background { shear_xz_mpa: 11, normal_mpa: 20 },
    surface: Surface {},
  }
}

const stepover_json: Str = embed "../examples/stepover.json"
const section_json: Str = embed "../examples/section.json"

fn example(source: Str) -> Sketch { json.decode_strict<Sketch>(source).with_map(small_map) }

pub fn stepover_example() -> Sketch { example(stepover_json) }

// Slip is imposed on Main, which is vertical, from 4 km deep to 12.
pub fn section_example() -> Sketch { example(section_json) }

// It goes from the surface at `x_km` down to Main.
pub data Splay { x_km: F64, depth_km: F64, friction: F64 = 0.6, name: Text = "Splay" }

// The section example, with these splays in place of its own.
pub fn splayed(splays: [Splay]) -> Sketch {
  section = section_example()
  [main, own] = section.faults else panic("the example has one splay")
  others = splays.map(splay => Fault {
    ..own,
    name: splay.name,
    trace_km: [(splay.x_km, 0), (0, -splay.depth_km)],
    friction: splay.friction,
  })

  Sketch { ..section, faults: [main] + others }
}
