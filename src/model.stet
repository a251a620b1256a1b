// The model that a researcher writes, as JSON, and its checks.
import json { Json }
import ./friction { Strength }
import ./network { Leg, Network }
import ./patch_limit { TooManyPatches }
import ./surface
import ./tracing { Flaw }
import ./vector { Vector }

// These ranges are far beyond any rock's. They keep every product in the formulas finite.
pub type Signed = F64 where -1e9 <= it <= 1e9, "must be from -1e9 to 1e9"
pub type NonNegative = F64 where 0.0 <= it <= 1e9, "must be from 0 to 1e9"
pub type Positive = F64 where 1e-6 <= it <= 1e9, "must be from 0.000001 to 1e9"

pub type Name = Text where is_name(it), "can't be blank or have a control character"

fn is_name(text: Str) -> Bool {
  not text.is_blank() and not text.char_list().any(c => c.is_unsafe_to_print())
}

// The stress before any slip. The normal stress is the effective one, and compression is positive.
// A rate is what its stress gains with each kilometer of depth, and is none if it wasn't given.
pub data Background {
  shear_xz_mpa: Signed,
  shear_xz_mpa_per_km: Signed? = none,
  shear_yz_mpa: Signed,
  normal_mpa: NonNegative,
  normal_mpa_per_km: NonNegative? = none,
}

pub fn Background.shear_at(self, depth_km: F64) -> Vector {
  Vector { x: stress_at(depth_km, @shear_xz_mpa, @shear_xz_mpa_per_km), y: @shear_yz_mpa }
}

fn stress_at(depth_km: F64, mpa: F64, mpa_per_km: F64?) -> F64 {
  rate = mpa_per_km else return mpa
  mpa + rate * depth_km
}

data FaultEntry {
  name: Name,
  trace_km: List<(F64, F64)>,
  friction: NonNegative,
  cohesion_mpa: NonNegative = 0.0,
  normal_mpa: NonNegative?,         // In place of the background's value.
  normal_mpa_per_km: NonNegative?,  // In place of the background's rate.
}

data ImposedEntry { fault: Name, segment: Int?, slip_m: Signed }

pub type Range = (F64, F64)
  where -1e9 <= it.0 and it.0 + 1e-7 <= it.1 <= 1e9, "must be [low, high], within 1e9 km"

pub type PointCount = Int
  where 2 <= it <= 1_000_000_000, "must be from 2 to --max-map-points, and at most 1e9"

// `points` is how many the map has along its longer side.
pub data MapOptions { x_km: Range?, y_km: Range?, points: PointCount = 201 }

pub data Station { name: Name, x_km: Signed }

// If a model has these, y = 0 is a free surface, with rock below it. `x_km` is the profile's range.
pub data SurfaceOptions { x_km: Range? = none, stations: List<Station> = [] }

data ModelFile {
  shear_modulus_gpa: Positive = 30.0,
  patch_length_km: Positive,
  background: Background,
  faults: List<FaultEntry>,
  imposed: ImposedEntry,
  map: MapOptions = MapOptions { x_km: none, y_km: none },
  surface: SurfaceOptions?,
  event_only: Bool = false,
}

ModelFile is Json

pub data Fault {
  name: Text,
  friction: NonNegative,
  cohesion_mpa: NonNegative,
  normal_mpa: NonNegative,
  normal_mpa_per_km: NonNegative?,
}

// Slip out of the plane doesn't change the normal stress, so Coulomb's strength is set by depth.
pub fn Fault.strength_at(self, depth_km: F64) -> Strength {
  @cohesion_mpa + @friction * stress_at(depth_km, @normal_mpa, @normal_mpa_per_km)
}

// These spell out the stresses at a point, so that they share nothing with the code.
pub spec fn strength_of(fault: Fault, point: Vector) -> F64 {
  normal_mpa: F64 = match fault.normal_mpa_per_km {
    some(rate) => fault.normal_mpa + rate * -point.y
    none => fault.normal_mpa
  }

  fault.cohesion_mpa + fault.friction * normal_mpa
}

pub spec fn shear_xz_of(background: Background, point: Vector) -> F64 {
  rate = background.shear_xz_mpa_per_km else return background.shear_xz_mpa
  background.shear_xz_mpa + rate * -point.y
}

// `segment` counts from 0 along the listed trace, and is none if the whole trace slips.
pub data Imposed { fault: Size, segment: Size?, slip_m: Signed }

pub fn Imposed.covers(self, leg: Leg) -> Bool {
  leg.fault == @fault and (@segment is none or @segment == leg.listed_index)
}

pub data Model {
  shear_modulus_gpa: Positive,
  patch_length_km: Positive,
  background: Background,
  faults: List<Fault>,
  network: Network,
  imposed: Imposed,
  map: MapOptions,
  surface: SurfaceOptions?,
  event_only: Bool,  // Whether the event starts from the resting state, and not the background.
}

// The model whose answer is the resting state.
pub fn Model.without_event(self) -> Model {
  // Solution's claims call this too, so they rely on it to take away the slip and nothing else.
  claim result.imposed.slip_m == 0.0 and not result.event_only
  claim (result.imposed.fault, result.imposed.segment) == (@imposed.fault, @imposed.segment)
  claim identical(self, Model { ..result, imposed: @imposed, event_only: @event_only })

  Model { ..self, imposed: Imposed { ..@imposed, slip_m: 0.0 }, event_only: false }
}

pub data InvalidModel { message: Text }

fn invalid(take message: Text) -> InvalidModel { InvalidModel { message } }

pub fn parse(source: [u8], max_patches: Int = Int.max_value()) -> Model {
  claim if succeeds { decode(source) returns file and is_model_of(result, file) }

  decode(source).to_model(max_patches)
}

fn decode(source: [u8]) -> ModelFile {
  json.decode_strict<ModelFile>(source) catch e { fail invalid(with_line(e, source)) }
}

// The model says what the file does: the same faults with the same points and strengths, and slip
// on the fault and the segment that the file names.
spec fn is_model_of(model: Model, file: ModelFile) -> Bool {
  model.faults.size == file.faults.size
    and model.network.routes.size == file.faults.size
    and (every at, entry in file.faults {
      is_fault_of(model.faults[at], entry, file.background)
        and tracing.is_trace_of(model.network.routes[at].listed, entry.trace_km)
    })
    and is_imposed_of(model.imposed, file.imposed, file.faults)
    and identical(model.background, file.background)
    and identical(model.shear_modulus_gpa, file.shear_modulus_gpa)
    and identical(model.patch_length_km, file.patch_length_km)
    and identical(model.map, file.map)
    and identical(model.surface, file.surface)
    and model.event_only == file.event_only
    and if model.surface is not none { is_half_space(model) } else { has_no_rates(file) }
}

spec fn has_no_rates(file: ModelFile) -> Bool {
  file.background.shear_xz_mpa_per_km is none
    and file.background.normal_mpa_per_km is none
    and every entry in file.faults { entry.normal_mpa_per_km is none }
}

// The background puts no load on the surface, and the joined traces and the map are under it.
spec fn is_half_space(model: Model) -> Bool {
  model.background.shear_yz_mpa == 0.0
    and (every route in model.network.routes { surface.is_underground(route.points) })
    and if model.map.y_km is some(range) { range.1 <= 0.0 }
}

spec fn is_fault_of(fault: Fault, entry: FaultEntry, background: Background) -> Bool {
  fault.name == entry.name
    and identical(fault.friction, entry.friction)
    and identical(fault.cohesion_mpa, entry.cohesion_mpa)
    and identical(fault.normal_mpa, entry.normal_mpa else background.normal_mpa)
    and identical(
      fault.normal_mpa_per_km,
      entry.normal_mpa_per_km else background.normal_mpa_per_km,
    )
}

// The file counts segments from 1.
spec fn is_imposed_of(imposed: Imposed, named: ImposedEntry, entries: [FaultEntry]) -> Bool {
  imposed.fault < entries.size
    and (every at, entry in entries { (entry.name == named.fault) == (at == imposed.fault) })
    and identical(imposed.slip_m, named.slip_m)
    and match imposed.segment {
      some(index) => named.segment is some(number)
        and number == index + 1
        and number < entries[imposed.fault].trace_km.size
      none => named.segment is none
    }
}

fn ModelFile.to_model(self, max_patches: Int) -> Model {
  claim if succeeds { is_model_of(result, self) }

  check_names(@faults.map(entry => entry.name), "faults")
  if @surface is some(options) {
    check_names(options.stations.map(station => station.name), "stations")
  }

  faults = @faults.map(entry => entry.to_fault(@background))
  network = tracing.to_network(@faults.map(entry => entry.trace_km[..]), max_patches) catch e {
    fail invalid(match e {
      Flaw(flaw) => flaw.message(faults.map(fault => fault.name))
      TooManyPatches(excess) => excess.message()
    })
  }

  model = Model {
    shear_modulus_gpa: @shear_modulus_gpa,
    patch_length_km: @patch_length_km,
    background: @background,
    faults,
    network,
    imposed: @imposed.resolve(@faults),
    map: @map,
    surface: @surface,
    event_only: @event_only,
  }

  if @surface is not none { check_half_space(model) } else { @check_no_rates() }
  model
}

fn ModelFile.check_no_rates(self) {
  claim succeeds == has_no_rates(self)

  reason = "needs \"surface\", which depth is measured from"
  if @background.shear_xz_mpa_per_km is not none {
    fail invalid("background.shear_xz_mpa_per_km {reason}")
  }

  if @background.normal_mpa_per_km is not none {
    fail invalid("background.normal_mpa_per_km {reason}")
  }

  if @faults.first_where(each => each.normal_mpa_per_km is not none) is some(entry) {
    fail invalid("the normal_mpa_per_km of \"{entry.name}\" {reason}")
  }
}

fn check_half_space(model: Model) {
  claim succeeds == is_half_space(model)

  if model.background.shear_yz_mpa != 0.0 {
    fail invalid("background.shear_yz_mpa must be 0, since the surface is free")
  }

  if model.map.y_km is some(range) and range.1 > 0.0 {
    fail invalid("map.y_km can't go above 0, which is the surface")
  }

  for fault, route in model.network.routes {
    if surface.breach_by(route.points) is some(breach) {
      fail invalid(
        "\"{model.faults[fault].name}\" {breach.description}; "
          + "a trace may only reach y = 0 with its ends"
      )
    }
  }
}

fn check_names(names: [Name], owners: Str) {
  claim succeeds == every j in 0..names.size {
    every i in 0..j { names[i] != names[j] }
  }

  var seen = Set<Text>()
  for at, name in names {
    invariant every earlier in seen {
      any i in 0..at { names[i] == earlier }
    }

    if seen.has(name) { fail invalid("two {owners} are named \"{name}\"") }
    seen.add(name)
  }
}

fn with_line(error: json.Error, source: [u8]) -> Text {
  offset = error.offset else return "{error}"
  "line {source[..offset].count(byte => byte == '\n') + 1}: {error}"
}

fn FaultEntry.to_fault(self, background: Background) -> Fault {
  Fault {
    name: @name,
    friction: @friction,
    cohesion_mpa: @cohesion_mpa,
    normal_mpa: @normal_mpa else background.normal_mpa,
    normal_mpa_per_km: @normal_mpa_per_km else background.normal_mpa_per_km,
  }
}

fn ImposedEntry.resolve(self, entries: [FaultEntry]) -> Imposed {
  fault = entries.find_where(entry => entry.name == @fault)
    else fail invalid("slip is imposed on \"{@fault}\", but no fault has that name")
  number = @segment else return Imposed { fault, segment: none, slip_m: @slip_m }
  count = entries[fault].trace_km.size - 1
  if not (1 <= number <= count) {
    fail invalid("the imposed segment must be from 1 to {count} for \"{@fault}\"")
  }

  Imposed { fault, segment: number - 1, slip_m: @slip_m }
}
