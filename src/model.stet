// The model that a researcher writes, as JSON, and its checks.
import json { Json }
import ./geometry { Point }
import ./network { Leg, Network, Trace }

// These ranges are far beyond any rock's. They keep every product in the formulas finite.
pub type Signed = F64 where -1e9 <= it <= 1e9, "must be from -1e9 to 1e9"
pub type NonNegative = F64 where 0.0 <= it <= 1e9, "must be from 0 to 1e9"
pub type Positive = F64 where 1e-6 <= it <= 1e9, "must be from 0.000001 to 1e9"

type Name = Text where is_name(it), "can't be blank or have a control character"

fn is_name(text: Str) -> Bool {
  not text.is_blank() and not text.char_list().any(c => c.is_unsafe_to_print())
}

// The stress before any slip. The normal stress is the effective one, and compression is positive.
pub data Background { shear_xz_mpa: Signed, shear_yz_mpa: Signed, normal_mpa: NonNegative }

data FaultEntry {
  name: Name,
  trace_km: List<(F64, F64)>,
  friction: NonNegative,
  cohesion_mpa: NonNegative = 0.0,
  normal_mpa: NonNegative?,  // In place of the background's.
}

data ImposedEntry { fault: Name, segment: Int?, slip_m: Signed }

pub type Range = (F64, F64)
  where -1e9 <= it.0 and it.0 + 1e-7 <= it.1 <= 1e9, "must be [low, high], within 1e9 km"

pub type PointCount = Int where 2 <= it <= 1_000_000_000

// `points` is how many the map has along its longer side.
pub data MapOptions { x_km: Range?, y_km: Range?, points: PointCount = 201 }

data ModelFile {
  shear_modulus_gpa: Positive = 30.0,
  patch_length_km: Positive,
  background: Background,
  faults: List<FaultEntry>,
  imposed: ImposedEntry,
  map: MapOptions = MapOptions { x_km: none, y_km: none },
}

ModelFile is Json

pub data Fault { name: Text, strength_mpa: F64 }

// `leg` counts from 0 along the fault's trace, and is none if the whole trace slips.
pub data Imposed { fault: Size, leg: Size?, slip_m: Signed }

pub fn Imposed.covers(self, leg: Leg) -> Bool {
  leg.fault == @fault and (@leg is none or @leg == leg.index)
}

pub data Model {
  shear_modulus_gpa: Positive,
  patch_length_km: Positive,
  background: Background,
  faults: List<Fault>,
  network: Network,
  imposed: Imposed,
  map: MapOptions,
}

pub data InvalidModel { message: Text }

fn invalid(take message: Text) -> InvalidModel { InvalidModel { message } }

pub fn parse(source: [u8]) -> Model {
  file = json.decode_strict<ModelFile>(source) catch e { fail invalid(with_line(e, source)) }
  var names = Set<Text>()
  for entry in file.faults {
    if names.has(entry.name) { fail invalid("two faults are named \"{entry.name}\"") }
    names.add(entry.name)
  }

  Model {
    shear_modulus_gpa: file.shear_modulus_gpa,
    patch_length_km: file.patch_length_km,
    background: file.background,
    faults: file.faults.map(entry => entry.to_fault(file.background)),
    network: read_network(file.faults),
    imposed: file.imposed.resolve(file.faults),
    map: file.map,
  }
}

fn with_line(error: json.Error, source: [u8]) -> Text {
  offset = error.offset else return "{error}"
  "line {source[..offset].count(byte => byte == '\n') + 1}: {error}"
}

// Slip out of the plane doesn't change the normal stress, so Coulomb's strength is a constant.
fn FaultEntry.to_fault(self, background: Background) -> Fault {
  normal_mpa = @normal_mpa else background.normal_mpa
  Fault { name: @name, strength_mpa: @cohesion_mpa + @friction * normal_mpa }
}

fn FaultEntry.trace(self) -> Trace {
  var points = List<Point>()
  for (x, y) in @trace_km {
    point = Point.from_km(x, y)
      else fail invalid("\"{@name}\" has a coordinate beyond {geometry.max_km} km")
    points.push(point)
  }

  network.trace_through(points) catch e {
    fail invalid(match e {
      :too_short => "\"{@name}\" needs at least two points"
      :repeated_point(index) => "point {index + 1} of \"{@name}\" repeats the one before it"
    })
  }
}

fn read_network(entries: [FaultEntry]) -> Network {
  var traces = List<Trace>()
  for entry in entries { traces.push(entry.trace()) }
  Network(traces) catch e {
    earlier = describe_leg(e.earlier, entries[e.earlier.fault].name)
    later = describe_leg(e.later, entries[e.later.fault].name)
    verb = match geometry.contact(e.earlier.segment, e.later.segment) {
      :overlap => "overlaps"
      :touch(_) => "crosses or touches"
      else => "crosses"
    }

    fail invalid("{earlier} {verb} {later}; traces may only meet where one of them ends")
  }
}

fn describe_leg(leg: Leg, fault_name: Str) -> Text { "segment {leg.index + 1} of \"{fault_name}\"" }

fn ImposedEntry.resolve(self, entries: [FaultEntry]) -> Imposed {
  fault = entries.find_where(entry => entry.name == @fault)
    else fail invalid("slip is imposed on \"{@fault}\", but no fault has that name")
  number = @segment else return Imposed { fault, leg: none, slip_m: @slip_m }
  count = entries[fault].trace_km.size - 1
  if not (1 <= number <= count) {
    fail invalid("the imposed segment must be from 1 to {count} for \"{@fault}\"")
  }

  Imposed { fault, leg: number - 1, slip_m: @slip_m }
}
