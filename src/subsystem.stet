// Solves a stiffness system for some of its members, with the rest held at zero, again and again as
// the choice changes.
//
// Eliminating n rows takes n³ steps, but adding one more only takes n². So each change is made by
// adding an unknown. A member that's chosen for the first time adds its own. One that's dropped
// adds a pin, which is the force that holds it at zero. If it's chosen again, that pin gets a pin.
import ./linear { Factors }

// `pins` is the position of the unknown that this one holds at zero, if it's a pin.
data Unknown { member: Int, pins: Int? = none }

pub type Subsystem {
  chosen: Set<Int>,
  unknowns: List<Unknown>,
  factors: Factors,
  pub readonly was_updated: Bool = false,  // Whether the last answer built on earlier factors.
}

pub fn Subsystem.new() -> Subsystem {
  Subsystem { chosen: Set(), unknowns: [], factors: Factors() }
}

// With more unknowns than this for each chosen member, it costs little more to start again.
const max_growth = 1.2

// A pivot that's under this fraction of its scale magnifies rounding too much to be built on.
const firm = 1e-3

// Returns the chosen members' values, in order. `entry` and `scale` take members, and have to give
// the same numbers in each call. A bad pivot's row is a position in `chosen`.
pub fn Subsystem.solve(
  edit self,
  chosen: [Int],
  load: fn(Int) -> F64,
  scale: pure fn(Int) -> F64,
  entry: pure fn(Int, Int) -> F64,
) -> List<F64> {
  @was_updated = @update(chosen, scale, entry)
  if not @was_updated {
    self = Subsystem()  // This frees the old factors first.
    @factors =
      Factors().extended(chosen.map(scale), (row, column) => entry(chosen[row], chosen[column]))
    @unknowns = chosen.map(member => Unknown { member })
  }

  @chosen = Set.of(chosen)
  loads = @unknowns.map(each => if each.pins is none and @chosen.has(each.member) {
    load(each.member)
  } else {
    0.0
  })

  var values = Map<Int, F64>()
  for at, value in @factors.solve(loads) {
    if @unknowns[at].pins is none { values[@unknowns[at].member] = value }
  }

  chosen.map(member => values.get(member) else panic("each chosen member has its own unknown"))
}

// Returns false if the factors have to be made afresh.
fn Subsystem.update(
  edit self,
  chosen: [Int],
  scale: pure fn(Int) -> F64,
  entry: pure fn(Int, Int) -> F64,
) -> Bool {
  // Those that are dropped come first, so that no more are ever free together than were chosen.
  changed = @chosen.difference(Set.of(chosen)).keys() + chosen.filter(each => not @chosen.has(each))
  unknowns = @unknowns + changed.map(member => {
    Unknown { member, pins: @unknowns.find_last_where(each => each.member == member) }
  })

  if @unknowns.is_empty() or F64(unknowns.size) > max_growth * F64(chosen.size) { return false }
  scales = unknowns.map(each => scale(each.member))
  if not @factors.has_pivots_above(firm, scales) { return false }

  @factors = replace(edit @factors, Factors()).extended(scales, (row, column) => {
    if unknowns[row].pins == column { return scales[row] }
    if unknowns[column].pins == row { return -scales[row] }
    if unknowns[row].pins is not none or unknowns[column].pins is not none { return 0.0 }
    entry(unknowns[row].member, unknowns[column].member)
  }) catch linear.BadPivot(_) {
    return false
  }

  @unknowns = unknowns
  @factors.has_pivots_above(firm, scales)
}
