// Finds a block or a wedge that has been carried away.
//
// Moving a whole block changes no stress, so the friction law can't see it. But the forces on a
// block balance, so the faults around it can't all be slipping the same way round. If they are,
// then all that pushes it is the error of patches that are too coarse.
import ./elastic { Solid }
import ./friction { State }
import ./patches { Patch }
import ./vector { Vector }

data Corner { point: Vector, is_on_surface: Bool, is_on_imposed: Bool }

// A sliding patch, turned so that the side which moved toward +z is on its left.
data Arrow { patch: Int, tail: Corner, head: Corner, length_km: F64 }

// The surface holds nothing back, and nor does an imposed stretch that's too short to be resolved.
fn Arrow.leads_to(self, next: Arrow) -> Bool {
  @head.point == next.tail.point
    or (@head.is_on_surface and next.tail.is_on_surface)
    or (@head.is_on_imposed
      and next.tail.is_on_imposed
      and @head.point.distance_to(next.tail.point) < max(@length_km, next.length_km))
}

fn arrows_of(patches: [Patch], states: [State], solid: Solid) -> List<Arrow> {
  var imposed = List<Patch>(), arrows = List<Arrow>()
  for at, patch in patches {
    if states[at] is :imposed(_) { imposed.push(patch) }
  }

  for at, patch in patches {
    :sliding(slip_m) = states[at] else continue
    ends = if slip_m > 0.0 { [patch.start, patch.end] } else { [patch.end, patch.start] }
    corners = ends.map(point => Corner {
      point,
      is_on_surface: solid.has_surface and point.y == 0.0,
      is_on_imposed: imposed.any(each => each.start == point or each.end == point),
    })

    arrows.push(Arrow {
      patch: at,
      tail: corners[0],
      head: corners[1],
      length_km: patch.length_km(),
    })
  }

  arrows
}

// Returns a patch on such a block's edge, or on a sliding fault that leads from it.
pub fn find_carried(patches: [Patch], states: [State], solid: Solid) -> Int? {
  require states.size == patches.size

  // Taking away each arrow that no other leads to leaves only the loops, and what they lead to.
  arrows = arrows_of(patches, states, solid)
  var leaders = arrows.map(arrow => arrows.count(other => other.leads_to(arrow)))
  var free = List.filled_by(arrows.size, at => at).filter(at => leaders[at] == 0)
  while free.pop() is some(taken) {
    for at, arrow in arrows {
      if not arrows[taken].leads_to(arrow) { continue }
      leaders[at] -= 1
      if leaders[at] == 0 { free.push(at) }
    }
  }

  arrows[try leaders.find_where(count => count > 0)].patch
}
