// The stretch that slip is imposed on, which is one segment or a whole trace.
import ./model { Imposed }
import ./patches { Patch }
import ./vector { Vector }

// The patches are in order along the trace.
pub type ImposedStretch { patches: List<Patch> }

pub fn ImposedStretch.new(imposed: Imposed, patches: [Patch]) -> ImposedStretch {
  ImposedStretch { patches: patches.filter(patch => imposed.covers(patch.leg)) }
}

// Returns its first point and its last, or none if it's a ring.
pub fn ImposedStretch.ends(self) -> (Vector, Vector)? {
  (first, last) = (@patches[0].start, @patches[@patches.size - 1].end)
  if first == last { none } else { (first, last) }
}

// The normal of the line from end to end. A ring has no such line, so its first patch stands in.
pub fn ImposedStretch.normal(self) -> Vector {
  (start, end) = @ends() else return @patches[0].normal()
  Patch { ..@patches[0], start, end }.normal()
}

pub fn ImposedStretch.has_patch_ending_at(self, point: Vector) -> Bool {
  @patches.any(patch => patch.end == point)
}
