// Divides the traces into straight patches.
import ./geometry { Point, Segment }
import ./network { Leg, Network }
import ./patch_limit { TooManyPatches }
import ./vector { Vector }

// `along_km` is the distance along the trace from its first point to the patch's start.
pub data Patch { leg: Leg, start: Vector, end: Vector, along_km: F64 }

pub fn Patch.length_km(self) -> F64 { @start.distance_to(@end) }
pub fn Patch.center(self) -> Vector { @start.toward(@end, 0.5) }
pub fn Patch.depth_km(self) -> F64 { -@center().y }

// The unit vector that points to the left, seen along the trace.
pub fn Patch.normal(self) -> Vector { @end.minus(@start).turned_left().times(1.0 / @length_km()) }

// The distance in kilometers from the point to the nearer of the patch's ends.
pub fn Patch.distance_to_end(self, point: Vector) -> F64 {
  min(point.distance_to(@start), point.distance_to(@end))
}

// The mirror image in the surface.
pub fn Patch.mirrored(self) -> Patch {
  Patch { ..self, start: @start.mirrored(), end: @end.mirrored() }
}

// Each patch belongs to one of the legs, and no leg is left without a patch.
pub spec fn are_patches_of(patches: [Patch], legs: [Leg]) -> Bool {
  (every patch in patches { legs.has(patch.leg) })
    and every leg in legs { has_patch_on(patches, leg) }
}

spec fn has_patch_on(patches: [Patch], leg: Leg) -> Bool {
  any patch in patches { patch.leg == leg }
}

// Returns the patches fault by fault, in order along each trace.
pub fn divide(network: Network, max_length_km: F64, max_patches: Int) -> List<Patch> {
  claim if succeeds { are_patches_of(result, network.legs) }

  var patches = List<Patch>(), along_km = 0.0
  for done, leg in network.legs {
    invariant every patch in patches { network.legs.has(patch.leg) }
    invariant every i in 0..done { has_patch_on(patches, network.legs[i]) }

    spec before = patches
    if leg.index == 0 { along_km = 0.0 }
    stops = stops_along(leg.segment, network).map(Vector.of_point)
    for at in 1..stops.size {
      invariant every i in 0..before.size { patches[i].leg == before[i].leg }
      invariant every i in before.size..patches.size { patches[i].leg == leg }

      (from, to) = (stops[at - 1], stops[at])
      count = patch_count(from.distance_to(to), max_length_km)
      if count > max_patches - patches.size { fail TooManyPatches { limit: max_patches } }
      for k in 0..count {
        start = from.toward(to, F64(k) / F64(count))
        end = from.toward(to, F64(k + 1) / F64(count))
        patches.push(Patch { leg, start, end, along_km })
        along_km += start.distance_to(end)
      }
    }

    prove patches[before.size].leg == leg
  }

  patches
}

// Returns the segment's ends and the points between them where another trace ends, in order. A
// junction has to fall between two patches, since stress is singular there and is measured at
// each patch's center.
fn stops_along(segment: Segment, network: Network) -> List<Point> {
  claim if any leg in network.legs { leg.segment == segment } { result.size >= 2 }

  var stops = List<Point>()
  for leg in network.legs {
    for point in [leg.segment.start, leg.segment.end] {
      if segment.contains(point) { stops.push_unique(point) }
    }
  }

  stops.sorted_by(point => (point.x - segment.start.x).abs() + (point.y - segment.start.y).abs())
}

// The fewest equal patches that are short enough. The allowance keeps rounding from adding one, as
// it would for 2.1 / 0.3.
fn patch_count(length_km: F64, max_length_km: F64) -> Int {
  (length_km / max_length_km * (1.0 - 1e-9)).ceil().to_int(low: 1)
    else panic("both lengths have ranges, so their ratio is positive and fits")
}
