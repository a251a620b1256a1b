// A position in kilometers, a direction, or a shear stress as its xz and yz components.
import ./geometry { Point }

pub data Vector { x: F64, y: F64 }

pub fn Vector.of_point(point: Point) -> Vector { Vector { x: point.x_km(), y: point.y_km() } }

pub fn Vector.plus(self, other: Vector) -> Vector { Vector { x: @x + other.x, y: @y + other.y } }
pub fn Vector.minus(self, other: Vector) -> Vector { Vector { x: @x - other.x, y: @y - other.y } }
pub fn Vector.times(self, factor: F64) -> Vector { Vector { x: @x * factor, y: @y * factor } }
pub fn Vector.dot(self, other: Vector) -> F64 { @x * other.x + @y * other.y }
pub fn Vector.length(self) -> F64 { (@x * @x + @y * @y).sqrt() }
pub fn Vector.distance_to(self, other: Vector) -> F64 { other.minus(self).length() }

// A quarter turn counterclockwise.
pub fn Vector.turned_left(self) -> Vector { Vector { x: -@y, y: @x } }

// The mirror image in the line y = 0. A point on it is its own image, even to the sign of its zero.
pub fn Vector.mirrored(self) -> Vector {
  Vector { x: @x, y: if @y == 0.0 { @y } else { -@y } }
}

// Is exactly `self` at 0 and exactly `other` at 1, so that patches meet with no gap.
pub fn Vector.toward(self, other: Vector, fraction: F64) -> Vector {
  @times(1.0 - fraction).plus(other.times(fraction))
}
