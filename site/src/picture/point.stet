// A position or an offset in the plane, with y pointing down.
pub data Point { x: F64, y: F64 }
pub Point is vector

pub fn Point.new(x: F64, y: F64) -> Point { Point { x, y } }

pub fn Point.polar(angle: F64, length: F64) -> Point { Point(angle.cos(), angle.sin()) * length }

pub fn Point.length(self) -> F64 { (@x * @x + @y * @y).sqrt() }
pub fn Point.angle(self) -> F64 { @y.atan2(@x) }
pub fn Point.unit(self) -> Point { self / @length() }
pub fn Point.dot(self, other: Point) -> F64 { @x * other.x + @y * other.y }

// A quarter turn clockwise.
pub fn Point.across(self) -> Point { Point(-@y, @x) }

pub fn Point.toward(self, other: Point, fraction: F64) -> Point { self + (other - self) * fraction }

// A number from 0 to 1 that looks random, and is always the same for the same arguments.
pub fn scatter(a: Int, b: Int) -> F64 {
  ((F64(a) * 12.9898 + F64(b) * 78.233 + 1.0).sin() * 43758.5453).floor_mod(1.0)
}
