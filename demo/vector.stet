// z points up.
pub data Vector { x: F64, y: F64, z: F64 }

pub fn vector(x: F64, y: F64, z: F64) -> Vector { Vector { x, y, z } }

pub fn Vector.plus(self, v: Vector) -> Vector { vector(@x + v.x, @y + v.y, @z + v.z) }
pub fn Vector.minus(self, v: Vector) -> Vector { vector(@x - v.x, @y - v.y, @z - v.z) }
pub fn Vector.times(self, n: F64) -> Vector { vector(@x * n, @y * n, @z * n) }
pub fn Vector.dot(self, v: Vector) -> F64 { @x * v.x + @y * v.y + @z * v.z }
pub fn Vector.length(self) -> F64 { (@x * @x + @y * @y + @z * @z).sqrt() }

// A zero vector has no direction, and so stays zero.
pub fn Vector.with_length(self, length: F64) -> Vector {
  now = @length()
  if now == 0.0 { self } else { @times(length / now) }
}
