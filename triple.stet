// Vectors of three whole numbers of any size. The package does its sums in these, since clearing a
// fraction's denominator once is much cheaper than reducing it after every step.

import big { Integer }

internal data Triple { x: Integer, y: Integer, z: Integer }

internal fn Triple.new(x: Int, y: Int, z: Int) -> Triple {
  claim result.value() == Vector { x, y, z }

  Triple { x: Integer.from_int(x), y: Integer.from_int(y), z: Integer.from_int(z) }
}

internal fn Triple.is_zero(self) -> Bool {
  claim result == @value().is_zero()

  @x.is_zero() and @y.is_zero() and @z.is_zero()
}

internal fn Triple.neg(self) -> Triple {
  claim result.value() == @value().times(-1)

  Triple { x: @x.neg(), y: @y.neg(), z: @z.neg() }
}

internal fn Triple.plus(self, other: Triple) -> Triple {
  claim result.value() == @value().plus(other.value())

  Triple { x: @x.add(other.x), y: @y.add(other.y), z: @z.add(other.z) }
}

internal fn Triple.times(self, factor: Integer) -> Triple {
  claim result.value() == @value().times(factor.value())

  Triple { x: @x.mul(factor), y: @y.mul(factor), z: @z.mul(factor) }
}

internal fn Triple.dot(self, other: Triple) -> Integer {
  claim result.value() == @value().dot(other.value())

  @x.mul(other.x).add(@y.mul(other.y)).add(@z.mul(other.z))
}

// Returns the sign of the dot product: 1 if the other vector is on this one's side of the plane at
// right angles to it, -1 if it's on the far side, and 0 if it's in that plane.
internal fn Triple.side(self, other: Triple) -> Int {
  claim result == @value().dot(other.value()).sign()

  @dot(other).compare(Integer.from_int(0))
}

internal fn Triple.cross(self, other: Triple) -> Triple {
  claim result.value() == @value().cross(other.value())

  Triple {
    x: @y.mul(other.z).sub(@z.mul(other.y)),
    y: @z.mul(other.x).sub(@x.mul(other.z)),
    z: @x.mul(other.y).sub(@y.mul(other.x)),
  }
}

// Compares the x of each, then the y if those tie, and then the z.
internal fn Triple.is_after(self, other: Triple) -> Bool {
  claim result == @value().is_after(other.value())

  (@x.compare(other.x), @y.compare(other.y), @z.compare(other.z)) > (0, 0, 0)
}

// A force's effort, which never understates its length.
internal fn Triple.effort(self) -> Integer {
  claim result.value() == @value().effort()

  @x.abs().add(@y.abs())
}

// What a Triple stands for in a claim.
internal spec data Vector { x: Int, y: Int, z: Int }

internal spec fn Triple.value(self) -> Vector {
  Vector { x: @x.value(), y: @y.value(), z: @z.value() }
}

internal spec fn Vector.is_zero(self) -> Bool { @x == 0 and @y == 0 and @z == 0 }

internal spec fn Vector.plus(self, other: Vector) -> Vector {
  Vector { x: @x + other.x, y: @y + other.y, z: @z + other.z }
}

internal spec fn Vector.times(self, factor: Int) -> Vector {
  Vector { x: @x * factor, y: @y * factor, z: @z * factor }
}

internal spec fn Vector.dot(self, other: Vector) -> Int {
  @x * other.x + @y * other.y + @z * other.z
}

internal spec fn Vector.cross(self, other: Vector) -> Vector {
  Vector {
    x: @y * other.z - @z * other.y,
    y: @z * other.x - @x * other.z,
    z: @x * other.y - @y * other.x,
  }
}

internal spec fn Vector.effort(self) -> Int { @x.abs() + @y.abs() }

internal spec fn Vector.norm(self) -> Int { @x.abs() + @y.abs() + @z.abs() }

internal spec fn Vector.is_after(self, other: Vector) -> Bool {
  if @x != other.x { @x > other.x } else if @y != other.y { @y > other.y } else { @z > other.z }
}

internal spec fn Vector.is_after_zero(self) -> Bool { @is_after(Vector { x: 0, y: 0, z: 0 }) }

internal spec fn values_of(triples: [Triple]) -> [Vector] { triples.map(triple => triple.value()) }
