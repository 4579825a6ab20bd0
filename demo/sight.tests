import ./vector { vector }

const east = vector(11.0, 0.0, 0.0)

test "a cone hides what's less than half its width from the tail" {
  blind = each(1, 45, 90, 179, 180)
  for tenths in -1795..1800 by 10 {
    // These fall between the half degrees, where a cone's surface may be.
    degrees = F64(tenths) / 10.0 + 0.25
    gap = vector(-degrees.to_radians().cos(), 0.0, degrees.to_radians().sin())
    expect Sight.new(blind: blind).hides(east, gap) == (degrees.abs() < F64(blind) / 2.0)
  }
}

test "a bird on the cone's surface, or at its tip, is seen" {
  far = each(1.0, 3.0, 7.0)
  expect not Sight.new(blind: 90).hides(east, vector(-far, far, 0.0))
  expect not Sight.new(blind: 180).hides(east, vector(0.0, far, far))
  expect not Sight.new(blind: 180).hides(east, vector(0.0, 0.0, 0.0))
}

test "a cone of no width hides nothing, even straight behind" (x: i16, y: i16, z: i16) {
  heading = vector(F64(x), F64(y), F64(z)).with_length(11.0)
  expect not Sight.new().hides(heading, heading.times(-0.3))
}
