// What a starling can see: as far as its range, and all round but for a cone straight behind it.
import ./vector { Vector }

pub type Metres = Int where 0 <= it <= 4000
pub type Degrees = Int where 0 <= it <= 180

pub type Sight { pub readonly range: Metres?, blind: Degrees, cos_blind: F64 }

// `blind` is the cone's full width.
pub fn Sight.new(range: Metres? = none, blind: Degrees = 0) -> Sight {
  Sight { range, blind, cos_blind: F64(blind).to_radians().cos() }
}

pub fn Sight.is_unlimited(self) -> Bool { @range is none and @blind == 0 }

// Whether a bird that's this far from the watcher is strictly inside the watcher's blind cone.
pub fn Sight.hides(self, heading: Vector, gap: Vector) -> Bool {
  // For an angle a from the tail, this is cos 2a > cos blind. With no square root to round, a bird
  // that's just on the surface of a cone of 90 or 180 degrees stays in sight.
  ahead = heading.dot(gap)
  @blind > 0
    and ahead < 0.0
    and 2.0 * ahead * ahead > (1.0 + @cos_blind) * heading.dot(heading) * gap.dot(gap)
}
