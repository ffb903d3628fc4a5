// The press brake that a part is to be bent in.
import ./bend { Bend, Thickness }
import ./length { Dimension, Length }

pub type PunchThickness = Dimension where it >= 1

// An opening of 0 means that there's no die, and then the brake isn't checked.
pub data Brake { die_opening: Dimension = 0, punch_thickness: PunchThickness = 10 }

pub fn Brake.has_die(self) -> Bool { @die_opening > 0 }

// The narrowest die that a bend fits.
pub fn least_opening(bend: Bend, thickness: Thickness) -> Length {
  max(6 * length.exact(thickness), 2 * (length.exact(bend.radius) + length.exact(thickness)))
}

pub fn Brake.is_too_narrow_for(self, bend: Bend, thickness: Thickness) -> Bool {
  claim result
    == (@die_opening != 0
      and (@die_opening < thickness * 6 or @die_opening < (bend.radius + thickness) * 2))

  @has_die() and length.exact(@die_opening) < least_opening(bend, thickness)
}
