// The press brake that a part is to be bent in.
import ./length { Dimension }

pub type PunchThickness = Dimension where it >= 1

// An opening of 0 means that there's no die, and then the brake isn't checked.
pub data Brake { die_opening: Dimension = 0, punch_thickness: PunchThickness = 10 }

pub fn Brake.has_die(self) -> Bool { @die_opening > 0 }
