// Finds where a folded profile would pass through itself.
import ./hull { Hull, overlap }
import ./part { Part }
import ./profile { Place }

pub data Crossing { first: Place, second: Place }

// Returns the first piece that runs into an earlier one, and that earlier one. The bends in
// `unmade` lie flat.
pub fn find(part: Part, unmade: [Size] = []) -> Crossing? {
  spec pieces = profile.fold(part, unmade)

  // All of the metal is searched, and no pair of its pieces is left out.
  claim (result is none) == every later in 0..pieces.size {
    every earlier in 0..later {
      not overlap(Hull.new(pieces[earlier]), Hull.new(pieces[later]))
    }
  }

  // The places that it names are those of two pieces that overlap.
  claim if result is some(pair) {
    any later in 0..pieces.size {
      any earlier in 0..later {
        overlap(Hull.new(pieces[earlier]), Hull.new(pieces[later]))
          and pair == Crossing { first: pieces[earlier].place, second: pieces[later].place }
      }
    }
  }

  hulls = profile.fold(part, unmade).map(piece => Hull.new(piece))
  for later in 0..hulls.size {
    for earlier in 0..later {
      if overlap(hulls[earlier], hulls[later]) {
        prove overlap(Hull.new(pieces[earlier]), Hull.new(pieces[later]))
        return Crossing { first: hulls[earlier].piece.place, second: hulls[later].piece.place }
      }
    }
  }

  none
}
