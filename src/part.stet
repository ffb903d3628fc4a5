// Everything that a member enters about a part.
import ./bend { Bend, Material }
import ./length { Dimension }

pub type OutsideLength = Dimension where it > 0

// Bend n joins section n to the one after it. The first section starts at the reference edge.
pub type Part {
  pub material: Material = Material {},
  pub readonly sections: List<OutsideLength>,
  pub readonly bends: List<Bend>,
}
  claim @sections.size == @bends.size + 1

// `folds` has each bend with the section that follows it.
pub fn Part.new(first: OutsideLength, folds: [(Bend, OutsideLength)]) -> Part {
  Part { sections: [first] + folds.map(fold => fold.1), bends: folds.map(fold => fold.0) }
}

// What the table holds before anything is entered.
pub fn Part.bracket() -> Part { Part.new(50, [(Bend {}, 30)]) }

pub fn Part.set_section(edit self, index: Size, outside: OutsideLength) {
  @sections[index] = outside
}

pub fn Part.set_bend(edit self, index: Size, bend: Bend) { @bends[index] = bend }
