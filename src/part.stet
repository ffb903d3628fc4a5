// Everything that a member enters about a part.
import json { Json }
import ./bend { Bend, Material }
import ./length { Dimension, Unit }

pub type OutsideLength = Dimension where it > 0

// Bend n joins section n to the one after it. The first section starts at the reference edge.
pub type Part {
  pub unit: Unit = :millimeters,
  pub material: Material = Material {},
  // The least outside length that the shop's tooling can bend.
  pub shortest_section: Dimension = 10,
  pub readonly sections: List<OutsideLength>,
  pub readonly bends: List<Bend>,
}
  claim @sections.size == @bends.size + 1, "there has to be one more section than bends"

pub Part is Json { is_saved = true }

// `folds` has each bend with the section that follows it.
pub fn Part.new(first: OutsideLength, folds: [(Bend, OutsideLength)]) -> Part {
  Part { sections: [first] + folds.map(fold => fold.1), bends: folds.map(fold => fold.0) }
}

// What the table holds before anything is entered.
pub fn Part.bracket() -> Part { Part.new(50, [(Bend {}, 30)]) }

pub fn Part.set_section(edit self, index: Size, outside: OutsideLength) {
  @sections[index] = outside
}

pub fn Part.set_bend(edit self, index: Size, bend: Bend) { @bends[index] = bend }

// Adds a section and a bend after section `index`, as copies of their neighbors, since a part's
// bends usually share a radius.
pub fn Part.add_after(edit self, index: Size) {
  require index < @sections.size
  claim @bends.size == old @bends.size + 1

  similar = @bends.get(index) else @bends.last() else Bend { radius: @material.thickness }
  @bends.insert(index, similar)
  @sections.insert(index, @sections[index])
}

// Removes a section and the bend after it, or the bend before it if it's the last.
pub fn Part.remove(edit self, index: Size) {
  require index < @sections.size, @bends.size > 0

  _ = @bends.remove(min(index, @bends.size - 1))
  _ = @sections.remove(index)
}
