// Everything that a member enters about a part.
import json { Json }
import ./bend { Bend, Material }
import ./brake { Brake }
import ./length { Dimension, Unit }

pub type OutsideLength = Dimension where it > 0

// Bend n joins section n to the one after it. The first section starts at the reference edge.
pub type Part {
  pub unit: Unit = :millimeters,
  pub material: Material = Material {},
  // The least outside length that the shop's tooling can bend.
  pub shortest_section: Dimension = 10,
  pub brake: Brake = Brake {},
  pub readonly sections: List<OutsideLength>,
  pub readonly bends: List<Bend>,
}
  claim @sections.size == @bends.size + 1, "there has to be one more section than bends"

pub Part is Json { is_saved = true }

// `folds` has each bend with the section that follows it.
pub fn Part.new(first: OutsideLength, folds: [(Bend, OutsideLength)]) -> Part {
  Part { sections: [first] + folds.map(fold => fold.1), bends: folds.map(fold => fold.0) }
}

// What the table holds before anything is entered.
pub fn Part.bracket() -> Part { Part.new(50, [(Bend {}, 30)]) }

pub fn Part.has_bend_past_square(self) -> Bool { @bends.any(bend => bend.is_past_square()) }

// A part with no bends never goes into the brake.
pub fn Part.needs_order(self) -> Bool { @brake.has_die() and not @bends.is_empty() }

pub fn Part.is_die_too_narrow(self) -> Bool {
  @bends.any(bend => @brake.is_too_narrow_for(bend, @material.thickness))
}

// Whether all but the sections and bends is the same.
pub spec fn Part.has_settings_of(self, other: Part) -> Bool {
  @unit == other.unit
    and @material == other.material
    and @shortest_section == other.shortest_section
    and @brake == other.brake
}

pub spec fn Part.has_rows_of(self, other: Part) -> Bool {
  @sections == other.sections and @bends == other.bends
}

// Whether this is `shorter` with a section after section `index`, and a bend between the two.
pub spec fn Part.adds_row_to(self, shorter: Part, index: Size) -> Bool {
  @has_settings_of(shorter)
    and index < @bends.size
    and @sections.without(index + 1) == shorter.sections
    and @bends.without(index) == shorter.bends
}

// Whether this is `longer` without section `index` and the bend after it, or before the last one.
pub spec fn Part.removes_row_from(self, longer: Part, index: Size) -> Bool {
  @has_settings_of(longer)
    and index < longer.sections.size
    and longer.bends.size > 0
    and @sections == longer.sections.without(index)
    and @bends == longer.bends.without(if index < longer.bends.size { index } else { index - 1 })
}

pub fn Part.set_section(edit self, index: Size, outside: OutsideLength) {
  @sections[index] = outside
}

pub fn Part.set_bend(edit self, index: Size, bend: Bend) { @bends[index] = bend }

// Adds a section and a bend after section `index`, as copies of their neighbors, since a part's
// bends usually share a radius.
pub fn Part.add_after(edit self, index: Size) {
  require index < @sections.size
  claim @bends.size == old @bends.size + 1
  claim @adds_row_to(old self, index)
  claim @sections[index + 1] == @sections[index]
  claim if index < old @bends.size { @bends[index + 1] == @bends[index] }

  similar = @bends.get(index) else @bends.last() else Bend { radius: @material.thickness }
  @bends.insert(index, similar)
  @sections.insert(index, @sections[index])
}

// Removes a section and the bend after it, or the bend before it if it's the last.
pub fn Part.remove(edit self, index: Size) {
  require index < @sections.size, @bends.size > 0
  claim @removes_row_from(old self, index)

  _ = @bends.remove(min(index, @bends.size - 1))
  _ = @sections.remove(index)
}
