// Unfolds a part into the blank to cut and the lines to mark on it.
import ./bend
import ./length { Length }
import ./part { Part }

// From the reference edge, the blank is the first straight, the first allowance, the second
// straight and so on.
pub type Flat {
  pub readonly straights: List<Length>,
  pub readonly allowances: List<Length>,
  pub readonly centerlines: List<Length>,
  pub readonly length: Length,
}
  claim @straights.size == @allowances.size + 1 and @centerlines.size == @allowances.size
  claim @length == @straights.sum() + @allowances.sum()
  // A centerline is past all the metal that comes before its bend, and halfway through the bend.
  claim every i in 0..@centerlines.size {
    @centerlines[i] == @straights[..i + 1].sum() + @allowances[..i].sum() + @allowances[i] / 2
  }
  // No mark is off the blank, or before the mark of an earlier bend.
  claim every line in @centerlines { 0 <= line <= @length }
  claim every i in 1..@centerlines.size { @centerlines[i - 1] <= @centerlines[i] }

// How much of a section's outside length is taken up by the bends at its ends.
pub fn taken_by_bends(part: Part, section: Size) -> Length {
  require section < part.sections.size

  thickness = part.material.thickness
  before = if section > 0 { bend.setback(part.bends[section - 1], thickness) } else { 0 }
  after = if section < part.bends.size { bend.setback(part.bends[section], thickness) } else { 0 }
  before + after
}

// This is negative if the section has no room for its bends.
pub fn straight(part: Part, section: Size) -> Length {
  require section < part.sections.size

  length.exact(part.sections[section]) - taken_by_bends(part, section)
}

// Returns none if a section has no room for its bends, since no blank folds into such a part.
pub fn unfold(part: Part) -> Flat? {
  claim (result is none) == any i in 0..part.sections.size { straight(part, i) < 0 }
  claim if result is some(flat) { is_blank_for(flat, part) }

  straights = List.filled_by(part.sections.size, i => straight(part, i))
  if straights.any(portion => portion < 0) { return none }
  allowances = part.bends.map(each => bend.allowance(each, part.material))

  var centerlines = List<Length>(), reached = straights[0]
  for i, allowance in allowances {
    centerlines.push(reached + allowance / 2)
    reached += allowance + straights[i + 1]
  }

  Flat { straights, allowances, centerlines, length: reached }
}

pub spec fn is_blank_for(flat: Flat, part: Part) -> Bool {
  flat.centerlines.size == part.bends.size
    and (every i in 0..part.sections.size { flat.straights[i] == straight(part, i) })
    and (every i in 0..part.bends.size {
      flat.allowances[i] == bend.allowance(part.bends[i], part.material)
    })
}

// The brake never changes a flat length or a centerline.
pub proof fn brake_is_ignored(a: Part, b: Part, a_blank: Flat, b_blank: Flat) {
  require a.has_rows_of(b), a.material == b.material
  claim every i in 0..a.sections.size { straight(a, i) == straight(b, i) }
  claim if is_blank_for(a_blank, a) and is_blank_for(b_blank, b) {
    a_blank.length == b_blank.length and a_blank.centerlines == b_blank.centerlines
  }

  if is_blank_for(a_blank, a) and is_blank_for(b_blank, b) {
    prove a_blank.straights == b_blank.straights and a_blank.allowances == b_blank.allowances
  }
}
