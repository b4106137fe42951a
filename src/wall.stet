// A dry-stone wall as it's built and crumbles, and the shelter that it gives.
import random { Rng }
import ./grid { Grid, square_metres }
import ./line { Line }
import ./openings { widest_gate_m }

// The share of the grazing that a whole wall stops. Some livestock still come in by the gates.
const whole_wall_protection = 0.92

// Which of a line's sections are standing.
pub type Wall { pub readonly is_standing: List<Bool> }
  claim every method { @is_standing.size == old @is_standing.size }

pub fn Wall.unbuilt(sections: Size) -> Wall { Wall { is_standing: List.filled(sections, false) } }

pub fn Wall.missing(self) -> Size {
  claim result + @is_standing.count(is_standing => is_standing) == @is_standing.size

  @is_standing.count(is_standing => not is_standing)
}

// Whether these positions are, once each, just those that stand in `after` and didn't in `before`.
pub spec fn went_up(built: [Size], before: Wall, after: Wall) -> Bool {
  before.is_standing.size == after.is_standing.size
    and (every at in built { at < after.is_standing.size })
    and every at in 0..after.is_standing.size {
      built.count(other => other == at)
        == if after.is_standing[at] and not before.is_standing[at] { 1 } else { 0 }
    }
}

// Whether these are the positions of different sections, none of which is standing.
pub spec fn are_missing(sections: [Size], wall: Wall) -> Bool {
  (every at in sections { at < wall.is_standing.size and not wall.is_standing[at] })
    and every a in 0..sections.size, b in 0..a { sections[a] != sections[b] }
}

// The positions of up to `most` sections to build next, from north to south.
pub fn Wall.first_missing(self, most: Int) -> List<Size> {
  require most >= 0
  claim result.size <= most and are_missing(result, self)

  var missing = List<Size>()
  for at, is_standing in @is_standing {
    if missing.size == most { break }
    if not is_standing { missing.push(at) }
  }

  missing
}

pub fn Wall.build(edit self, sections: [Size]) {
  proved require are_missing(sections, self)
  claim @missing() == old @missing() - sections.size and went_up(sections, old self, self)

  for at in sections { @is_standing[at] = true }
}

pub fn Wall.crumble(edit self, life_years: Int, edit rng: Rng) {
  claim @missing() >= old @missing()

  for edit is_standing in @is_standing {
    if rng.chance(1.0 / F64(life_years)) { is_standing = false }
  }
}

// The share of the grazing that's stopped on each square, by the ring of wall around its patch.
pub fn Wall.protection(self, line: Line) -> Grid<F64> {
  var rings = Map<Size?, List<Bool>>()
  for at, side in line.sections {
    rings.get_or_insert(line.patches.at(side.inside), []).push(@is_standing[at])
  }

  // What's too wide for a gate counts as sections that are always missing.
  for opening in line.wide_openings {
    missing = (opening.width_m - widest_gate_m) / square_metres
    rings.get_or_insert(line.patches.at(opening.place), []).grow_by(missing, false)
  }

  var stopped = Map<Size?, F64>()
  for patch, is_standing in rings { stopped[patch] = ring_protection(is_standing) }

  // Open country has no ring, and nor has a lone square with only gates around it.
  line.patches.map_squares(square => stopped.get(line.patches.at(square)) else 0.0)
}

// Livestock find the breaches, so a ring does little until it's nearly whole.
fn ring_protection(is_standing: [Bool]) -> F64 {
  missing = is_standing.count(stands => not stands)
  whole_wall_protection * (1.0 - F64(missing) / F64(is_standing.size)).powi(8)
}
