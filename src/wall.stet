// A dry-stone wall around the forest. It runs along the sides of squares and takes up none of them,
// so no tree is ever in its way.
import random { Rng }
import ./grid { Grid, Square, square_metres }
import ./site { Site }

// The side that two squares share.
pub data Side { inside: Square, outside: Square }

pub type Facing = north | east | south | west

// Which side of the inside square this is.
pub fn Side.facing(self) -> Facing {
  if @outside.row < @inside.row { return :north }
  if @outside.row > @inside.row { return :south }
  if @outside.column > @inside.column { :east } else { :west }
}

// A point where squares meet, named by the square to its south-east.
type Corner = Square

pub fn Side.ends(self) -> [Corner; 2] {
  (one, other) = (@inside, @outside)
  [
    Square { column: max(one.column, other.column), row: max(one.row, other.row) },
    Square { column: min(one.column, other.column) + 1, row: min(one.row, other.row) + 1 },
  ]
}

// An unbroken stretch of gates around one patch. Its place is the first square just inside them.
pub data Opening { place: Square, width_m: Int }

// An opening that's no wider than this lets in no more livestock than a single gate.
const widest_gate_m = 20

// Where a wall would go. Its sections and gates together surround the enclosed squares.
pub type Line {
  pub readonly encloses: Grid<Bool>,
  pub readonly sections: List<Side>,
  pub readonly gates: List<Side>,
  pub readonly wide_openings: List<Opening>,
  patches: Grid<Size?>,  // which patch each enclosed square is in
}

// Surrounds the forest, and the pasture that's within `setback_m` of it.
pub fn Line.around(site: Site, setback_m: Int) -> Line {
  claim every side in result.sections { not bars_the_way(site, side.inside, side.outside) }

  encloses = enclosure(site, setback_m)
  sides = outline(encloses)
  patches = grid.number_patches(encloses)
  opened = ways_in(site, encloses, sides.group_by(side => patches.at(side.inside)).values())
  gates = sides.filter(side => needs_gate(site, side) or opened.has(side))
  Line {
    encloses,
    patches,
    sections: sides.filter(side => not (needs_gate(site, side) or opened.has(side))),
    gates,
    wide_openings: openings(gates, patches).filter(opening => opening.width_m > widest_gate_m),
  }
}

// Whether a wall between these squares would touch an entrance, or stop someone who's walking on
// public ground, or onto it from beyond the map.
pub spec fn bars_the_way(site: Site, inside: Square, outside: Square) -> Bool {
  site.ground(inside) is some(:entrance)
    or site.ground(outside) is some(:entrance)
    or (is_walked(site, inside) and (site.ground(outside) is none or is_walked(site, outside)))
}

// This names the grounds for itself, so that a slip in Ground's table can't change the claim too.
spec fn is_walked(site: Site, square: Square) -> Bool {
  site.ground(square) is some(:path | :entrance | :gathering | :grave | :church)
}

fn needs_gate(site: Site, side: Side) -> Bool {
  inside = site.map.at(side.inside)
  outside = site.ground(side.outside) else return inside.is_public
  inside is :entrance or outside is :entrance or (inside.is_public and outside.is_public)
}

// The sides around one patch of enclosed ground. A forest that's in patches has a ring for each.
type Ring = List<Side>

// The sides to leave open, so that every entrance leads in, and no patch is shut in.
fn ways_in(site: Site, encloses: Grid<Bool>, rings: [Ring]) -> Set<Side> {
  entrances = site.map.squares().filter(square => site.map.at(square) is :entrance)
  walled = rings.flat_map(ring => ring.filter(side => not needs_gate(site, side)))
  owners = road_owners(site, encloses, entrances)
  var opened = Set<Side>()
  for at, entrance in entrances {
    by_path = ways_in_by_path(site, entrance, rings, square => {
      is_path(site, square) and (owners.at(square) is none or owners.at(square) == at)
    })

    opened.extend(by_path)
    if by_path.is_empty() and not encloses.at(entrance) {
      if walled.min_by(side => entrance.metres_to(side.outside)) is some(side) { opened.add(side) }
    }
  }

  for ring in rings {
    if ring.any(side => needs_gate(site, side) or opened.has(side)) { continue }
    handiest = ring.min_by(side => {
      is_on_path = site.ground(side.outside)?.is_public else false
      (not is_on_path, entrances.map(entrance => entrance.metres_to(side.outside)).min() else 0.0)
    })

    opened.add(handiest else panic("a patch has sides"))
  }

  opened
}

// Shares out the roads outside the wall. Each square goes to the entrance that has the shortest
// walk to it, and to none if it can only be reached through the inside.
fn road_owners(site: Site, encloses: Grid<Bool>, entrances: [Square]) -> Grid<Size?> {
  starts = entrances.map(entrance => first_steps_outside(site, encloses, entrance))
  site.map.nearest_walkers(starts, square => is_path(site, square) and not encloses.at(square))
}

// Where the entrance's paths are first outside the wall, which may be beyond the map. Walks are
// measured from here, or an entrance that's far inside could lose its own gate to another.
fn first_steps_outside(site: Site, encloses: Grid<Bool>, entrance: Square) -> List<Square> {
  var seen = Set<Square>(), front: List<Square> = [entrance]
  while not front.is_empty() {
    for square in replace(edit front, []) {
      for next in square.neighbours() {
        if (is_path(site, next) or not site.map.has(next)) and seen.add(next) { front.push(next) }
      }
    }

    outside = front.filter(square => not (encloses.has(square) and encloses.at(square)))
    if not outside.is_empty() { return outside }
  }

  panic("every entrance has a path to the edge of the map")
}

// For each path from the entrance and each ring that it comes up to, the side where it goes in: one
// that needs a gate anyway, or else the nearest. The paths are taken one by one, or a gate on the
// road outside would do for the path that leads on. Another entrance's way in doesn't count.
fn ways_in_by_path(
  site: Site,
  entrance: Square,
  rings: [Ring],
  is_own_path: fn(Square) -> Bool,
) -> List<Side> {
  var ways = List<Side>()
  for start in entrance.neighbours() {
    reached = site.map.reached_from([start], is_own_path)
    for ring in rings {
      met = ring.filter(side => {
        is_on_path = is_own_path(side.outside) and reached.at(side.outside)
        side.outside == entrance
          or (is_on_path and (side.inside == entrance or site.map.at(side.inside) is not :entrance))
      })

      if met.min_by(side => (not needs_gate(site, side), entrance.metres_to(side.outside)))
          is some(side) {
        ways.push(side)
      }
    }
  }

  ways
}

// Any public ground serves as a path, as far as the next entrance.
fn is_path(site: Site, square: Square) -> Bool {
  site.ground(square) is some(ground) and ground.is_public and ground is not :entrance
}

// A clearing that's surrounded is enclosed too, and gets no wall of its own.
fn enclosure(site: Site, setback_m: Int) -> Grid<Bool> {
  partings = partings_of(site)
  wanted =
    site.map.map_squares(square => partings.at(square) or is_in_setback(site, square, setback_m))
  reached = site.map.reached_from_outside(square => not wanted.at(square))
  site.map.map_squares(square => wanted.at(square) or not reached.at(square))
}

fn is_in_setback(site: Site, square: Square, setback_m: Int) -> Bool {
  if site.map.at(square) is :field { return false }

  var is_near_forest = false
  site.map.each_near(square, setback_m / square_metres, near => {
    if site.map.at(near) is :forest and square.metres_to(near) <= F64(setback_m) {
      is_near_forest = true
    }
  })

  is_near_forest
}

// Marks the public ground that only parts a forest, so that the wall should cross it. That's each
// straight strip with forest at both ends, unless it's a path across open country.
fn partings_of(site: Site) -> Grid<Bool> {
  var partings = site.map.map_squares(_ => false)
  for from in site.map.squares().filter(square => site.map.at(square) is :forest) {
    for (east, south) in [(1, 0), (0, 1)] {
      strip = strip_beyond(site, from, east, south)
      if not strip.ends_in_forest { continue }
      squares = List.filled_by(strip.length, at => from.moved((at + 1) * east, (at + 1) * south))
      if squares.any(square => is_open_path(site, square, strip.length, south, east)) { continue }
      for square in squares { partings.at(square) = true }
    }
  }

  partings
}

// Whether a strip of this length is a path across open country at this square: narrow, and with no
// forest on either side. `east` and `south` point across the strip.
fn is_open_path(site: Site, square: Square, length: Size, east: Int, south: Int) -> Bool {
  one = strip_beyond(site, square, east, south)
  other = strip_beyond(site, square, -east, -south)
  width = one.length + 1 + other.length
  length > 3 * width and not one.ends_in_forest and not other.ends_in_forest
}

// A straight, unbroken row of squares of public ground, which may have none.
data Strip { length: Size, ends_in_forest: Bool }

fn strip_beyond(site: Site, from: Square, east: Int, south: Int) -> Strip {
  var square = from.moved(east, south), length: Size = 0
  while site.ground(square) is some(ground) and ground.is_public {
    square = square.moved(east, south)
    length += 1
  }

  Strip { length, ends_in_forest: site.ground(square) == :forest }
}

fn outline(encloses: Grid<Bool>) -> List<Side> {
  var sides = List<Side>()
  for inside in encloses.squares() {
    if not encloses.at(inside) { continue }
    for outside in inside.neighbours() {
      if not (encloses.has(outside) and encloses.at(outside)) {
        sides.push(Side { inside, outside })
      }
    }
  }

  sides
}

// Joins the gates end to end. Patches may touch at a corner, but their gates don't join there. The
// gates come in reading order, and so do the openings, with the wider first in a tie.
fn openings(gates: [Side], patches: Grid<Size?>) -> List<Opening> {
  var meeting = Map<(Size?, Corner), List<Side>>()
  for gate in gates {
    for end in gate.ends() {
      meeting.get_or_insert((patches.at(gate.inside), end), []).push(gate)
    }
  }

  var found = List<Opening>(), joined = Set<Side>()
  for first in gates {
    if joined.has(first) { continue }
    var waiting: List<Side> = [first], width_m = 0
    while waiting.pop() is some(gate) {
      if not joined.add(gate) { continue }
      width_m += square_metres
      for end in gate.ends() { waiting.extend(meeting[(patches.at(gate.inside), end)]) }
    }

    found.push(Opening { place: first.inside, width_m })
  }

  found.sorted_by(opening => (opening.place.row, opening.place.column, -opening.width_m))
}

// The share of the grazing that a whole wall stops. Some livestock still come in by the gates.
const whole_wall_protection = 0.92

// Which of a line's sections are standing.
pub type Wall { pub readonly is_standing: List<Bool> }
  claim every method { @is_standing.size == old @is_standing.size }

pub fn Wall.unbuilt(sections: Size) -> Wall { Wall { is_standing: List.filled(sections, false) } }

pub fn Wall.missing(self) -> Size {
  claim result + @is_standing.count(is_standing => is_standing) == @is_standing.size

  @is_standing.count(is_standing => not is_standing)
}

// Whether these positions are, once each, just those that stand in `after` and didn't in `before`.
pub spec fn went_up(built: [Size], before: Wall, after: Wall) -> Bool {
  before.is_standing.size == after.is_standing.size
    and (every at in built { at < after.is_standing.size })
    and every at in 0..after.is_standing.size {
      built.count(other => other == at)
        == if after.is_standing[at] and not before.is_standing[at] { 1 } else { 0 }
    }
}

// Returns the positions of the sections that went up.
pub fn Wall.build(edit self, sections: Size) -> List<Size> {
  require sections <= @missing()
  claim @missing() == old @missing() - sections
  claim result.size == sections and went_up(result, old self, self)

  var built = List<Size>()
  for _ in 0..sections {
    invariant every at in 0..@is_standing.size { @is_standing[at] or not (old @is_standing)[at] }

    at = @is_standing.find(false) else panic("that many sections are missing")
    @is_standing[at] = true
    built.push(at)
  }

  built
}

pub fn Wall.crumble(edit self, life_years: Int, edit rng: Rng) {
  claim @missing() >= old @missing()

  for edit is_standing in @is_standing {
    if rng.chance(1.0 / F64(life_years)) { is_standing = false }
  }
}

// The share of the grazing that's stopped on each square, by the ring of wall around its patch.
pub fn Wall.protection(self, line: Line) -> Grid<F64> {
  var rings = Map<Size?, List<Bool>>()
  for at, side in line.sections {
    rings.get_or_insert(line.patches.at(side.inside), []).push(@is_standing[at])
  }

  // What's too wide for a gate counts as sections that are always missing.
  for opening in line.wide_openings {
    missing = (opening.width_m - widest_gate_m) / square_metres
    rings.get_or_insert(line.patches.at(opening.place), []).grow_by(missing, false)
  }

  var stopped = Map<Size?, F64>()
  for patch, is_standing in rings { stopped[patch] = ring_protection(is_standing) }

  // Open country has no ring, and nor has a lone square with only gates around it.
  line.patches.map_squares(square => stopped.get(line.patches.at(square)) else 0.0)
}

// Livestock find the breaches, so a ring does little until it's nearly whole.
fn ring_protection(is_standing: [Bool]) -> F64 {
  missing = is_standing.count(stands => not stands)
  whole_wall_protection * (1.0 - F64(missing) / F64(is_standing.size)).powi(8)
}
