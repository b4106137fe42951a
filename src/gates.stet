// Where a wall is left open, and whose road gets which gate.
import ./grid { Grid, Square }
import ./side { Side }
import ./site { Site }

// Whether a wall between these squares would touch an entrance, or stop someone who's walking on
// public ground, or onto it from beyond the map.
pub spec fn bars_the_way(site: Site, inside: Square, outside: Square) -> Bool {
  site.ground(inside) is some(:entrance)
    or site.ground(outside) is some(:entrance)
    or (is_walked(site, inside) and (site.ground(outside) is none or is_walked(site, outside)))
}

// This names the grounds for itself, so that a slip in Ground's table can't change the claim too.
spec fn is_walked(site: Site, square: Square) -> Bool {
  site.ground(square) is some(:path | :entrance | :gathering | :grave | :church)
}

// The sides around one patch of enclosed ground. A forest that's in patches has a ring for each.
type Ring = List<Side>

// Which of the sides around the enclosed ground are gates. There are three kinds: those that the
// ground itself needs, each entrance's ways in, and one for a patch that would else be shut in.
pub fn sides_left_open(
  site: Site,
  encloses: Grid<Bool>,
  patches: Grid<Size?>,
  sides: [Side],
) -> Set<Side> {
  claim every side in sides {
    result.has(side) or not bars_the_way(site, side.inside, side.outside)
  }

  rings = sides.group_by(side => patches.at(side.inside)).values()
  entrances = site.map.squares().filter(square => site.map.at(square) is :entrance)
  var open = Set.of(sides.filter(side => needs_gate(site, side)))
  open.extend(ways_in(site, encloses, rings, entrances))
  for ring in rings {
    if not ring.any(side => open.has(side)) { open.add(handiest_side(site, ring, entrances)) }
  }

  open
}

// A side of an entrance, or one that public ground crosses, is a gate wherever the others go.
fn needs_gate(site: Site, side: Side) -> Bool {
  inside = site.map.at(side.inside)
  outside = site.ground(side.outside) else return inside.is_public
  inside is :entrance or outside is :entrance or (inside.is_public and outside.is_public)
}

// Each entrance goes in where its own paths come up to the wall. If they never do, one that stands
// back from the wall gets the section that's nearest to it.
fn ways_in(site: Site, encloses: Grid<Bool>, rings: [Ring], entrances: [Square]) -> List<Side> {
  walled = rings.flat_map(ring => ring.filter(side => not needs_gate(site, side)))
  owners = road_owners(site, encloses, entrances)
  var ways = List<Side>()
  for at, entrance in entrances {
    by_path =
      ways_in_by_path(site, entrance, rings, square => is_own_path(site, owners, at, square))
    ways.extend(by_path)
    if by_path.is_empty() and not encloses.at(entrance) {
      if walled.min_by(side => entrance.metres_to(side.outside)) is some(side) { ways.push(side) }
    }
  }

  ways
}

// The best place for a patch's only gate: on a path if one meets it, and near an entrance.
fn handiest_side(site: Site, ring: Ring, entrances: [Square]) -> Side {
  handiest = ring.min_by(side => {
    is_on_path = site.ground(side.outside)?.is_public else false
    (not is_on_path, entrances.map(entrance => entrance.metres_to(side.outside)).min() else 0.0)
  })

  handiest else panic("a patch has sides")
}

// Whether the square is a path that the entrance at this position may follow. One with no owner is
// inside the wall, or can only be reached through the inside, as a way on to another grove is. It
// has to serve every entrance that reaches it, or that grove would get no gate for their paths.
fn is_own_path(site: Site, owners: Grid<Size?>, entrance: Size, square: Square) -> Bool {
  is_path(site, square) and (owners.at(square) is none or owners.at(square) == entrance)
}

// Shares out the roads outside the wall. Each square goes to the entrance that has the shortest
// walk to it, and to none if it can only be reached through the inside.
fn road_owners(site: Site, encloses: Grid<Bool>, entrances: [Square]) -> Grid<Size?> {
  starts = entrances.map(entrance => first_steps_outside(site, encloses, entrance))
  site.map.nearest_walkers(starts, square => is_path(site, square) and not encloses.at(square))
}

// Where the entrance's paths are first outside the wall, which may be beyond the map. Walks are
// measured from here, or an entrance that's far inside could lose its own gate to another.
fn first_steps_outside(site: Site, encloses: Grid<Bool>, entrance: Square) -> List<Square> {
  var seen = Set<Square>(), front: List<Square> = [entrance]
  while not front.is_empty() {
    for square in replace(edit front, []) {
      for next in square.neighbours() {
        if (is_path(site, next) or not site.map.has(next)) and seen.add(next) { front.push(next) }
      }
    }

    outside = front.filter(square => not (encloses.has(square) and encloses.at(square)))
    if not outside.is_empty() { return outside }
  }

  panic("every entrance has a path to the edge of the map")
}

// For each path from the entrance and each ring that it comes up to, the side where it goes in: one
// that needs a gate anyway, or else the nearest. The paths are taken one by one, or a gate on the
// road outside would do for the path that leads on. Another entrance's way in doesn't count.
fn ways_in_by_path(
  site: Site,
  entrance: Square,
  rings: [Ring],
  may_follow: fn(Square) -> Bool,
) -> List<Side> {
  var ways = List<Side>()
  for start in entrance.neighbours() {
    reached = site.map.reached_from([start], may_follow)
    for ring in rings {
      met = ring.filter(side => {
        is_on_path = may_follow(side.outside) and reached.at(side.outside)
        side.outside == entrance
          or (is_on_path and (side.inside == entrance or site.map.at(side.inside) is not :entrance))
      })

      if met.min_by(side => (not needs_gate(site, side), entrance.metres_to(side.outside)))
          is some(side) {
        ways.push(side)
      }
    }
  }

  ways
}

// Any public ground serves as a path, as far as the next entrance.
fn is_path(site: Site, square: Square) -> Bool {
  site.ground(square) is some(ground) and ground.is_public and ground is not :entrance
}
