// Which ground a wall takes in.
import ./grid { Grid, Square, square_metres }
import ./site { Site }

// A clearing that's surrounded is enclosed too, and gets no wall of its own.
pub fn enclosure(site: Site, setback_m: Int) -> Grid<Bool> {
  partings = partings_of(site)
  wanted =
    site.map.map_squares(square => partings.at(square) or is_in_setback(site, square, setback_m))
  reached = site.map.reached_from_outside(square => not wanted.at(square))
  site.map.map_squares(square => wanted.at(square) or not reached.at(square))
}

fn is_in_setback(site: Site, square: Square, setback_m: Int) -> Bool {
  if site.map.at(square) is :field { return false }

  var is_near_forest = false
  site.map.each_near(square, setback_m / square_metres, near => {
    if site.map.at(near) is :forest and square.metres_to(near) <= F64(setback_m) {
      is_near_forest = true
    }
  })

  is_near_forest
}

// Marks the public ground that only parts a forest, so that the wall should cross it. That's each
// straight strip with forest at both ends, unless it's a path across open country.
fn partings_of(site: Site) -> Grid<Bool> {
  var partings = site.map.map_squares(_ => false)
  for from in site.map.squares().filter(square => site.map.at(square) is :forest) {
    for (east, south) in [(1, 0), (0, 1)] {
      strip = strip_beyond(site, from, east, south)
      if not strip.ends_in_forest { continue }
      squares = List.filled_by(strip.length, at => from.moved((at + 1) * east, (at + 1) * south))
      if squares.any(square => is_open_path(site, square, strip.length, south, east)) { continue }
      for square in squares { partings.at(square) = true }
    }
  }

  partings
}

// Whether a strip of this length is a path across open country at this square: narrow, and with no
// forest on either side. `east` and `south` point across the strip.
fn is_open_path(site: Site, square: Square, length: Size, east: Int, south: Int) -> Bool {
  one = strip_beyond(site, square, east, south)
  other = strip_beyond(site, square, -east, -south)
  width = one.length + 1 + other.length
  length > 3 * width and not one.ends_in_forest and not other.ends_in_forest
}

// A straight, unbroken row of squares of public ground, which may have none.
data Strip { length: Size, ends_in_forest: Bool }

fn strip_beyond(site: Site, from: Square, east: Int, south: Int) -> Strip {
  var square = from.moved(east, south), length: Size = 0
  while site.ground(square) is some(ground) and ground.is_public {
    square = square.moved(east, south)
    length += 1
  }

  Strip { length, ends_in_forest: site.ground(square) == :forest }
}
