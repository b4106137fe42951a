// Which ground a wall takes in.
import ./grid { Grid, Square, square_metres }
import ./site { Site }

// Public ground that's longer than this many times its width is a path, and doesn't join two
// groves.
const most_widths_between_groves = 3

// A direction along a row or a column, as one step.
data Heading { east: Int, south: Int }

const eastward = Heading { east: 1, south: 0 }
const southward = Heading { east: 0, south: 1 }

fn Heading.to_the_left(self) -> Heading { Heading { east: @south, south: -@east } }
fn Heading.to_the_right(self) -> Heading { Heading { east: -@south, south: @east } }

fn Heading.steps_from(self, square: Square, steps: Int) -> Square {
  square.moved(steps * @east, steps * @south)
}

// A clearing that's surrounded is enclosed too, and gets no wall of its own.
pub fn enclosure(site: Site, setback_m: Int) -> Grid<Bool> {
  partings = partings_of(site)
  wanted =
    site.map.map_squares(square => partings.at(square) or is_in_setback(site, square, setback_m))
  reached = site.map.reached_from_outside(square => not wanted.at(square))
  site.map.map_squares(square => wanted.at(square) or not reached.at(square))
}

fn is_in_setback(site: Site, square: Square, setback_m: Int) -> Bool {
  if site.map.at(square) is :field { return false }

  var is_near_forest = false
  site.map.each_near(square, setback_m / square_metres, near => {
    if site.map.at(near) is :forest and square.metres_to(near) <= F64(setback_m) {
      is_near_forest = true
    }
  })

  is_near_forest
}

// Marks the public ground that only parts a forest, so that the wall should cross it. That's each
// straight strip with forest at both ends, unless it's a path across open country.
fn partings_of(site: Site) -> Grid<Bool> {
  var partings = site.map.map_squares(_ => false)
  for from in site.map.squares().filter(square => site.map.at(square) is :forest) {
    for heading in [eastward, southward] {
      strip = strip_beyond(site, from, heading)
      if not strip.ends_in_forest { continue }
      squares = List.filled_by(strip.length, at => heading.steps_from(from, at + 1))
      if squares.any(square => is_open_path(site, square, heading, strip.length)) { continue }
      for square in squares { partings.at(square) = true }
    }
  }

  partings
}

// Whether a strip with this heading and length is a path across open country at this square:
// narrow, and with no forest on either side.
fn is_open_path(site: Site, square: Square, heading: Heading, length: Size) -> Bool {
  left = strip_beyond(site, square, heading.to_the_left())
  right = strip_beyond(site, square, heading.to_the_right())
  width = left.length + 1 + right.length
  length > most_widths_between_groves * width
    and not left.ends_in_forest
    and not right.ends_in_forest
}

// A straight, unbroken row of squares of public ground, which may have none.
data Strip { length: Size, ends_in_forest: Bool }

fn strip_beyond(site: Site, from: Square, heading: Heading) -> Strip {
  var square = heading.steps_from(from, 1), length: Size = 0
  while site.ground(square) is some(ground) and ground.is_public {
    square = heading.steps_from(square, 1)
    length += 1
  }

  Strip { length, ends_in_forest: site.ground(square) == :forest }
}
