// Slow walks over a map with a wall on it, for several modules' tests.
import ./grid { Square }
import ./line { Line }
import ./side { Side }
import ./site { Site }

// The symbols of the grounds that a walk may keep to.
pub const public_ground = "=EG+C"
pub const any_ground = "f.x=EG+C"

// The squares of the map that can be walked to from `start`, without crossing any of `barriers`.
pub fn walk_from(site: Site, start: Square, barriers: [Side], grounds: Str) -> Set<Square> {
  var seen = Set.of([start]), waiting: List<Square> = [start]
  while waiting.pop() is some(here) {
    for next in here.neighbours() {
      ground = site.ground(next) else continue
      if seen.has(next) or not grounds.contains("{ground.symbol}") { continue }
      if is_barred(barriers, here, next) { continue }
      seen.add(next)
      waiting.push(next)
    }
  }

  seen
}

// Whether one step from this square leaves the map, without crossing any of `barriers`.
pub fn is_way_off_map(site: Site, square: Square, barriers: [Side]) -> Bool {
  square.neighbours()
    .any(next => site.ground(next) is none and not is_barred(barriers, square, next))
}

fn is_barred(barriers: [Side], one: Square, other: Square) -> Bool {
  barriers.has(Side { inside: one, outside: other })
    or barriers.has(Side { inside: other, outside: one })
}

// The squares that can be walked to from `inside` without crossing the line, even at a gate.
pub fn patch_of(site: Site, line: Line, inside: Square) -> Set<Square> {
  walk_from(site, inside, line.sections + line.gates, any_ground)
}
