import ./samples { site_of }
import ./site { Ground }

const churchyard = """
  ....=....
  ....=....
  ..ffEffxx
  ..f.=+fxx
  ..ffGCfxx
  ..fffffxx
  .........
  .........
  """

fn drawn(line: Line) -> Text {
  var text = ""
  for square in line.encloses.squares() {
    if square.column == 0 and square.row > 0 { text.add(" ") }
    text.add(if line.encloses.at(square) { "#" } else { "." })
  }

  text
}

test "a wall at the edge takes in the paths and clearings, and has a gate at the entrance" {
  line = Line.around(site_of(churchyard), 0)
  expect drawn(line)
    == "......... ......... ..#####.. ..#####.. ..#####.. ..#####.. ......... ........."
  expect line.sections.size == 17
  expect line.gates
    == [Side { inside: Square { column: 4, row: 2 }, outside: Square { column: 4, row: 1 } }]
}

test "a wall that's set back takes in pasture but no field, and has a gate on the path" {
  line = Line.around(site_of(churchyard), 8)
  expect drawn(line)
    == "......... .#######. .######.. .######.. .######.. .######.. .#######. ........."
  expect line.gates
    == [Side { inside: Square { column: 4, row: 1 }, outside: Square { column: 4, row: 0 } }]
}

// Walks in from beyond the map without crossing a section, by any route that keeps to the paths.
fn can_walk_to(site: Site, line: Line, goal: Square) -> Bool {
  var seen = Set.of([goal]), waiting: List<Square> = [goal]
  while waiting.pop() is some(here) {
    if site.ground(here) is none { return true }
    for next in here.neighbours() {
      is_walled = line.sections.has(Side { inside: here, outside: next })
        or line.sections.has(Side { inside: next, outside: here })
      if is_walled or seen.has(next) { continue }
      if site.ground(next) is none | some(:path | :gathering) {
        seen.add(next)
        waiting.push(next)
      }
    }
  }

  false
}

test "on any map, every entrance can still be walked to" {
  var rng = random.new(1), entrances = 0
  for _ in 0..3000 {
    map = List.filled_by(
      6,
      _ => List.filled_by(6, _ => "ffff..x====G+CE"[rng.below(15)]).into_text() else "",
    )
    land = site.read(map.join("\n")) catch _ { continue }
    line = Line.around(land, rng.below(15))
    for square in land.map.squares() {
      if land.ground(square) == :forest { expect line.encloses.at(square) }
      if land.ground(square) == :entrance {
        expect can_walk_to(land, line, square)
        entrances += 1
      }
    }
  }

  expect entrances > 1000
}

test "a wall protects little until it's nearly whole, and crumbles if it's left" {
  var wall = Wall.unbuilt(100), rng = random.new(1)
  wall.build(50)
  expect wall.missing() == 50 and wall.protection() < 0.01
  wall.build(50)
  expect wall.missing() == 0 and wall.protection() == 0.92
  for _ in 0..20 { wall.crumble(20, edit rng) }
  expect 50 < wall.missing() < 80
  expect Wall.unbuilt(0).protection() == 0.0
}
