import random
import ./grid { Square }
import ./samples { drawn_site, site_of, squares_of }
import ./walks { any_ground, is_way_off_map, patch_of, walk_from }

const churchyard = """
  ....=....
  ....=....
  ..ffEffxx
  ..f.=+fxx
  ..ffGCfxx
  ..fffffxx
  .........
  .........
  """

fn drawn(line: Line) -> Text {
  var text = ""
  for square in line.encloses.squares() {
    if square.column == 0 and square.row > 0 { text.add(" ") }
    text.add(if line.encloses.at(square) { "#" } else { "." })
  }

  text
}

test "a wall at the edge takes in the paths and clearings, and has a gate at the entrance" {
  line = Line.around(site_of(churchyard), 0)
  expect drawn(line)
    == "......... ......... ..#####.. ..#####.. ..#####.. ..#####.. ......... ........."
  expect line.sections.size == 17
  expect line.gates
    == [Side { inside: Square { column: 4, row: 2 }, outside: Square { column: 4, row: 1 } }]
}

test "a wall that's set back takes in pasture but no field, and has a gate on the path" {
  line = Line.around(site_of(churchyard), 8)
  expect drawn(line)
    == "......... .#######. .######.. .######.. .######.. .######.. .#######. ........."
  expect line.gates
    == [Side { inside: Square { column: 4, row: 1 }, outside: Square { column: 4, row: 0 } }]
}

// Visits those of 6,000 random maps that can be read, each with a wall at a random setback. The
// later half have little forest, so that it's in patches, with entrances standing back from them.
pub fn each_random_line(visit: fn(Site, Line)) {
  var rng = random.new(1)
  for count in 0..6000 {
    symbols = if count < 3000 { "ffff..x====G+CE" } else { "ff....x======CE" }
    land = drawn_site(() => {
      List.filled_by(6, _ => List.filled_by(6, _ => symbols[rng.below(15)]).utf8_lossy()).join("\n")
    }) catch _ {
      continue
    }

    visit(land, Line.around(land, rng.below(15)))
  }
}

test "on any map, the wall shuts nothing in" {
  each_random_line((land, line) => {
    var reached = Set<Square>()
    for inside in land.map.squares() {
      if is_way_off_map(land, inside, line.sections) and not reached.has(inside) {
        reached.add_all(walk_from(land, inside, line.sections, any_ground))
      }
    }

    expect reached.size == land.map.squares().size
  })
}

test "on any map, the line goes all the way round, with no gate that nobody needs" {
  each_random_line((land, line) => {
    var boundary = 0
    for inside in land.map.squares().filter(square => line.encloses.at(square)) {
      for outside in inside.neighbours() {
        if land.map.has(outside) and line.encloses.at(outside) { continue }
        side = Side { inside, outside }
        expect line.sections.has(side) != line.gates.has(side)
        boundary += 1
      }
    }

    expect line.sections.size + line.gates.size == boundary

    // A gate is at an entrance or on public ground, but for a patch's only one, and one for each
    // path of an entrance that stands back from the patch.
    others = line.gates.filter(gate => {
      ends = [gate.inside, gate.outside].filter_map(square => land.ground(square))
      not ends.has(:entrance) and ends.any(ground => ground is :forest | :pasture | :field)
    })

    for other in others {
      patch = patch_of(land, line, other.inside)
      if line.gates.count(gate => patch.has(gate.inside)) == 1 { continue }
      paths = squares_of(land, :entrance).sum(entrance => {
        around = entrance.neighbours()
        if patch.has(entrance) or around.any(next => patch.has(next)) { return 0 }
        max(
          1,
          around.count(next => land.ground(next) is some(:path | :gathering | :grave | :church)),
        )
      })

      expect others.count(gate => patch.has(gate.inside)) <= paths
    }
  })
}
