import ./samples { drawn_site, site_of }
import ./site { Ground }
import ./walks { any_ground, is_way_off_map, patch_of, public_ground, walk_from }

const churchyard = """
  ....=....
  ....=....
  ..ffEffxx
  ..f.=+fxx
  ..ffGCfxx
  ..fffffxx
  .........
  .........
  """

fn drawn(line: Line) -> Text {
  var text = ""
  for square in line.encloses.squares() {
    if square.column == 0 and square.row > 0 { text.add(" ") }
    text.add(if line.encloses.at(square) { "#" } else { "." })
  }

  text
}

test "a wall at the edge takes in the paths and clearings, and has a gate at the entrance" {
  line = Line.around(site_of(churchyard), 0)
  expect drawn(line)
    == "......... ......... ..#####.. ..#####.. ..#####.. ..#####.. ......... ........."
  expect line.sections.size == 17
  expect line.gates
    == [Side { inside: Square { column: 4, row: 2 }, outside: Square { column: 4, row: 1 } }]
}

test "a wall that's set back takes in pasture but no field, and has a gate on the path" {
  line = Line.around(site_of(churchyard), 8)
  expect drawn(line)
    == "......... .#######. .######.. .######.. .######.. .######.. .#######. ........."
  expect line.gates
    == [Side { inside: Square { column: 4, row: 1 }, outside: Square { column: 4, row: 0 } }]
}

// Checks that a wall with no setback takes in just the squares that `is_inside` picks, both on the
// map that `symbol` draws and on that map turned on its side. Both are given a column and a row.
fn check_enclosed(
  columns: Size,
  rows: Size,
  symbol: fn(Int, Int) -> Str,
  is_inside: fn(Int, Int) -> Bool,
) {
  across =
    List.filled_by(rows, row => List.filled_by(columns, column => symbol(column, row)).join(""))
  down =
    List.filled_by(columns, column => List.filled_by(rows, row => symbol(column, row)).join(""))
  line = Line.around(site_of(across.join("\n")), 0)
  turned = Line.around(site_of(down.join("\n")), 0)
  for square in line.encloses.squares() {
    expect line.encloses.at(square) == is_inside(square.column, square.row)
    expect turned.encloses.at(Square { column: square.row, row: square.column })
      == is_inside(square.column, square.row)
  }
}

test "a wall takes in none of a path across open country, whatever lies beside it" {
  var rng = random.new(1)
  for _ in 0..300 {
    // The groves are columns 1 to 4, and the four from `east`. The path may go on into them.
    (width, reach, country) = (1 + rng.below(3), rng.below(4), [".", "x"][rng.below(2)])
    east = 5 + 3 * width + 1 + rng.below(20)
    top = 2 + rng.below(5 - width)

    // Gathering ground lies beside the path for part of its way, and a road may cross it.
    (first, last) = (6 + rng.below(east - 6), 6 + rng.below(east - 6))
    (depth, crossing) = (rng.below(4), 6 + rng.below(2 * east))
    check_enclosed(
      east + 5,
      9,
      (column, row) => {
        if top <= row < top + width and 5 - reach <= column < east + reach { return "=" }
        if in_groves(east, column, row) { return "f" }
        if column == crossing and column < east - 1 { return "=" }
        if first <= column < last and top <= row < top + width + depth { "G" } else { country }
      },
      (column, row) => in_groves(east, column, row),
    )
  }
}

fn in_groves(east: Int, column: Int, row: Int) -> Bool {
  1 <= row <= 6 and (1 <= column <= 4 or east <= column < east + 4)
}

test "a wall takes in a road or a clearing that only parts a forest" {
  (depth, width) = (each(1, 2, 5, 12), each(1, 2, 5, 12, 15))
  (parting, beyond) = (each("=", "G"), each(".", "x", "="))
  if width > 3 * depth { return }
  check_enclosed(
    width + 8,
    depth + 2,
    (column, row) => {
      is_between = 4 <= column < 4 + width
      if row == 0 or row > depth {
        return if is_between { beyond } else { "." }
      }

      if is_between { parting } else if 1 <= column <= width + 6 { "f" } else { "." }
    },
    (column, row) => 1 <= row <= depth and 1 <= column <= width + 6,
  )
}

test "a strip joins two groves only if it's at most three times as long as it's wide" {
  width = each(1, 2, 3)
  for (length, sections) in [(3 * width, 8 * width + 4), (3 * width + 1, 4 * width + 4)] {
    rows = "f{"=".repeat(length)}f\n".repeat(width)
    pasture = ".".repeat(length + 2) + "\n"
    line = Line.around(site_of(pasture + rows + pasture), 0)
    expect line.encloses.at(Square { column: 1, row: 1 }) == (length == 3 * width)
    expect line.sections.size + line.gates.size == sections
  }
}

// Visits those of 6,000 random maps that can be read, each with a wall at a random setback. The
// later half have little forest, so that it's in patches, with entrances standing back from them.
fn each_random_line(visit: fn(Site, Line)) {
  var rng = random.new(1)
  for count in 0..6000 {
    symbols = if count < 3000 { "ffff..x====G+CE" } else { "ff....x======CE" }
    land = drawn_site(() => {
      List.filled_by(6, _ => List.filled_by(6, _ => symbols[rng.below(15)]).utf8_lossy()).join("\n")
    }) catch _ {
      continue
    }

    visit(land, Line.around(land, rng.below(15)))
  }
}

fn squares_of(site: Site, ground: Ground) -> List<Square> {
  site.map.squares().filter(square => site.ground(square) == ground)
}

test "on any map, every entrance can still be walked to" {
  var entrances = 0
  each_random_line((land, line) => {
    for square in squares_of(land, :forest) { expect line.encloses.at(square) }
    for square in squares_of(land, :entrance) {
      paths = walk_from(land, square, line.sections, "=G")
      expect paths.any(at => is_way_off_map(land, at, line.sections))
      entrances += 1
    }
  })

  expect entrances > 1000
}

test "on any map, the ways on from an entrance to the church and the graves stay open" {
  var churches = 0
  each_random_line((land, line) => {
    for entrance in squares_of(land, :entrance) {
      before = walk_from(land, entrance, [], public_ground)
      expect walk_from(land, entrance, line.sections, public_ground) == before
      churches += before.count(square => land.ground(square) == :church)
    }
  })

  expect churches > 500
}

test "on any map, a path can be followed past a corner, unless forest is on both sides" {
  var corners = 0
  each_random_line((land, line) => {
    for upper in squares_of(land, :path) {
      for east in [-1, 1] {
        lower = upper.moved(east, 1)
        beside = [upper.moved(east, 0), upper.moved(0, 1)]
        if land.ground(lower) != :path or beside.all(at => land.ground(at) == :forest) { continue }
        expect walk_from(land, upper, line.sections, public_ground).has(lower)
        corners += 1
      }
    }
  })

  expect corners > 1000
}

test "a wall leaves a gate where a path meets the church or a grave" {
  line = Line.around(site_of("..fff\n=={each("C", "+")}ff\n..fff"), 0)
  expect line.gates
    == [Side { inside: Square { column: 2, row: 1 }, outside: Square { column: 1, row: 1 } }]
}

fn gates_on(map: Str) -> List<((Int, Int), (Int, Int))> {
  Line.around(site_of(map), 0).gates.map(gate => {
    ((gate.outside.column, gate.outside.row), (gate.inside.column, gate.inside.row))
  })
}

test "an entrance that stands back from the forest gets a gate where its path meets the wall" {
  expect gates_on("....fff\n=E==fCf\n....fff") == [((3, 1), (4, 1))]
  expect gates_on("=E.fff\n.=.fCf\n.=.fff\n.===..") == [((3, 3), (3, 2))]

  // With no path onward, the gate faces the entrance.
  expect gates_on("...fff\n=E.fCf\n...fff") == [((2, 1), (3, 1))]

  // It doesn't have to share another entrance's gate.
  expect gates_on("===Eff\n=..fCf\n=E=fff").has(((2, 2), (3, 2)))
  expect gates_on("===Eff\n=..fCf\n=E.fff").has(((2, 2), (3, 2)))

  // A path that already leads in needs no other.
  expect gates_on("...fff\n=E==Cf\n...fff") == [((2, 1), (3, 1))]
}

test "a path with no entrance gets a gate only if its patch would have none" {
  expect gates_on("...fff\n===fCf\n...fff") == [((2, 1), (3, 1))]
  expect gates_on("...fff\n===fCE\n...fff") == [((6, 1), (5, 1))]
}

test "an entrance's path to the church isn't walled off because it passes a smaller patch" {
  way_in = ((5, 1), (6, 1))
  expect gates_on("..f...fff\n=E====fCf\n......fff").has(way_in)
  expect gates_on(".f....fff\n=E====fCf\n.f....fff").has(way_in)
}

test "an entrance's path isn't walled off because the road outside leads to another gate" {
  map = """
    =======..
    =.....=..
    =...ff=ff
    =E==ffCff
    ....fffff
    """
  expect gates_on(map).has(((3, 3), (4, 3)))
}

test "an entrance's gate stays its own when another is nearer to it by way of the church" {
  expect gates_on("........fff.\n=E=======CE=\n........fff.")
    == [((7, 1), (8, 1)), ((11, 1), (10, 1))]
}

// A forest whose west side is at column 20, with a few entrances in or before it. Each has a
// straight road from the west, and may have a path on, which may end at a church.
fn separate_roads(edit rng: Rng) -> List<Text> {
  List.filled_by(11, row => {
    land = ".".repeat(20) + "ffffff."
    if row % 2 == 0 or rng.chance(0.4) { return land }
    behind = 1 + rng.below(23)
    way = "=".repeat(behind) + "E" + "=".repeat(rng.below(24 - behind)) + "C".repeat(rng.below(2))
    way + land[way.size..]
  })
}

test "a lane that joins the roads behind the entrances, clear of the wall, changes no gate" {
  var rng = random.new(1)
  for _ in 0..1000 {
    rows = separate_roads(edit rng)
    setback_m = 5 * rng.below(11)
    first_entrance = rows.filter_map(row => row.find('E')).min() else continue
    lane = rng.below(min(first_entrance, 19 - setback_m / 5))
    joined = rows.map(row => "{row[..lane]}={row[lane + 1..]}")
    expect Line.around(site_of(joined.join("\n")), setback_m).gates
      == Line.around(site_of(rows.join("\n")), setback_m).gates
  }
}

test "a church isn't shut in because no entrance leads to its patch" {
  expect gates_on("=Ef..fff\n..f..fCf\n.....fff").has(((4, 0), (5, 0)))
}

test "on any map, every entrance still leads inside the wall" {
  var outside = 0
  each_random_line((land, line) => {
    for entrance in squares_of(land, :entrance) {
      expect walk_from(land, entrance, line.sections, any_ground).any(at => line.encloses.at(at))
      if not line.encloses.at(entrance) { outside += 1 }
    }
  })

  expect outside > 100
}

// How many steps it takes to each square, from the nearest of `starts`.
fn steps_from(starts: [Square], may_step_on: fn(Square) -> Bool) -> Map<Square, Int> {
  var steps = Map.of(starts, start => (start, 0))
  loop {
    before = steps.size
    for here in steps.keys() {
      for next in here.neighbours() {
        if may_step_on(next) and not steps.has(next) { steps[next] = steps[here] + 1 }
      }
    }

    if steps.size == before { return steps }
  }
}

// A slow model of README.md's rule: the entrance that each square of road outside the wall is for.
fn owners_of(land: Site, line: Line) -> Map<Square, Square> {
  ways = [Ground.path, :gathering, :grave, :church].flat_map(ground => squares_of(land, ground))
  roads = ways.filter(square => not line.encloses.at(square))
  var owners = Map<Square, Square>(), shortest = Map<Square, Int>()
  for entrance in squares_of(land, :entrance) {
    out = steps_from([entrance], square => {
      ways.has(square)
        or (not land.map.has(square) and square.neighbours().any(n => land.map.has(n)))
    })

    outside = out.keys().filter(square => roads.has(square) or not land.map.has(square))
    first = outside.map(square => out[square]).min()
    starts = roads.filter(square => out.get(square) == first)
    for square, steps in steps_from(starts, square => roads.has(square)) {
      if shortest.get(square) is some(best) and best <= steps { continue }
      shortest[square] = steps
      owners[square] = entrance
    }
  }

  owners
}

// Each of the entrance's paths, as far as another entrance or its stretch of road.
fn own_paths(land: Site, line: Line, entrance: Square) -> List<Set<Square>> {
  owners = owners_of(land, line)
  own = land.map.squares().filter(square => {
    land.ground(square) is some(:path | :gathering | :grave | :church)
      and (owners.get(square) else entrance) == entrance
  })

  entrance.neighbours()
    .filter(start => own.has(start))
    .map(start => Set.of(steps_from([start], square => own.has(square)).keys()))
}

test "on any map, an entrance's own paths lead into every patch whose wall they come up to" {
  var meetings = 0
  each_random_line((land, line) => {
    for entrance in squares_of(land, :entrance) {
      for path in own_paths(land, line, entrance) {
        for side in line.sections.filter(side => path.has(side.outside)) {
          patch = patch_of(land, line, side.inside)
          expect patch.has(entrance) or line.gates.any(gate => {
            patch.has(gate.inside) and (gate.outside == entrance or path.has(gate.outside))
          })

          meetings += 1
        }
      }
    }
  })

  expect meetings > 1000
}

test "on any map, an entrance that stands back has a gate on its own path, or else nearest to it" {
  var without_path = 0
  each_random_line((land, line) => {
    for entrance in squares_of(land, :entrance).filter(square => not line.encloses.at(square)) {
      paths = own_paths(land, line, entrance)
      has_own_gate = line.gates.any(gate => {
        gate.outside == entrance
          or (paths.any(path => path.has(gate.outside)) and land.ground(gate.inside) != :entrance)
      })

      if has_own_gate { continue }
      without_path += 1
      expect line.gates.any(gate => {
        line.sections.all(
          side => entrance.metres_to(gate.outside) <= entrance.metres_to(side.outside)
        )
      })
    }
  })

  expect without_path > 100
}

test "on any map, the wall shuts nothing in" {
  each_random_line((land, line) => {
    var reached = Set<Square>()
    for inside in land.map.squares() {
      if is_way_off_map(land, inside, line.sections) and not reached.has(inside) {
        reached.add_all(walk_from(land, inside, line.sections, any_ground))
      }
    }

    expect reached.size == land.map.squares().size
  })
}

test "on any map, the line goes all the way round, with no gate that nobody needs" {
  each_random_line((land, line) => {
    var boundary = 0
    for inside in land.map.squares().filter(square => line.encloses.at(square)) {
      for outside in inside.neighbours() {
        if land.map.has(outside) and line.encloses.at(outside) { continue }
        side = Side { inside, outside }
        expect line.sections.has(side) != line.gates.has(side)
        boundary += 1
      }
    }

    expect line.sections.size + line.gates.size == boundary

    // A gate is at an entrance or on public ground, but for a patch's only one, and one for each
    // path of an entrance that stands back from the patch.
    others = line.gates.filter(gate => {
      ends = [gate.inside, gate.outside].filter_map(square => land.ground(square))
      not ends.has(:entrance) and ends.any(ground => ground is :forest | :pasture | :field)
    })

    for other in others {
      patch = patch_of(land, line, other.inside)
      if line.gates.count(gate => patch.has(gate.inside)) == 1 { continue }
      paths = squares_of(land, :entrance).sum(entrance => {
        around = entrance.neighbours()
        if patch.has(entrance) or around.any(next => patch.has(next)) { return 0 }
        max(
          1,
          around.count(next => land.ground(next) is some(:path | :gathering | :grave | :church)),
        )
      })

      expect others.count(gate => patch.has(gate.inside)) <= paths
    }
  })
}

test "a wall protects little until it's nearly whole, and crumbles if it's left" {
  var wall = Wall.unbuilt(100), rng = random.new(1)
  _ = wall.build(50)
  expect wall.missing() == 50 and ring_protection(wall.is_standing) < 0.01
  _ = wall.build(40)
  expect ring_protection(wall.is_standing).to_fixed(2) == "0.40"
  _ = wall.build(10)
  expect wall.missing() == 0 and ring_protection(wall.is_standing) == 0.92
  for _ in 0..20 { wall.crumble(20, edit rng) }
  expect 50 < wall.missing() < 80
}

test "a line that's all gates protects nothing" {
  line = Line.around(site_of("===\n=f=\n==="), 8)
  expect line.sections.is_empty()
  expect Wall.unbuilt(0).protection(line).at(Square { column: 1, row: 1 }) == 0.0
}
