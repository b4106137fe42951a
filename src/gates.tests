import random { Rng }
import ./line { Line, each_random_line }
import ./samples { site_of, squares_of }
import ./site { Ground }
import ./walks { any_ground, is_way_off_map, patch_of, public_ground, walk_from }

test "on any map, every entrance can still be walked to" {
  var entrances = 0
  each_random_line((land, line) => {
    for square in squares_of(land, :forest) { expect line.encloses.at(square) }
    for square in squares_of(land, :entrance) {
      paths = walk_from(land, square, line.sections, "=G")
      expect paths.any(at => is_way_off_map(land, at, line.sections))
      entrances += 1
    }
  })

  expect entrances > 1000
}

test "on any map, the ways on from an entrance to the church and the graves stay open" {
  var churches = 0
  each_random_line((land, line) => {
    for entrance in squares_of(land, :entrance) {
      before = walk_from(land, entrance, [], public_ground)
      expect walk_from(land, entrance, line.sections, public_ground) == before
      churches += before.count(square => land.ground(square) == :church)
    }
  })

  expect churches > 500
}

test "on any map, a path can be followed past a corner, unless forest is on both sides" {
  var corners = 0
  each_random_line((land, line) => {
    for upper in squares_of(land, :path) {
      for east in [-1, 1] {
        lower = upper.moved(east, 1)
        beside = [upper.moved(east, 0), upper.moved(0, 1)]
        if land.ground(lower) != :path or beside.all(at => land.ground(at) == :forest) { continue }
        expect walk_from(land, upper, line.sections, public_ground).has(lower)
        corners += 1
      }
    }
  })

  expect corners > 1000
}

test "a wall leaves a gate where a path meets the church or a grave" {
  line = Line.around(site_of("..fff\n=={each("C", "+")}ff\n..fff"), 0)
  expect line.gates
    == [Side { inside: Square { column: 2, row: 1 }, outside: Square { column: 1, row: 1 } }]
}

fn gates_on(map: Str) -> List<((Int, Int), (Int, Int))> {
  Line.around(site_of(map), 0).gates.map(gate => {
    ((gate.outside.column, gate.outside.row), (gate.inside.column, gate.inside.row))
  })
}

test "an entrance that stands back from the forest gets a gate where its path meets the wall" {
  expect gates_on("....fff\n=E==fCf\n....fff") == [((3, 1), (4, 1))]
  expect gates_on("=E.fff\n.=.fCf\n.=.fff\n.===..") == [((3, 3), (3, 2))]

  // With no path onward, the gate faces the entrance.
  expect gates_on("...fff\n=E.fCf\n...fff") == [((2, 1), (3, 1))]

  // It doesn't have to share another entrance's gate.
  expect gates_on("===Eff\n=..fCf\n=E=fff").has(((2, 2), (3, 2)))
  expect gates_on("===Eff\n=..fCf\n=E.fff").has(((2, 2), (3, 2)))

  // A path that already leads in needs no other.
  expect gates_on("...fff\n=E==Cf\n...fff") == [((2, 1), (3, 1))]
}

test "a path with no entrance gets a gate only if its patch would have none" {
  expect gates_on("...fff\n===fCf\n...fff") == [((2, 1), (3, 1))]
  expect gates_on("...fff\n===fCE\n...fff") == [((6, 1), (5, 1))]
}

test "an entrance's path to the church isn't walled off because it passes a smaller patch" {
  way_in = ((5, 1), (6, 1))
  expect gates_on("..f...fff\n=E====fCf\n......fff").has(way_in)
  expect gates_on(".f....fff\n=E====fCf\n.f....fff").has(way_in)
}

test "an entrance's path isn't walled off because the road outside leads to another gate" {
  map = """
    =======..
    =.....=..
    =...ff=ff
    =E==ffCff
    ....fffff
    """
  expect gates_on(map).has(((3, 3), (4, 3)))
}

test "an entrance's gate stays its own when another is nearer to it by way of the church" {
  expect gates_on("........fff.\n=E=======CE=\n........fff.")
    == [((7, 1), (8, 1)), ((11, 1), (10, 1))]
}

// A forest whose west side is at column 20, with a few entrances in or before it. Each has a
// straight road from the west, and may have a path on, which may end at a church.
fn separate_roads(edit rng: Rng) -> List<Text> {
  List.filled_by(11, row => {
    land = ".".repeat(20) + "ffffff."
    if row % 2 == 0 or rng.chance(0.4) { return land }
    behind = 1 + rng.below(23)
    way = "=".repeat(behind) + "E" + "=".repeat(rng.below(24 - behind)) + "C".repeat(rng.below(2))
    way + land[way.size..]
  })
}

test "a lane that joins the roads behind the entrances, clear of the wall, changes no gate" {
  var rng = random.new(1)
  for _ in 0..1000 {
    rows = separate_roads(edit rng)
    setback_m = 5 * rng.below(11)
    first_entrance = rows.filter_map(row => row.find('E')).min() else continue
    lane = rng.below(min(first_entrance, 19 - setback_m / 5))
    joined = rows.map(row => "{row[..lane]}={row[lane + 1..]}")
    expect Line.around(site_of(joined.join("\n")), setback_m).gates
      == Line.around(site_of(rows.join("\n")), setback_m).gates
  }
}

test "a church isn't shut in because no entrance leads to its patch" {
  expect gates_on("=Ef..fff\n..f..fCf\n.....fff").has(((4, 0), (5, 0)))
}

test "on any map, every entrance still leads inside the wall" {
  var outside = 0
  each_random_line((land, line) => {
    for entrance in squares_of(land, :entrance) {
      expect walk_from(land, entrance, line.sections, any_ground).any(at => line.encloses.at(at))
      if not line.encloses.at(entrance) { outside += 1 }
    }
  })

  expect outside > 100
}

// How many steps it takes to each square, from the nearest of `starts`.
fn steps_from(starts: [Square], may_step_on: fn(Square) -> Bool) -> Map<Square, Int> {
  var steps = Map.of(starts, start => (start, 0))
  loop {
    before = steps.size
    for here in steps.keys() {
      for next in here.neighbours() {
        if may_step_on(next) and not steps.has(next) { steps[next] = steps[here] + 1 }
      }
    }

    if steps.size == before { return steps }
  }
}

// A slow model of README.md's rule: the entrance that each square of road outside the wall is for.
fn owners_of(land: Site, line: Line) -> Map<Square, Square> {
  ways = [Ground.path, :gathering, :grave, :church].flat_map(ground => squares_of(land, ground))
  roads = ways.filter(square => not line.encloses.at(square))
  var owners = Map<Square, Square>(), shortest = Map<Square, Int>()
  for entrance in squares_of(land, :entrance) {
    out = steps_from([entrance], square => {
      ways.has(square)
        or (not land.map.has(square) and square.neighbours().any(n => land.map.has(n)))
    })

    outside = out.keys().filter(square => roads.has(square) or not land.map.has(square))
    first = outside.map(square => out[square]).min()
    starts = roads.filter(square => out.get(square) == first)
    for square, steps in steps_from(starts, square => roads.has(square)) {
      if shortest.get(square) is some(best) and best <= steps { continue }
      shortest[square] = steps
      owners[square] = entrance
    }
  }

  owners
}

// Each of the entrance's paths, as far as another entrance or its stretch of road.
fn own_paths(land: Site, line: Line, entrance: Square) -> List<Set<Square>> {
  owners = owners_of(land, line)
  own = land.map.squares().filter(square => {
    land.ground(square) is some(:path | :gathering | :grave | :church)
      and (owners.get(square) else entrance) == entrance
  })

  entrance.neighbours()
    .filter(start => own.has(start))
    .map(start => Set.of(steps_from([start], square => own.has(square)).keys()))
}

test "on any map, an entrance's own paths lead into every patch whose wall they come up to" {
  var meetings = 0
  each_random_line((land, line) => {
    for entrance in squares_of(land, :entrance) {
      for path in own_paths(land, line, entrance) {
        for side in line.sections.filter(side => path.has(side.outside)) {
          patch = patch_of(land, line, side.inside)
          expect patch.has(entrance) or line.gates.any(gate => {
            patch.has(gate.inside) and (gate.outside == entrance or path.has(gate.outside))
          })

          meetings += 1
        }
      }
    }
  })

  expect meetings > 1000
}

test "on any map, an entrance that stands back has a gate on its own path, or else nearest to it" {
  var without_path = 0
  each_random_line((land, line) => {
    for entrance in squares_of(land, :entrance).filter(square => not line.encloses.at(square)) {
      paths = own_paths(land, line, entrance)
      has_own_gate = line.gates.any(gate => {
        gate.outside == entrance
          or (paths.any(path => path.has(gate.outside)) and land.ground(gate.inside) != :entrance)
      })

      if has_own_gate { continue }
      without_path += 1
      expect line.gates.any(gate => {
        line.sections.all(
          side => entrance.metres_to(gate.outside) <= entrance.metres_to(side.outside)
        )
      })
    }
  })

  expect without_path > 100
}
