// The map of the church's land, which is drawn as text with one character for each square.
import ./grid { Grid, Square }
import ./mistake { Mistake }

// People walk on public ground, so seedlings never last there, and no wall divides it.
pub table Ground | symbol: Char | is_public: Bool | can_take_root: Bool {
  forest         | 'f'          | false           | true
  pasture        | '.'          | false           | true
  field          | 'x'          | false           | false
  church         | 'C'          | true            | false
  path           | '='          | true            | false
  entrance       | 'E'          | true            | false
  grave          | '+'          | true            | false
  gathering      | 'G'          | true            | false
}

pub type Site { pub readonly map: Grid<Ground> }

// Returns none beyond the edge of the map.
pub fn Site.ground(self, square: Square) -> Ground? {
  if @map.has(square) { @map.at(square) } else { none }
}

// The squares that share a side with an entrance are kept clear, so that it stays open.
pub fn Site.may_plant(self, square: Square) -> Bool {
  claim result == (is_soil(self, square) and not is_beside_entrance(self, square))

  @ground(square) is some(:forest | :pasture)
    and square.neighbours().all(next => @ground(next) is not some(:entrance))
}

pub spec fn is_soil(site: Site, square: Square) -> Bool {
  site.ground(square) is some(:forest | :pasture)
}

pub spec fn is_beside_entrance(site: Site, square: Square) -> Bool {
  any other: Square {
    site.ground(other) is some(:entrance)
      and (other.column - square.column).abs() + (other.row - square.row).abs() == 1
  }
}

pub fn read(text: Str) -> Site {
  rows = read_rows(text)
  if not rows.any(row => row.has(:forest)) { fail Mistake { message: "the map has no forest (f)" } }
  map = Grid.filled_by(rows[0].size, rows.size, square => rows[square.row][square.column])
  check_corners(map)
  check_entrances(map)
  Site { map }
}

fn read_rows(text: Str) -> List<List<Ground>> {
  var rows = List<List<Ground>>()
  for index, line in text.trim_prefix("\u{feff}").trim_end().lines() {
    var row = List<Ground>()
    for symbol in line.trim_end().chars {
      ground = Ground.all.first_where(ground => ground.symbol == symbol)
        else fail Mistake.on_line(index + 1, "'{symbol}' isn't one of f . x C = E + G")
      row.push(ground)
    }

    if rows.first() is some(first) and first.size != row.size {
      fail Mistake.on_line(index + 1, "it has {row.size} squares, but line 1 has {first.size}")
    }

    rows.push(row)
  }

  rows
}

// Gates are found only along squares that are joined side to side, so a wall could cut a path that
// steps from corner to corner. A step with forest on both sides is let pass.
fn check_corners(map: Grid<Ground>) {
  for upper in map.squares().filter(square => map.at(square) is :path) {
    for east in [-1, 1] {
      lower = upper.moved(east, 1)
      if not map.has(lower) or map.at(lower) is not :path { continue }
      beside = [map.at(upper.moved(east, 0)), map.at(upper.moved(0, 1))]
      if beside.any(ground => ground.is_public) or beside.all(ground => ground is :forest) {
        continue
      }

      fail Mistake.on_line(
        upper.row + 1,
        "the path in column {upper.column + 1} meets the next only at a corner. "
          + "Join the path side to side",
      )
    }
  }
}

// A wall may be set back from the forest, so the map has to show where it must leave a gate for
// each entrance. A way that leads in through another entrance doesn't count.
fn check_entrances(map: Grid<Ground>) {
  reached = map.reached_from_outside(square => map.at(square) is :path | :gathering)
  for square in map.squares() {
    if map.at(square) is :entrance and not reached.at(square) {
      fail Mistake.on_line(
        square.row + 1,
        "the entrance in column {square.column + 1} needs its own path (=) to the edge of the map",
      )
    }
  }
}
