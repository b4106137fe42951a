import random
import ./samples

const churchyard = """
  ..=...
  ffEfff
  ff=fff
  f+GCfx
  """

test "each character is a square" {
  site = read(churchyard)
  expect (site.map.columns, site.map.rows) == (6, 4)
  expect site.ground(Square { column: 2, row: 1 }) == :entrance
  expect site.ground(Square { column: 5, row: 3 }) == :field
  expect site.ground(Square { column: 6, row: 0 }) is none
  expect site.ground(Square { column: 0, row: -1 }) is none
}

test "only forest and pasture away from an entrance may be planted" {
  site = read(churchyard)
  marks = site.map.squares().map(square => if site.may_plant(square) { "p" } else { "-" })
  expect marks.join("") == "pp-ppp" + "p---pp" + "pp-ppp" + "p---p-"
}

test "a map saved on Windows is read" { expect read("\u{feff}f. \r\n.f\r\n\r\n") == read("f.\n.f") }

test "a mistake in the map is explained" {
  expect read("") fails Mistake { message: "the map has no forest (f)" }
  expect read("ff\nfቤ") fails Mistake { message: "line 2: 'ቤ' isn't one of f . x C = E + G" }
  expect read("ff\nfff") fails Mistake { message: "line 2: it has 3 squares, but line 1 has 2" }
}

test "each entrance needs its own way to the edge of the map" {
  expect read("fEf").map.columns == 3
  expect read(".....\n=EfE.\n.....") fails Mistake {
    message: "line 2: the entrance in column 4 needs its own path (=) to the edge of the map",
  }

  expect read("fffff\n=E=E.\nfffff") fails Mistake { .. }
}

fn step_at(line: Int, column: Int) -> Text {
  "line {line}: the path in column {column} meets the next only at a corner. Join the path side to side"
}

fn mistake_in(map: Str) -> Text {
  _ = read(map) catch mistake { return mistake.message }
  "none"
}

test "a corner-to-corner step is refused only past open ground, with no public ground beside it" {
  (one, other) = (each(Ground.all).symbol, each(Ground.all).symbol)
  is_refused = "{one}{other}" is ".." | "xx" | ".x" | "x." | "f." | ".f" | "fx" | "xf"
  expect mistake_in("={one}f\n{other}=f") == if is_refused { step_at(1, 1) } else { "none" }
  expect mistake_in("{one}=f\n={other}f") == if is_refused { step_at(1, 2) } else { "none" }
}

test "only two squares of path make a step, and the first in reading order is named" {
  expect mistake_in("{each("G", "C", "+", "E")}.f\n.=f") == "none"
  expect mistake_in("=.f\n.{each("G", "C", "+", "E")}f") == "none"
  expect mistake_in("f....=.=\n=...=.=.\n.=......") == step_at(1, 6)

  // The step is the reason why this entrance has no path to the edge.
  expect mistake_in("=...\n.=Ef\n....") == step_at(1, 1)
}

type Side = Int where 1 <= it <= 6

test "any map is read square for square, and only its soil may be planted" (
  seed: Int,
  columns: Side,
  rows: Side,
) {
  var rng = random.new(seed)
  var lines = List<List<u8>>()
  site = samples.drawn_site(() => {
    lines = List.filled_by(rows, _ => List.filled_by(columns, _ => "fff..x==G+CE"[rng.below(12)]))
    lines[0][0] = 'f'
    lines.map(line => line.utf8_lossy()).join("\n")
  }) catch mistake {
    expect mistake.message.contains("needs its own path")
    return
  }

  for row in -1..=rows {
    for column in -1..=columns {
      square = Square { column, row }
      symbol = symbol_at(lines, square)
      expect site.ground(square)?.symbol == symbol
      expect site.may_plant(square)
        == (symbol is some('f' | '.')
          and [(0, 1), (1, 0), (0, -1), (-1, 0)].all(((east, south)) => {
            symbol_at(lines, Square { column: column + east, row: row + south }) != 'E'
          }))
    }
  }
}

fn symbol_at(lines: [List<u8>], square: Square) -> Char? {
  Char(try (try lines.get(square.row)).get(square.column))
}
