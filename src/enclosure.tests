import random
import ./line { Line }
import ./samples { site_of }

// Checks that a wall with no setback takes in just the squares that `is_inside` picks, both on the
// map that `symbol` draws and on that map turned on its side. Both are given a column and a row.
fn check_enclosed(
  columns: Size,
  rows: Size,
  symbol: fn(Int, Int) -> Str,
  is_inside: fn(Int, Int) -> Bool,
) {
  across =
    List.filled_by(rows, row => List.filled_by(columns, column => symbol(column, row)).join(""))
  down =
    List.filled_by(columns, column => List.filled_by(rows, row => symbol(column, row)).join(""))
  line = Line.around(site_of(across.join("\n")), 0)
  turned = Line.around(site_of(down.join("\n")), 0)
  for square in line.encloses.squares() {
    expect line.encloses.at(square) == is_inside(square.column, square.row)
    expect turned.encloses.at(Square { column: square.row, row: square.column })
      == is_inside(square.column, square.row)
  }
}

test "a wall takes in none of a path across open country, whatever lies beside it" {
  var rng = random.new(1)
  for _ in 0..300 {
    // The groves are columns 1 to 4, and the four from `east`. The path may go on into them.
    (width, reach, country) = (1 + rng.below(3), rng.below(4), [".", "x"][rng.below(2)])
    east = 5 + 3 * width + 1 + rng.below(20)
    top = 2 + rng.below(5 - width)

    // Gathering ground lies beside the path for part of its way, and a road may cross it.
    (first, last) = (6 + rng.below(east - 6), 6 + rng.below(east - 6))
    (depth, crossing) = (rng.below(4), 6 + rng.below(2 * east))
    check_enclosed(
      east + 5,
      9,
      (column, row) => {
        if top <= row < top + width and 5 - reach <= column < east + reach { return "=" }
        if in_groves(east, column, row) { return "f" }
        if column == crossing and column < east - 1 { return "=" }
        if first <= column < last and top <= row < top + width + depth { "G" } else { country }
      },
      (column, row) => in_groves(east, column, row),
    )
  }
}

fn in_groves(east: Int, column: Int, row: Int) -> Bool {
  1 <= row <= 6 and (1 <= column <= 4 or east <= column < east + 4)
}

test "a wall takes in a road or a clearing that only parts a forest" {
  (depth, width) = (each(1, 2, 5, 12), each(1, 2, 5, 12, 15))
  (parting, beyond) = (each("=", "G"), each(".", "x", "="))
  if width > 3 * depth { return }
  check_enclosed(
    width + 8,
    depth + 2,
    (column, row) => {
      is_between = 4 <= column < 4 + width
      if row == 0 or row > depth {
        return if is_between { beyond } else { "." }
      }

      if is_between { parting } else if 1 <= column <= width + 6 { "f" } else { "." }
    },
    (column, row) => 1 <= row <= depth and 1 <= column <= width + 6,
  )
}

test "a strip joins two groves only if it's at most three times as long as it's wide" {
  width = each(1, 2, 3)
  for (length, sections) in [(3 * width, 8 * width + 4), (3 * width + 1, 4 * width + 4)] {
    rows = "f{"=".repeat(length)}f\n".repeat(width)
    pasture = ".".repeat(length + 2) + "\n"
    line = Line.around(site_of(pasture + rows + pasture), 0)
    expect line.encloses.at(Square { column: 1, row: 1 }) == (length == 3 * width)
    expect line.sections.size + line.gates.size == sections
  }
}
