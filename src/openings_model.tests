// A slow model of a wall's openings, and maps that have many, for several modules' tests.
import random
import ./grid { Square }
import ./line { Line }
import ./samples { drawn_site, small_study }
import ./side { Side }
import ./study { Study }

// The small sample, on a random map with much public ground.
pub fn open_study(seed: Int) -> Study {
  var rng = random.new(seed)
  symbols = ["ffGGG=.x", "fffffGGG", "fGGGGGxx", "fff..GGx"][rng.below(4)]
  land = drawn_site(() => {
    rows = List.filled_by(7, _ => List.filled_by(10, _ => symbols[rng.below(8)]).utf8_lossy())
    rows.join("\n") + "\nGGGGGGGGGf"
  }) catch _ {
    panic("the map has forest, and no entrance")
  }

  Study { ..small_study(), site: land }
}

// Every unbroken stretch of gates, of any width, found by walking along the line from its start.
pub fn stretches_of(line: Line) -> List<List<Side>> {
  var stretches = List<List<Side>>()
  starts = line.sections.map(section => side_after(line, section))

  // A ring with no section has no start, so any of its gates will do.
  for start in starts + line.gates {
    if stretches.any(stretch => stretch.has(start)) { continue }
    var stretch = List<Side>(), side = start
    while line.gates.has(side) and not stretch.has(side) {
      stretch.push(side)
      side = side_after(line, side)
    }

    if not stretch.is_empty() { stretches.push(stretch) }
  }

  stretches
}

// The next side for a walker who goes clockwise, with a hand on the patch.
fn side_after(line: Line, side: Side) -> Side {
  (inside, outside) = (side.inside, side.outside)
  (east, south) = (inside.row - outside.row, outside.column - inside.column)
  ahead = Side { inside: inside.moved(east, south), outside: outside.moved(east, south) }
  if not is_enclosed(line, ahead.inside) { return Side { inside, outside: ahead.inside } }
  if is_enclosed(line, ahead.outside) { return Side { inside: ahead.outside, outside } }
  ahead
}

fn is_enclosed(line: Line, square: Square) -> Bool {
  line.encloses.has(square) and line.encloses.at(square)
}

// The width and place of each opening over 20 m, in the words and the order that they're printed.
pub fn wide_openings_of(line: Line) -> List<Text> {
  var unnamed = stretches_of(line).filter(gates => gates.size > 4), named = List<Text>()
  unnamed.sort_by(gates => -gates.size)
  for square in line.encloses.squares() {
    for gates in unnamed {
      if gates.any(gate => gate.inside == square) {
        named.push("{5 * gates.size} m at line {square.row + 1}, column {square.column + 1}")
      }
    }

    unnamed.retain(gates => gates.all(gate => gate.inside != square))
  }

  named
}
