// Gates that stand side by side, and may together be wide enough to let livestock in.
import ./grid { Grid, Square, square_metres }
import ./side { Corner, Side }

// An unbroken stretch of gates around one patch. Its place is the first square just inside them.
pub data Opening { place: Square, width_m: Int }

// An opening that's no wider than this lets in no more livestock than a single gate.
pub const widest_gate_m = 20

pub fn wide_openings_among(gates: [Side], patches: Grid<Size?>) -> List<Opening> {
  openings(gates, patches).filter(opening => opening.width_m > widest_gate_m)
}

// Joins the gates end to end. Patches may touch at a corner, but their gates don't join there. The
// gates come in reading order, and so do the openings, with the wider first in a tie.
fn openings(gates: [Side], patches: Grid<Size?>) -> List<Opening> {
  var meeting = Map<(Size?, Corner), List<Side>>()
  for gate in gates {
    for end in gate.ends() {
      meeting.get_or_insert((patches.at(gate.inside), end), []).push(gate)
    }
  }

  var found = List<Opening>(), joined = Set<Side>()
  for first in gates {
    if joined.has(first) { continue }
    var waiting: List<Side> = [first], width_m = 0
    while waiting.pop() is some(gate) {
      if not joined.add(gate) { continue }
      width_m += square_metres
      for end in gate.ends() { waiting.extend(meeting[(patches.at(gate.inside), end)]) }
    }

    found.push(Opening { place: first.inside, width_m })
  }

  found.sorted_by(opening => (opening.place.row, opening.place.column, -opening.width_m))
}
