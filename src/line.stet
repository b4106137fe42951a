// The line that a plan's wall follows around the forest.
import ./enclosure { enclosure }
import ./gates { bars_the_way, needs_gate, ways_in }
import ./grid { Grid }
import ./openings { Opening, openings, widest_gate_m }
import ./side { Side }
import ./site { Site }

// Where a wall would go. Its sections and gates together surround the enclosed squares.
pub type Line {
  pub readonly encloses: Grid<Bool>,
  pub readonly sections: List<Side>,
  pub readonly gates: List<Side>,
  pub readonly wide_openings: List<Opening>,
  pub readonly patches: Grid<Size?>,  // which patch each enclosed square is in
}

// Surrounds the forest, and the pasture that's within `setback_m` of it.
pub fn Line.around(site: Site, setback_m: Int) -> Line {
  claim every side in result.sections { not bars_the_way(site, side.inside, side.outside) }

  encloses = enclosure(site, setback_m)
  sides = outline(encloses)
  patches = grid.number_patches(encloses)
  opened = ways_in(site, encloses, sides.group_by(side => patches.at(side.inside)).values())
  gates = sides.filter(side => needs_gate(site, side) or opened.has(side))
  Line {
    encloses,
    patches,
    sections: sides.filter(side => not (needs_gate(site, side) or opened.has(side))),
    gates,
    wide_openings: openings(gates, patches).filter(opening => opening.width_m > widest_gate_m),
  }
}

fn outline(encloses: Grid<Bool>) -> List<Side> {
  var sides = List<Side>()
  for inside in encloses.squares() {
    if not encloses.at(inside) { continue }
    for outside in inside.neighbours() {
      if not (encloses.has(outside) and encloses.at(outside)) {
        sides.push(Side { inside, outside })
      }
    }
  }

  sides
}
