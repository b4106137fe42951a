// The line that a plan's wall follows around the forest.
import ./enclosure { enclosure }
import ./gates { bars_the_way, sides_left_open }
import ./grid { Grid }
import ./openings { Opening, wide_openings_among }
import ./side { Side }
import ./site { Site }

// Where a wall would go. Its sections and gates together surround the enclosed squares.
pub type Line {
  pub readonly encloses: Grid<Bool>,
  pub readonly sections: List<Side>,
  pub readonly gates: List<Side>,
  pub readonly wide_openings: List<Opening>,
  pub readonly patches: Grid<Size?>,  // which patch each enclosed square is in
}

// Surrounds the forest, and the pasture that's within `setback_m` of it.
pub fn Line.around(site: Site, setback_m: Int) -> Line {
  claim every side in result.sections { not bars_the_way(site, side.inside, side.outside) }

  encloses = enclosure(site, setback_m)
  sides = outline(encloses)
  patches = grid.number_patches(encloses)
  open = sides_left_open(site, encloses, patches, sides)
  gates = sides.filter(side => open.has(side))
  sections = sides.filter(side => not open.has(side))
  wide_openings = wide_openings_among(gates, patches)
  Line { encloses, patches, sections, gates, wide_openings }
}

fn outline(encloses: Grid<Bool>) -> List<Side> {
  var sides = List<Side>()
  for inside in encloses.squares() {
    if not encloses.at(inside) { continue }
    for outside in inside.neighbours() {
      if not (encloses.has(outside) and encloses.at(outside)) {
        sides.push(Side { inside, outside })
      }
    }
  }

  sides
}
