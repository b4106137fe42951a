// A map of the canopy for the terminal, with one character for each square, like site.txt.
import ./canopy
import ./forest { Forest }
import ./grid { Grid, Square }
import ./outcome
import ./study { Study }
import ./work { Layout }

const legend = """
  O old canopy  N new canopy  y saplings  _ open forest floor  # wall
  C church  = path  E entrance  + grave  G gathering place  . pasture  x field
  """

// The map has a margin of one square, to show a wall at its very edge.
pub fn draw(study: Study, layout: Layout, forest: Forest) -> Text {
  marks = square_marks(study, forest)
  walled = Set.of(forest.standing_sections(layout).map(side => side.outside))
  var text = ""
  for row in -1..=marks.rows {
    var line = ""
    for column in -1..=marks.columns {
      square = Square { column, row }
      is_public = study.site.ground(square)?.is_public else false
      line.push_char(
        if walled.has(square) and not is_public {
          '#'
        } else if marks.has(square) {
          marks.at(square)
        } else {
          ' '
        }
      )
    }

    text.add("{line.trim_end()}\n")
  }

  "{text}{legend}\n"
}

// Public ground is shown even where crowns overhang it.
fn square_marks(study: Study, forest: Forest) -> Grid<Char> {
  trees = forest.stand.trees
  old_cover = canopy.cover(study.site, study.species, trees, tree => tree.origin is :surveyed_old)
  new_cover = canopy.cover(study.site, study.species, trees, tree => {
    outcome.is_successor(study.species[tree.species], tree)
  })

  var has_sapling = study.site.map.map_squares(_ => false)
  for tree in trees {
    if not canopy.is_seedling(tree) and not study.species[tree.species].is_adult_at(tree.height_m) {
      has_sapling.at(tree.square) = true
    }
  }

  study.site.map.map_squares(square => {
    ground = study.site.map.at(square)
    (old_share, new_share) = (old_cover.at(square), new_cover.at(square))
    if ground.is_public { return ground.symbol }
    if old_share + new_share >= 0.5 {
      return if old_share >= new_share { 'O' } else { 'N' }
    }

    if has_sapling.at(square) { return 'y' }
    if ground is :forest { '_' } else { ground.symbol }
  })
}
