// Shade and shelter: what the trees' crowns do to the ground and to each other.
import math { pi }
import ./grid { Grid, Square, square_metres }
import ./site { Site }
import ./species { Species, browse_line_m }
import ./stand { Tree }

// The share of the light reaching a crown that it stops.
const crown_opacity = 0.8

// Trees shelter a square from sun and wind if they're within this many squares of it.
const shelter_reach = 4

// Every value is from 0 to 1.
pub data Canopy {
  // The share of daylight that reaches the ground.
  floor_light: Grid<F64>,
  // How open the surroundings are: near 0 deep in the forest, a half at its edge, and 1 far
  // outside. It follows the living trees, so the edge moves inward as the forest thins.
  exposure: Grid<F64>,
}

// Also returns the share of daylight that reaches each tree, which only taller trees reduce.
pub fn measure(site: Site, all_species: [Species], trees: [Tree]) -> (Canopy, List<F64>) {
  var light = site.map.map_squares(_ => 1.0), open_sky = site.map.map_squares(_ => 1.0)
  var tree_light = List.filled(trees.size, 1.0)
  order = tallest_first(trees)

  // Trees of one height all get their light before any of them casts its shade.
  for storey in order.chunks_by(at => trees[at].height_m) {
    for at in storey { tree_light[at] = light.at(trees[at].square) }
    for at in storey {
      tree = trees[at]
      each_under_crown(site, all_species[tree.species], tree, (square, share) => {
        light.at(square) *= 1.0 - crown_opacity * share
        open_sky.at(square) *= 1.0 - share
      })
    }
  }

  for at, tree in trees {
    if is_seedling(tree) { tree_light[at] = light.at(tree.square) }
  }

  (Canopy { floor_light: light, exposure: exposure(open_sky) }, tree_light)
}

// The share of each square that's under the crown of a tree that `counts`.
pub fn cover(
  site: Site,
  all_species: [Species],
  trees: [Tree],
  counts: fn(Tree) -> Bool,
) -> Grid<F64> {
  var covered = site.map.map_squares(_ => 0.0)
  for tree in trees {
    if not counts(tree) { continue }
    each_under_crown(site, all_species[tree.species], tree, (square, share) => {
      covered.at(square) += (1.0 - covered.at(square)) * share
    })
  }

  covered
}

// A seedling casts no shade, and livestock can eat it.
pub fn is_seedling(tree: Tree) -> Bool { tree.height_m < browse_line_m }

// The positions of the trees that cast shade.
fn tallest_first(trees: [Tree]) -> List<Int> {
  var order = List<Int>()
  for at, tree in trees {
    if not is_seedling(tree) { order.push(at) }
  }

  order.sort_by(at => -trees[at].height_m)
  order
}

// Visits each square that the crown overhangs, with the share of it that's covered. The crown is
// taken as a square of the same area as its circle, so that the shares add up to that area.
fn each_under_crown(site: Site, species: Species, tree: Tree, visit: fn(Square, F64)) {
  width = species.crown_radius_m(tree.height_m) * pi.sqrt() / F64(square_metres)
  reach = (width / 2.0).round().to_int() else panic("a crown is at most 150 m wide")
  site.map.each_near(tree.square, reach, square => {
    across = overlap(width, square.column - tree.square.column)
    down = overlap(width, square.row - tree.square.row)
    visit(square, across * down)
  })
}

// How much of the square `offset` steps from the trunk a crown spans, in one direction. `width` is
// in squares.
fn overlap(width: F64, offset: Int) -> F64 {
  min(width / 2.0, F64(offset) + 0.5) - max(-width / 2.0, F64(offset) - 0.5)
}

// Averages the open sky around each square, along the rows and then along the columns.
fn exposure(open_sky: Grid<F64>) -> Grid<F64> { averaged(averaged(open_sky, 1, 0), 0, 1) }

// The land beyond the map is taken to be treeless.
fn averaged(open_sky: Grid<F64>, east: Int, south: Int) -> Grid<F64> {
  open_sky.map_squares(square => {
    var total = 0.0
    for step in -shelter_reach..=shelter_reach {
      near = square.moved(step * east, step * south)
      total += if open_sky.has(near) { open_sky.at(near) } else { 1.0 }
    }

    total / F64(2 * shelter_reach + 1)
  })
}
