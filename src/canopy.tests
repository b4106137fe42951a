import ./samples { bisana, closed_forest, forest_site, tree, two_species, weira }

fn is_close(a: F64, b: F64) -> Bool { (a - b).abs() < 1e-9 }

test "a tree is shaded only by taller ones, in whatever order they're listed" {
  trees = [
    tree(weira, 4, 4, 0.5),
    tree(bisana, 4, 4, 12.0),
    tree(weira, 4, 4, 20.0),
    tree(weira, 0, 0, 0.5),
  ]
  (canopy, light) = measure(forest_site(9), two_species(), trees)
  expect is_close(light[0], 0.04)
    and is_close(light[1], 0.2)
    and light[2] == 1.0
    and light[3] == 1.0
  expect canopy.floor_light.at(Square { column: 4, row: 4 }) == light[0]
}

test "of two trees that are surveyed at the same height, the first doesn't shade the second" {
  trees = [tree(weira, 4, 4, 15.0), tree(bisana, 4, 4, 15.0)]
  expect measure(forest_site(9), two_species(), trees).1 == [1.0, 1.0]
}

type Place = Int where 0 <= it < 3

// There are few heights, so that most stands have ties.
type Storey = Int where 0 <= it < 4

test "in any stand, a tree gets the light that would reach the ground under just the taller ones" (
  drawn: List<(Bool, Place, Place, Storey)>,
) {
  site = forest_site(3)
  trees = drawn.map(((is_weira, column, row, storey)) => {
    tree(if is_weira { weira } else { bisana }, column, row, [0.5, 2.0, 9.0, 15.0][storey])
  })

  (_, light) = measure(site, two_species(), trees)
  for at, shaded in trees {
    taller = trees.filter(other => other.height_m > shaded.height_m)
    expect is_close(light[at], measure(site, two_species(), taller).0.floor_light.at(shaded.square))
  }
}

test "a crown covers the area of its circle" {
  height_m = each(4.0, 8.0, 12.0, 16.0, 20.0)
  covered = cover(forest_site(9), two_species(), [tree(weira, 4, 4, height_m)], _ => true)
  area = covered.squares().sum(square => covered.at(square) * 25.0)
  radius = height_m * 0.3
  expect is_close(area, pi * radius * radius)
}

test "exposure rises from the heart of the forest to its edge" {
  site = forest_site(11)
  (canopy, _) = measure(site, two_species(), closed_forest(site))
  across = [5, 3, 1, 0].map(column => canopy.exposure.at(Square { column, row: 5 }))
  expect across[0] == 0.0 and across[0] < across[1] < across[2] < across[3]
  expect is_close(across[3], 4.0 / 9.0)
}

test "the gap left by fallen trees is bright but sheltered" {
  site = forest_site(11)
  centre = Square { column: 5, row: 5 }
  trees = closed_forest(site).filter(tree => tree.square.metres_to(centre) > 9.0)
  (canopy, _) = measure(site, two_species(), trees)
  expect canopy.floor_light.at(centre) == 1.0 and canopy.exposure.at(centre) < 0.1
}
