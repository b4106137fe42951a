import ./samples { bisana, forest_site, site_of, tree, two_species, weira }

const mild = Surroundings {
  light: 1.0,
  exposure: 0.0,
  grazing: 0.5,
  is_dry_year: false,
  is_watered: false,
}

fn after_years(years: Int, site: Site, trees: [Tree], grazing: F64 = 0.0) -> Stand {
  var stand = Stand.new(2, copy trees), rng = random.new(1)
  conditions = Conditions { is_dry_year: false, grazing: site.map.map_squares(_ => grazing) }
  for _ in 0..years {
    pass_year(edit stand, site, two_species(), conditions, edit rng)
  }

  stand
}

test "the edge is harsher in grazing, drought and wind" {
  species = two_species()[weira]
  edge = Surroundings { ..mild, exposure: 0.5 }
  (seedling, adult) = (tree(weira, 0, 0, 0.5), tree(weira, 0, 0, 15.0))
  expect grazing_risk(species, seedling, edge) > grazing_risk(species, seedling, mild) > 0.0
  expect drought_risk(species, seedling, edge) > drought_risk(species, seedling, mild) > 0.0
  expect wind_risk(species, adult, edge) > wind_risk(species, adult, mild) > 0.0
  expect grazing_risk(species, adult, edge) == 0.0
}

test "watering more than makes up for a dry year" {
  species = two_species()[weira]
  seedling = tree(weira, 0, 0, 0.5)
  dry = Surroundings { ..mild, is_dry_year: true }
  expect drought_risk(species, seedling, Surroundings { ..dry, is_watered: true })
    < drought_risk(species, seedling, mild)
    < drought_risk(species, seedling, dry)
}

test "shade that a tolerant seedling can bear kills a light-demanding one" {
  shade = Surroundings { ..mild, light: 0.2 }
  expect shade_risk(two_species()[weira], tree(weira, 0, 0, 0.5), shade) == 0.0
  expect shade_risk(two_species()[bisana], tree(bisana, 0, 0, 0.5), shade) > 0.3
}

test "in the open, livestock kill seedlings of any species at the given rate" {
  trees = List.filled(2000, tree(weira, 0, 0, 0.5)) + List.filled(2000, tree(bisana, 0, 0, 0.5))
  for account in after_years(1, forest_site(1), trees, grazing: 0.5).accounts {
    expect 930 < account.died_of(:grazing) < 1070
  }
}

test "inside the forest, livestock kill more of the seedlings that they like" {
  risks = two_species().map(species => grazing_risk(species, tree(weira, 0, 0, 0.5), mild))
  expect risks.map(risk => risk.to_fixed(3)) == ["0.270", "0.200"]
}

test "only adults bear seed" {
  expect after_years(5, forest_site(9), [tree(weira, 4, 4, 3.0)]).accounts[weira].seeded == 0
  expect after_years(20, forest_site(9), [tree(weira, 4, 4, 9.0)]).accounts[weira].seeded > 0
}

test "seed takes root only in forest and pasture, and only where there's room" {
  site = site_of("=E+f\nGCx.")
  var stand = Stand.new(2, [tree(weira, 1, 0, 15.0, :surveyed_old)]), rng = random.new(1)
  prolific = two_species().map(species => Species { ..species, seedlings: 1000.0 })
  conditions = Conditions { is_dry_year: false, grazing: site.map.map_squares(_ => 0.0) }
  for _ in 0..5 {
    pass_year(edit stand, site, prolific, conditions, edit rng)
    for square in site.map.squares() {
      expect stand.trees.count(tree => tree.origin is :seeded and tree.square == square)
        <= if square.column == 3 { 4 } else { 0 }
    }
  }

  expect stand.trees.size > 4
}

test "a falling adult crushes some young trees within its length, and no others" {
  site = forest_site(15)
  trees =
    [tree(weira, 7, 7, 20.0)] + site.map.squares().map(at => tree(weira, at.column, at.row, 1.0))
  var crushed = 0
  for seed in 0..20 {
    var fates = trees.map(_ => Fate.grows_to(1.0)), rng = random.new(seed)
    fates[0] = :dies_of(:age)
    crush(site, two_species(), trees, edit fates, edit rng)
    for at, young in trees {
      if fates[at] is :dies_of(:crushing) {
        expect young.square.metres_to(trees[0].square) <= 20.0
        crushed += 1
      }
    }
  }

  expect 20 <= crushed <= 45
}
