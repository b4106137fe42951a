import ./samples { bisana, closed_forest, forest_site, site_of, tree, two_species, weira }
import ./stand { Origin }

const mild = Surroundings {
  light: 1.0,
  exposure: 0.0,
  grazing: 0.5,
  is_dry_year: false,
  is_watered: false,
}

fn after_years(years: Int, site: Site, trees: [Tree], grazing: F64 = 0.0) -> Stand {
  var stand = Stand.new(2, copy trees), rng = random.new(1)
  conditions = Conditions { is_dry_year: false, grazing: site.map.map_squares(_ => grazing) }
  for _ in 0..years {
    pass_year(edit stand, site, two_species(), conditions, edit rng)
  }

  stand
}

test "the edge is harsher in grazing, drought and wind" {
  species = two_species()[weira]
  edge = Surroundings { ..mild, exposure: 0.5 }
  (seedling, adult) = (tree(weira, 0, 0, 0.5), tree(weira, 0, 0, 15.0))
  expect grazing_risk(species, seedling, edge) > grazing_risk(species, seedling, mild) > 0.0
  expect drought_risk(species, seedling, edge) > drought_risk(species, seedling, mild) > 0.0
  expect wind_risk(species, adult, edge) > wind_risk(species, adult, mild) > 0.0
  expect grazing_risk(species, adult, edge) == 0.0
}

test "watering more than makes up for a dry year" {
  species = two_species()[weira]
  seedling = tree(weira, 0, 0, 0.5)
  dry = Surroundings { ..mild, is_dry_year: true }
  expect drought_risk(species, seedling, Surroundings { ..dry, is_watered: true })
    < drought_risk(species, seedling, mild)
    < drought_risk(species, seedling, dry)
}

test "shade that a tolerant seedling can bear kills a light-demanding one" {
  shade = Surroundings { ..mild, light: 0.2 }
  expect shade_risk(two_species()[weira], tree(weira, 0, 0, 0.5), shade) == 0.0
  expect shade_risk(two_species()[bisana], tree(bisana, 0, 0, 0.5), shade) > 0.3
}

test "in the open, livestock kill each species' seedlings at its own share of the given rate" {
  trees = List.filled(2000, tree(weira, 0, 0, 0.5)) + List.filled(2000, tree(bisana, 0, 0, 0.5))
  accounts = after_years(1, forest_site(1), trees, grazing: 0.5).accounts

  // Palatabilities of 90 and 10 lose 95% and 55% of the 1,000 that the rate would kill.
  expect 880 < accounts[weira].died_of(:grazing) < 1020
  expect 480 < accounts[bisana].died_of(:grazing) < 620
}

test "at 80% grazing, open pasture loses 40, 60 and 80 seedlings in 100, by their palatability" {
  (palatability, lost) = each((0.0, 40), (50.0, 60), (100.0, 80))
  site = site_of("f.")
  species = Species { ..two_species()[weira], palatability }
  var stand = Stand.new(1, List.filled(10_000, tree(weira, 1, 0, 0.5))), rng = random.new(1)
  conditions = Conditions { is_dry_year: false, grazing: site.map.map_squares(_ => 0.8) }
  pass_year(edit stand, site, [species], conditions, edit rng)
  expect (stand.accounts[weira].died_of(:grazing) - 100 * lost).abs() < 150
}

test "inside the forest, livestock kill more of the seedlings that they like" {
  risks = two_species().map(species => grazing_risk(species, tree(weira, 0, 0, 0.5), mild))
  expect risks.map(risk => risk.to_fixed(3)) == ["0.285", "0.165"]
}

test "a seedling of palatability 100 runs from 60% of the grazing to all of it, by its exposure" {
  (exposure, risk) = each((0.0, "0.300"), (0.25, "0.350"), (0.5, "0.400"), (1.0, "0.500"))
  species = Species { ..two_species()[weira], palatability: 100.0 }
  around = Surroundings { ..mild, exposure }
  expect grazing_risk(species, tree(weira, 0, 0, 0.5), around).to_fixed(3) == risk
}

test "only adults bear seed" {
  expect after_years(5, forest_site(9), [tree(weira, 4, 4, 3.0)]).accounts[weira].seeded == 0
  expect after_years(20, forest_site(9), [tree(weira, 4, 4, 9.0)]).accounts[weira].seeded > 0
}

test "seed takes root only in forest and pasture, and only where there's room" {
  site = site_of("=E+f\nGCx.")
  var stand = Stand.new(2, [tree(weira, 1, 0, 15.0, :surveyed_old)]), rng = random.new(1)
  prolific = two_species().map(species => Species { ..species, seedlings: 1000.0 })
  conditions = Conditions { is_dry_year: false, grazing: site.map.map_squares(_ => 0.0) }
  for _ in 0..5 {
    pass_year(edit stand, site, prolific, conditions, edit rng)
    for square in site.map.squares() {
      expect stand.trees.count(tree => tree.origin is :seeded and tree.square == square)
        <= if square.column == 3 { 4 } else { 0 }
    }
  }

  expect stand.trees.size > 4
}

test "a falling adult crushes some young trees within its length, and no others" {
  site = forest_site(15)
  trees =
    [tree(weira, 7, 7, 20.0)] + site.map.squares().map(at => tree(weira, at.column, at.row, 1.0))
  var crushed = 0
  for seed in 0..20 {
    var fates = trees.map(_ => Fate.grows_to(1.0)), rng = random.new(seed)
    fates[0] = :dies_of(:age)
    crush(site, two_species(), trees, edit fates, edit rng)
    for at, young in trees {
      if fates[at] is :dies_of(:crushing) {
        expect young.square.metres_to(trees[0].square) <= 20.0
        crushed += 1
      }
    }
  }

  expect 20 <= crushed <= 45
}

// How many of 1,000 seedlings on one square of a closed forest die of `cause` in a dry year.
fn seedlings_lost(species: Species, column: Int, cause: Cause) -> Int {
  site = forest_site(11)
  var rng = random.new(1)
  var stand = Stand.new(2, closed_forest(site) + List.filled(1000, tree(bisana, column, 5, 0.5)))
  conditions = Conditions { is_dry_year: true, grazing: site.map.map_squares(_ => 0.0) }
  pass_year(edit stand, site, [two_species()[weira], species], conditions, edit rng)
  stand.accounts[bisana].died_of(cause)
}

test "a year's drought is worse for the seedlings at the edge than for those in the heart" {
  tender = Species { ..two_species()[bisana], drought_tolerance: 0.0 }
  expect 70 < seedlings_lost(tender, 5, :drought) < 130
  expect 450 < seedlings_lost(tender, 0, :drought) < 550
}

test "a closed canopy kills about half of the light-demanding seedlings in a year" {
  hardy = Species { ..two_species()[bisana], drought_tolerance: 100.0 }

  // They get 5% of the daylight and need 45%, so the risk is 0.6 * (1 - 5 / 45), or 0.533.
  expect 483 < seedlings_lost(hardy, 5, :shade) < 583
  expect seedlings_lost(Species { ..hardy, light_need: 0.0 }, 5, :shade) == 0
}

test "the same seedling runs the same risks, whoever put it there" {
  (origin, age) = (each(Origin.all), each(1, 2, 30))
  around = Surroundings { ..mild, light: 0.1, exposure: 0.5, is_watered: each(false, true) }
  (species, wild) = (two_species()[weira], tree(weira, 0, 0, 0.5))
  other = Tree { ..wild, origin, age }
  expect grazing_risk(species, other, around) == grazing_risk(species, wild, around)
  expect drought_risk(species, other, around) == drought_risk(species, wild, around)
  expect shade_risk(species, other, around) == shade_risk(species, wild, around)
}

test "a tree is safe from livestock and drought from the day that it reaches 2 m" {
  species = two_species()[weira]
  (under, over) = (tree(weira, 0, 0, 1.99), tree(weira, 0, 0, 2.0))
  expect grazing_risk(species, under, mild) > 0.0 and drought_risk(species, under, mild) > 0.0
  expect grazing_risk(species, over, mild) == 0.0 and drought_risk(species, over, mild) == 0.0
}

test "about two thirds of the trees have died of age by the end of their lifespan" {
  species = two_species()[each(weira, bisana)]
  var living = 1.0
  for age in 0..species.lifespan {
    living *= 1.0 - age_risk(species, Tree { ..tree(weira, 0, 0, 9.0), age })
    if age < species.lifespan / 2 { expect living > 0.95 }
  }

  expect 0.3 < living < 0.4
}

test "the adults that fall in a year crush young trees, but never other adults" {
  ancient = Tree { ..tree(weira, 0, 0, 15.0, :surveyed_old), age: 10_000 }
  crushed = [3.0, 9.0].map(height_m => {
    trees = [ancient] + List.filled(1000, tree(bisana, 0, 0, height_m))
    var stand = Stand.new(2, trees), rng = random.new(1)
    site = forest_site(1)
    tolerant = two_species().map(species => Species { ..species, light_need: 0.0 })
    conditions = Conditions { is_dry_year: false, grazing: site.map.map_squares(_ => 0.0) }
    pass_year(edit stand, site, tolerant, conditions, edit rng)
    stand.accounts[bisana].died_of(:crushing)
  })

  expect 350 < crushed[0] < 450 and crushed[1] == 0
}

test "seed falls as thickly and as far as its species' figures say, and half as thickly if it's dry" {
  site = forest_site(201)
  sheltered = site.map.map_squares(_ => 0.0)
  crowns = Canopy { floor_light: sheltered, exposure: sheltered }
  (spread_m, is_dry_year) = (each(15.0, 40.0), each(false, true))
  species = Species { ..two_species()[weira], seedlings: 1000.0, spread_m }
  parent = tree(weira, 100, 100, 15.0)
  var rng = random.new(1)
  sprouts = seed_fall(site, [species], [parent], crowns, is_dry_year, edit rng)
  expect sprouts.size == if is_dry_year { 500 } else { 1000 }

  mean_m = sprouts.sum(sprout => sprout.square.metres_to(parent.square)) / F64(sprouts.size)
  expect 0.85 * spread_m < mean_m < 1.15 * spread_m
}
