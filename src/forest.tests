import ./canopy
import ./grid { Square }
import ./openings_model { open_study, stretches_of }
import ./parish { Offer, Plan, Planting, Walling, Workdays, Zone }
import ./planting_model { each_year, modelled }
import ./random_parishes { planting_study, replanting_study }
import ./samples { bisana, small_study, tree, weira }
import ./walks { patch_of }

fn records(sample: Study, plan: Plan, luck: Luck) -> List<Record> {
  var all = List<Record>()
  _ = grow(sample, Layout.new(sample, plan), luck, 100, (_, record) => all.push(record))
  all
}

type Few = Int where 0 <= it <= 12
type Days = Int where 0 <= it <= 60

// This counts for itself, from the trees before and after each year.
test "any plan keeps the parish's rules for a century" (
  seed: Int,
  setback_m: Few?,
  zone: Zone,
  watering_years: Few,
  workdays: Days,
  weiras: Few,
  replant: Bool,
) {
  set_time_limit(120s)
  var sample = small_study()
  var offer = Offer { from_year: 3, to_year: 60, workdays: Workdays(workdays) }
  offer.seedlings["weira"] = weiras
  sample.parish.offers = [offer]
  plan = Plan {
    name: "any",
    wall: setback_m.map(metres => Walling { setback_m: metres }),
    planting: Planting { zone, watering_years, replant },
  }

  var before = sample.survey
  _ = grow(sample, Layout.new(sample, plan), Luck { seed, run: 1 }, 100, (forest, record) => {
    trees = forest.stand.trees
    for species, account in record.accounts {
      expect account.opening == before.count(tree => tree.species == species)
      expect account.closing() == trees.count(tree => tree.species == species)
      expect account.seeded == trees.count(tree => tree.species == species and tree.age == 0)
      expect account.planted <= if species == weira and 3 <= record.year <= 60 { weiras } else { 0 }
    }

    quarter_days =
      10 * record.work.built.size + 2 * record.work.watered.size + record.work.planted.count()
    expect quarter_days <= if 3 <= record.year <= 60 { 4 * workdays } else { 0 }
    for tree in trees {
      if tree.origin is :planted | :seeded {
        expect samples.site_txt.lines()[tree.square.row][tree.square.column] is 'f' | '.'
      }
    }

    // Each seedling went to a square of its own, with no planted tree or tree of 2 m in it.
    squares = Set.of(record.work.planted.seedlings().map(seedling => seedling.square))
    expect squares.size == record.work.planted.count()
    expect not before.any(tree => {
      squares.has(tree.square) and (tree.origin is :planted or tree.height_m >= 2.0)
    })

    before = trees
  })
}

test "the same luck gives the same future, and other luck gives another" {
  sample = small_study()
  plan = sample.parish.plans[2]
  first = records(sample, plan, Luck { seed: 1, run: 1 })
  expect first == records(sample, plan, Luck { seed: 1, run: 1 })
  expect first != records(sample, plan, each(Luck { seed: 2, run: 1 }, Luck { seed: 1, run: 2 }))
}

test "every plan meets the same dry years" {
  sample = small_study()
  weathers = sample.parish.plans.map(plan => {
    records(sample, plan, Luck { seed: 1, run: 1 }).map(record => record.is_dry)
  })

  expect weathers[0] == weathers[1] == weathers[2]
  expect 10 < weathers[0].count(is_dry => is_dry) < 30
}

test "a wall lessens the grazing inside it, once it's built" {
  sample = small_study()
  layout = Layout.new(sample, sample.parish.plans[2])
  (inside, outside) = (Square { column: 3, row: 5 }, Square { column: 0, row: 0 })
  grazing_after = [0, 10].map(years => {
    grazing(
      sample,
      layout,
      grow(sample, layout, Luck { seed: 1, run: 1 }, years, (_, _) => {}).wall,
    )
  })

  expect grazing_after[0].at(inside) == 0.95
  expect grazing_after[1].at(inside) < 0.1 and grazing_after[1].at(outside) == 0.95
}

test "the water reaches the trees that were planted" {
  var sample = small_study()
  sample.parish.grazing_percent = 0.0
  sample.parish.dry_year_percent = 100.0
  for edit species in sample.species {
    species.seedlings = 0.0
    species.drought_tolerance = 0.0
  }

  lost_shares = [0, 20].map(watering_years => {
    plan = Plan { name: "any", planting: Planting { zone: :gaps, watering_years } }
    accounts =
      records(sample, plan, Luck { seed: 1, run: 1 })[..5].flat_map(record => record.accounts)
    F64(accounts.sum(account => account.died_of(:drought)))
      / F64(accounts.sum(account => account.planted))
  })

  expect lost_shares[0] > 0.8 and lost_shares[1] < 0.5
}

test "the water doesn't reach the seedlings that nobody planted" {
  var sample = small_study()
  sample.parish.grazing_percent = 0.0
  sample.parish.dry_year_percent = 100.0
  sample.species[bisana].drought_tolerance = 0.0
  sample.survey = List.filled(1000, tree(bisana, 0, 0, 0.5, :surveyed_young))
  plan = Plan { name: "any", planting: Planting { zone: :gaps, watering_years: 20 } }

  // With no shelter and no water, a dry year kills them all.
  first = records(sample, plan, Luck { seed: 1, run: 1 })[0]
  expect first.work.watered.map(watering => watering.at) == [1000, 1001, 1002, 1003, 1004, 1005]
  expect first.accounts[bisana].died_of(:drought) >= 1000
}

test "a wall that's one section short stays so until that section is paid for" {
  var sample = small_study()
  sample.parish.wall_life_years = Int.max_value()
  sample.parish.offers = [
    Offer { from_year: 1, to_year: 1, workdays: 50 },
    Offer { from_year: 2, to_year: 2, workdays: 2.49 },
    Offer { from_year: 4, to_year: 5, workdays: 99 },
  ]

  // The line has 21 sections, at 2.5 days each.
  var years = List<(Int, Int)>()
  layout = Layout.new(sample, Plan { name: "any", wall: Walling {} })
  _ = grow(sample, layout, Luck { seed: 1, run: 1 }, 5, (forest, record) => {
    years.push((record.work.built.size, forest.standing_sections(layout).size))
  })

  expect years == [(20, 20), (0, 20), (0, 20), (1, 21), (0, 21)]
}

test "a whole wall shelters exactly the squares that it encloses" {
  sample = small_study()
  layout = Layout.new(sample, sample.parish.plans[2])
  line = layout.line else panic("the plan has a wall")
  var wall = Wall.unbuilt(line.sections.size)
  wall.build(wall.first_missing(line.sections.size))
  risks = grazing(sample, layout, wall)
  for square in risks.squares() {
    expect risks.at(square).to_fixed(3) == if line.encloses.at(square) { "0.076" } else { "0.950" }
  }
}

test "a patch that's wholly walled is sheltered, and one with no wall yet isn't" {
  sample = Study { ..small_study(), site: samples.site_of("fff\nfff\n...\n.f.") }
  layout = Layout.new(sample, Plan { name: "any", wall: Walling {} })

  // The northern patch has nine sections, which are built first, and the southern one has three.
  var wall = Wall.unbuilt(12)
  wall.build(wall.first_missing(9))
  risks = grazing(sample, layout, wall)
  expect [0, 3].map(row => risks.at(Square { column: 1, row }).to_fixed(3)) == ["0.076", "0.950"]
}

test "each 5 m of an opening past 20 m shelters as a missing section does" {
  // The ring has 30 sides. At 30 m, 24 stand, and the grazing is 0.95 * (1 - 0.92 * (24 / 26)^8).
  (gates, expected) = each((1, "0.076"), (4, "0.076"), (5, "0.311"), (6, "0.489"))
  rows = "GGGfffff..\n".repeat(gates) + "...fffff..\n".repeat(6 - gates)
  pasture = "..........\n".repeat(2)
  sample = Study { ..small_study(), site: samples.site_of(pasture + rows + pasture) }
  layout = Layout.new(sample, Plan { name: "any", wall: Walling { setback_m: 5 } })
  expect layout.line?.sections.size == 30 - gates

  var wall = Wall.unbuilt(30 - gates)
  wall.build(wall.first_missing(30 - gates))
  expect grazing(sample, layout, wall).at(Square { column: 5, row: 5 }).to_fixed(3) == expected
}

// Builds a wall at a random setback and lets it crumble a little, and checks each square's grazing.
fn check_shelter(sample: Study, edit rng: Rng) {
  layout = Layout.new(sample, Plan { name: "any", wall: Walling { setback_m: rng.below(8) } })
  line = layout.line else panic("the plan has a wall")
  var wall = Wall.unbuilt(line.sections.size)
  wall.build(wall.first_missing(line.sections.size))
  wall.crumble(10, edit rng)

  stretches = stretches_of(line)
  risks = grazing(sample, layout, wall)
  for square in risks.squares() {
    patch = if line.encloses.at(square) {
      patch_of(sample.site, line, square)
    } else {
      Set<Square>()
    }

    var sections = 0.0, standing = 0.0
    for at, side in line.sections {
      if patch.has(side.inside) { sections += 1.0 }
      if patch.has(side.inside) and wall.is_standing[at] { standing += 1.0 }
    }

    for gates in stretches {
      if patch.has(gates[0].inside) and gates.size > 4 { sections += F64(gates.size - 4) }
    }

    stopped = if sections == 0.0 { 0.0 } else { 0.92 * (standing / sections).powi(8) }
    expect (risks.at(square) - 0.95 * (1.0 - stopped)).abs() < 1e-9
  }
}

test "on any map, a square's shelter comes from the wall around it, and no other" (seed: Int) {
  var rng = random.new(seed)
  land = samples.drawn_site(() => {
    rows = List.filled_by(6, _ => List.filled_by(6, _ => "ff....x="[rng.below(8)]).utf8_lossy())
    rows.join("\n") + "\n.....f"
  })

  sample = Study { ..small_study(), site: land }
  check_shelter(sample, edit rng)
  check_shelter(open_study(seed), edit rng)
}

test "on any map, a finished wall shelters less than a whole one just where it's open over 20 m" {
  var open = 0, closed = 0
  for seed in 0..500 {
    sample = open_study(seed)
    layout = Layout.new(sample, Plan { name: "any", wall: Walling { setback_m: seed % 12 } })
    line = layout.line else panic("the plan has a wall")
    var wall = Wall.unbuilt(line.sections.size)
    wall.build(wall.first_missing(line.sections.size))

    risks = grazing(sample, layout, wall)
    stretches = stretches_of(line)
    for gates in stretches {
      patch = patch_of(sample.site, line, gates[0].inside)
      if stretches.any(other => patch.has(other[0].inside) and other.size > 4) {
        expect patch.all(square => risks.at(square) > 0.0761)
        open += 1
      } else if line.sections.any(side => patch.has(side.inside)) {
        expect patch.all(square => risks.at(square).to_fixed(9) == "0.076000000")
        closed += 1
      }
    }
  }

  expect open > 500 and closed > 500
}

test "the share of dry years is the parish's" {
  var sample = small_study()
  percent = each(0, 100)
  sample.parish.dry_year_percent = F64(percent)
  years = records(sample, Plan { name: "any" }, Luck { seed: 1, run: 1 })
  expect years.count(record => record.is_dry) == percent
}

test "in any parish, planting to a target agrees with a slow model" (seed: Int) {
  set_time_limit(120s)
  sample = planting_study(seed)
  each_year(sample, Luck { seed, run: 1 }, (before, losses, record) => {
    expect record.work.planted.seedlings() == modelled(sample, before, losses, record).planted
  })
}

test "in any parish, replanting agrees with a slow model" {
  set_time_limit(120s)
  var replaced = 0, passed_over = Map<Text, Int>()
  for seed in 0..300 {
    sample = replanting_study(seed)
    each_year(sample, Luck { seed, run: 1 }, (before, losses, record) => {
      model = modelled(sample, before, losses, record)
      expect record.work.planted.seedlings() == model.planted
      expect record.work.planted.replacements.size == losses.size - model.passed_over.size
      replaced += record.work.planted.replacements.size
      for reason in model.passed_over { passed_over.increment(reason) }
    })
  }

  expect replaced > 1000 and passed_over.size == 6 and passed_over.all((_, losses) => losses > 5)
}

// The light is what each seedling then meets, once they're all in the ground.
test "in any parish, no species is planted past its target, or where shade could kill it" {
  set_time_limit(120s)
  var planted = 0, reached = 0
  replant = each(false, true)
  for seed in 0..100 {
    sample = planting_study(seed, replant: replant)
    per_old_tree = sample.parish.plans[0].planting?.heirs_wanted() else panic("it has a target")
    each_year(sample, Luck { seed, run: 1 }, (before, _, record) => {
      after = before + record.work.planted.seedlings()
      (_, light) = canopy.measure(sample.site, sample.species, after)
      for at in before.size..after.size {
        id = after[at].species
        old_trees = sample.survey.count(tree => tree.species == id and tree.height_m >= 8.0)
        heirs = after
          .filter(tree => tree.species == id and tree.origin is not :surveyed_old)
          .count(tree => tree.origin is :planted or tree.height_m >= 2.0)
        expect heirs <= per_old_tree * old_trees
        expect light[at] >= max(sample.species[id].light_need / 100.0, 0.25)
        planted += 1
        if heirs == per_old_tree * old_trees { reached += 1 }
      }
    })
  }

  expect planted > 1000 and reached > 300
}

test "a year's record has the sections that went up, and those that were mended" {
  var sample = small_study()
  sample.parish.wall_life_years = 1
  sample.parish.offers = [Offer { from_year: 1, to_year: 2, workdays: 8 }]
  years = records(sample, Plan { name: "any", wall: Walling {} }, Luck { seed: 1, run: 1 })
  expect years[..3].map(record => record.work.built) == [[0, 1, 2], [0, 1, 2], []]
}

test "a year's record has the trees that were watered, even those that then died" {
  var sample = small_study()
  sample.parish.grazing_percent = 100.0
  plan = Plan { name: "any", planting: Planting { zone: :gaps, watering_years: 1 } }
  first = records(sample, plan, Luck { seed: 1, run: 1 })[0]
  watered = first.work.watered.map(watering => watering.tree)
  expect watered.size == 6 and watered == first.work.planted.seedlings()
  expect first.accounts[weira].died_of(:grazing) > 0
}
