import ./parish { HeirsPerOldTree }
import ./samples { bisana, closed_forest, forest_site, small_study, tree, weira }

fn offer_of(weiras: Size, bisanas: Size) -> Offer {
  var offer = Offer { from_year: 1, to_year: 1, workdays: 0 }
  offer.seedlings["weira"] = weiras
  offer.seedlings["bisana"] = bisanas
  offer
}

fn chosen(
  trees: [Tree],
  offer: Offer,
  limit: Int,
  planting: Planting = Planting { zone: :gaps },
) -> List<Tree> {
  sample = small_study()
  land = land_in(planting.zone, sample.site, none)
  choose(sample, planting, land, Season { year: 1, offer, trees }, limit).seedlings()
}

test "with seedlings to spare, every square of forest is planted but those beside the entrance" {
  squares = chosen([], offer_of(99, 99), 99).map(seedling => seedling.square)
  expect squares.size == 21 and Set.of(squares).size == 21
  expect not squares.has(Square { column: each(3, 5), row: 2 })
}

test "the species that's shortest of young trees goes first, while it's in stock" {
  young = [tree(weira, 2, 2, 0.5), tree(weira, 2, 2, 0.5)]
  expect chosen(young, offer_of(9, 3), 6).map(seedling => seedling.species)
    == [bisana, bisana, weira, bisana, weira, weira]
  expect chosen(young, offer_of(1, 2), 6).size == 3
}

test "a plan that lists its species plants no others" {
  only_weira = Planting { zone: :gaps, species: ["weira"] }
  expect chosen([], offer_of(2, 9), 9, only_weira).map(seedling => seedling.species)
    == [weira, weira]
}

test "a square that's taken or deeply shaded isn't planted" {
  trees = [
    tree(weira, 2, 2, 0.5, :planted),
    tree(weira, 7, 2, 2.5),
    tree(weira, 2, 6, 20.0),
    tree(weira, 3, 5, 20.0),
    tree(weira, 4, 6, 20.0),
  ]
  squares = chosen(trees, offer_of(99, 0), 99)
    .map(seedling => (seedling.square.column, seedling.square.row))
  expect not squares.has(each((2, 2), (7, 2), (2, 6), (3, 6)))
  expect squares.has((7, 6))
}

test "the edge is the outer 15 m of forest, and any pasture inside the wall" {
  expect land_in(:edge, forest_site(8), none).size == 60
  site = small_study().site
  pasture = Square { column: 1, row: 3 }
  expect not land_in(:edge, site, none).has(pasture)
  expect land_in(:edge, site, Line.around(site, 5)).has(pasture)
  expect not land_in(:gaps, site, Line.around(site, 5)).has(pasture)
}

test "the brightest and most sheltered squares are planted first" {
  // The gap's centre is as bright as the open strip in the east, but more sheltered.
  sample = Study { ..small_study(), site: forest_site(15) }
  (gap, shaded_rim, open) =
    (Square { column: 5, row: 7 }, Square { column: 5, row: 6 }, Square { column: 14, row: 7 })
  trees = closed_forest(sample.site)
    .filter(tree => { tree.square.column < 10 and tree.square.metres_to(gap) > 9.0 })

  expect Room.new(sample, [open, shaded_rim, gap], trees).best_first() == [gap, shaded_rim, open]
}

test "a square needs a quarter of the daylight" {
  // The crowns to its west shade the middle square more as they grow.
  sample = Study { ..small_study(), site: forest_site(3) }
  middle = Square { column: 1, row: 1 }
  var lights = List<F64>()
  for decimetres in 100..=200 {
    trees = List.filled(3, tree(weira, 0, 1, F64(decimetres) / 10.0))
    (crowns, _) = canopy.measure(sample.site, sample.species, trees)
    light = crowns.floor_light.at(middle)
    expect Room.new(sample, [middle], trees).best_first().has(middle) == (light >= 0.25)
    lights.push(light)
  }

  expect lights.any(light => 0.24 < light < 0.25) and lights.any(light => 0.25 < light < 0.26)
}

test "a planted seedling keeps its square however long it stays small" {
  stunted = Tree { ..tree(weira, 2, 2, 0.5, :planted), age: each(1, 20, 99) }
  expect not chosen([stunted], offer_of(99, 0), 99)
    .any(seedling => seedling.square == stunted.square)
}

test "old trees don't count toward a species' young ones" {
  trees = [
    tree(weira, 2, 2, 9.0, :surveyed_old),
    tree(weira, 2, 2, 9.0, :surveyed_old),
    tree(bisana, 2, 2, 0.5),
  ]
  expect chosen(trees, offer_of(9, 9), 1)[0].species == weira
}

// The sample has three old weiras and one old bisana.
fn species_chosen(trees: [Tree], offer: Offer, heirs_per_old_tree: HeirsPerOldTree) -> List<Int> {
  chosen(trees, offer, 99, Planting { zone: :gaps, heirs_per_old_tree })
    .map(seedling => Int(seedling.species))
}

test "with a target, the fewest heirs per old tree go first, and a tie goes by species.csv" {
  expect species_chosen([], offer_of(99, 99), 2)
    == [weira, bisana, weira, weira, weira, bisana, weira, weira]
  expect species_chosen([], offer_of(2, 99), 2) == [weira, bisana, weira, bisana]
}

test "heirs count toward a target, and wild seedlings don't" {
  trees = [
    tree(weira, 2, 2, 0.5, :planted),
    tree(weira, 2, 3, 2.0),
    tree(weira, 2, 3, 1.9),
    tree(bisana, 0, 0, 2.0, :surveyed_young),
    tree(bisana, 0, 0, 2.0),
  ]
  expect species_chosen(trees, offer_of(99, 99), 1) == [weira]
}

test "a square that's too dark for every species is passed over, and planting goes on" {
  // The gap's rim is more sheltered than the open strip in the east, but it's partly shaded.
  var sample = Study { ..small_study(), site: forest_site(15) }
  (gap, shaded_rim, open) =
    (Square { column: 5, row: 7 }, Square { column: 5, row: 6 }, Square { column: 14, row: 7 })
  trees = closed_forest(sample.site)
    .filter(tree => { tree.square.column < 10 and tree.square.metres_to(gap) > 9.0 })

  sample.species[weira].light_need = 100.0
  season = Season { year: 1, offer: offer_of(9, 0), trees }
  squares = [Planting { zone: :gaps, heirs_per_old_tree: 1 }, Planting { zone: :gaps }].map(
    planting => {
      choose(sample, planting, [open, shaded_rim, gap], season, 9)
        .seedlings()
        .map(seedling => seedling.square)
    }
  )

  expect squares == [[gap, open], [gap, shaded_rim, open]]
}

fn loss(species: SpeciesId, column: Int, row: Int) -> Tree {
  tree(species, column, row, 0.5, :planted)
}

// New planting has ended by year 2, which is the year that `replanted` chooses for.
const tending = Planting { zone: :gaps, to_year: 1, replant: true }

// Each seedling's species, column and row.
fn replanted(
  losses: [Tree],
  trees: [Tree] = [],
  offer: Offer = offer_of(9, 9),
  limit: Int = 99,
  planting: Planting = tending,
  sample: Study = small_study(),
) -> List<(Int, Int, Int)> {
  land = land_in(planting.zone, sample.site, none)
  choose(sample, planting, land, Season { year: 2, offer, trees, losses }, limit)
    .seedlings()
    .map(seedling => (Int(seedling.species), seedling.square.column, seedling.square.row))
}

test "losses are replaced in reading order, as far as the seedlings and workdays go" {
  losses = [loss(bisana, 2, 6), loss(weira, 7, 2), loss(weira, 3, 5), loss(weira, 6, 2)]
  expect replanted(losses) == [(weira, 6, 2), (weira, 7, 2), (weira, 3, 5), (bisana, 2, 6)]
  expect replanted(losses, limit: 2) == [(weira, 6, 2), (weira, 7, 2)]
  expect replanted(losses, offer: offer_of(1, 9)) == [(weira, 6, 2), (bisana, 2, 6)]
  expect replanted(losses, planting: Planting { ..tending, replant: false }) == []
}

test "a loss is passed over if its square has a tree of 2 m, or deep shade" {
  losses = [loss(weira, 6, 2), loss(weira, 7, 2), loss(weira, 3, 6)]
  trees = [
    tree(bisana, 6, 2, 1.99),
    tree(bisana, 7, 2, 2.0),
    tree(weira, 2, 6, 20.0),
    tree(weira, 3, 5, 20.0),
    tree(weira, 4, 6, 20.0),
  ]
  expect replanted(losses, trees) == [(weira, 6, 2)]
}

test "replacements come before new planting, and count among their species' young trees" {
  losses = [loss(weira, 2, 2), loss(weira, 7, 6)]
  seedlings =
    replanted(losses, offer: offer_of(99, 99), planting: Planting { ..tending, to_year: 2 })
  expect seedlings[..2] == [(weira, 2, 2), (weira, 7, 6)]
  expect seedlings[2..5].map(seedling => seedling.0) == [bisana, bisana, weira]
  expect seedlings.size == 21
    and Set.of(seedlings.map(((_, column, row)) => (column, row))).size == 21
}

test "the square of a loss that's passed over is left to new planting" {
  seedlings = replanted([loss(weira, 2, 2)], offer: offer_of(0, 99), planting: Planting {
    ..tending,
    to_year: 2,
  })

  expect seedlings.has((bisana, 2, 2))
}

test "a replacement doesn't take its species past a target" {
  // The sample has one old bisana, and a wild one has just become its heir.
  losses = [loss(bisana, 2, 2), loss(bisana, 7, 6)]
  replaced = [1, 2, 3].map(heirs_per_old_tree => {
    replanted(losses, [tree(bisana, 0, 0, 2.0)], planting: Planting {
      ..tending,
      heirs_per_old_tree,
    })
  })

  expect replaced == [[], [(bisana, 2, 2)], [(bisana, 2, 2), (bisana, 7, 6)]]
}

test "with a target, a replacement needs its species' light, and otherwise only a quarter" {
  var sample = small_study()
  sample.species[weira].light_need = 100.0
  (losses, trees) = ([loss(weira, 3, 6)], [tree(weira, 2, 6, 15.0)])
  with_target = Planting { ..tending, heirs_per_old_tree: 9 }
  expect replanted(losses, trees, sample: sample) == [(weira, 3, 6)]
  expect replanted(losses, trees, planting: with_target, sample: sample) == []
  expect replanted(losses, planting: with_target, sample: sample) == [(weira, 3, 6)]
}
