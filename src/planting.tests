import ./samples { bisana, forest_site, small_study, tree, weira }

fn offer_of(weiras: Size, bisanas: Size) -> Offer {
  var offer = Offer { from_year: 1, to_year: 1, workdays: 0 }
  offer.seedlings["weira"] = weiras
  offer.seedlings["bisana"] = bisanas
  offer
}

fn chosen(
  trees: [Tree],
  offer: Offer,
  limit: Int,
  planting: Planting = Planting { zone: :gaps },
) -> List<Tree> {
  sample = small_study()
  choose(sample, planting, land_in(planting.zone, sample.site, none), trees, offer, limit)
}

test "with seedlings to spare, every square of forest is planted but those beside the entrance" {
  squares = chosen([], offer_of(99, 99), 99).map(seedling => seedling.square)
  expect squares.size == 21 and Set.of(squares).size == 21
  expect not squares.has(Square { column: each(3, 5), row: 2 })
}

test "the species that's shortest of young trees goes first, while it's in stock" {
  young = [tree(weira, 2, 2, 0.5), tree(weira, 2, 2, 0.5)]
  expect chosen(young, offer_of(9, 3), 6).map(seedling => seedling.species)
    == [bisana, bisana, weira, bisana, weira, weira]
  expect chosen(young, offer_of(1, 2), 6).size == 3
}

test "a plan that lists its species plants no others" {
  only_weira = Planting { zone: :gaps, species: ["weira"] }
  expect chosen([], offer_of(2, 9), 9, only_weira).map(seedling => seedling.species)
    == [weira, weira]
}

test "a square that's taken or deeply shaded isn't planted" {
  trees = [
    tree(weira, 2, 2, 0.5, :planted),
    tree(weira, 7, 2, 2.5),
    tree(weira, 2, 6, 20.0),
    tree(weira, 3, 5, 20.0),
    tree(weira, 4, 6, 20.0),
  ]
  squares = chosen(trees, offer_of(99, 0), 99)
    .map(seedling => (seedling.square.column, seedling.square.row))
  expect not squares.has(each((2, 2), (7, 2), (2, 6), (3, 6)))
  expect squares.has((7, 6))
}

test "the edge is the outer 15 m of forest, and any pasture inside the wall" {
  expect land_in(:edge, forest_site(8), none).size == 60
  site = small_study().site
  pasture = Square { column: 1, row: 3 }
  expect not land_in(:edge, site, none).has(pasture)
  expect land_in(:edge, site, Line.around(site, 5)).has(pasture)
  expect not land_in(:gaps, site, Line.around(site, 5)).has(pasture)
}
