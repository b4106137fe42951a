fn tree_of(species: SpeciesId) -> Tree {
  Tree { species, square: Square { column: 0, row: 0 }, origin: :seeded, height_m: 1.0, age: 3 }
}

test "a year's comings and goings are entered under the right species and cause" {
  var stand = Stand.new(3, [tree_of(0), tree_of(1), tree_of(1)])
  stand.plant([tree_of(2)])
  stand.pass_year(
    [:grows_to(1.5), :dies_of(:wind), :dies_of(:grazing), :grows_to(1.25)],
    [tree_of(0), tree_of(0)],
  )

  expect stand.accounts == [
    Account { opening: 1, seeded: 2 },
    Account { opening: 2, deaths: [1, 0, 0, 0, 1, 0] },
    Account { opening: 0, planted: 1 },
  ]
  expect stand.accounts[1].died_of(:wind) == 1 and stand.accounts[1].died() == 2
  expect stand.trees.map(tree => (tree.species, tree.height_m, tree.age))
    == [(0, 1.5, 4), (2, 1.25, 4), (0, 1.0, 3), (0, 1.0, 3)]

  stand.open_year()
  expect stand.accounts == [Account { opening: 3 }, Account { opening: 0 }, Account { opening: 1 }]
}

test "a loss is a planted seedling that died of any cause under 2 m, and is kept for one year" {
  seedling = Tree { ..tree_of(0), origin: :planted, height_m: 1.99 }
  others: List<Tree> = [
    Tree { ..seedling, height_m: 2.0 },
    Tree { ..seedling, origin: :seeded },
    Tree { ..seedling, origin: :surveyed_young },
  ]

  var stand = Stand.new(1, others + [seedling, Tree { ..seedling, height_m: 0.5 }])
  death: Fate = :dies_of(each(Cause.all))
  stand.pass_year([death, death, death, death, :grows_to(0.6)], [])
  stand.open_year()
  expect stand.losses == [seedling]

  stand.pass_year([:grows_to(0.7)], [])
  expect stand.losses.is_empty()
}
