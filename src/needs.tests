import ./planting_model { Model, each_year, modelled }
import ./random_parishes { planting_study }

// Each reason is looked for in turn, so a shortfall with no reason is caught too.
fn modelled_lack(model: Model, id: Int) -> Text {
  if model.heirs(id) >= model.target(id) { return "" }
  if not model.is_in_stock(id) { return "seedlings" }
  if model.quarters_left < model.seedling_cost() { return "workdays" }
  if not model.squares_left.any(((_, light)) => model.suits(id, light)) { return "room" }
  "nothing"
}

test "in any parish, the needs are those of a slow model" {
  set_time_limit(120s)
  var lacks = Map<Text, Int>()
  replant = each(false, true)
  for seed in 0..100 {
    sample = planting_study(seed, replant: replant)
    luck = Luck { seed, run: 2 }
    var expected = "year,species,target,heirs,planted,short,lacks\n"
    each_year(sample, luck, (before, losses, record) => {
      model = modelled(sample, before, losses, record)
      if not (model.wish.from_year <= record.year <= model.wish.to_year) { return }
      for id in 0..4 {
        if not model.is_in_plan(id) or model.old_trees(id) == 0 { continue }
        (target, after) = (model.target(id), model.heirs(id))
        planted = model.planted.count(tree => tree.species == id)
        expected.add("{record.year},species {id},{target},{after - planted},{planted},")
        expected.add("{max(target - after, 0)},{modelled_lack(model, id)}\n")
        lacks.increment(modelled_lack(model, id))
      }
    })

    expect year_by_year(sample, Layout.new(sample, sample.parish.plans[0]), luck) == expected
  }

  expect lacks.size == 4 and lacks.all((_, rows) => rows > 100)
}
