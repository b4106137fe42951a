import ./samples { small_study }

const luck = Luck { seed: 3, run: 2 }

test "every cell of the ledger is the count that its heading names" {
  sample = small_study()
  layout = Layout.new(sample, sample.parish.plans[2])
  var expected = List<Text>()
  _ = forest.grow(sample, layout, luck, 100, (grown, record) => {
    for id, name in ["weira", "bisana"][..] {
      account = record.accounts[id]
      deaths = [Cause.grazing, :drought, :shade, :crushing, :wind, :age].map(
        cause => "{account.died_of(cause)}"
      )
      seeded = grown.stand.trees.count(tree => tree.species == id and tree.age == 0)
      planted = record.work.planted.seedlings().count(tree => tree.species == id)
      living = grown.stand.trees.count(tree => tree.species == id)
      expected.push(
        "{record.year},{name},{account.opening},{seeded},{planted},{deaths.join(",")},{living}"
      )
    }
  })

  expect ledger(sample, layout, luck).lines()[1..].join("\n") == expected.join("\n")
}

test "the work diary gives each year's weather, and the wall that's missing at its end" {
  sample = small_study()
  layout = Layout.new(sample, sample.parish.plans[2])
  rows = work_diary(sample, layout, luck).lines().map(line => line.split(',').list())
  _ = forest.grow(sample, layout, luck, 100, (grown, record) => {
    expect rows[record.year][1] == if record.is_dry { "dry" } else { "normal" }
    expect rows[record.year][3] == "{145 - 5 * grown.standing_sections(layout).size}"
  })
}
