import ./parish { HeirsPerOldTree, Offer, Plan, Planting }
import ./samples { bisana, small_study, tree, two_species, weira }

fn outcome_of(name: Str, replaced: [Int], workdays: Int) -> Outcome {
  runs = List.filled_by(replaced.size, at => Run {
    luck: Luck { seed: 1, run: u32(at + 1) },
    successors: [replaced[at], 0],
    old_replaced: replaced[at],
    canopy_ha: 0.0,
    planted: 0,
    workdays: Workdays(workdays),
  })

  Outcome { layout: Layout.new(small_study(), Plan { name }), runs }
}

test "a successor is an adult that wasn't one at the survey" {
  trees = [
    tree(weira, 0, 0, 19.0, :surveyed_old),
    tree(weira, 0, 0, 7.9, :planted),
    tree(bisana, 0, 0, 8.0, :surveyed_young),
    tree(bisana, 0, 0, 9.0, :planted),
    tree(bisana, 0, 0, 9.0, :seeded),
  ]
  expect count_successors(two_species(), trees) == [0, 3]
}

test "a glut of one species doesn't replace another" {
  expect small_study().count_old() == [3, 1]
  expect count_replaced([3, 1], [0, 500]) == 1
  expect count_replaced([3, 1, 0], [2, 1, 9]) == 3
}

test "only adults count as canopy" {
  trees = [tree(weira, 4, 4, 20.0), tree(weira, 8, 1, 7.0)]
  expect canopy_hectares(small_study(), trees).to_fixed(4) == "0.0113"
}

test "a run's canopy is that of all the adults in year 100, old and new" {
  var sample = small_study()
  sample.survey = samples.closed_forest(sample.site)  // So that the wind leaves some old trees.
  layout = Layout.new(sample, sample.parish.plans[2])
  luck = Luck { seed: 1, run: 1 }
  trees = forest.grow(sample, layout, luck, 100, (_, _) => {}).stand.trees
  expect trees.any(tree => tree.origin is :surveyed_old)
  expect run(sample, layout, luck).canopy_ha == canopy_hectares(sample, trees)
}

test "a surveyed species is named if any run leaves it without a successor" {
  var sample = small_study()
  sample.species.push(Species { ..sample.species[0], name: "never seen" })
  var outcome = copy compare(sample, 1, 3)[0]
  for edit run in outcome.runs { run.successors = [2, 0, 0] }
  expect outcome.unrenewed(sample) == [Unrenewed { species: bisana, runs: 3 }]

  outcome.runs[1].successors[weira] = 0
  expect outcome.unrenewed(sample)
    == [Unrenewed { species: bisana, runs: 3 }, Unrenewed { species: weira, runs: 1 }]
}

// As shares of ten old trees, 0.1 + 0.2 comes to a little more than 0.3 + 0.
test "of two plans that replace as many trees, the one with less work comes first" {
  outcomes = [
    outcome_of("costly", [1, 2], 900),
    outcome_of("cheap", [3, 0], 10),
    outcome_of("best", [2, 2], 999),
  ]
  expect best_first(outcomes).map(outcome => outcome.layout.plan.name)
    == ["best", "cheap", "costly"]
}

test "under heavy grazing, a wall is best, and planting without one is wasted work" {
  var sample = small_study()
  sample.species[bisana].palatability = 100.0  // So that no luck saves one without a wall.
  outcomes = compare(sample, 1, 10)
  expect outcomes.map(outcome => outcome.layout.plan.name) == ["all", "no-action", "plant"]
  expect outcomes[1].runs.sum(run => run.old_replaced)
    == outcomes[2].runs.sum(run => run.old_replaced)
  expect outcomes[0].unrenewed(sample).is_empty()
  expect outcomes[1].unrenewed(sample)[0].species == weira
}

test "under heavy grazing, only a species that livestock avoid can last without a wall" {
  outcomes = compare(small_study(), 1, 10)
  expect outcomes[0].layout.plan.name == "all" and outcomes[0].unrenewed(small_study()).is_empty()
  for unwalled in outcomes[1..] {
    expect unwalled.unrenewed(small_study())[0] == Unrenewed { species: weira, runs: 10 }
    expect unwalled.runs.any(run => run.successors[bisana] > 0)
  }
}

test "a species that neither seeds nor is planted is named for every run" {
  var sample = small_study()
  sample.species[weira].seedlings = 0.0
  sample.parish.offers = []
  for outcome in compare(sample, 1, 4) {
    expect outcome.unrenewed(sample)[0] == Unrenewed { species: weira, runs: 4 }
  }
}

test "a species that a plan brings in, and whose seedlings all die, is named" {
  var sample = small_study()
  sample.species.push(Species { ..sample.species[weira], name: "tid" })
  sample.parish.offers[0].seedlings["tid"] = 4
  sample.parish.plans = [
    Plan { name: "plant", planting: Planting { zone: :gaps, species: ["tid"] } },
  ]
  outcome = copy compare(sample, 1, 2)[0]
  expect outcome.runs.all(run => run.planted == 80 and run.successors[2] == 0)
  expect outcome.unrenewed(sample).has(Unrenewed { species: 2, runs: 2 })
}

test "a plan with a target names a species with no old trees only if it was surveyed" {
  var sample = small_study()
  sample.species.push(Species { ..sample.species[weira], name: "tid" })
  sample.parish.offers[0].seedlings["tid"] = 4
  sample.parish.grazing_percent = 100.0
  is_surveyed = each(false, true)
  if is_surveyed { sample.survey.push(tree(2, 0, 0, 0.5, :surveyed_young)) }
  planting = Planting { zone: :gaps, species: ["tid"], heirs_per_old_tree: 3 }
  sample.parish.plans = [Plan { name: "heirs", planting }]
  outcome = copy compare(sample, 1, 2)[0]
  expect outcome.runs.all(run => run.planted == 0 and run.successors[2] == 0)
  expect outcome.unrenewed(sample).any(named => named.species == 2) == is_surveyed
}

type Early = Int where 1 <= it <= 4

// Each offer is for a year of its own, and has more than enough workdays.
test "any species that lived in a run and left no successor is named, and no other" (
  offered: [Bool; 3],
  is_listed: Bool?,
  heirs_per_old_tree: HeirsPerOldTree?,
  from_year: Early,
  more_years: Early,
) {
  var sample = small_study()
  sample.species.push(Species { ..sample.species[weira], name: "tid" })
  sample.parish.offers = List.filled_by(3, at => {
    var offer = Offer { from_year: 2 * at + 1, to_year: 2 * at + 1, workdays: 99 }
    offer.seedlings["tid"] = if offered[at] { 1 } else { 0 }
    offer
  })

  species: List<Text>? = is_listed.map(is_tid => [if is_tid { "tid" } else { "weira" }])
  to_year = from_year + more_years - 1
  var planting = Planting { zone: :gaps, species, from_year, to_year }
  if heirs_per_old_tree is some(heirs) { planting.heirs_per_old_tree = heirs }
  sample.parish.plans = [Plan { name: "no-action" }, Plan { name: "any", planting }]
  for outcome in compare(sample, 1, 1) {
    var lived = [false; 3]
    _ = forest.grow(sample, outcome.layout, outcome.runs[0].luck, 100, (_, record) => {
      for id, account in record.accounts {
        if account.opening + account.planted > 0 { lived[id] = true }
      }
    })

    for id in 0..3 {
      expect outcome.unrenewed(sample).any(named => named.species == id)
        == (lived[id] and outcome.runs[0].successors[id] == 0)
    }
  }
}
