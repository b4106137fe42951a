import ./parish { Planting, Walling }
import ./samples { small_study, tree, weira }

// In the sample, a section of wall takes 2.5 days, planting takes 0.25 and watering takes 0.5.
fn scheduled(
  plan: Plan,
  workdays: Int,
  missing_sections: Size,
  trees: [Tree] = [],
  year: Year = 5,
) -> Work {
  sample = small_study()
  var offer = Offer { from_year: 1, to_year: 100, workdays: Workdays(workdays) }
  offer.seedlings["weira"] = 6
  season = Season { year, offer, trees }
  schedule(sample, Layout.new(sample, plan), season, Wall.unbuilt(missing_sections))
}

fn totals(work: Work) -> Text {
  "{work.built.size} built, {work.watered.size} watered, {work.planted.count()} planted in {work.workdays}"
}

fn watered_in(work: Work) -> List<Int> { work.watered.map(watering => watering.at) }

fn planted_at_age(age: Int) -> Tree { Tree { ..tree(weira, 2, 2, 0.7, :planted), age } }

const everything = Plan {
  name: "all",
  wall: Walling {},
  planting: Planting { zone: :gaps, watering_years: 2 },
}

test "the wall comes first, then watering, then planting" {
  trees = [planted_at_age(2), planted_at_age(2), planted_at_age(2)]
  expect totals(scheduled(everything, 0, 4, trees)) == "0 built, 0 watered, 0 planted in 0.00"
  expect totals(scheduled(everything, 10, 9, trees)) == "4 built, 0 watered, 0 planted in 10.00"
  expect totals(scheduled(everything, 11, 4, trees)) == "4 built, 2 watered, 0 planted in 11.00"
  expect totals(scheduled(everything, 14, 4, trees)) == "4 built, 6 watered, 3 planted in 13.75"
  expect totals(scheduled(everything, 99, 4, trees)) == "4 built, 9 watered, 6 planted in 16.00"
}

test "only planted seedlings are watered, for the plan's number of years" {
  trees = [planted_at_age(3), planted_at_age(2), Tree { ..planted_at_age(1), origin: :seeded }]
  expect watered_in(scheduled(everything, 99, 0, trees)) == [1, 3, 4, 5, 6, 7, 8]

  dry = Plan { name: "dry", planting: Planting { zone: :gaps } }
  expect totals(scheduled(dry, 1, 0, trees)) == "0 built, 0 watered, 4 planted in 1.00"
}

test "each job is done only in the plan's years" {
  plan = Plan {
    name: "later",
    wall: Walling { from_year: 3 },
    planting: Planting { zone: :gaps, from_year: 2, to_year: 3 },
  }

  years = [1, 2, 3, 4].map(year => scheduled(plan, 99, 1, year: year))
  expect years.map(work => (work.built.size, work.planted.count()))
    == [(0, 0), (0, 6), (1, 6), (1, 0)]
}

test "a plan with no jobs uses no workdays" {
  expect totals(scheduled(Plan { name: "none" }, 99, 9, [planted_at_age(1)]))
    == "0 built, 0 watered, 0 planted in 0.00"
}

test "when workdays are short, the youngest are watered first" {
  trees = [planted_at_age(3), planted_at_age(2), planted_at_age(1)]
  plan = Plan { name: "any", planting: Planting { zone: :gaps, watering_years: 3 } }
  expect watered_in(scheduled(plan, 1, 0, trees)) == [2, 1]
}

test "a wall is set back as far as its plan says" {
  sample = small_study()
  setback_m = each(0, 5, 10, 15)
  layout = Layout.new(sample, Plan { name: "any", wall: Walling { setback_m } })
  expect layout.line == Line.around(sample.site, setback_m)
}

test "nothing is planted in the gateway of an entrance that stands back from the forest" {
  sample = Study { ..small_study(), site: samples.site_of("....fff\n=E==fCf\n....fff") }
  var offer = Offer { from_year: 1, to_year: 1, workdays: 99 }
  offer.seedlings["weira"] = 99
  season = Season { year: 1, offer, trees: [] }
  work = schedule(sample, Layout.new(sample, everything), season, Wall.unbuilt(0))
  planted = work.planted.seedlings()
  expect not planted.any(seedling => seedling.square == Square { column: 4, row: 1 })
  expect planted.size == 7
}
