import ./samples { two_species }

fn read_with(offers: Str, plans: Str) -> Parish {
  costs = `{"wall_metre": 0.5, "planting": 0.1, "watering": 0.25}`
  text = """
    \{"grazing_percent": 50, "workdays_for": {costs}, "offers": [{offers}], "plans": [{plans}]}
    """
  read(text, two_species())
}

fn mistake_in(offers: Str, plans: Str) -> Text {
  _ = read_with(offers, plans) catch mistake { return mistake.message }
  "none"
}

const early = `{"from_year": 2, "to_year": 10, "workdays": 40.5, "seedlings": {"weira": 30}}`

test "an offer covers each year of its period, and other years have nothing" {
  parish = read_with(`{"from_year": 11, "to_year": 11, "workdays": 5},` + early, "")
  offers = [1, 2, 10, 11, 12].map(year => parish.offer_in(year))
  expect offers.map(offer => "{offer.workdays}") == ["0.00", "40.50", "40.50", "5.00", "0.00"]
  expect offers.map(offer => offer.seedlings_of(two_species()[0])) == [0, 30, 30, 0, 0]
  expect offers[1].seedlings_of(two_species()[1]) == 0
}

test "doing nothing is always the first plan" {
  expect read_with("", `{"name": "both", "wall": {}, "planting": {"zone": "edge"}}`).plans == [
    Plan { name: "no-action" },
    Plan { name: "both", wall: Walling {}, planting: Planting { zone: :edge } },
  ]
}

test "a mistake in an offer is explained" {
  expect mistake_in("{early},{early}", "") == "more than one offer covers year 2"
  expect mistake_in(early.replace("weira", "tid"), "") == `"tid" isn't in species.csv`
  expect mistake_in(early.replace("40.5", "-1"), "") == `"offers[0].workdays": can't be negative`
  expect mistake_in(early.replace("10", "1"), "") == `"offers[0]": from_year is after to_year`
}

test "a mistake in a plan is explained" {
  expect mistake_in("", `{"name": "no-action"}`) == `there's already a plan called "no-action"`
  expect mistake_in("", `{"name": "a", "planting": {"zone": "gaps", "species": ["tid"]}}`)
    == `"tid" isn't in species.csv`
  expect mistake_in("", `{"name": "a", "wal": {}}`).contains("wal")
}

test "two offers can't share even one year" {
  year = each(1, 50, 100)
  whole = `{"from_year": 1, "to_year": 100, "workdays": 5}`
  single = `{"from_year": Y, "to_year": Y, "workdays": 9}`.replace("Y", "{year}")
  expect mistake_in("{whole},{single}", "") == "more than one offer covers year {year}"
}

fn plan_with_target(target: Str) -> Text {
  `{"name": "a", "planting": {"zone": "gaps", "heirs_per_old_tree": N}}`.replace("N", target)
}

test "a planting may have from 1 to 100 heirs per old tree" {
  heirs = each(1, 3, 100)
  expect read_with("", plan_with_target("{heirs}")).plans[1].planting?.heirs_per_old_tree == heirs
}

test "any other target is a mistake" {
  expect mistake_in("", plan_with_target(each("0", "-1", "101")))
    == `"plans[0].planting.heirs_per_old_tree": must be a whole number from 1 to 100`

  target = each("2.5", `"3"`, "true", "null", "[3]", "99999999999999999999")
  expect mistake_in("", plan_with_target(target))
    .starts_with(`"plans[0].planting.heirs_per_old_tree": `)
}

test "the fields that could be null before there were targets still can be" {
  expect mistake_in("", `{"name": "a", "wall": null, "planting": null}`) == "none"
  expect mistake_in("", `{"name": "a", "planting": {"zone": "gaps", "species": null}}`) == "none"
}

fn plan_with_replant(value: Str) -> Text {
  `{"name": "a", "planting": {"zone": "gaps", "replant": VALUE}}`.replace("VALUE", value)
}

test "a planting replants only if it says so" {
  replant = each(false, true)
  expect read_with("", plan_with_replant("{replant}")).plans[1].planting?.replant == replant
  expect read_with("", plan_with_target("3")).plans[1].planting?.replant == false
}

test "replant can only be true or false" {
  value = each(`"yes"`, `"true"`, "1", "0", "null", "[true]", `{}`)
  expect mistake_in("", plan_with_replant(value)).starts_with(`"plans[0].planting.replant": `)
}
