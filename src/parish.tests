import ./samples { two_species }

fn read_with(offers: Str, plans: Str) -> Parish {
  costs = `{"wall_metre": 0.5, "planting": 0.1, "watering": 0.25}`
  text = """
    \{"grazing_percent": 50, "workdays_for": {costs}, "offers": [{offers}], "plans": [{plans}]}
    """
  read(text, two_species())
}

fn mistake_in(offers: Str, plans: Str) -> Text {
  _ = read_with(offers, plans) catch mistake { return mistake.message }
  "none"
}

const early = `{"from_year": 2, "to_year": 10, "workdays": 40.5, "seedlings": {"weira": 30}}`

test "an offer covers each year of its period, and other years have nothing" {
  parish = read_with(`{"from_year": 11, "to_year": 11, "workdays": 5},` + early, "")
  offers = [1, 2, 10, 11, 12].map(year => parish.offer_in(year))
  expect offers.map(offer => "{offer.workdays}") == ["0.00", "40.50", "40.50", "5.00", "0.00"]
  expect offers.map(offer => offer.seedlings_of(two_species()[0])) == [0, 30, 30, 0, 0]
  expect offers[1].seedlings_of(two_species()[1]) == 0
}

test "doing nothing is always the first plan" {
  expect read_with("", `{"name": "both", "wall": {}, "planting": {"zone": "edge"}}`).plans == [
    Plan { name: "no-action" },
    Plan { name: "both", wall: Walling {}, planting: Planting { zone: :edge } },
  ]
}

const every_field = `
  {
    "grazing_percent": 75, "dry_year_percent": 5, "wall_life_years": 30,
    "workdays_for": {"wall_metre": 0.8, "planting": 0.2, "watering": 3},
    "offers": [{"from_year": 2, "to_year": 9, "workdays": 0.99, "seedlings": {"weira": 12}}],
    "plans": [{
      "name": "a",
      "wall": {"setback_m": 15, "from_year": 4},
      "planting": {
        "zone": "edge", "species": ["weira"], "from_year": 6, "to_year": 7, "watering_years": 8,
        "heirs_per_old_tree": 10, "replant": true
      }
    }]
  }
  `

test "each field is read by the name that README.md gives it" {
  var offer = Offer { from_year: 2, to_year: 9, workdays: 0.99 }
  offer.seedlings["weira"] = 12
  planting = Planting {
    zone: :edge,
    species: ["weira"],
    from_year: 6,
    to_year: 7,
    watering_years: 8,
    heirs_per_old_tree: 10,
    replant: true,
  }

  expect read(every_field, two_species()) == Parish {
    grazing_percent: 75.0,
    dry_year_percent: 5.0,
    wall_life_years: 30,
    workdays_for: Costs { wall_metre: 0.8, planting: 0.2, watering: 3 },
    offers: [offer],
    plans: [
      Plan { name: "no-action" },
      Plan { name: "a", wall: Walling { setback_m: 15, from_year: 4 }, planting },
    ],
  }
}

test "a mistake in an offer is explained" {
  expect mistake_in("{early},{early}", "") == "more than one offer covers year 2"
  expect mistake_in(early.replace("weira", "tid"), "") == `"tid" isn't in species.csv`
  expect mistake_in(early.replace("40.5", "-1"), "") == `"offers[0].workdays": can't be negative`
  expect mistake_in(early.replace("10", "1"), "") == `"offers[0]": from_year is after to_year`
}

test "a mistake in a plan is explained" {
  expect mistake_in("", `{"name": "no-action"}`) == `there's already a plan called "no-action"`
  expect mistake_in("", `{"name": "a", "planting": {"zone": "gaps", "species": ["tid"]}}`)
    == `"tid" isn't in species.csv`
  expect mistake_in("", `{"name": "a", "wal": {}}`).contains("wal")
}

test "two offers can't share even one year" {
  year = each(1, 50, 100)
  whole = `{"from_year": 1, "to_year": 100, "workdays": 5}`
  single = json.object().int("from_year", year).int("to_year", year).int("workdays", 9).finish()
  expect mistake_in("{whole},{single}", "") == "more than one offer covers year {year}"
}

// A plan that plants its gaps, with one more field, whose value is given as JSON.
fn plan_with(field: Str, value: Str) -> Text {
  planting = json.object().text("zone", "gaps").raw(field, value)
  json.object().text("name", "a").object("planting", planting).finish()
}

fn plan_with_target(target: Str) -> Text { plan_with("heirs_per_old_tree", target) }

test "a planting may have from 1 to 100 heirs per old tree" {
  heirs = each(1, 3, 100)
  expect read_with("", plan_with_target("{heirs}")).plans[1].planting?.heirs_wanted() == heirs
}

test "any other target is a mistake" {
  expect mistake_in("", plan_with_target(each("0", "-1", "101")))
    == `"plans[0].planting.heirs_per_old_tree": must be a whole number from 1 to 100`

  target = each("2.5", `"3"`, "true", "null", "[3]", "99999999999999999999")
  expect mistake_in("", plan_with_target(target))
    .starts_with(`"plans[0].planting.heirs_per_old_tree": `)
}

test "a null target is named before a mistake in the offers" {
  expect mistake_in("{early},{early}", plan_with_target("null"))
    == `"plans[0].planting.heirs_per_old_tree": is needed`
}

test "a wall, a planting or its species may be null, though a target can't" {
  expect mistake_in("", `{"name": "a", "wall": null, "planting": null}`) == "none"
  expect mistake_in("", `{"name": "a", "planting": {"zone": "gaps", "species": null}}`) == "none"
}

test "a planting replants only if it says so" {
  replant = each(false, true)
  expect read_with("", plan_with("replant", "{replant}")).plans[1].planting?.replant == replant
  expect read_with("", plan_with_target("3")).plans[1].planting?.replant == false
}

test "replant can only be true or false" {
  value = each(`"yes"`, `"true"`, "1", "0", "null", "[true]", `{}`)
  expect mistake_in("", plan_with("replant", value)).starts_with(`"plans[0].planting.replant": `)
}
