// What the parish says in parish.json: how hard the land is grazed, what its volunteers offer, and
// the plans that it wants compared.
import json { Json }
import ./mistake { Mistake }
import ./species { Name, Percent, Species }

pub const last_year = 100

pub type Year = Int where 1 <= it <= last_year
pub type Workdays = Decimal(2)
type OfferedDays = Workdays where it >= 0, "can't be negative"
type Count = Int where it >= 0, "can't be negative"
type Cost = Workdays where 0 < it <= 1000, "must be from 0.01 to 1000"
type Life = Int where it >= 1, "must be at least 1"
pub type HeirsPerOldTree = Int where 1 <= it <= 100, "must be a whole number from 1 to 100"

// The workdays that it takes to build a metre of wall, to plant a seedling, and to water one
// through a dry season.
pub data Costs { wall_metre: Cost, planting: Cost, watering: Cost }

// A plan that waters doesn't plant a seedling that it can't water this year.
pub fn Costs.of_seedling(self, watering_years: Int) -> Workdays {
  if watering_years > 0 { @planting + @watering } else { @planting }
}

// What's offered in each year of a period. Nothing is carried over to the next year.
pub data Offer {
  from_year: Year,
  to_year: Year,
  workdays: OfferedDays,
  seedlings: Map<Text, Count> = Map(),
} where from_year <= to_year, "from_year is after to_year"

pub data Plan { name: Name, wall: Walling? = none, planting: Planting? = none }
pub data Walling { setback_m: Count = 0, from_year: Year = 1 }

pub type Zone = gaps | edge

pub data Planting {
  zone: Zone,
  species: List<Text>? = none,  // none for every species that's offered
  from_year: Year = 1,
  to_year: Year = last_year,
  watering_years: Count = 0,
  // The second `?` tells a null, which is refused, from a field that's left out. See heirs_wanted.
  heirs_per_old_tree: HeirsPerOldTree?? = none,
  replant: Bool = false,  // whether seedlings that die are replaced, even after to_year
} where from_year <= to_year, "from_year is after to_year"

pub data Parish {
  grazing_percent: Percent,
  dry_year_percent: Percent = 20.0,
  wall_life_years: Life = 40,
  workdays_for: Costs,
  offers: List<Offer>,
  plans: List<Plan>,
}

Parish is Json

// Every other plan is measured against this one, so it always comes first.
pub const no_action = "no-action"

pub fn read(text: Str, all_species: [Species]) -> Parish {
  claim if succeeds { has_no_overlap(result.offers) }

  var parish = json.decode_strict<Parish>(text.trim_prefix("\u{feff}")) catch e {
    fail Mistake { message: "{e}" }
  }

  check_targets(parish.plans)
  check_offers(parish.offers, all_species)
  parish.plans.insert(0, Plan { name: no_action })
  check_plans(parish.plans, all_species)
  parish
}

// A target is a number, or is left out. The plans are named by their place in the file.
fn check_targets(plans: [Plan]) {
  for at, plan in plans {
    if plan.planting is some(planting) and planting.heirs_per_old_tree is some(none) {
      fail Mistake { message: "\"plans[{at}].planting.heirs_per_old_tree\": is needed" }
    }
  }
}

// No year has two offers, so there's no doubt about what the parish offered for it.
spec fn has_no_overlap(offers: [Offer]) -> Bool {
  every year in 1..=100 {
    offers.count(offer => offer.from_year <= year <= offer.to_year) <= 1
  }
}

fn check_offers(offers: [Offer], all_species: [Species]) {
  claim if succeeds { has_no_overlap(offers) }

  for year in 1..=last_year {
    if offers.count(offer => offer.from_year <= year <= offer.to_year) > 1 {
      fail Mistake { message: "more than one offer covers year {year}" }
    }
  }

  for offer in offers { check_names(offer.seedlings.keys(), all_species) }
}

fn check_plans(plans: [Plan], all_species: [Species]) {
  for at, plan in plans {
    if plans[..at].any(earlier => earlier.name == plan.name) {
      fail Mistake { message: "there's already a plan called \"{plan.name}\"" }
    }

    if plan.planting is some(planting) and planting.species is some(names) {
      check_names(names, all_species)
    }
  }
}

fn check_names(names: [Text], all_species: [Species]) {
  for name in names {
    if species.find(all_species, name) is none {
      fail Mistake { message: "\"{name}\" isn't in species.csv" }
    }
  }
}

// In a year that no offer covers, there are no workdays and no seedlings.
pub fn Parish.offer_in(self, year: Year) -> Offer {
  claim if @offers.any(offer => offer.from_year <= year <= offer.to_year) {
    result.from_year <= year <= result.to_year and any offer in @offers { identical(offer, result) }
  } else {
    result.workdays == 0 and result.seedlings.is_empty()
  }

  @offers.first_where(offer => offer.from_year <= year <= offer.to_year)
    else Offer { from_year: year, to_year: year, workdays: 0 }
}

pub fn Offer.seedlings_of(self, species: Species) -> Count { @seedlings.get(species.name) else 0 }

// How many heirs the plan wants for each old tree, or none if it has no target.
pub fn Planting.heirs_wanted(self) -> HeirsPerOldTree? {
  claim if @heirs_per_old_tree is some(some(heirs)) { result == heirs } else { result is none }

  try @heirs_per_old_tree
}

pub fn Planting.includes(self, species: Species) -> Bool { @species?.has(species.name) else true }

// Whether the plan sets out to plant this species, and is offered some in the years that it plants.
pub fn Parish.supplies(self, plan: Plan, species: Species) -> Bool {
  planting = plan.planting else return false
  planting.includes(species) and @offers.any(offer => {
    offer.from_year <= planting.to_year
      and planting.from_year <= offer.to_year
      and offer.seedlings_of(species) > 0
  })
}
