// Random parishes whose only plan plants, for several modules' tests.
import random
import ./parish { Offer, Plan, Planting, Walling, Workdays, Zone }
import ./samples { site_of, small_study, tree, weira }
import ./species { Species }
import ./stand { Origin }
import ./study { Study }

// A parish with four species, whose new planting ends by year 30. The seed decides all else, so the
// two options change only what they name.
pub fn planting_study(seed: Int, has_target: Bool = true, replant: Bool = false) -> Study {
  var rng = random.new(seed), sample = small_study()
  rows = List.filled_by(6, _ => List.filled_by(7, _ => "ffffff.+"[rng.below(8)]).utf8_lossy())
  sample.site = site_of("===Efff\n" + rows.join("\n"))
  sample.species = List.filled_by(4, id => Species {
    ..sample.species[id % 2],
    name: "species {id}",
    light_need: [0.0, 30.0, 50.0, 90.0, 100.0][rng.below(5)],
  })

  sample.survey = [tree(weira, 0, 0, 12.0, :surveyed_old)]
  for _ in 0..rng.below(16) {
    height_m = [1.9, 2.0, 9.0, 14.0, 19.0][rng.below(5)]
    origin: Origin = if height_m >= 8.0 { :surveyed_old } else { :surveyed_young }
    sample.survey.push(tree(rng.below(4), rng.below(7), rng.below(7), height_m, origin))
  }

  sample.parish.grazing_percent = F64(rng.below(60))
  sample.parish.offers = List.filled_by(5, at => Offer {
    from_year: 5 * at + 1,
    to_year: 5 * at + 5,
    workdays: Workdays([1, 3, 20, 99][rng.below(4)]),
    seedlings: Map.of(sample.species, species => (species.name, [0, 1, 3, 40][rng.below(4)])),
  })

  listed = sample.species.map(species => species.name).filter(_ => rng.chance(0.7))
  zone: Zone = if rng.chance(0.5) { :gaps } else { :edge }
  species: List<Text>? = if rng.chance(0.5) { listed } else { none }
  (from_year, to_year, watering_years) = (1 + rng.below(3), 20 + rng.below(11), rng.below(3))
  per_old_tree = [1, 2, 3, 7, 100][rng.below(5)]
  planting = Planting {
    zone,
    species,
    from_year,
    to_year,
    watering_years,
    heirs_per_old_tree: if has_target { per_old_tree } else { none },
    replant,
  }

  wall: Walling? = if rng.chance(0.5) { Walling { setback_m: rng.below(8) } } else { none }
  sample.parish.plans = [Plan { name: "any", wall, planting }]
  sample
}

// The same parish, but its plan replants, and stops new planting sooner. Even if it may have a
// target, it often has none.
pub fn replanting_study(seed: Int, may_have_target: Bool = true) -> Study {
  var rng = random.stream(seed, 1)
  (grows_fast, to_year, lacks_target) = (rng.chance(0.3), 3 + rng.below(20), rng.chance(0.4))
  var sample = planting_study(seed, has_target: may_have_target and not lacks_target, replant: true)

  // Crowns have to close quickly for a square to be planted and then lose its light.
  if grows_fast {
    for edit species in sample.species[..2] { species.growth_cm = 400.0 }
  }

  edit wish = sample.parish.plans[0].planting else panic("the plan plants")
  wish.to_year = to_year
  sample
}
