// A slow model of planting, and parishes that plant to a target or replant, for several modules'
// tests.
import random
import ./canopy
import ./forest { Luck, Record }
import ./grid { Square }
import ./parish { Offer, Plan, Planting, Walling, Workdays }
import ./samples { site_of, small_study, tree, weira }
import ./planting
import ./species { Species }
import ./stand { Origin, Tree }
import ./study { Study }
import ./work { Layout }

// A random parish with four species, whose only plan plants to a target, and ends by year 30.
pub fn target_study(seed: Int) -> Study {
  var rng = random.new(seed), sample = small_study()
  rows = List.filled_by(6, _ => List.filled_by(7, _ => "ffffff.+"[rng.below(8)]).utf8_lossy())
  sample.site = site_of("===Efff\n" + rows.join("\n"))
  sample.species = List.filled_by(4, id => Species {
    ..sample.species[id % 2],
    name: "species {id}",
    light_need: [0.0, 30.0, 50.0, 90.0, 100.0][rng.below(5)],
  })

  sample.survey = [tree(weira, 0, 0, 12.0, :surveyed_old)]
  for _ in 0..rng.below(16) {
    height_m = [1.9, 2.0, 9.0, 14.0, 19.0][rng.below(5)]
    origin: Origin = if height_m >= 8.0 { :surveyed_old } else { :surveyed_young }
    sample.survey.push(tree(rng.below(4), rng.below(7), rng.below(7), height_m, origin))
  }

  sample.parish.grazing_percent = F64(rng.below(60))
  sample.parish.offers = List.filled_by(5, at => Offer {
    from_year: 5 * at + 1,
    to_year: 5 * at + 5,
    workdays: Workdays([1, 3, 20, 99][rng.below(4)]),
    seedlings: Map.of(sample.species, species => (species.name, [0, 1, 3, 40][rng.below(4)])),
  })

  listed = sample.species.map(species => species.name).filter(_ => rng.chance(0.7))
  planting = Planting {
    zone: if rng.chance(0.5) { :gaps } else { :edge },
    species: if rng.chance(0.5) { listed } else { none },
    from_year: 1 + rng.below(3),
    to_year: 20 + rng.below(11),
    watering_years: rng.below(3),
    heirs_per_old_tree: [1, 2, 3, 7, 100][rng.below(5)],
  }

  wall: Walling? = if rng.chance(0.5) { Walling { setback_m: rng.below(8) } } else { none }
  sample.parish.plans = [Plan { name: "any", wall, planting }]
  sample
}

// The same parish, but its plan replants, may have no target, and stops new planting sooner.
pub fn replanting_study(seed: Int) -> Study {
  var rng = random.stream(seed, 1), sample = target_study(seed)

  // Crowns have to close quickly for a square to be planted and then lose its light.
  if rng.chance(0.3) {
    for edit species in sample.species[..2] { species.growth_cm = 400.0 }
  }

  edit wish = sample.parish.plans[0].planting else panic("the plan plants")
  wish.replant = true
  wish.to_year = 3 + rng.below(20)
  if rng.chance(0.4) { wish.heirs_per_old_tree = none }
  sample
}

// Passes on the record of each of the first 32 years, with the trees that the year began with and
// the losses of the year before. Those are found from the squares that planted trees have left.
pub fn each_year(sample: Study, luck: Luck, check: fn([Tree], [Tree], Record)) {
  var before = sample.survey, losses = List<Tree>()
  layout = Layout.new(sample, sample.parish.plans[0])
  _ = forest.grow(sample, layout, luck, 32, (grown, record) => {
    check(before, losses, record)
    losses = (before + record.work.planted).filter(tree => {
      tree.origin is :planted
        and tree.height_m < 2.0
        and not grown.stand.trees.any(
          left => left.origin is :planted and left.square == tree.square
        )
    })

    before = grown.stand.trees
  })
}

// A year's planting, partway through. Workdays are in quarters.
pub data Model {
  sample: Study,
  wish: Planting,
  offer: Offer,
  trees: List<Tree>,
  planted: List<Tree>,
  passed_over: List<Text> = [],  // why, for each loss that wasn't replaced
  quarters_left: Int,
  squares_left: List<(Square, F64)>,  // best first, with their light
}

// Plants the year's seedlings. Only the year and its walling are taken from the record.
pub fn modelled(sample: Study, before: [Tree], losses: [Tree], record: Record) -> Model {
  plan = sample.parish.plans[0]
  wish = plan.planting else panic("the plan plants")
  offer = sample.parish.offer_in(record.year)

  // In the sample, a section of wall takes 10 quarters, watering takes 2 and planting takes 1.
  var quarters_left = offer.workdays.units / 25 - 10 * record.work.wall_sections
  for tree in before {
    is_due = tree.origin is :planted and tree.height_m < 2.0 and tree.age <= wish.watering_years
    if is_due and quarters_left >= 2 { quarters_left -= 2 }
  }

  squares = vacant_squares(sample, wish, before)
  var model = Model {
    sample,
    wish,
    offer,
    trees: before,
    planted: [],
    quarters_left,
    squares_left: [],
  }

  if wish.replant {
    for square in sample.site.map.squares() {
      for loss in losses {
        if loss.square == square { model.replace_loss(loss) }
      }
    }
  }

  is_planting_year = wish.from_year <= record.year <= wish.to_year
  for (square, light) in squares {
    if model.planted.any(tree => tree.square == square) { continue }
    neediest =
      [0, 1, 2, 3][..].filter(id => model.suits(id, light)).min_by(id => (model.plenty(id), id))
    if is_planting_year and model.quarters_left >= model.seedling_cost() and neediest is some(id) {
      model.plant(id, square)
    } else {
      model.squares_left.push((square, light))
    }
  }

  model
}

fn Model.plant(edit self, id: Size, square: Square) {
  @planted.push(Tree { species: id, square, origin: :planted, height_m: 0.5, age: 1 })
  @quarters_left -= @seedling_cost()
}

fn Model.replace_loss(edit self, loss: Tree) {
  if @obstacle_to(loss) is some(reason) {
    @passed_over.push(reason)
  } else {
    @plant(loss.species, loss.square)
  }
}

fn Model.obstacle_to(self, loss: Tree) -> Text? {
  light = canopy.measure(@sample.site, @sample.species, @trees).0.floor_light.at(loss.square)
  if @trees.any(tree => tree.square == loss.square and tree.height_m >= 2.0) { return "tree" }
  if light < 0.25 { return "deep shade" }
  if not @is_in_stock(loss.species) { return "seedlings" }
  if @quarters_left < @seedling_cost() { return "workdays" }
  if @wish.heirs_per_old_tree is none { return none }
  if @heirs(loss.species) >= @target(loss.species) { return "target" }
  if light < @sample.species[loss.species].light_need / 100.0 { return "light need" }
  none
}

// The species with the least of this gets the next square.
fn Model.plenty(self, id: Int) -> F64 {
  if @wish.heirs_per_old_tree is not none { return F64(@heirs(id)) / F64(@old_trees(id)) }
  F64((@trees + @planted).count(tree => tree.species == id and tree.origin is not :surveyed_old))
}

fn vacant_squares(sample: Study, wish: Planting, trees: [Tree]) -> List<(Square, F64)> {
  line = Layout.new(sample, sample.parish.plans[0]).line
  (crowns, _) = canopy.measure(sample.site, sample.species, trees)
  planting.land_in(wish.zone, sample.site, line)
    .filter(square => {
      sample.site.may_plant(square)
        and line?.gates.any(gate => gate.inside == square or gate.outside == square) != true
        and not trees.any(tree => {
          tree.square == square and (tree.origin is :planted or tree.height_m >= 2.0)
        })
    })
    .map(square => (square, crowns.floor_light.at(square)))
    .filter(((_, light)) => light >= 0.25)
    .sorted_by(((square, light)) => -light * (1.0 - crowns.exposure.at(square)))
}

pub fn Model.old_trees(self, id: Int) -> Int {
  @sample.survey.count(tree => tree.species == id and tree.origin is :surveyed_old)
}

pub fn Model.target(self, id: Int) -> Int {
  @old_trees(id) * (@wish.heirs_per_old_tree else panic("the plan has a target"))
}

pub fn Model.heirs(self, id: Int) -> Int {
  (@trees + @planted).count(tree => {
    tree.species == id
      and tree.origin is not :surveyed_old
      and (tree.origin is :planted or tree.height_m >= 2.0)
  })
}

pub fn Model.is_in_plan(self, id: Int) -> Bool { @wish.species?.has("species {id}") else true }

pub fn Model.is_in_stock(self, id: Int) -> Bool {
  @planted.count(tree => tree.species == id) < (@offer.seedlings.get("species {id}") else 0)
}

pub fn Model.suits(self, id: Int, light: F64) -> Bool {
  @is_in_plan(id)
    and @is_in_stock(id)
    and (@wish.heirs_per_old_tree is none
      or (@heirs(id) < @target(id) and light >= @sample.species[id].light_need / 100.0))
}

pub fn Model.seedling_cost(self) -> Int {
  if @wish.watering_years > 0 { 3 } else { 1 }
}
