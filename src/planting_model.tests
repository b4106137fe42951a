// A slow model of all planting, with or without a target or replanting, for several modules' tests.
// It's made for the parishes in random_parishes.tests.
import ./canopy
import ./forest { Luck, Record }
import ./grid { Square }
import ./parish { Offer, Planting }
import ./planting
import ./stand { Tree }
import ./study { Study }
import ./work { Layout }

// Passes on the record of each of the first 32 years, with the trees that the year began with and
// the losses of the year before. Those are found from the squares that planted trees have left.
pub fn each_year(sample: Study, luck: Luck, check: fn([Tree], [Tree], Record)) {
  var before = sample.survey, losses = List<Tree>()
  layout = Layout.new(sample, sample.parish.plans[0])
  _ = forest.grow(sample, layout, luck, 32, (grown, record) => {
    check(before, losses, record)
    losses = (before + record.work.planted.seedlings()).filter(tree => {
      tree.origin is :planted
        and tree.height_m < 2.0
        and not grown.stand.trees.any(
          left => left.origin is :planted and left.square == tree.square
        )
    })

    before = grown.stand.trees
  })
}

// A year's planting, partway through. Workdays are in quarters.
pub data Model {
  sample: Study,
  wish: Planting,
  offer: Offer,
  trees: List<Tree>,
  planted: List<Tree>,
  passed_over: List<Text> = [],  // why, for each loss that wasn't replaced
  quarters_left: Int,
  squares_left: List<(Square, F64)>,  // best first, with their light
}

// Plants the year's seedlings. Only the year and its walling are taken from the record.
pub fn modelled(sample: Study, before: [Tree], losses: [Tree], record: Record) -> Model {
  plan = sample.parish.plans[0]
  wish = plan.planting else panic("the plan plants")
  offer = sample.parish.offer_in(record.year)

  // In the sample, a section of wall takes 10 quarters, watering takes 2 and planting takes 1.
  var quarters_left = offer.workdays.units / 25 - 10 * record.work.built.size
  for tree in before {
    is_due = tree.origin is :planted and tree.height_m < 2.0 and tree.age <= wish.watering_years
    if is_due and quarters_left >= 2 { quarters_left -= 2 }
  }

  squares = vacant_squares(sample, wish, before)
  var model = Model {
    sample,
    wish,
    offer,
    trees: before,
    planted: [],
    quarters_left,
    squares_left: [],
  }

  if wish.replant {
    for square in sample.site.map.squares() {
      for loss in losses {
        if loss.square == square { model.replace_loss(loss) }
      }
    }
  }

  is_planting_year = wish.from_year <= record.year <= wish.to_year
  for (square, light) in squares {
    if model.planted.any(tree => tree.square == square) { continue }
    neediest =
      [0, 1, 2, 3][..].filter(id => model.suits(id, light)).min_by(id => (model.plenty(id), id))
    if is_planting_year and model.quarters_left >= model.seedling_cost() and neediest is some(id) {
      model.plant(id, square)
    } else {
      model.squares_left.push((square, light))
    }
  }

  model
}

fn Model.plant(edit self, id: Size, square: Square) {
  @planted.push(Tree { species: id, square, origin: :planted, height_m: 0.5, age: 1 })
  @quarters_left -= @seedling_cost()
}

fn Model.replace_loss(edit self, loss: Tree) {
  if @obstacle_to(loss) is some(reason) {
    @passed_over.push(reason)
  } else {
    @plant(loss.species, loss.square)
  }
}

fn Model.obstacle_to(self, loss: Tree) -> Text? {
  light = canopy.measure(@sample.site, @sample.species, @trees).0.floor_light.at(loss.square)
  if @trees.any(tree => tree.square == loss.square and tree.height_m >= 2.0) { return "tree" }
  if light < 0.25 { return "deep shade" }
  if not @is_in_stock(loss.species) { return "seedlings" }
  if @quarters_left < @seedling_cost() { return "workdays" }
  if @wish.heirs_wanted() is none { return none }
  if @heirs(loss.species) >= @target(loss.species) { return "target" }
  if light < @sample.species[loss.species].light_need / 100.0 { return "light need" }
  none
}

// The species with the least of this gets the next square.
fn Model.plenty(self, id: Int) -> F64 {
  if @wish.heirs_wanted() is not none { return F64(@heirs(id)) / F64(@old_trees(id)) }
  F64((@trees + @planted).count(tree => tree.species == id and tree.origin is not :surveyed_old))
}

fn vacant_squares(sample: Study, wish: Planting, trees: [Tree]) -> List<(Square, F64)> {
  line = Layout.new(sample, sample.parish.plans[0]).line
  (crowns, _) = canopy.measure(sample.site, sample.species, trees)
  planting.land_in(wish.zone, sample.site, line)
    .filter(square => {
      sample.site.may_plant(square)
        and line?.gates.any(gate => gate.inside == square or gate.outside == square) != true
        and not trees.any(tree => {
          tree.square == square and (tree.origin is :planted or tree.height_m >= 2.0)
        })
    })
    .map(square => (square, crowns.floor_light.at(square)))
    .filter(((_, light)) => light >= 0.25)
    .sorted_by(((square, light)) => -light * (1.0 - crowns.exposure.at(square)))
}

pub fn Model.old_trees(self, id: Int) -> Int {
  @sample.survey.count(tree => tree.species == id and tree.origin is :surveyed_old)
}

pub fn Model.target(self, id: Int) -> Int {
  @old_trees(id) * (@wish.heirs_wanted() else panic("the plan has a target"))
}

pub fn Model.heirs(self, id: Int) -> Int {
  (@trees + @planted).count(tree => {
    tree.species == id
      and tree.origin is not :surveyed_old
      and (tree.origin is :planted or tree.height_m >= 2.0)
  })
}

pub fn Model.is_in_plan(self, id: Int) -> Bool { @wish.species?.has("species {id}") else true }

pub fn Model.is_in_stock(self, id: Int) -> Bool {
  @planted.count(tree => tree.species == id) < (@offer.seedlings.get("species {id}") else 0)
}

pub fn Model.suits(self, id: Int, light: F64) -> Bool {
  @is_in_plan(id)
    and @is_in_stock(id)
    and (@wish.heirs_wanted() is none
      or (@heirs(id) < @target(id) and light >= @sample.species[id].light_need / 100.0))
}

pub fn Model.seedling_cost(self) -> Int {
  if @wish.watering_years > 0 { 3 } else { 1 }
}
