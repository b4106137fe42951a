// How the volunteers spend a year's workdays: first on the wall, then on watering what they've
// already planted, and last on replacing what died and planting more.
import ./canopy
import ./gates { bars_the_way }
import ./grid { Square, square_metres }
import ./line { Line }
import ./parish { Costs, Offer, Plan, Workdays, Year }
import ./planting {
  Chosen, crowds_nothing, replaces_once, has_enough_light, is_planted_seedling, is_well_placed,
  is_within_stock, is_within_target,
}
import ./side { Side }
import ./stand { Tree }
import ./study { Study }

// A plan, marked out on the ground.
pub type Layout { pub readonly plan: Plan, pub readonly line: Line?, planting_land: List<Square> }
  claim every square in @planting_land { not is_in_gateway(@line, square) }

// Whether a tree on this square would stand right before or behind a gate.
pub spec fn is_in_gateway(line: Line?, square: Square) -> Bool {
  line is some(marked)
    and any gate in marked.gates { square == gate.inside or square == gate.outside }
}

pub fn Layout.new(study: Study, plan: Plan) -> Layout {
  claim identical(result.plan, plan) and (result.line is none) == (plan.wall is none)
  claim if result.line is some(marked) {
    every side in marked.sections { not bars_the_way(study.site, side.inside, side.outside) }
  }

  line = plan.wall.map(walling => Line.around(study.site, walling.setback_m))
  land = plan.planting.map(wish => planting.land_in(wish.zone, study.site, line)) else []
  gates: [Side] = if line is some(marked) { marked.gates } else { [] }
  planting_land =
    land.filter(square => gates.all(gate => square != gate.inside and square != gate.outside))
  Layout { plan, line, planting_land }
}

// There's no job for felling.
pub data Work {
  wall_sections: Size,
  planted: List<Tree>,
  replaced: Size,  // how many of those, from the first, take the place of a loss
  // Positions in the stand, once the planted trees have been added at its end.
  watered: List<Int>,
  workdays: Workdays,
}

// What the jobs cost at the parish's rates, in hundredths of a workday.
pub spec fn cost(costs: Costs, work: Work) -> Int {
  work.wall_sections * square_metres * costs.wall_metre.units
    + work.planted.size * costs.planting.units
    + work.watered.size * costs.watering.units
}

pub spec fn keeps_the_rules(study: Study, offer: Offer, work: Work) -> Bool {
  (every seedling in work.planted { is_well_placed(study.site, seedling) })
    and is_within_stock(study, offer, work.planted)
    and cost(study.parish.workdays_for, work) == work.workdays.units
    and work.workdays <= offer.workdays
}

// Each watering goes to a different tree, which was planted and is still under 2 m. `trees` is the
// stand before this year's planting.
pub spec fn waters_planted_seedlings(trees: [Tree], work: Work) -> Bool {
  stand = trees + work.planted
  has_no_repeats(work.watered)
    and every at in work.watered { 0 <= at < stand.size and is_planted_seedling(stand[at]) }
}

spec fn has_no_repeats(positions: [Int]) -> Bool {
  every a in 0..positions.size, b in 0..a { positions[a] != positions[b] }
}

// Only a plan that replants replaces anything, and outside its planting years it plants nothing
// else.
pub spec fn replants_by_the_rules(
  plan: Plan,
  year: Year,
  trees: [Tree],
  losses: [Tree],
  work: Work,
) -> Bool {
  wish = plan.planting else return work.planted.is_empty() and work.replaced == 0
  replaces_once(losses, work.planted, work.replaced)
    and crowds_nothing(trees, work.planted, work.replaced)
    and (wish.replant or work.replaced == 0)
    and (wish.from_year <= year <= wish.to_year or work.replaced == work.planted.size)
}

pub fn schedule(
  study: Study,
  layout: Layout,
  year: Year,
  offer: Offer,
  trees: [Tree],
  losses: [Tree],
  missing_sections: Size,
) -> Work {
  claim keeps_the_rules(study, offer, result)
  claim every seedling in result.planted { not is_in_gateway(layout.line, seedling.square) }
  claim waters_planted_seedlings(trees, result)
  claim replants_by_the_rules(layout.plan, year, trees, losses, result)
  claim if layout.plan.planting?.heirs_wanted() is some(per_old_tree) {
    is_within_target(study, per_old_tree, trees, result.planted)
      and every seedling in result.planted {
        has_enough_light(study, canopy.measure(study.site, study.species, trees).0, seedling)
      }
  }

  costs = study.parish.workdays_for
  var left: Workdays = offer.workdays

  wanted_sections = if layout.plan.wall is some(walling) and year >= walling.from_year {
    missing_sections
  } else {
    0
  }

  section_cost = costs.wall_metre * square_metres
  wall_sections = min(wanted_sections, affordable(left, section_cost))
  left -= section_cost * wall_sections

  watering_years = layout.plan.planting?.watering_years else 0
  var watered = thirsty(trees, watering_years)
  watered.truncate(min(watered.size, affordable(left, costs.watering)))
  left -= costs.watering * watered.size

  seedling_cost = costs.of_seedling(watering_years)
  Chosen { seedlings: planted, replaced } = if layout.plan.planting is some(wish) {
    limit = affordable(left, seedling_cost)
    planting.choose(study, wish, year, layout.planting_land, trees, losses, offer, limit)
  } else {
    Chosen {}
  }

  left -= seedling_cost * planted.size
  if watering_years > 0 {
    watered.append(List.filled_by(planted.size, at => trees.size + at))
  }

  Work { wall_sections, planted, replaced, watered, workdays: offer.workdays - left }
}

// The most jobs that fit in the workdays.
fn affordable(workdays: Workdays, each_job: Workdays) -> Int {
  require workdays >= 0, each_job > 0
  claim result >= 0
  claim result * each_job.units <= workdays.units < (result + 1) * each_job.units

  workdays.units / each_job.units
}

// The planted seedlings that are due for watering, youngest first. They're planted at the age of 1.
fn thirsty(trees: [Tree], watering_years: Int) -> List<Int> {
  claim has_no_repeats(result)
  claim every at in result { 0 <= at < trees.size and is_planted_seedling(trees[at]) }

  var due = List<Int>()
  for at, tree in reverse trees {
    invariant every later in due { later >= at }

    if tree.origin is :planted and tree.age <= watering_years and canopy.is_seedling(tree) {
      due.push(at)
    }
  }

  due
}
