// How the volunteers spend a year's workdays: first on the wall, then on watering what they've
// already planted, and last on replacing what died and planting more.
import ./canopy
import ./gates { bars_the_way }
import ./grid { Square, square_metres }
import ./line { Line }
import ./parish { Costs, Offer, Plan, Workdays, Year }
import ./planting {
  Batch, Season, all_of, is_planted_seedling, is_well_placed, is_within_stock, keeps_to_target,
  replants_by_the_rules,
}
import ./side { Side }
import ./stand { Tree }
import ./study { Study }
import ./wall { Wall, are_missing }

// A plan, marked out on the ground.
pub type Layout { pub readonly plan: Plan, pub readonly line: Line?, planting_land: List<Square> }
  claim every square in @planting_land { not is_in_gateway(@line, square) }

// Whether a tree on this square would stand right before or behind a gate.
pub spec fn is_in_gateway(line: Line?, square: Square) -> Bool {
  line is some(marked)
    and any gate in marked.gates { square == gate.inside or square == gate.outside }
}

pub fn Layout.new(study: Study, plan: Plan) -> Layout {
  claim identical(result.plan, plan) and (result.line is none) == (plan.wall is none)
  claim if result.line is some(marked) {
    every side in marked.sections { not bars_the_way(study.site, side.inside, side.outside) }
  }

  line = plan.wall.map(walling => Line.around(study.site, walling.setback_m))
  land = plan.planting.map(wish => planting.land_in(wish.zone, study.site, line)) else []
  gates: [Side] = if line is some(marked) { marked.gates } else { [] }
  planting_land =
    land.filter(square => gates.all(gate => square != gate.inside and square != gate.outside))
  Layout { plan, line, planting_land }
}

// A tree as it was when it got the water, since it may then die. `at` is its position in the stand,
// once the year's seedlings have been added at the end.
pub data Watering { at: Int, tree: Tree }

// One year's jobs. There's no job for felling.
pub data Work {
  built: List<Size>,  // positions among the line's sections
  planted: Batch,
  watered: List<Watering>,
  workdays: Workdays,
}

// What the jobs cost at the parish's rates, in hundredths of a workday.
pub spec fn cost(costs: Costs, work: Work) -> Int {
  work.built.size * square_metres * costs.wall_metre.units
    + all_of(work.planted).size * costs.planting.units
    + work.watered.size * costs.watering.units
}

pub spec fn keeps_the_rules(study: Study, offer: Offer, work: Work) -> Bool {
  (every seedling in all_of(work.planted) { is_well_placed(study.site, seedling) })
    and is_within_stock(study, offer, all_of(work.planted))
    and cost(study.parish.workdays_for, work) == work.workdays.units
    and work.workdays <= offer.workdays
}

// Each watering goes to a different tree, which was planted and is still under 2 m. `trees` is the
// stand before this year's planting.
pub spec fn waters_planted_seedlings(trees: [Tree], work: Work) -> Bool {
  stand = trees + all_of(work.planted)
  has_no_repeats(work.watered)
    and every watering in work.watered { waters_a_seedling_of(stand, watering) }
}

spec fn has_no_repeats(watered: [Watering]) -> Bool {
  every a in 0..watered.size, b in 0..a { watered[a].at != watered[b].at }
}

spec fn waters_a_seedling_of(trees: [Tree], watering: Watering) -> Bool {
  0 <= watering.at < trees.size
    and identical(watering.tree, trees[watering.at])
    and is_planted_seedling(watering.tree)
}

// A plan with no planting plants nothing. Any other keeps to its target, and replants by the rules.
pub spec fn plants_by_the_plan(
  study: Study,
  plan: Plan,
  year: Year,
  trees: [Tree],
  losses: [Tree],
  batch: Batch,
) -> Bool {
  wish = plan.planting else return all_of(batch).is_empty()
  keeps_to_target(study, wish, trees, all_of(batch))
    and replants_by_the_rules(wish, year, trees, losses, batch)
}

pub fn schedule(study: Study, layout: Layout, season: Season, wall: Wall) -> Work {
  claim keeps_the_rules(study, season.offer, result) and are_missing(result.built, wall)
  claim every seedling in all_of(result.planted) { not is_in_gateway(layout.line, seedling.square) }
  claim waters_planted_seedlings(season.trees, result)
  claim plants_by_the_plan(
    study, layout.plan, season.year, season.trees, season.losses, result.planted,
  )

  costs = study.parish.workdays_for
  var left: Workdays = season.offer.workdays

  section_cost = costs.wall_metre * square_metres
  is_walling = layout.plan.wall is some(walling) and season.year >= walling.from_year
  built: List<Size> = if is_walling {
    wall.first_missing(affordable(left, section_cost))
  } else {
    []
  }

  left -= section_cost * built.size

  watering_years = layout.plan.planting?.watering_years else 0
  var watered = thirsty(season.trees, watering_years)
  watered.truncate(min(watered.size, affordable(left, costs.watering)))
  left -= costs.watering * watered.size

  seedling_cost = costs.of_seedling(watering_years)
  planted = if layout.plan.planting is some(wish) {
    limit = affordable(left, seedling_cost)
    planting.choose(study, wish, layout.planting_land, season, limit)
  } else {
    Batch {}
  }

  left -= seedling_cost * planted.count()
  if watering_years > 0 {
    seedlings = planted.seedlings()
    watered.append(List.filled_by(seedlings.size, nth => Watering {
      at: season.trees.size + nth,
      tree: seedlings[nth],
    }))
  }

  Work { built, planted, watered, workdays: season.offer.workdays - left }
}

// The most jobs that fit in the workdays.
fn affordable(workdays: Workdays, each_job: Workdays) -> Int {
  require workdays >= 0, each_job > 0
  claim result >= 0
  claim result * each_job.units <= workdays.units < (result + 1) * each_job.units

  workdays.units / each_job.units
}

// The planted seedlings that are due for watering, youngest first. They're planted at the age of 1.
fn thirsty(trees: [Tree], watering_years: Int) -> List<Watering> {
  claim has_no_repeats(result)
  claim every watering in result { waters_a_seedling_of(trees, watering) }

  var due = List<Watering>()
  for at, tree in reverse trees {
    invariant every later in due { later.at >= at }

    if tree.origin is :planted and tree.age <= watering_years and canopy.is_seedling(tree) {
      due.push(Watering { at, tree })
    }
  }

  due
}
