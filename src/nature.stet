// What a year does to the forest: growth, deaths, falling trees and seed fall. Every chance here is
// per year, and they're the model's own assumptions.
import math { tau }
import random { Rng }
import ./canopy { Canopy, is_seedling }
import ./grid { Grid, Square, square_metres }
import ./site { Site, is_soil }
import ./species { Species }
import ./stand { Cause, Fate, Stand, Tree }

// No more seedlings than this come up in one square.
const seedlings_per_square = 4
const sprout_height_m = 0.1

// The chance that a young tree dies when an adult falls across its square.
const crushing_chance = 0.4

pub data Conditions {
  is_dry_year: Bool,
  // For each square, the chance that livestock kill a seedling of palatability 100 in the open.
  grazing: Grid<F64>,
  // The positions in the stand of the trees that are watered this year.
  watered: Set<Int> = Set(),
}

// What one tree has to put up with.
data Surroundings { light: F64, exposure: F64, grazing: F64, is_dry_year: Bool, is_watered: Bool }

pub fn pass_year(
  edit stand: Stand,
  site: Site,
  all_species: [Species],
  conditions: Conditions,
  edit rng: Rng,
) {
  // Each tree's fate is drawn once, in order, and water helps only the trees that were given it.
  claim fate.calls.size == old stand.trees.size
  claim before fate(_, tree, around, _) {
    identical(tree, (old stand.trees)[fate.calls.size])
      and around.is_watered == conditions.watered.has(fate.calls.size)
  }

  // The only trees that nature adds are wild, and they come up only on forest or pasture.
  claim before Stand.pass_year(_, _, seedlings) { are_wild(site, seedlings) }

  // The stand is left as that one year leaves it, with that year's losses.
  claim Stand.pass_year.calls.size == 1
  claim last Stand.pass_year(left) returned _ and identical(left, stand)

  (crowns, light) = canopy.measure(site, all_species, stand.trees)
  var fates = List<Fate>()
  for at, tree in stand.trees {
    around = Surroundings {
      light: light[at],
      exposure: crowns.exposure.at(tree.square),
      grazing: conditions.grazing.at(tree.square),
      is_dry_year: conditions.is_dry_year,
      is_watered: conditions.watered.has(at),
    }

    fates.push(fate(all_species[tree.species], tree, around, edit rng))
  }

  crush(site, all_species, stand.trees, edit fates, edit rng)
  sprouts = seed_fall(site, all_species, stand.trees, crowns, conditions.is_dry_year, edit rng)
  stand.pass_year(fates, with_room(site, stand.trees, fates, sprouts))
}

spec fn are_wild(site: Site, seedlings: [Tree]) -> Bool {
  every tree in seedlings { tree.origin is :seeded and is_soil(site, tree.square) }
}

fn fate(species: Species, tree: Tree, around: Surroundings, edit rng: Rng) -> Fate {
  if rng.chance(grazing_risk(species, tree, around)) { return :dies_of(:grazing) }
  if rng.chance(drought_risk(species, tree, around)) { return :dies_of(:drought) }
  if rng.chance(shade_risk(species, tree, around)) { return :dies_of(:shade) }
  if rng.chance(wind_risk(species, tree, around)) { return :dies_of(:wind) }
  if rng.chance(age_risk(species, tree)) { return :dies_of(:age) }
  :grows_to(species.grown(tree.height_m, around.light))
}

// Livestock come in from the pasture, so they graze the heart of the forest less. They trample even
// the seedlings that they won't eat, so those run half the risk of the ones that they like best.
fn grazing_risk(species: Species, tree: Tree, around: Surroundings) -> F64 {
  if not is_seedling(tree) { return 0.0 }
  around.grazing * (0.6 + 0.4 * around.exposure) * (0.5 + species.palatability / 200.0)
}

// Wherever livestock graze, a seedling that they like more is at more risk. The millionths keep the
// difference from being lost in rounding.
pub proof fn palatability_counts(
  liked: Species,
  avoided: Species,
  tree: Tree,
  around: Surroundings,
) {
  require is_seedling(tree), 0.0 <= around.exposure <= 1.0, 1e-6 <= around.grazing <= 1.0
  require liked.palatability - avoided.palatability >= 1e-6

  claim grazing_risk(liked, tree, around) > grazing_risk(avoided, tree, around)
}

// A tree that's past the browse line has roots deep enough to last the dry season.
fn drought_risk(species: Species, tree: Tree, around: Surroundings) -> F64 {
  if not is_seedling(tree) { return 0.0 }
  (1.0 - species.drought_tolerance / 100.0) * (0.1 + 0.9 * around.exposure)
    * (if around.is_dry_year { 1.0 } else { 0.4 }) * (if around.is_watered { 0.15 } else { 1.0 })
}

fn shade_risk(species: Species, tree: Tree, around: Surroundings) -> F64 {
  need = species.light_need / 100.0
  if around.light >= need { return 0.0 }
  (1.0 - around.light / need) * (if is_seedling(tree) { 0.6 } else { 0.2 })
}

fn wind_risk(species: Species, tree: Tree, around: Surroundings) -> F64 {
  if is_seedling(tree) { return 0.0 }
  (0.003 + 0.015 * around.exposure * around.exposure) * min(tree.height_m / species.max_m, 1.0)
}

// Few trees die of age before half their lifespan, and about two thirds have by the end of it.
fn age_risk(species: Species, tree: Tree) -> F64 {
  lifespan = F64(species.lifespan)
  5.0 / lifespan * (F64(tree.age) / lifespan).powi(4)
}

// Each adult that dies falls full length in some direction, and may kill the young trees there.
fn crush(site: Site, all_species: [Species], trees: [Tree], edit fates: [Fate], edit rng: Rng) {
  var is_struck = site.map.map_squares(_ => false)
  for at, tree in trees {
    if fates[at] is :grows_to(_) or not is_adult(all_species, tree) { continue }
    direction = tau * rng.float()
    var along_m = 0.0
    while along_m < tree.height_m {
      square = square_toward(tree.square, direction, along_m)
      if is_struck.has(square) { is_struck.at(square) = true }
      along_m += F64(square_metres)
    }
  }

  for at, tree in trees {
    if fates[at] is :dies_of(_) or is_adult(all_species, tree) { continue }
    if is_struck.at(tree.square) and rng.chance(crushing_chance) { fates[at] = :dies_of(:crushing) }
  }
}

// The seed that sprouts this year, in a random order so that no parent gets first claim on room.
fn seed_fall(
  site: Site,
  all_species: [Species],
  trees: [Tree],
  crowns: Canopy,
  is_dry_year: Bool,
  edit rng: Rng,
) -> List<Tree> {
  claim are_wild(site, result)

  var sprouts = List<Tree>()
  for parent in trees {
    if not is_adult(all_species, parent) { continue }
    species = all_species[parent.species]
    expected = species.seedlings * (if is_dry_year { 0.5 } else { 1.0 })
    count = (expected + rng.float()).floor().to_int() else panic("a crop is at most 1000")
    for _ in 0..count {
      distance_m = -species.spread_m * (1.0 - rng.float()).ln()
      square = square_toward(parent.square, tau * rng.float(), distance_m)
      if site.ground(square)?.can_take_root != true { continue }
      if rng.chance(0.8 * crowns.exposure.at(square)) { continue }
      sprouts.push(Tree {
        species: parent.species,
        square,
        origin: :seeded,
        height_m: sprout_height_m,
        age: 0,
      })
    }
  }

  rng.shuffle(edit sprouts)
  sprouts
}

// The sprouts that find room among the seedlings that lived through the year.
fn with_room(site: Site, trees: [Tree], fates: [Fate], sprouts: [Tree]) -> List<Tree> {
  var crowd = site.map.map_squares(_ => 0), rooted = List<Tree>()
  for at, tree in trees {
    if is_seedling(tree) and fates[at] is :grows_to(_) { crowd.at(tree.square) += 1 }
  }

  for sprout in sprouts {
    if crowd.at(sprout.square) >= seedlings_per_square { continue }
    crowd.at(sprout.square) += 1
    rooted.push(sprout)
  }

  rooted
}

fn is_adult(all_species: [Species], tree: Tree) -> Bool {
  all_species[tree.species].is_adult_at(tree.height_m)
}

fn square_toward(from: Square, direction: F64, distance_m: F64) -> Square {
  steps = distance_m / F64(square_metres)
  east = (steps * direction.cos()).round().to_int() else panic("the distance is finite")
  south = (steps * direction.sin()).round().to_int() else panic("the distance is finite")
  from.moved(east, south)
}
