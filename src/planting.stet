// Where seedlings go, and which species go there.
import ./canopy { Canopy }
import ./grid { Square }
import ./heirs { heirs_of, target_of }
import ./line { Line }
import ./parish { HeirsPerOldTree, Offer, Planting, Year, Zone }
import ./site { Site, is_beside_entrance, is_soil }
import ./stand { SpeciesId, Tree, census }
import ./study { Study }

const nursery_height_m = 0.5

// Nobody plants where less than this share of daylight reaches the ground.
const least_light = 0.25

// The edge is the forest within this many squares of open country.
const edge_depth = 3

// A year's seedlings: those that take the place of a loss, and the new planting.
pub data Batch { replacements: List<Tree> = [], new_seedlings: List<Tree> = [] }

// In the order that they're planted.
pub fn Batch.seedlings(self) -> List<Tree> {
  claim identical(result, all_of(self))

  @replacements + @new_seedlings
}

pub fn Batch.count(self) -> Int { @replacements.size + @new_seedlings.size }

pub spec fn all_of(batch: Batch) -> [Tree] { batch.replacements + batch.new_seedlings }

pub spec fn is_well_placed(site: Site, seedling: Tree) -> Bool {
  is_soil(site, seedling.square) and not is_beside_entrance(site, seedling.square)
}

pub spec fn is_planted_seedling(tree: Tree) -> Bool {
  tree.origin is :planted and tree.height_m < 2.0
}

pub spec fn is_within_stock(study: Study, offer: Offer, seedlings: [Tree]) -> Bool {
  every id in 0..study.species.size {
    census(seedlings, id) <= (offer.seedlings.get(study.species[id].name) else 0)
  }
}

// No species that's planted ends up with more heirs than its target.
pub spec fn is_within_target(
  study: Study,
  per_old_tree: Int,
  trees: [Tree],
  seedlings: [Tree],
) -> Bool {
  every id in 0..study.species.size {
    census(seedlings, id) == 0
      or heirs_of(trees + seedlings, id) <= target_of(study, per_old_tree, id)
  }
}

pub spec fn has_enough_light(study: Study, crowns: Canopy, seedling: Tree) -> Bool {
  seedling.species < study.species.size
    and crowns.floor_light.has(seedling.square)
    and crowns.floor_light.at(seedling.square) >= study.species[seedling.species].light_need / 100.0
}

// Only a plan that replants replaces anything, and outside its planting years it plants nothing
// else. No replacement goes where there's a living planted tree, or one of 2 m.
pub spec fn replants_by_the_rules(
  wish: Planting,
  year: Year,
  trees: [Tree],
  losses: [Tree],
  batch: Batch,
) -> Bool {
  replaces_once(losses, batch.replacements)
    and (every seedling in batch.replacements {
      is_free(trees, seedling.square)
        and every other in batch.new_seedlings { other.square != seedling.square }
    })
    and (wish.replant or batch.replacements.is_empty())
    and (wish.from_year <= year <= wish.to_year or batch.new_seedlings.is_empty())
}

// Each replacement has the species and the square of a loss, and no two have the same square.
spec fn replaces_once(losses: [Tree], replacements: [Tree]) -> Bool {
  every at, seedling in replacements {
    losses.any(loss => loss.species == seedling.species and loss.square == seedling.square)
      and every earlier in replacements[..at] { earlier.square != seedling.square }
  }
}

spec fn is_free(trees: [Tree], square: Square) -> Bool {
  every tree in trees {
    tree.square != square or (tree.origin is not :planted and tree.height_m < 2.0)
  }
}

// The squares that a plan may ever plant. Pasture is planted only if the plan's wall takes it in.
pub fn land_in(zone: Zone, site: Site, line: Line?) -> List<Square> {
  site.map.squares().filter(square => match zone {
    :gaps => site.map.at(square) is :forest
    :edge => is_edge(site, line, square)
  })
}

fn is_edge(site: Site, line: Line?, square: Square) -> Bool {
  if site.map.at(square) is :pasture { return line?.encloses.at(square) else false }
  for south in -edge_depth..=edge_depth {
    for east in -edge_depth..=edge_depth {
      if site.ground(square.moved(east, south)) is none | some(:pasture | :field) { return true }
    }
  }

  false
}

// What decides whether a species gets the next square. Under a plan with no target, every young
// tree counts, and the species are weighed equally and suit any light.
data Candidate {
  most: Int,   // how many more may be planted this year
  young: Int,  // with a target, only the heirs
  old_trees: Int = 1,
  light_need: F64 = 0.0,  // as a share of daylight
}

// Chooses up to `limit` seedlings, one to a square of `land`. If the plan replants, last year's
// losses come first. Each new seedling is of the species that's then shortest of young trees, among
// those that suit the square.
pub fn choose(
  study: Study,
  planting: Planting,
  year: Year,
  land: [Square],
  trees: [Tree],
  losses: [Tree],
  offer: Offer,
  limit: Int,
) -> Batch {
  require limit >= 0
  claim all_of(result).size <= limit
  claim every seedling in all_of(result) { is_well_placed(study.site, seedling) }
  claim every seedling in all_of(result) { land.has(seedling.square) }
  claim every seedling in all_of(result) { is_planted_seedling(seedling) }
  claim is_within_stock(study, offer, all_of(result))
  claim if planting.heirs_wanted() is some(per_old_tree) {
    is_within_target(study, per_old_tree, trees, all_of(result))
      and every seedling in all_of(result) {
        has_enough_light(study, canopy.measure(study.site, study.species, trees).0, seedling)
      }
  }

  claim replants_by_the_rules(planting, year, trees, losses, result)

  is_replacing = planting.replant and not losses.is_empty()
  is_planting_year = planting.from_year <= year <= planting.to_year
  if not is_replacing and not is_planting_year { return Batch {} }

  stock = study.species.map(species => {
    if planting.includes(species) { offer.seedlings_of(species) } else { 0 }
  })

  var candidates = match planting.heirs_wanted() {
    some(per_old_tree) => with_target(study, stock, trees, per_old_tree)
    none => without_target(stock, trees)
  }

  (crowns, _) = canopy.measure(study.site, study.species, trees)
  var seedlings = List<Tree>()
  if is_replacing {
    room = vacant(crowns, land, trees).filter(square => study.site.may_plant(square))
    seedlings = replace_losses(losses, room, crowns, edit candidates, limit)
  }

  replaced = seedlings.size
  refilled = Set.of(seedlings.map(seedling => seedling.square))
  new_squares: List<Square> = if is_planting_year { best_first(crowns, land, trees) } else { [] }
  for square in new_squares {
    invariant candidates.size == study.species.size and every id in 0..candidates.size {
      0 <= candidates[id].most <= offer.seedlings_of(study.species[id]) - census(seedlings, id)
    }

    invariant if planting.heirs_wanted() is some(per_old_tree) {
      (every seedling in seedlings { has_enough_light(study, crowns, seedling) })
        and every id in 0..candidates.size {
          candidates[id].light_need == study.species[id].light_need / 100.0
            and candidates[id].most + census(seedlings, id)
              <= max(target_of(study, per_old_tree, id) - heirs_of(trees, id), 0)
            and heirs_of(seedlings, id) == census(seedlings, id)
        }
    }

    if seedlings.size == limit or candidates.all(candidate => candidate.most == 0) { break }
    if refilled.has(square) or not study.site.may_plant(square) { continue }
    species = scarcest(candidates, crowns.floor_light.at(square)) else continue
    seedlings.push(take_seedling(edit candidates, species, square))
  }

  Batch { replacements: seedlings[..replaced], new_seedlings: seedlings[replaced..] }
}

// Takes the losses in reading order. A replacement has to suit its square as any seedling does, so
// that it too keeps within the offer, and to the plan's target if there is one.
fn replace_losses(
  losses: [Tree],
  room: [Square],
  crowns: Canopy,
  edit candidates: [Candidate],
  limit: Int,
) -> List<Tree> {
  require limit >= 0
  claim result.size <= limit
  claim every seedling in result { room.has(seedling.square) and is_planted_seedling(seedling) }
  claim is_drawn_from(old candidates, crowns, result, candidates)
  claim replaces_once(losses, result)

  var seedlings = List<Tree>(), room_left = Set.of(room)
  for loss in losses.sorted_by(loss => (loss.square.row, loss.square.column)) {
    invariant is_drawn_from(old candidates, crowns, seedlings, candidates)
    invariant every seedling in seedlings { not room_left.has(seedling.square) }

    if seedlings.size == limit { break }
    if not room_left.has(loss.square) { continue }
    if not candidates[loss.species].suits(crowns.floor_light.at(loss.square)) { continue }
    room_left.swap_remove(loss.square)
    seedlings.push(take_seedling(edit candidates, loss.species, loss.square))
  }

  seedlings
}

// Each seedling has its candidate's light, and `left` is what remains once they've all been taken.
spec fn is_drawn_from(
  candidates: [Candidate],
  crowns: Canopy,
  seedlings: [Tree],
  left: [Candidate],
) -> Bool {
  left.size == candidates.size
    and (every id in 0..left.size {
      min(candidates[id].most, 0) <= left[id].most == candidates[id].most - census(seedlings, id)
        and identical(left[id].light_need, candidates[id].light_need)
        and heirs_of(seedlings, id) == census(seedlings, id)
    })
    and every seedling in seedlings {
      seedling.species < candidates.size
        and crowns.floor_light.has(seedling.square)
        and crowns.floor_light.at(seedling.square) >= candidates[seedling.species].light_need
    }
}

// The seedling counts among its species' young trees at once.
fn take_seedling(edit candidates: [Candidate], species: SpeciesId, square: Square) -> Tree {
  candidates[species].most -= 1
  candidates[species].young += 1
  Tree { species, square, origin: :planted, height_m: nursery_height_m, age: 1 }
}

fn with_target(
  study: Study,
  stock: [Int],
  trees: [Tree],
  per_old_tree: HeirsPerOldTree,
) -> List<Candidate> {
  old_trees = study.count_old()
  targets = heirs.targets(study, per_old_tree)
  living = heirs.count(study, trees)
  List.filled_by(stock.size, id => Candidate {
    most: min(stock[id], max(targets[id] - living[id], 0)),
    young: living[id],
    old_trees: old_trees[id],
    light_need: study.species[id].light_need / 100.0,
  })
}

fn without_target(stock: [Int], trees: [Tree]) -> List<Candidate> {
  var young = List.filled(stock.size, 0)
  for tree in trees {
    if tree.origin is not :surveyed_old { young[tree.species] += 1 }
  }

  List.filled_by(stock.size, id => Candidate { most: stock[id], young: young[id] })
}

// Of the species that suit a square with this light, the first with the fewest young per old tree.
fn scarcest(candidates: [Candidate], light: F64) -> SpeciesId? {
  claim if result is some(id) {
    id < candidates.size and candidates[id].most > 0 and light >= candidates[id].light_need
  }

  var best: SpeciesId? = none
  for id, candidate in candidates {
    if candidate.suits(light)
        and (best is not some(other) or candidate.is_scarcer_than(candidates[other])) {
      best = id
    }
  }

  best
}

fn Candidate.suits(self, light: F64) -> Bool { @most > 0 and light >= @light_need }

fn Candidate.is_scarcer_than(self, other: Candidate) -> Bool {
  @young * other.old_trees < other.young * @old_trees
}

// The vacant squares, brightest and most sheltered first.
fn best_first(crowns: Canopy, land: [Square], trees: [Tree]) -> List<Square> {
  vacant(crowns, land, trees)
    .sorted_by(square => -crowns.floor_light.at(square) * (1.0 - crowns.exposure.at(square)))
}

// The squares with room and light for a seedling. Wild seedlings don't fill a square, since few of
// them last.
fn vacant(crowns: Canopy, land: [Square], trees: [Tree]) -> List<Square> {
  claim every square in result { land.has(square) and is_free(trees, square) }

  var is_taken = crowns.floor_light.map_squares(_ => false)
  for at, tree in trees {
    invariant every earlier in trees[..at] {
      (earlier.origin is not :planted and earlier.height_m < 2.0)
        or (is_taken.has(earlier.square) and is_taken.at(earlier.square))
    }

    if tree.origin is :planted or not canopy.is_seedling(tree) { is_taken.at(tree.square) = true }
  }

  land.filter(square => not is_taken.at(square) and crowns.floor_light.at(square) >= least_light)
}
