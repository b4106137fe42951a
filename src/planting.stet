// Where seedlings go, and which species go there.
import ./canopy
import ./grid { Square }
import ./parish { Offer, Planting, Zone }
import ./site { Site, is_beside_entrance, is_soil }
import ./stand { SpeciesId, Tree, census }
import ./study { Study }
import ./wall { Line }

const nursery_height_m = 0.5

// Nobody plants where less than this share of daylight reaches the ground.
const least_light = 0.25

// The edge is the forest within this many squares of open country.
const edge_depth = 3

pub spec fn is_well_placed(site: Site, seedling: Tree) -> Bool {
  is_soil(site, seedling.square) and not is_beside_entrance(site, seedling.square)
}

pub spec fn is_planted_seedling(tree: Tree) -> Bool {
  tree.origin is :planted and tree.height_m < 2.0
}

pub spec fn is_within_stock(study: Study, offer: Offer, seedlings: [Tree]) -> Bool {
  every id in 0..study.species.size {
    census(seedlings, id) <= (offer.seedlings.get(study.species[id].name) else 0)
  }
}

// The squares that a plan may ever plant. Pasture is planted only if the plan's wall takes it in.
pub fn land_in(zone: Zone, site: Site, line: Line?) -> List<Square> {
  site.map.squares().filter(square => match zone {
    :gaps => site.map.at(square) is :forest
    :edge => is_edge(site, line, square)
  })
}

fn is_edge(site: Site, line: Line?, square: Square) -> Bool {
  if site.map.at(square) is :pasture { return line?.encloses.at(square) else false }
  for south in -edge_depth..=edge_depth {
    for east in -edge_depth..=edge_depth {
      if site.ground(square.moved(east, south)) is none | some(:pasture | :field) { return true }
    }
  }

  false
}

// Chooses up to `limit` seedlings, one to a square of `land`. Each is of the species that's then
// shortest of young trees, among those that are still in stock.
pub fn choose(
  study: Study,
  planting: Planting,
  land: [Square],
  trees: [Tree],
  offer: Offer,
  limit: Int,
) -> List<Tree> {
  require limit >= 0
  claim result.size <= limit
  claim every seedling in result { is_well_placed(study.site, seedling) }
  claim every seedling in result { land.has(seedling.square) }
  claim every seedling in result { is_planted_seedling(seedling) }
  claim is_within_stock(study, offer, result)

  var stock = study.species.map(species => {
    if planting.includes(species) { offer.seedlings_of(species) } else { 0 }
  })

  var young = List.filled(study.species.size, 0), seedlings = List<Tree>()
  for tree in trees {
    if tree.origin is not :surveyed_old { young[tree.species] += 1 }
  }

  for square in best_first(study, land, trees) {
    invariant stock.size == study.species.size and every id in 0..stock.size {
      0 <= stock[id] <= offer.seedlings_of(study.species[id]) - census(seedlings, id)
    }

    if seedlings.size == limit { break }
    if not study.site.may_plant(square) { continue }
    species = scarcest(stock, young) else break
    stock[species] -= 1
    young[species] += 1
    seedlings.push(Tree { species, square, origin: :planted, height_m: nursery_height_m, age: 1 })
  }

  seedlings
}

fn scarcest(stock: [Int], young: [Int]) -> SpeciesId? {
  claim if result is some(id) { id < stock.size and stock[id] > 0 }

  var best: SpeciesId? = none
  for id, left in stock {
    if left > 0 and (best is not some(other) or young[id] < young[other]) { best = id }
  }

  best
}

// The vacant squares with enough light, brightest and most sheltered first. Wild seedlings don't
// fill a square, since few of them last.
fn best_first(study: Study, land: [Square], trees: [Tree]) -> List<Square> {
  (crowns, _) = canopy.measure(study.site, study.species, trees)
  var is_taken = study.site.map.map_squares(_ => false)
  for tree in trees {
    if tree.origin is :planted or not canopy.is_seedling(tree) { is_taken.at(tree.square) = true }
  }

  land
    .filter(square => not is_taken.at(square) and crowns.floor_light.at(square) >= least_light)
    .sorted_by(square => -crowns.floor_light.at(square) * (1.0 - crowns.exposure.at(square)))
}
