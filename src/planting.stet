// Where a year's seedlings go: first in place of last year's losses, and then in the best squares.
import ./canopy { Canopy }
import ./grid { Square }
import ./heirs { heirs_of, target_of }
import ./line { Line }
import ./parish { Offer, Planting, Year, Zone }
import ./site { Site, is_beside_entrance, is_soil }
import ./stand { SpeciesId, Tree, census }
import ./stock { Stock, is_bright_enough }
import ./study { Study }

const nursery_height_m = 0.5

// Nobody plants where less than this share of daylight reaches the ground.
const least_light = 0.25

// The edge is the forest within this many squares of open country.
const edge_depth = 3

// What a year's work starts from: that year's offer, the living trees, and last year's losses.
pub data Season { year: Year, offer: Offer, trees: [Tree], losses: [Tree] = [] }

// A year's seedlings: those that take the place of a loss, and the new planting.
pub data Batch { replacements: List<Tree> = [], new_seedlings: List<Tree> = [] }

// In the order that they're planted.
pub fn Batch.seedlings(self) -> List<Tree> {
  claim identical(result, all_of(self))

  @replacements + @new_seedlings
}

pub fn Batch.count(self) -> Int { @replacements.size + @new_seedlings.size }

pub spec fn all_of(batch: Batch) -> [Tree] { batch.replacements + batch.new_seedlings }

pub spec fn is_well_placed(site: Site, seedling: Tree) -> Bool {
  is_soil(site, seedling.square) and not is_beside_entrance(site, seedling.square)
}

pub spec fn is_planted_seedling(tree: Tree) -> Bool {
  tree.origin is :planted and tree.height_m < 2.0
}

pub spec fn is_within_stock(study: Study, offer: Offer, seedlings: [Tree]) -> Bool {
  every id in 0..study.species.size {
    census(seedlings, id) <= (offer.seedlings.get(study.species[id].name) else 0)
  }
}

// Planting to a target takes no species past it, and gives each seedling the light that it needs.
pub spec fn keeps_to_target(
  study: Study,
  wish: Planting,
  trees: [Tree],
  seedlings: [Tree],
) -> Bool {
  per_old_tree = wish.heirs_wanted() else return true
  is_within_target(study, per_old_tree, trees, seedlings) and every seedling in seedlings {
    has_enough_light(study, canopy.measure(study.site, study.species, trees).0, seedling)
  }
}

// No species that's planted ends up with more heirs than its target.
spec fn is_within_target(
  study: Study,
  per_old_tree: Int,
  trees: [Tree],
  seedlings: [Tree],
) -> Bool {
  every id in 0..study.species.size {
    census(seedlings, id) == 0
      or heirs_of(trees + seedlings, id) <= target_of(study, per_old_tree, id)
  }
}

spec fn has_enough_light(study: Study, crowns: Canopy, seedling: Tree) -> Bool {
  seedling.species < study.species.size
    and crowns.floor_light.has(seedling.square)
    and crowns.floor_light.at(seedling.square) >= study.species[seedling.species].light_need / 100.0
}

// Only a plan that replants replaces anything, and outside its planting years it plants nothing
// else. No replacement goes where there's a living planted tree, or one of 2 m.
pub spec fn replants_by_the_rules(
  wish: Planting,
  year: Year,
  trees: [Tree],
  losses: [Tree],
  batch: Batch,
) -> Bool {
  replaces_once(losses, batch.replacements)
    and (every seedling in batch.replacements {
      is_free(trees, seedling.square)
        and every other in batch.new_seedlings { other.square != seedling.square }
    })
    and (wish.replant or batch.replacements.is_empty())
    and (wish.from_year <= year <= wish.to_year or batch.new_seedlings.is_empty())
}

// Each replacement has the species and the square of a loss, and no two have the same square.
spec fn replaces_once(losses: [Tree], replacements: [Tree]) -> Bool {
  every at, seedling in replacements {
    losses.any(loss => loss.species == seedling.species and loss.square == seedling.square)
      and every earlier in replacements[..at] { earlier.square != seedling.square }
  }
}

spec fn is_free(trees: [Tree], square: Square) -> Bool {
  every tree in trees {
    tree.square != square or (tree.origin is not :planted and tree.height_m < 2.0)
  }
}

// The squares that a plan may ever plant. Pasture is planted only if the plan's wall takes it in.
pub fn land_in(zone: Zone, site: Site, line: Line?) -> List<Square> {
  site.map.squares().filter(square => match zone {
    :gaps => site.map.at(square) is :forest
    :edge => is_edge(site, line, square)
  })
}

fn is_edge(site: Site, line: Line?, square: Square) -> Bool {
  if site.map.at(square) is :pasture { return line?.encloses.at(square) else false }
  for south in -edge_depth..=edge_depth {
    for east in -edge_depth..=edge_depth {
      if site.ground(square.moved(east, south)) is none | some(:pasture | :field) { return true }
    }
  }

  false
}

// Chooses up to `limit` seedlings, one to a square of `land`. If the plan replants, last year's
// losses come first.
pub fn choose(study: Study, wish: Planting, land: [Square], season: Season, limit: Int) -> Batch {
  require limit >= 0
  claim all_of(result).size <= limit
  claim every seedling in all_of(result) { is_well_placed(study.site, seedling) }
  claim every seedling in all_of(result) { land.has(seedling.square) }
  claim every seedling in all_of(result) { is_planted_seedling(seedling) }
  claim is_within_stock(study, season.offer, all_of(result))
  claim keeps_to_target(study, wish, season.trees, all_of(result))
  claim replants_by_the_rules(wish, season.year, season.trees, season.losses, result)

  is_replacing = wish.replant and not season.losses.is_empty()
  is_planting_year = wish.from_year <= season.year <= wish.to_year
  if not is_replacing and not is_planting_year { return Batch {} }

  var stock = Stock.new(study, wish, season.offer, season.trees)
  if limit == 0 or stock.is_spent() { return Batch {} }

  var room = Room.new(study, land, season.trees), batch = Batch {}
  if is_replacing {
    batch.replacements = replace_losses(season.losses, room, edit stock, limit)
    refilled = Set.of(batch.replacements.map(seedling => seedling.square))
    room.vacant.retain(square => not refilled.has(square))
  }

  if is_planting_year {
    batch.new_seedlings = plant_anew(room, edit stock, limit - batch.replacements.size)
  }

  batch
}

// Takes the losses in reading order. A replacement has to suit its square as any seedling does, so
// that it too keeps within the offer, and to the plan's target if there is one.
fn replace_losses(losses: [Tree], room: Room, edit stock: Stock, limit: Int) -> List<Tree> {
  require limit >= 0
  claim result.size <= limit and every seedling in result { is_planted_in(room, seedling) }
  claim is_drawn_from(old stock, room.crowns, result, stock)
  claim replaces_once(losses, result)

  var seedlings = List<Tree>(), vacant = Set.of(room.vacant)
  for loss in losses.sorted_by(loss => (loss.square.row, loss.square.column)) {
    invariant is_drawn_from(old stock, room.crowns, seedlings, stock)
    invariant every seedling in seedlings { not vacant.has(seedling.square) }

    if seedlings.size == limit { break }
    light = room.light_to_plant(loss.square) else continue
    if not vacant.has(loss.square) or not stock.suits(loss.species, light) { continue }
    vacant.swap_remove(loss.square)
    seedlings.push(take_seedling(edit stock, loss.species, loss.square))
  }

  seedlings
}

// Takes the best squares first, and gives each the scarcest species that suits it.
fn plant_anew(room: Room, edit stock: Stock, limit: Int) -> List<Tree> {
  require limit >= 0
  claim result.size <= limit and every seedling in result { is_planted_in(room, seedling) }
  claim is_drawn_from(old stock, room.crowns, result, stock)

  var seedlings = List<Tree>()
  for square in room.best_first() {
    invariant is_drawn_from(old stock, room.crowns, seedlings, stock)

    if seedlings.size == limit or stock.is_spent() { break }
    light = room.light_to_plant(square) else continue
    species = stock.scarcest(light) else continue
    seedlings.push(take_seedling(edit stock, species, square))
  }

  seedlings
}

spec fn is_planted_in(room: Room, seedling: Tree) -> Bool {
  room.vacant.has(seedling.square)
    and is_well_placed(room.site, seedling)
    and is_planted_seedling(seedling)
}

// `left` is what remains of the stock once the seedlings have been drawn. Each counts as an heir,
// and has whatever light the stock's aim asks for.
spec fn is_drawn_from(stock: Stock, crowns: Canopy, seedlings: [Tree], left: Stock) -> Bool {
  left.allowed == stock.allowed
    and identical(left.aim, stock.aim)
    and (every id in 0..left.drawn.size {
      left.drawn[id] == stock.drawn[id] + census(seedlings, id)
        and heirs_of(seedlings, id) == census(seedlings, id)
    })
    and every seedling in seedlings {
      crowns.floor_light.has(seedling.square)
        and is_bright_enough(stock.aim, seedling.species, crowns.floor_light.at(seedling.square))
    }
}

fn take_seedling(edit stock: Stock, species: SpeciesId, square: Square) -> Tree {
  stock.draw(species)
  Tree { species, square, origin: :planted, height_m: nursery_height_m, age: 1 }
}

// The squares of a plan's land that have room and light for a seedling this year.
data Room { site: read Site, crowns: Canopy, vacant: List<Square> }

// Wild seedlings don't fill a square, since few of them last.
fn Room.new(study: Study, land: [Square], trees: [Tree]) -> Room {
  claim identical(result.site, study.site)
  claim identical(result.crowns, canopy.measure(study.site, study.species, trees).0)
  claim every square in result.vacant { land.has(square) and is_free(trees, square) }

  (crowns, _) = canopy.measure(study.site, study.species, trees)
  var is_taken = crowns.floor_light.map_squares(_ => false)
  for at, tree in trees {
    invariant every earlier in trees[..at] {
      (earlier.origin is not :planted and earlier.height_m < 2.0)
        or (is_taken.has(earlier.square) and is_taken.at(earlier.square))
    }

    if tree.origin is :planted or not canopy.is_seedling(tree) { is_taken.at(tree.square) = true }
  }

  vacant =
    land.filter(square => not is_taken.at(square) and crowns.floor_light.at(square) >= least_light)
  Room { site: study.site, crowns, vacant }
}

// The daylight on a square, or none if nothing may ever be planted there. This is asked only of the
// squares that come up, since asking it of them all makes an open forest a tenth slower.
fn Room.light_to_plant(self, square: Square) -> F64? {
  if @site.may_plant(square) { @crowns.floor_light.at(square) } else { none }
}

// The brightest and most sheltered squares come first.
fn Room.best_first(self) -> List<Square> {
  @vacant.sorted_by(square => -@crowns.floor_light.at(square) * (1.0 - @crowns.exposure.at(square)))
}
