// The seedlings that one year's planting may draw on, and which species gets the next square.
import ./heirs { heirs_of, target_of }
import ./parish { Offer, Planting }
import ./stand { SpeciesId, Tree }
import ./study { Study }

// Each list has an entry for each species.
pub type Stock {
  pub readonly allowed: List<Int>,  // the most that may be planted this year
  pub readonly drawn: List<Int>,
  pub readonly aim: Aim,
}
  claim @drawn.size == @allowed.size
  claim every id in 0..@drawn.size { 0 <= @drawn[id] <= @allowed[id] }

// What the plan evens out among the species, as it stood before this year's planting. With no
// target, that's their young trees, and with one, their heirs per old tree.
pub type Aim = even_young(List<Int>) | even_heirs(List<Succession>)

pub data Succession {
  heirs: Int,
  old_trees: Int,
  light_need: F64,  // as a share of daylight
}

pub fn Stock.new(study: Study, wish: Planting, offer: Offer, trees: [Tree]) -> Stock {
  claim result.allowed.size == study.species.size
  claim every id, species in study.species {
    result.drawn[id] == 0 and result.allowed[id] <= (offer.seedlings.get(species.name) else 0)
  }

  claim if wish.heirs_wanted() is some(per_old_tree) {
    result.aim is :even_heirs(successions)
      and successions.size == study.species.size
      and every id, species in study.species {
        result.allowed[id] <= max(target_of(study, per_old_tree, id) - heirs_of(trees, id), 0)
          and successions[id].light_need == species.light_need / 100.0
      }
  }

  offered = study.species.map(species => if wish.includes(species) {
    offer.seedlings_of(species)
  } else {
    0
  })

  drawn = List.filled(offered.size, 0)
  per_old_tree = wish.heirs_wanted()
    else return Stock { allowed: offered, drawn, aim: :even_young(count_young(study, trees)) }

  old_trees = study.count_old()
  targets = heirs.targets(study, per_old_tree)
  living = heirs.count(study, trees)
  allowed = List.filled_by(offered.size, id => min(offered[id], max(targets[id] - living[id], 0)))
  successions = List.filled_by(offered.size, id => Succession {
    heirs: living[id],
    old_trees: old_trees[id],
    light_need: study.species[id].light_need / 100.0,
  })

  Stock { allowed, drawn, aim: :even_heirs(successions) }
}

fn count_young(study: Study, trees: [Tree]) -> List<Int> {
  var young = List.filled(study.species.size, 0)
  for tree in trees {
    if tree.origin is not :surveyed_old { young[tree.species] += 1 }
  }

  young
}

pub fn Stock.is_spent(self) -> Bool { @drawn == @allowed }

// Only a plan with a target asks how much light a species needs.
pub fn Stock.suits(self, id: SpeciesId, light: F64) -> Bool {
  @drawn[id] < @allowed[id] and match @aim {
    :even_young(_) => true
    :even_heirs(successions) => light >= successions[id].light_need
  }
}

pub spec fn is_bright_enough(aim: Aim, id: SpeciesId, light: F64) -> Bool {
  aim is not :even_heirs(successions)
    or (id < successions.size and light >= successions[id].light_need)
}

// Of the species that suit a square with this light, the scarcest, or the first in a tie.
pub fn Stock.scarcest(self, light: F64) -> SpeciesId? {
  claim if result is some(id) {
    id < @allowed.size and @drawn[id] < @allowed[id] and is_bright_enough(@aim, id, light)
  }

  var best: SpeciesId? = none
  for id in 0..@allowed.size {
    if @suits(id, light) and (best is not some(other) or @is_scarcer(id, other)) { best = id }
  }

  best
}

// A seedling that has been drawn counts at once, as a young tree and as an heir.
fn Stock.is_scarcer(self, one: SpeciesId, other: SpeciesId) -> Bool {
  match @aim {
    :even_young(young) => young[one] + @drawn[one] < young[other] + @drawn[other]
    :even_heirs(of) => {
      (of[one].heirs + @drawn[one]) * of[other].old_trees
        < (of[other].heirs + @drawn[other]) * of[one].old_trees
    }
  }
}

pub fn Stock.draw(edit self, id: SpeciesId) {
  require @drawn[id] < @allowed[id]

  @drawn[id] += 1
}
