// The living trees, and the year's account of each species. Every tree that comes or goes passes
// through this module, so the accounts can't drift from the trees.
import ./grid { Square }
import ./species { browse_line_m }

// A position in the list of species.
pub type SpeciesId = Size

// An old tree was already an adult when it was surveyed, and a young one wasn't.
pub type Origin = surveyed_old | surveyed_young | seeded | planted

pub data Tree { species: SpeciesId, square: Square, origin: Origin, height_m: F64, age: Int }

// None of these is a person's doing.
pub type Cause = grazing | drought | shade | crushing | wind | age

// What a year does to a tree.
pub type Fate = grows_to(F64) | dies_of(Cause)

pub data Account { opening: Int, seeded: Int = 0, planted: Int = 0, deaths: [Int; 6] = [0; 6] }

pub fn Account.died(self) -> Int { @deaths.sum() }
pub fn Account.died_of(self, cause: Cause) -> Int { @deaths[Int(cause)] }

pub fn Account.closing(self) -> Int {
  claim result == balance(self)

  @opening + @seeded + @planted - @died()
}

pub spec fn balance(account: Account) -> Int {
  account.opening + account.seeded + account.planted - account.deaths.sum()
}

pub spec fn census(trees: [Tree], species: Int) -> Int {
  trees.count(tree => tree.species == species)
}

pub type Stand {
  pub readonly trees: List<Tree>,
  pub readonly accounts: List<Account>,
  // The planted seedlings that died under 2 m in the latest year to pass.
  pub readonly losses: List<Tree> = [],
}
  // Each account comes to exactly the number of trees of its species that are alive.
  claim every species in 0..@accounts.size {
    balance(@accounts[species]) == census(@trees, species)
  }

pub fn Stand.new(species_count: Size, take trees: List<Tree>) -> Stand {
  claim identical(result.trees, old trees) and result.accounts.size == species_count
  claim result.losses.is_empty()

  accounts = opening_accounts(species_count, trees)
  Stand { trees, accounts }
}

fn opening_accounts(species_count: Size, trees: [Tree]) -> List<Account> {
  claim result.size == species_count
  claim every species in 0..species_count { is_fresh(result[species], census(trees, species)) }

  var accounts = List.filled(species_count, Account { opening: 0 })
  for tree in trees { accounts[tree.species].opening += 1 }
  accounts
}

spec fn is_fresh(account: Account, opening: Int) -> Bool {
  account.opening == opening
    and account.seeded == 0
    and account.planted == 0
    and account.deaths == [0; 6]
}

// Starts new accounts, from a count of the trees.
pub fn Stand.open_year(edit self) {
  claim identical(@trees, old @trees) and @accounts.size == old @accounts.size
  claim every species in 0..@accounts.size { is_fresh(@accounts[species], census(@trees, species)) }

  @accounts = opening_accounts(@accounts.size, @trees)
}

pub fn Stand.plant(edit self, seedlings: [Tree]) {
  claim identical(@trees, old @trees + seedlings) and @accounts.size == old @accounts.size
  claim every species in 0..@accounts.size {
    @accounts[species].opening == old @accounts[species].opening
      and @accounts[species].planted == old @accounts[species].planted + census(seedlings, species)
      and @accounts[species].seeded == old @accounts[species].seeded
      and @accounts[species].deaths == old @accounts[species].deaths
  }

  for seedling in seedlings {
    @accounts[seedling.species].planted += 1
    @trees.push(seedling)
  }
}

// Those of the first `count` trees that live through the year, as they are at its end.
spec fn survivors(trees: [Tree], fates: [Fate], count: Int) -> [Tree] {
  tree = trees.get(count - 1) else return []
  earlier = survivors(trees, fates, count - 1)
  if fates.get(count - 1) is some(:grows_to(height_m)) {
    earlier + [Tree { ..tree, height_m, age: tree.age +% 1 }]
  } else {
    earlier
  }
}

// Those of the first `count` trees that were planted, and die while they're under 2 m.
spec fn lost(trees: [Tree], fates: [Fate], count: Int) -> [Tree] {
  tree = trees.get(count - 1) else return []
  earlier = lost(trees, fates, count - 1)
  if fates.get(count - 1) is some(:dies_of(_)) and tree.origin is :planted and tree.height_m < 2.0 {
    earlier + [tree]
  } else {
    earlier
  }
}

// Takes one fate for each tree, in order, and then adds the seedlings that came up by themselves.
pub fn Stand.pass_year(edit self, fates: [Fate], seedlings: [Tree]) {
  require fates.size == @trees.size
  claim @accounts.size == old @accounts.size
  claim every species in 0..@accounts.size {
    @accounts[species].opening == old @accounts[species].opening
      and @accounts[species].planted == old @accounts[species].planted
      and @accounts[species].seeded == old @accounts[species].seeded + census(seedlings, species)
  }

  // A tree that doesn't die is a year older, in the same place, and no other tree is added.
  claim identical(@trees, survivors(old @trees, fates, fates.size) + seedlings)

  // No loss is kept from an earlier year, so none can be replaced again in a later one.
  claim identical(@losses, lost(old @trees, fates, fates.size))

  @losses.clear()
  var living = List<Tree>()
  for at, tree in @trees {
    invariant every species in 0..@accounts.size {
      balance(@accounts[species]) == census(living, species) + census(@trees[at..], species)
    }

    match fates[at] {
      :grows_to(height_m) => living.push(Tree { ..tree, height_m, age: tree.age + 1 })
      :dies_of(cause) => {
        @accounts[tree.species].deaths[Int(cause)] += 1
        if tree.origin is :planted and tree.height_m < browse_line_m { @losses.push(tree) }
      }
    }
  }

  @trees = living
  for seedling in seedlings {
    @accounts[seedling.species].seeded += 1
    @trees.push(seedling)
  }
}
