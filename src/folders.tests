// Parishes' folders, for the tests that run a command.
import json
import server/scenarios { write_file }
import ./parish { Costs, Offer, Parish, Plan, Planting, Walling, Workdays, Year }
import ./samples { species_header }

// A file that isn't given is the small sample's.
pub data Folder {
  site_txt: Text = samples.site_txt,
  species_csv: Text = samples.species_csv,
  trees_csv: Text = samples.trees_csv,
  parish_json: Text = samples.parish_json,
}

// Saves the four files in the folder "p".
pub fn Folder.write(self) {
  write_file("p/site.txt", @site_txt)
  write_file("p/species.csv", @species_csv)
  write_file("p/trees.csv", @trees_csv)
  write_file("p/parish.json", @parish_json)
}

pub const trees_header = "species,east_m,south_m,height_m,age\n"

pub fn offer(
  from_year: Year,
  to_year: Year,
  workdays: Workdays,
  seedlings: [(Str, Int)] = [],
) -> Offer {
  var offered = Offer { from_year, to_year, workdays }
  for (name, count) in seedlings { offered.seedlings[name] = count }
  offered
}

// A parish with no livestock, no dry years and a wall that never crumbles.
fn quiet_parish(offers: [Offer], plans: [Plan]) -> Parish {
  Parish {
    grazing_percent: 0.0,
    dry_year_percent: 0.0,
    wall_life_years: 1_000_000_000,
    workdays_for: Costs { wall_metre: 1, planting: 0.5, watering: 0.25 },
    offers,
    plans,
  }
}

pub fn quiet_json(offers: [Offer], plans: [Plan]) -> Text {
  json.encode(quiet_parish(offers, plans))
}

// The small sample, whose plan "all" has a target.
pub fn sample_with_target() -> Folder {
  var wishes = samples.small_study().parish
  _ = wishes.plans.remove(0)  // The reader adds no-action.
  edit planting = wishes.plans[1].planting else panic("the plan plants")
  planting.heirs_per_old_tree = 4
  Folder { parish_json: json.encode(wishes) }
}

const wide_wall = Plan { name: "wide-wall", wall: Walling { setback_m: 5 } }

// This map, with one old tree that dies in year 1 and leaves no seed. Livestock kill every seedling
// in the open, and a wall is built at once. The plans are "wall" and one other.
pub fn bare(map: Str, other: Plan = wide_wall) -> Folder {
  plans = [Plan { name: "wall", wall: Walling {} }, other]
  Folder {
    site_txt: map,
    species_csv: species_header + "Tid,2,150,1,1,1,0,0,0,100,100\n",
    trees_csv: trees_header + "Tid,22,17,2,50\n",
    parish_json: json.encode(Parish {
      ..quiet_parish([offer(1, 1, 1000, [("Tid", 12)])], plans),
      grazing_percent: 100.0,
      workdays_for: Costs { wall_metre: 1, planting: 1, watering: 1 },
    }),
  }
}

// This map, with one old tree. The plan "wall" can be built in a year.
pub fn walled(map: Str, setback_m: Int = 0) -> Folder {
  plan = Plan { name: "wall", wall: Walling { setback_m } }
  Folder {
    site_txt: map,
    trees_csv: trees_header + "weira,7,2,15,100\n",
    parish_json: quiet_json([offer(1, 100, 1000)], [plan]),
  }
}

// A strip of forest with old trees of four species, none of which grows much or bears seed. The
// plan "heirs" has this planting, and Warka isn't offered.
pub fn strip(workdays: Workdays, planting: Planting) -> Folder {
  seedlings = [("Weira", 9), ("Tid", 9), ("Wanza", 9), ("Zigba", 9)]
  Folder {
    site_txt: "............\nffff+fffffff\n............\n",
    species_csv: species_header + strip_species,
    trees_csv: trees_header + strip_trees,
    parish_json: quiet_json([offer(1, 2, workdays, seedlings)], [Plan { name: "heirs", planting }]),
  }
}

const strip_species = """
  Weira,8,150,120,1,10000,0,0,10,100,90
  Tid,8,150,120,1,10000,0,0,30,100,45
  Wanza,8,150,120,1,10000,0,0,90,100,80
  Warka,8,150,15,1,10000,0,0,50,100,95
  Zigba,8,150,120,1,10000,0,0,6,100,60
  """

const strip_trees = """
  Weira,2,7,12,100
  Weira,17,7,10,100
  Tid,32,7,14,100
  Wanza,57,7,9,100
  Warka,22,7,16,100
  Weira,22,7,2,10
  Tid,42,7,1.9,10
  """

// A strip of forest where every Bisana dies within a year, and Weira hardly grows. It has one old
// Weira and these other trees, and the plan "tend" has this planting.
pub fn tended(planting: Planting, offers: [Offer], trees: Str = "") -> Folder {
  Folder {
    site_txt: "........\nff++fff.\n........\n",
    species_csv: species_header + tended_species,
    trees_csv: "{trees_header}Weira,2,7,8,100\n{trees}",
    parish_json: quiet_json(offers, [Plan { name: "tend", planting }]),
  }
}

const tended_species = """
  Weira,2,150,150,1,10000,0,0,0,100,90
  Bisana,2,150,1,1,1,0,0,0,100,15
  Zigba,8,150,1,100,10000,0,0,0,100,60
  """
