// Small inputs that several modules' tests share.
import ./grid { Square }
import ./site { Ground, Site }
import ./species { Species }
import ./stand { Origin, SpeciesId, Tree }
import ./study { Study }

pub const species_header = "name,adult_m,max_m,crown_m,growth_cm,lifespan,seedlings,spread_m,light_need,drought_tolerance,palatability\n"

pub const species_csv =
  species_header + "weira,8,20,12,30,300,3,15,12,60,90\n" + "bisana,8,16,10,80,60,4,15,45,70,10\n"

pub const weira = 0
pub const bisana = 1

pub fn two_species() -> List<Species> {
  species.read(species_csv) catch _ { panic("the sample is valid") }
}

pub fn tree(
  species: SpeciesId,
  column: Int,
  row: Int,
  height_m: F64,
  origin: Origin = :seeded,
) -> Tree {
  Tree { species, square: Square { column, row }, origin, height_m, age: 10 }
}

// A square map that's all forest.
pub fn forest_site(side: Size) -> Site { site_of(("f".repeat(side) + "\n").repeat(side)) }

pub fn site_of(map: Str) -> Site {
  site.read(map) catch _ { panic("the sample is valid") }
}

// Reads a random map, which is drawn again for as long as it's refused and has a corner-to-corner
// step. A map that's wrongly accepted with one is kept, so that the tests of walls meet it.
pub fn drawn_site(draw: fn() -> Text) -> Site {
  loop {
    map = draw()
    return site.read(map) catch mistake {
      if has_corner_step(map.lines()) { continue }
      fail mistake
    }
  }
}

// Whether two squares of path touch at a corner, past open ground and with no public ground beside.
fn has_corner_step(lines: [Str]) -> Bool {
  for row in 1..lines.size {
    for column in 1..lines[row].size {
      (upper, lower) = (lines[row - 1][column - 1..column + 1], lines[row][column - 1..column + 1])
      (falling, rising) = (upper[..1] + lower[1..], lower[..1] + upper[1..])
      for (step, beside) in [(falling, rising), (rising, falling)] {
        if step == "==" and beside != "ff" and beside.trim_chars(ascii_set("f.x")) == "" {
          return true
        }
      }
    }
  }

  false
}

pub fn squares_of(site: Site, ground: Ground) -> List<Square> {
  site.map.squares().filter(square => site.ground(square) == ground)
}

// An old weira on every square of forest.
pub fn closed_forest(site: Site) -> List<Tree> {
  squares_of(site, :forest)
    .map(square => tree(weira, square.column, square.row, 15.0, :surveyed_old))
}

pub const site_txt = """
  ....=.....
  ....=.....
  ..ffEfffxx
  ..ff=f+fxx
  ..fGGC+fxx
  ..ffffffxx
  ..ffffffxx
  ..........
  """

pub const trees_csv = """
  species,east_m,south_m,height_m,age
  weira,12,12,15,200
  weira,32,17,14,180
  weira,37,32,16,220
  bisana,12,32,12,40
  bisana,22,27,3,
  """

pub const parish_json = `
  {
    "grazing_percent": 95,
    "workdays_for": {"wall_metre": 0.5, "planting": 0.25, "watering": 0.5},
    "offers": [
      {"from_year": 1, "to_year": 20, "workdays": 30, "seedlings": {"weira": 4, "bisana": 2}},
      {"from_year": 21, "to_year": 100, "workdays": 10}
    ],
    "plans": [
      {"name": "plant", "planting": {"zone": "gaps", "species": ["weira"], "to_year": 3}},
      {"name": "all", "wall": {"setback_m": 5}, "planting": {"zone": "edge", "watering_years": 2}}
    ]
  }
  `

pub fn files() -> Map<Text, Text> {
  Map.of_pairs([
    ("site.txt", site_txt),
    ("species.csv", species_csv),
    ("trees.csv", trees_csv),
    ("parish.json", parish_json),
  ])
}

pub fn small_study() -> Study {
  study.read(name => files().get(name) else "") catch _ { panic("the sample is valid") }
}
