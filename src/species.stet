// What the forester knows about each species, and how a tree of one grows.
import csv
import ./mistake { Mistake }
import ./csv_file

pub type Name = Text where not it.is_blank(), "can't be blank"
pub type Percent = F64 where 0.0 <= it <= 100.0, "must be from 0 to 100"

// No tree on earth is this tall or wide, so a larger number is in the wrong unit.
pub type Metres = F64 where 0.0 < it <= 150.0, "must be above 0 and at most 150 metres"

type Growth = F64 where 1.0 <= it <= 1000.0, "must be from 1 to 1000 centimetres"
type Lifespan = Int where 1 <= it <= 10_000
type Seedlings = F64 where 0.0 <= it <= 1000.0, "must be from 0 to 1000"
type Spread = F64 where 0.0 <= it <= 10_000.0, "must be from 0 to 10000 metres"

pub data Species {
  name: Name,
  adult_m: Metres,  // the height at which it joins the canopy and bears seed
  max_m: Metres,
  crown_m: Metres,    // the crown's width at full height
  growth_cm: Growth,  // a seedling's yearly growth in full light
  lifespan: Lifespan,
  seedlings: Seedlings,  // how many sprout from one adult's seed in a good year
  spread_m: Spread,      // how far its seed goes on average
  light_need: Percent,   // the share of daylight below which it starts to die of shade
  drought_tolerance: Percent,
  palatability: Percent,
}

pub Species is csv.Csv

// Livestock can reach the leading shoot of any tree below this height.
pub const browse_line_m = 2.0

pub fn read(text: Str) -> List<Species> {
  // Seedlings are offered by name, so two species of one name would each get the whole offer.
  claim if succeeds {
    every a in 0..result.size, b in 0..a { result[a].name != result[b].name }
  }

  var all = List<Species>()
  csv_file.each_record<Species>(text, [], (line, species) => {
    if find(all, species.name) is not none {
      fail Mistake.on_line(line, "{species.name} is listed twice")
    }

    if not (browse_line_m <= species.adult_m < species.max_m) {
      fail Mistake.on_line(line, "adult_m must be at least {browse_line_m}, and less than max_m")
    }

    all.push(species)
  })

  if all.is_empty() { fail Mistake { message: "no species is listed" } }
  all
}

pub fn find(all: [Species], name: Str) -> Size? { all.find_where(species => species.name == name) }

pub fn Species.is_adult_at(self, height_m: F64) -> Bool { height_m >= @adult_m }

// A tree that's taller than its species should be has no wider a crown.
pub fn Species.crown_radius_m(self, height_m: F64) -> F64 {
  @crown_m / 2.0 * min(height_m / @max_m, 1.0)
}

// The height a year later. `light` is the share of daylight that reaches the tree. Growth slows
// toward the full height, and shade slows a light-demanding species most.
pub fn Species.grown(self, height_m: F64, light: F64) -> F64 {
  if height_m >= @max_m or light <= 0.0 { return height_m }
  need = @light_need / 100.0
  vigour = light * (1.0 + need) / (light + need)
  height_m + (@max_m - height_m) * (1.0 - (-vigour * @growth_rate()).exp())
}

// The age at which a tree in full light reaches this height. Height says little about the age of
// the tallest trees, so the estimate stops at three quarters of the lifespan.
pub fn Species.estimated_age(self, height_m: F64) -> Int {
  oldest = @lifespan * 3 / 4
  if height_m >= @max_m { return oldest }
  years = -(1.0 - height_m / @max_m).ln() / @growth_rate()
  years.round().to_int_clamped(0, oldest)
}

fn Species.growth_rate(self) -> F64 { @growth_cm / 100.0 / @max_m }
