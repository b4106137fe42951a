// The tree survey, which has a row for each tree that's standing today.
import csv
import ./grid { Square, square_metres }
import ./mistake { Mistake }
import ./csv_file
import ./site { Site }
import ./species { Metres, Species }
import ./stand { Tree }

type Age = Int where 0 <= it <= 10_000

// Positions are measured from the map's north-west corner.
data Row { species: Text, east_m: F64, south_m: F64, height_m: Metres, age: Age? }

Row is csv.Csv

// A tree may stand on any ground, since old trees do grow among graves and beside churches.
pub fn read(text: Str, site: Site, all_species: [Species]) -> List<Tree> {
  var trees = List<Tree>()
  csv_file.each_record<Row>(text, ["age"], (line, row) => {
    id = species.find(all_species, row.species)
      else fail Mistake.on_line(line, "\"{row.species}\" isn't in species.csv")
    square = square_at(site, row.east_m, row.south_m) else fail off_the_map(line, site)
    kind = all_species[id]
    trees.push(Tree {
      species: id,
      square,
      origin: if kind.is_adult_at(row.height_m) { :surveyed_old } else { :surveyed_young },
      height_m: row.height_m,
      age: row.age else kind.estimated_age(row.height_m),
    })
  })

  if not trees.any(tree => tree.origin is :surveyed_old) {
    fail Mistake { message: "no tree has reached its species' adult_m, so there's no old canopy" }
  }

  trees
}

fn square_at(site: Site, east_m: F64, south_m: F64) -> Square? {
  Square {
    column: try (east_m / F64(square_metres)).floor().to_int(0, site.map.columns - 1),
    row: try (south_m / F64(square_metres)).floor().to_int(0, site.map.rows - 1),
  }
}

fn off_the_map(line: Int, site: Site) -> Mistake {
  width = site.map.columns * square_metres
  height = site.map.rows * square_metres
  Mistake.on_line(line, "the tree is off the map, which is {width} m east by {height} m south")
}
