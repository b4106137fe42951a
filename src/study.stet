// Everything that a parish and its forester supply, from the four files in their folder.
import ./mistake { Mistake }
import ./parish { Parish }
import ./site { Site }
import ./species { Species }
import ./stand { Tree }
import ./survey

pub data Study { site: Site, species: List<Species>, survey: List<Tree>, parish: Parish }

// `contents` returns the text of the file with a given name.
pub fn read<E>(contents: fn(Str) -> Text fails E) -> Study {
  land = site.read(contents("site.txt")) catch Mistake(e) { fail e.in_file("site.txt") }
  all_species = species.read(contents("species.csv")) catch Mistake(e) {
    fail e.in_file("species.csv")
  }

  trees = survey.read(contents("trees.csv"), land, all_species) catch Mistake(e) {
    fail e.in_file("trees.csv")
  }

  wishes = parish.read(contents("parish.json"), all_species) catch Mistake(e) {
    fail e.in_file("parish.json")
  }

  Study { site: land, species: all_species, survey: trees, parish: wishes }
}

// How many adults of each species the survey found.
pub fn Study.count_old(self) -> List<Int> {
  List.filled_by(@species.size, id => {
    @survey.count(tree => tree.species == id and tree.origin is :surveyed_old)
  })
}
