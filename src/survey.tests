import ./samples { bisana, two_species, weira }

fn read_rows(rows: Str) -> List<Tree> {
  read("species,east_m,south_m,height_m,age\n" + rows, site.read("fff\nf+f"), two_species())
}

test "each tree is put in its square, and is old if it's already an adult" {
  expect read_rows("weira,5,9.9,8,120\nbisana,14.9,0,7.9,") == [
    Tree {
      species: weira,
      square: Square { column: 1, row: 1 },
      origin: :surveyed_old,
      height_m: 8.0,
      age: 120,
    },
    Tree {
      species: bisana,
      square: Square { column: 2, row: 0 },
      origin: :surveyed_young,
      height_m: 7.9,
      age: 14,
    },
  ]
}

test "the age column may be left out, and other columns are ignored" {
  text = "tag,species,east_m,south_m,height_m\nA1,weira,1,1,10"
  expect read(text, site.read("f"), two_species())[0].age == 46
}

test "a tree off the map is refused" {
  position = each("15,0", "0,10", "-0.1,0", "0,1e300")
  expect read_rows("weira,{position},9,") fails Mistake {
    message: "line 2: the tree is off the map, which is 15 m east by 10 m south",
  }
}

test "a survey needs known species and an old canopy" {
  expect read_rows("tid,1,1,9,") fails Mistake { message: "line 2: \"tid\" isn't in species.csv" }
  expect read_rows(each("", "weira,1,1,3,")) fails Mistake {
    message: "no tree has reached its species' adult_m, so there's no old canopy",
  }
}

test "a capital in a heading doesn't hide its column" {
  text = "Species,East_m,South_m,Height_m,Age\nweira,1,1,10,200"
  expect read(text, site.read("f"), two_species())[0].age == 200
}

type East = Int where 0 <= it < 50
type South = Int where 0 <= it < 40
type Height = Int where 1 <= it <= 20

test "every row becomes one tree, on any ground and however many share its square" (
  drawn: List<(Bool, East, South, Height)>,
) {
  // The first two stand together in the entrance.
  var rows: List<(Bool, East, South, Height)> = [(true, 22, 12, 15), (true, 22, 12, 15)]
  rows.extend(drawn)
  var text = "species,east_m,south_m,height_m\n"
  for (is_weira, east, south, height) in rows {
    text.add("{if is_weira { "weira" } else { "bisana" }},{east},{south},{height}\n")
  }

  trees = read(text, samples.site_of(samples.site_txt), samples.two_species())
  expect trees.size == rows.size
  for at, (is_weira, east, south, height) in rows {
    expect trees[at].species == if is_weira { samples.weira } else { samples.bisana }
    expect trees[at].square == Square { column: east / 5, row: south / 5 }
    expect trees[at].height_m == F64(height)
    expect trees[at].origin == if height >= 8 { :surveyed_old } else { :surveyed_young }
  }
}

test "a cell may hold a comma or a line break" {
  text = "species,east_m,south_m,height_m,notes\n"
    + "weira,1,1,15,\"hollow, and leaning\"\nweira,1,1,12,\"by the wall\nmeasured twice\"\n"
  expect read(text, site.read("f"), two_species()).size == 2
}

// The age that's read for a 10 m weira, which would be estimated at 46, if every cell under these
// headings is 200.
fn age_under(headings: [Str]) -> Int {
  text = "species,east_m,south_m,height_m,{headings.join(",")}\nweira,1,1,10{",200".repeat(headings.size)}"
  read(text, site.read("f"), two_species())[0].age
}

test "a heading with the word age in it is refused by name, unless there's an age column" {
  before = each("", "tree ", "est_", "2027", "average-", "ዛፍ")
  after = each("", "_years", " (yrs)", "2", "?", " at village")
  if before == "" and after == "" { return }
  heading = "{before}{each("age", "Age", "AGE")}{after}"
  expect age_under([heading, " Age "]) == 200
  _ = age_under(["village", heading]) catch mistake {
    expect mistake.message.contains("\"{heading}\"")
    return
  }

  panic("the ages were estimated")
}

test "a heading that only has age inside a longer word is ignored" {
  expect age_under([each("village", "damage", "DAMAGE", "Agent", "ages", "stage 2", "a ge")]) == 46
}
