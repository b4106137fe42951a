import ./forest { Luck }
import ./samples
import ./work { Layout }

fn grow_each_plan(files: Map<Text, Text>, years: Int) {
  sample = read(name => files.get(name) else "")
  for plan in sample.parish.plans {
    _ = forest.grow(sample, Layout.new(sample, plan), Luck { seed: 1, run: 1 }, years, (_, _) => {})
  }
}

test "a damaged file is refused by name, or else can be grown" (position: u16, symbol: u8) {
  var files = samples.files()
  name = each("site.txt", "species.csv", "trees.csv", "parish.json")
  var bytes = copy (files.get(name) else "").bytes
  symbols = "0123456789-.,e\"\n fE=x"
  bytes[Int(position) % bytes.size] = symbols[Int(symbol) % symbols.size]
  files[name] = bytes.utf8_lossy()
  grow_each_plan(files, 3) catch mistake { expect files.has(mistake.message.cut(':').0) }
}

test "the most extreme figures that are allowed can be grown" {
  var files = samples.files()
  figures = each("2,150,150,1000,1,1000,0,0,100,0", "2,2.001,0.001,1,10000,1000,10000,100,0,100")
  files["species.csv"] = "{samples.species_header}weira,{figures}\nbisana,{figures}"
  files["parish.json"] = samples.parish_json
    .replace(`"setback_m": 5`, `"setback_m": 9223372036854775807`)
    .replace(`"weira": 4`, `"weira": 9223372036854775807`)
    .replace(`"workdays": 30`, `"workdays": 92233720368547758`)
  grow_each_plan(files, 10)
}
