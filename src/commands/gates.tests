// Where a sheet puts a wall and its gates.
import server/scenarios { run_command }
import ../folders { walled }
import ../main { printed_rows, with_folder, with_sample }

// The line, column and side of each of the first year's jobs of this kind.
fn places_of(job: Str) -> List<Text> {
  printed_rows("sheet p wall").filter(row => row[0] == job).map(row => "{row[1]} {row[2]} {row[5]}")
}

const joined_roads = """
  .........=....
  .=========....
  .=.......=....
  .=....fff=fff.
  .=....fffEfff.
  .=....ffCCCff.
  ===E==ffCCCff.
  ======fffffff.
  ..............
  """

test "an entrance's road doesn't end at a blank wall because it joins another's" with scenarios {
  with_folder(walled(joined_roads), () => {
    expect places_of("gate") == ["4 10 north", "7 7 west"]
    expect places_of("wall").size == 22
  })
}

const example_site: [u8] = embed "../../example/site.txt"

test "an entrance that stands back keeps its gate when its road joins another's" with scenarios {
  with_sample(() => {
    var lines = example_site.utf8_lossy().lines().map(line => Text(line))
    lines[27] = "======E" + lines[27][7..]
    if each(false, true) {
      for edit line in lines[20..27] { line = "=" + line[1..] }
    }

    walled(lines.join("\n")).write()
    expect places_of("gate") == ["20 10 west", "26 12 west", "32 23 south"]
    walled(lines.join("\n"), 15).write()
    expect places_of("gate") == ["20 7 west", "28 10 west", "34 23 south"]
  })
}

const two_groves = """
  .fffff....................fffff.
  .fffff....................fffff.
  .ffC========================+ff.
  .ff=ff....GGGGGGGGGGGG....fffff.
  .ffEff....................fffff.
  ...=............................
  """

test "two groves with a straight path between them each have their own wall" with scenarios {
  with_folder(walled(two_groves), () => {
    expect places_of("gate") == ["3 6 east", "3 27 west", "5 4 south"]
    expect 5 * places_of("wall").size == 185
    expect not run_command("compare p --runs 1").stdout.contains("Openings")
  })
}

const parted_forest = """
  ....=.....
  .fffEffff.
  .fff=ffff.
  .fff=f=ff.
  .fffCC=ff.
  .fff=ff=f.
  .fff=ffff.
  ....=.....
  """

test "a forest that's only parted by a road has one wall" with scenarios {
  with_folder(walled(parted_forest), () => {
    expect places_of("gate") == ["2 5 north", "7 5 south"]
    expect places_of("wall").size == 26
  })
}

const three_groves = """
  .ff...ff....ff.
  .ff===f======f.
  .Ef...ff....ff.
  .=.............
  """

test "a short path joins two groves in one wall, and a longer one doesn't" with scenarios {
  with_folder(walled(three_groves), () => {
    expect run_command("sheet p wall").stdout == """
      job,line,column,east_m,south_m,side,species
      gate,2,2,7.5,7.5,south,
      gate,2,8,37.5,7.5,east,
      gate,2,13,62.5,7.5,west,
      gate,3,3,12.5,12.5,west,
      wall,1,2,7.5,2.5,north,
      wall,1,2,7.5,2.5,west,
      wall,1,3,12.5,2.5,north,
      wall,1,3,12.5,2.5,east,
      wall,1,7,32.5,2.5,north,
      wall,1,7,32.5,2.5,west,
      wall,1,8,37.5,2.5,north,
      wall,1,8,37.5,2.5,east,
      wall,1,13,62.5,2.5,north,
      wall,1,13,62.5,2.5,west,
      wall,1,14,67.5,2.5,north,
      wall,1,14,67.5,2.5,east,
      wall,2,2,7.5,7.5,west,
      wall,2,4,17.5,7.5,north,
      wall,2,4,17.5,7.5,south,
      wall,2,5,22.5,7.5,north,
      wall,2,5,22.5,7.5,south,
      wall,2,6,27.5,7.5,north,
      wall,2,6,27.5,7.5,south,
      wall,2,14,67.5,7.5,east,
      wall,3,3,12.5,12.5,east,
      wall,3,3,12.5,12.5,south,
      wall,3,7,32.5,12.5,south,
      wall,3,7,32.5,12.5,west,
      wall,3,8,37.5,12.5,east,
      wall,3,8,37.5,12.5,south,
      wall,3,13,62.5,12.5,south,
      wall,3,13,62.5,12.5,west,
      wall,3,14,67.5,12.5,east,
      wall,3,14,67.5,12.5,south,

      """
  })
}
