import random

data Numbered { number: Int }

Numbered is csv.Csv

fn numbers_in(text: Str) -> List<Int> {
  var numbers = List<Int>()
  each_record<Numbered>(text, [], (_, row) => numbers.push(row.number))
  numbers
}

test "wherever quotation marks stray, a sheet is refused or has every row that was typed" {
  var rng = random.new(1), accepted = 0
  for _ in 0..5000 {
    ending = ["\n", "\r\n"][rng.below(2)]
    var text = ""
    for row, number in ["number", "1", "2", "3", "4"] {
      notes = ["a", "b", "c"].map(plain => {
        if rng.chance(0.8) { return Text(plain) }
        ["\"", "\"", "\"{plain}", "{plain}\"", "\"{plain}, {row}\""][rng.below(5)]
      })

      text.add("{notes[0]},{number},{notes[1]},{notes[2]}{ending}")
    }

    numbers = numbers_in(text) catch _ { continue }
    expect numbers == [1, 2, 3, 4]
    accepted += 1
  }

  expect accepted > 200
}
