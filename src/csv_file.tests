import random

data Numbered { number: Int }

Numbered is csv.Csv

fn numbers_in(text: Str) -> List<Int> {
  var numbers = List<Int>()
  each_record<Numbered>(text, [], (_, row) => numbers.push(row.number))
  numbers
}

test "wherever quotation marks stray, a file is refused or has every row that was typed" {
  var rng = random.new(1), accepted = 0
  for _ in 0..5000 {
    ending = ["\n", "\r\n"][rng.below(2)]
    var text = ""
    for row, number in ["number", "1", "2", "3", "4"] {
      notes = ["a", "b", "c"].map(plain => {
        if rng.chance(0.8) { return Text(plain) }
        ["\"", "\"", "\"{plain}", "{plain}\"", "\"{plain}, {row}\""][rng.below(5)]
      })

      text.add("{notes[0]},{number},{notes[1]},{notes[2]}{ending}")
    }

    numbers = numbers_in(text) catch _ { continue }
    expect numbers == [1, 2, 3, 4]
    accepted += 1
  }

  expect accepted > 200
}

test "a cell with a line break and a comma is named by the line where its row begins" {
  (line, text) = each(
    (1, "number,\"\n1,\"\n2,"),
    (2, "number,a,b\n1,,\"\n2,\",\n3,,"),  // The row also has too many cells.
    (5, "number,a,b\n1,\"two\nlines\",\n\n2,\"two\nlines\",\"one,\ntwo\""),
    (2, "number,a\n1,\"one,\rtwo\""),
  )

  _ = numbers_in(text) catch mistake {
    expect mistake.message.starts_with("line {line}: a cell holds both a line break and a comma")
    return
  }

  panic("the file was read")
}

test "the first mistake in a file is the one that's named" {
  (bad_number, swallowing) = ("one,\n", "2,\"a,\nb\"\n")
  (rows, start) = each(
    (bad_number + swallowing, "line 2: number: "),
    (swallowing + bad_number, "line 2: a cell holds"),
  )

  _ = numbers_in("number,notes\n{rows}") catch mistake {
    expect mistake.message.starts_with(start)
    return
  }

  panic("the file was read")
}
