// The land is divided into squares, which are counted from its north-west corner.

// The length of a square's side.
pub const square_metres = 5

// A square may lie beyond the edge of the map.
pub data Square { column: Int, row: Int }

pub fn Square.moved(self, east: Int, south: Int) -> Square {
  Square { column: @column + east, row: @row + south }
}

// The four squares that share a side with this one.
pub fn Square.neighbours(self) -> [Square; 4] {
  [@moved(0, -1), @moved(1, 0), @moved(0, 1), @moved(-1, 0)]
}

// The distance between the squares' centres.
pub fn Square.metres_to(self, other: Square) -> F64 {
  east = F64(other.column - @column)
  south = F64(other.row - @row)
  (east * east + south * south).sqrt() * F64(square_metres)
}

// One value for each square of the map.
pub type Grid<T> { pub readonly columns: Size, pub readonly rows: Size, values: List<T> }
  claim @values.size == @columns * @rows

pub fn Grid.filled_by<T>(columns: Size, rows: Size, value: fn(Square) -> T) -> Grid<T> {
  var values = List<T>()
  for row in 0..rows {
    for column in 0..columns { values.push(value(Square { column, row })) }
  }

  Grid { columns, rows, values }
}

// Makes a grid of the same size as this one.
pub fn Grid.map_squares<T, U>(self, value: fn(Square) -> U) -> Grid<U> {
  Grid.filled_by(@columns, @rows, value)
}

pub fn Grid.has(self, square: Square) -> Bool {
  0 <= square.column < @columns and 0 <= square.row < @rows
}

pub fn Grid.at(self, square: Square) -> edit T {
  require @has(square)

  @values[square.row * @columns + square.column]
}

// Every square, in reading order.
pub fn Grid.squares(self) -> List<Square> { @map_squares(square => square).values }

// The squares of the map that are at most `reach` columns and `reach` rows from `centre`.
pub fn Grid.each_near(self, centre: Square, reach: Int, visit: fn(Square)) {
  for row in max(centre.row - reach, 0)..min(centre.row + reach + 1, @rows) {
    for column in max(centre.column - reach, 0)..min(centre.column + reach + 1, @columns) {
      visit(Square { column, row })
    }
  }
}

// Marks the squares that a walker from beyond the map can step on. An impassable square can be
// stepped on, but not crossed.
pub fn Grid.reached_from_outside(self, is_passable: fn(Square) -> Bool) -> Grid<Bool> {
  border = @squares().filter(square => square.neighbours().any(next => not @has(next)))
  @reached_from(border, is_passable)
}

// The same, for a walker who starts on any of the squares in `waiting`.
pub fn Grid.reached_from(
  self,
  take waiting: List<Square>,
  is_passable: fn(Square) -> Bool,
) -> Grid<Bool> {
  var reached = @map_squares(_ => false)
  while waiting.pop() is some(square) {
    if not @has(square) or reached.at(square) { continue }
    reached.at(square) = true
    if is_passable(square) { waiting.extend(square.neighbours()) }
  }

  reached
}

// For each passable square, the position of the walker who has the shortest walk to it, or the
// first in a tie. Each walker may set out from any of the squares in their own list.
pub fn Grid.nearest_walkers(
  self,
  starts: [List<Square>],
  is_passable: fn(Square) -> Bool,
) -> Grid<Size?> {
  var nearest: Grid<Size?> = @map_squares(_ => none), waiting = Deque<(Square, Size)>()
  for walker, squares in starts {
    for square in squares { waiting.push_back((square, walker)) }
  }

  while waiting.pop_front() is some((square, walker)) {
    if not @has(square) or nearest.at(square) is not none or not is_passable(square) { continue }
    nearest.at(square) = walker
    for next in square.neighbours() { waiting.push_back((next, walker)) }
  }

  nearest
}

// Numbers the patches that the marked squares form, joined side to side, from 0 in reading order.
pub fn number_patches(is_marked: Grid<Bool>) -> Grid<Size?> {
  var patches: Grid<Size?> = is_marked.map_squares(_ => none), count: Size = 0
  for first in is_marked.squares() {
    if not is_marked.at(first) or patches.at(first) is not none { continue }
    var waiting: List<Square> = [first]
    while waiting.pop() is some(square) {
      if is_marked.has(square) and is_marked.at(square) and patches.at(square) is none {
        patches.at(square) = count
        waiting.extend(square.neighbours())
      }
    }

    count += 1
  }

  patches
}
