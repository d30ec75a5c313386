// The squares of a floor plan. Each is half a meter on a side.

pub const squares_per_meter = 2
pub const max_side = 100

pub type Side = Int where 1 <= it <= max_side
pub type Coordinate = Int where 0 <= it < max_side

// x counts from the left, and y from the top.
pub data Square { x: Coordinate, y: Coordinate }

pub data Room { width: Side, height: Side }

pub fn Room.has(self, square: Square) -> Bool { square.x < @width and square.y < @height }

pub fn Room.area(self) -> Size { @width * @height }

// A square's position in a list that goes row by row.
pub fn Room.index_of(self, square: Square) -> Size {
  require @has(square)

  square.y * @width + square.x
}

pub fn Room.square_at(self, index: Size) -> Square {
  require index < @area()

  claim @has(result) and @index_of(result) == index

  Square { x: index % @width, y: index / @width }
}

// Squares that only share a corner aren't side by side.
pub spec fn are_side_by_side(a: Square, b: Square) -> Bool {
  (a.x - b.x).abs() + (a.y - b.y).abs() == 1
}

pub fn Room.neighbors(self, square: Square) -> List<Square> {
  claim if @has(square) {
    every other: Square {
      result.has(other) == (@has(other) and are_side_by_side(square, other))
    }
  }

  Square { x, y } = square
  var found = List<Square>()
  if x > 0 { found.push(Square { x: x - 1, y }) }
  if x + 1 < @width { found.push(Square { x: x + 1, y }) }
  if y > 0 { found.push(Square { x, y: y - 1 }) }
  if y + 1 < @height { found.push(Square { x, y: y + 1 }) }
  found
}

pub fn Room.nearest_square(self, x: Int, y: Int) -> Square {
  Square { x: x.clamp(0, @width - 1), y: y.clamp(0, @height - 1) }
}

// Writes a length in squares as meters.
pub fn meters(squares: Size) -> Text {
  "{squares / squares_per_meter}.{squares % squares_per_meter * 10 / squares_per_meter}"
}

expect meters(7) == "3.5" and meters(0) == "0.0"
