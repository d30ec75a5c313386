// Straight runs of squares, which is the shape of every wall, pipe and shield.
import ./grid { Coordinate, Square }

// `first` is the left or top end.
pub data Run { first: Square, last: Square }
  where (first.y == last.y and first.x <= last.x) or (first.x == last.x and first.y <= last.y),
    "must go straight across to the right, or straight down"

// Returns the run from `start` that goes across or down, whichever ends nearer to `end`.
pub fn Run.toward(start: Square, end: Square) -> Run {
  if (end.x - start.x).abs() >= (end.y - start.y).abs() {
    Run {
      first: Square { x: min(start.x, end.x), y: start.y },
      last: Square { x: max(start.x, end.x), y: start.y },
    }
  } else {
    Run {
      first: Square { x: start.x, y: min(start.y, end.y) },
      last: Square { x: start.x, y: max(start.y, end.y) },
    }
  }
}

pub fn Run.has(self, square: Square) -> Bool {
  @first.x <= square.x <= @last.x and @first.y <= square.y <= @last.y
}

pub fn Run.is_across(self) -> Bool { @first.y == @last.y }

pub fn Run.middle(self) -> Square {
  Square { x: (@first.x + @last.x) / 2, y: (@first.y + @last.y) / 2 }
}

pub fn Run.squares(self) -> List<Square> {
  if @is_across() {
    List.filled_by(@last.x - @first.x + 1, i => Square { x: @first.x + i, y: @first.y })
  } else {
    List.filled_by(@last.y - @first.y + 1, i => Square { x: @first.x, y: @first.y + i })
  }
}

// Returns whether the line from the center of `source` to the center of `target` goes in at one
// side of this run and out at another. Just touching a corner doesn't count.
pub fn Run.lies_between(self, source: Square, target: Square) -> Bool {
  // Most runs are nowhere near the line, and this rules them out quickly.
  if max(source.x, target.x) < @first.x or min(source.x, target.x) > @last.x { return false }
  if max(source.y, target.y) < @first.y or min(source.y, target.y) > @last.y { return false }
  if @has(source) or @has(target) { return false }

  // Follow the line in ticks that are so short that it crosses each edge of a square on a whole
  // one.
  x_steps = max((target.x - source.x).abs(), 1)
  y_steps = max((target.y - source.y).abs(), 1)
  (x_in, x_out) = crossing(source.x, target.x, @first.x, @last.x)
  (y_in, y_out) = crossing(source.y, target.y, @first.y, @last.y)
  max(x_in * y_steps, y_in * x_steps) < min(x_out * y_steps, y_out * x_steps)
}

// Returns after how many half squares a move along one axis enters and leaves `low..=high`. A move
// of no length counts as one square long. If it never enters, the first isn't below the second.
fn crossing(from: Coordinate, to: Coordinate, low: Coordinate, high: Coordinate) -> (Int, Int) {
  if from == to {
    return if low <= from <= high { (0, 2) } else { (0, 0) }
  }

  (near, far) = if from < to { (low - from, high - from) } else { (from - high, from - low) }
  (max(2 * near - 1, 0), min(2 * far + 1, 2 * (to - from).abs()))
}
