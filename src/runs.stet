// Straight runs of squares, which is the shape of every wall, pipe and shield.
import ./grid { Coordinate, Square }

// `first` is the left or top end.
pub data Run { first: Square, last: Square }
  where (first.y == last.y and first.x <= last.x) or (first.x == last.x and first.y <= last.y),
    "must go straight across to the right, or straight down"

// Returns the run from `start` that goes across or down, whichever ends nearer to `end`.
pub fn Run.toward(start: Square, end: Square) -> Run {
  if (end.x - start.x).abs() >= (end.y - start.y).abs() {
    Run {
      first: Square { x: min(start.x, end.x), y: start.y },
      last: Square { x: max(start.x, end.x), y: start.y },
    }
  } else {
    Run {
      first: Square { x: start.x, y: min(start.y, end.y) },
      last: Square { x: start.x, y: max(start.y, end.y) },
    }
  }
}

pub fn Run.has(self, square: Square) -> Bool {
  @first.x <= square.x <= @last.x and @first.y <= square.y <= @last.y
}

pub fn Run.is_across(self) -> Bool { @first.y == @last.y }

pub fn Run.middle(self) -> Square {
  claim @has(result)

  Square { x: (@first.x + @last.x) / 2, y: (@first.y + @last.y) / 2 }
}

pub fn Run.squares(self) -> List<Square> {
  // Each of its squares is listed once, and no other.
  claim every square: Square {
    result.count_of(square) == if @has(square) { 1 } else { 0 }
  }

  if @is_across() {
    List.filled_by(@last.x - @first.x + 1, i => Square { x: @first.x + i, y: @first.y })
  } else {
    List.filled_by(@last.y - @first.y + 1, i => Square { x: @first.x, y: @first.y + i })
  }
}

// Whether these two pieces, end to end, are this run.
pub spec fn Run.is_cut_into(self, head: Run, tail: Run) -> Bool {
  head.first == @first
    and tail.last == @last
    and @has(head.last)
    and @has(tail.first)
    and tail.first.x + tail.first.y == head.last.x + head.last.y + 1
}

// Returns whether the line from the center of `source` to the center of `target` goes in at one
// side of this run and out at another. Just touching a corner doesn't count.
pub fn Run.lies_between(self, source: Square, target: Square) -> Bool {
  claim if result { not @has(source) and not @has(target) }
  claim if result {
    any part: Int, whole: Int { @has_point(source, target, part, whole) }
  }

  claim if not result and not @has(source) and not @has(target) {
    every part: Int, whole: Int { not @has_point(source, target, part, whole) }
  }

  // Most runs are nowhere near the line, and this rules them out quickly.
  if max(source.x, target.x) < @first.x
      or min(source.x, target.x) > @last.x
      or max(source.y, target.y) < @first.y
      or min(source.y, target.y) > @last.y {
    prove every part: Int, whole: Int { not @has_point(source, target, part, whole) } by {
      // The same reasoning holds on each axis.
      stays_between_ends(source.x, target.x, @first.x, @last.x, part, whole)
      stays_between_ends(source.y, target.y, @first.y, @last.y, part, whole)
    }

    return false
  }

  if @has(source) or @has(target) { return false }

  // Follow the line in ticks that are so short that it crosses each edge of a square on a whole
  // one.
  x_steps = max((target.x - source.x).abs(), 1)
  y_steps = max((target.y - source.y).abs(), 1)
  (x_in, x_out) = crossing(source.x, target.x, @first.x, @last.x)
  (y_in, y_out) = crossing(source.y, target.y, @first.y, @last.y)
  enters = max(x_in * y_steps, y_in * x_steps)
  leaves = min(x_out * y_steps, y_out * x_steps)

  spec ticks = 2 * x_steps * y_steps
  prove every part: Int, whole: Int {
    @has_point(source, target, part, whole)
      == (0 < part < whole and enters * whole < ticks * part < leaves * whole)
  } by {
    crossing_is_exact(source.x, target.x, @first.x, @last.x, part, whole)
    crossing_is_exact(source.y, target.y, @first.y, @last.y, part, whole)
    in_ticks(x_in, x_out, x_steps, y_in, y_out, y_steps, part, whole)
  }

  // The point halfway between entering and leaving is inside.
  prove 0 <= enters and leaves <= ticks and ticks > 0
  prove if enters < leaves { @has_point(source, target, enters + leaves, 2 * ticks) }
  enters < leaves
}

// No line slips through a joint.
pub proof fn crosses_a_piece(run: Run, head: Run, tail: Run, source: Square, target: Square) {
  require run.is_cut_into(head, tail), not run.has(source), not run.has(target)

  claim run.lies_between(source, target)
    == (head.lies_between(source, target) or tail.lies_between(source, target))

  prove every part: Int, whole: Int {
    if head.has_point(source, target, part, whole) or tail.has_point(source, target, part, whole) {
      run.has_point(source, target, part, whole)
    }
  }

  // A point may be on the joint itself, but then one that's a little further on is in a piece.
  prove every part: Int, whole: Int {
    if run.has_point(source, target, part, whole) {
      head.has_point(source, target, 1000 * part + 1, 1000 * whole)
        or tail.has_point(source, target, 1000 * part + 1, 1000 * whole)
    }
  } by {
    further_on(source.x, target.x, run.first.x, head.last.x, run.last.x, part, whole)
    further_on(source.y, target.y, run.first.y, head.last.y, run.last.y, part, whole)
  }
}

proof fn further_on(
  from: Coordinate,
  to: Coordinate,
  low: Int,
  cut: Int,
  high: Int,
  part: Int,
  whole: Int,
) {
  spec (next, scale) = (1000 * part + 1, 1000 * whole)
  claim if whole > 0 and is_within(from, to, low, high, part, whole) {
    is_within(from, to, low, high, next, scale)
      and (is_within(from, to, low, cut, next, scale)
        or is_within(from, to, cut + 1, high, next, scale))
  }
}

// Whether the point that's `part / whole` of the way from `source` to `target` is strictly inside.
spec fn Run.has_point(self, source: Square, target: Square, part: Int, whole: Int) -> Bool {
  0 < part < whole
    and is_within(source.x, target.x, @first.x, @last.x, part, whole)
    and is_within(source.y, target.y, @first.y, @last.y, part, whole)
}

// The edges are half a square beyond the centers of `low` and `high`.
spec fn is_within(from: Int, to: Int, low: Int, high: Int, part: Int, whole: Int) -> Bool {
  (2 * low - 1) * whole < 2 * (from * whole + (to - from) * part) < (2 * high + 1) * whole
}

// Returns after how many half squares a move along one axis enters and leaves `low..=high`. A move
// of no length counts as one square long. If it never enters, the first isn't below the second.
fn crossing(from: Coordinate, to: Coordinate, low: Coordinate, high: Coordinate) -> (Int, Int) {
  if from == to {
    return if low <= from <= high { (0, 2) } else { (0, 0) }
  }

  (near, far) = if from < to { (low - from, high - from) } else { (from - high, from - low) }
  (max(2 * near - 1, 0), min(2 * far + 1, 2 * (to - from).abs()))
}

proof fn stays_between_ends(from: Int, to: Int, low: Int, high: Int, part: Int, whole: Int) {
  claim if 0 < part < whole and is_within(from, to, low, high, part, whole) {
    max(from, to) >= low and min(from, to) <= high
  }
}

proof fn crossing_is_exact(
  from: Coordinate,
  to: Coordinate,
  low: Coordinate,
  high: Coordinate,
  part: Int,
  whole: Int,
) {
  spec span = crossing(from, to, low, high)
  claim if 0 < part < whole {
    is_within(from, to, low, high, part, whole)
      == (span.0 * whole < 2 * max((to - from).abs(), 1) * part < span.1 * whole)
  }
}

proof fn in_ticks(
  x_in: Int,
  x_out: Int,
  x_steps: Int,
  y_in: Int,
  y_out: Int,
  y_steps: Int,
  part: Int,
  whole: Int,
) {
  require x_steps > 0, y_steps > 0

  claim if whole > 0 {
    (x_in * whole < 2 * x_steps * part < x_out * whole
        and y_in * whole < 2 * y_steps * part < y_out * whole)
      == (max(x_in * y_steps, y_in * x_steps) * whole
        < 2 * x_steps * y_steps * part
        < min(x_out * y_steps, y_out * x_steps) * whole)
  }
}
