// Shortest walks. All that a walk depends on is which squares of the room are open.
import ./grid { Room, Square, are_side_by_side }

// `is_open` goes row by row.
pub data Ground { room: Room, is_open: List<Bool> } where is_open.size == room.area()

pub fn Ground.admits(self, square: Square) -> Bool {
  @room.has(square) and @is_open[@room.index_of(square)]
}

// Whether entering these squares in turn leads from one square to the other, with no jump.
pub spec fn leads(path: [Square], from: Square, to: Square) -> Bool {
  (path.last() else from) == to and every i, square in path {
    are_side_by_side(if i == 0 { from } else { path[i - 1] }, square)
  }
}

// Returns each square that's entered on a shortest walk, or none if there's no way.
pub fn Ground.walk(self, from: Square, to: Square) -> List<Square>? {
  claim if result is some(path) {
    leads(path, from, to) and @admits(from) and every square in path { @admits(square) }
  }

  distances = @distances_to(to, from)
  var square = from, path = List<Square>()
  for remaining in reverse 0..(try distances[@room.index_of(from)]) {
    invariant leads(path, from, square) and @room.has(square)

    // Of the ways that are equally short, this keeps nearest to the straight line.
    square = @room.neighbors(square)
        .filter(next => distances[@room.index_of(next)] == some(remaining))
        .min_by(next => deviation(next, from, to))
      else panic("a square that was reached has a neighbor that's nearer")
    path.push(square)
  }

  path
}

// Closes every square that has no way to this one.
pub fn Ground.reached_from(self, square: Square) -> Ground {
  Ground { room: @room, is_open: @distances_to(square, none).map(distance => distance is not none) }
}

// Searches outward from `goal`, as far as `start` if there is one.
fn Ground.distances_to(self, goal: Square, start: Square?) -> List<Size?> {
  claim @marks_open_squares(result, goal)

  var distances: List<Size?> = List.filled(@room.area(), none)
  var queue = Deque<(Square, Size)>()
  queue.push_back((goal, 0))
  while queue.pop_front() is some((square, distance)) {
    invariant every entry in queue { entry.1 > 0 or entry.0 == goal }

    index = @room.index_of(square)
    if not @is_open[index] or distances[index] is not none { continue }
    distances[index] = distance
    if start == some(square) { break }
    for next in @room.neighbors(square) { queue.push_back((next, distance + 1)) }
  }

  distances
}

// Only an open square has a distance, and only the goal's is 0.
spec fn Ground.marks_open_squares(self, distances: [Size?], goal: Square) -> Bool {
  distances.size == @room.area() and every square: Square {
    if @room.has(square) and distances[@room.index_of(square)] is some(distance) {
      @admits(square) and (distance > 0 or square == goal)
    }
  }
}

// Grows with a square's distance from the line through `from` and `to`.
fn deviation(square: Square, from: Square, to: Square) -> Int {
  ((square.x - from.x) * (to.y - from.y) - (square.y - from.y) * (to.x - from.x)).abs()
}
