import ./builders { at, line, shield }
import ./radiation { Pipe }
import ./runs { Run }

fn with_walls(walls: [Run]) -> Plan { Plan { ..Plan.empty(), walls } }

test "walls may cross, but nothing else may share a square" {
  plan = with_walls([line(2, 2, 6, 2), line(4, 0, 4, 4)])
  expect Floor.of(plan).at(at(2, 2)) == :wall(0) and Floor.of(plan).at(at(1, 2)) is none
  expect Floor.of(Plan { ..plan, door: at(4, 4) }) fails :overlap
  expect Floor.of(Plan { ..plan, shields: [shield(line(0, 2, 2, 2), 50, 1, 1)] }) fails :overlap
  expect Floor.of(Plan {
    ..plan,
    pipes: [Pipe { run: line(0, 2, 2, 2), strength: 1 }],
  }) fails :overlap
}

test "nothing may be outside the room" {
  expect Floor.of(with_walls([line(20, 0, 22, 0)])) fails :outside_room
}

test "a walk goes around a wall, and isn't turned aside by a shield" {
  around = Floor.of(with_walls([line(1, 0, 1, 0)])).walk(at(0, 0), at(2, 0))
  expect around == some([at(0, 1), at(1, 1), at(2, 1), at(2, 0)])

  shielded = Plan { ..Plan.empty(), shields: [shield(line(1, 0, 1, 0), 50, 1, 1)] }
  expect Floor.of(shielded).walk(at(0, 0), at(2, 0)) == some([at(1, 0), at(2, 0)])
}

test "nobody squeezes between two corners, or walks into a wall" {
  floor = Floor.of(with_walls([line(1, 0, 1, 0), line(0, 1, 0, 1)]))
  expect floor.walk(at(0, 0), at(1, 1)) is none
  expect floor.walk(at(1, 1), at(1, 0)) is none
}

type Small = Int where 0 <= it < 6

test "a walk is unbroken, open and as short as can be" (
  blocked: List<(Small, Small)>,
  start: (Small, Small),
  end: (Small, Small),
) {
  room = Room { width: 6, height: 6 }
  (from, to) = (at(start.0, start.1), at(end.0, end.1))
  solid = blocked.first_items(14).map(((x, y)) => at(x, y)).filter(square => square != from)
  floor = Floor.of(Plan { room, door: from, walls: solid.map(s => Run.toward(s, s)) })

  // The model spreads by one square at a time.
  var reached = Set.of([from]), shortest: Int? = none
  for distance in 0..36 {
    if reached.has(to) and shortest is none { shortest = distance }
    for square in reached.keys() {
      reached.extend(room.neighbors(square).filter(next => not solid.has(next)))
    }
  }

  path = floor.walk(from, to)
  expect path?.size == shortest
  var previous = from
  for square in path else return {
    expect not solid.has(square)
    expect (square.x - previous.x).abs() + (square.y - previous.y).abs() == 1
    previous = square
  }

  expect previous == to
}
