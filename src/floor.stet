// What stands on each square of the room, and how people walk among it.
import ./grid { Room, Square }
import ./plan { Plan, Shield }
import ./walks { Ground, leads }

// A thing in a plan, by its position in the plan's list.
pub type Fixture = door | wall(Size) | pipe(Size) | shield(Size)

pub table LayoutProblem | message: Str {
  outside_room          | "something is outside the room"
  overlap               | "two things are on one square"
}

pub type Floor { room: Room, fixtures: List<Fixture?> }
  claim @fixtures.size == @room.area()

// Whether someone may stand here. A shield doesn't stop them.
pub spec fn is_clear(plan: Plan, square: Square) -> Bool {
  plan.room.has(square)
    and not plan.walls.any(wall => wall.has(square))
    and not plan.pipes.any(pipe => pipe.run.has(square))
}

// No shield is on a wall or a pipe, or outside the room.
pub spec fn stand_clear(shields: [Shield], plan: Plan) -> Bool {
  every shield in shields {
    every square in shield.run.squares() { is_clear(plan, square) }
  }
}

pub spec fn Floor.is_of(self, plan: Plan) -> Bool {
  @room == plan.room and every square: Square {
    if @room.has(square) { is_open(@at(square)) == is_clear(plan, square) }
  }
}

// A square holds one thing, except that walls may cross.
pub fn Floor.of(plan: Plan) -> Floor {
  claim if succeeds { result.is_of(plan) and stand_clear(plan.shields, plan) }

  room = plan.room
  var floor = Floor { room, fixtures: List.filled(room.area(), none) }
  floor.place(:door, [plan.door])
  for i, wall in plan.walls {
    invariant floor.is_of(Plan { ..plan, walls: plan.walls[..i], pipes: [] })

    floor.place(:wall(i), wall.squares())
  }

  for i, pipe in plan.pipes {
    invariant floor.is_of(Plan { ..plan, pipes: plan.pipes[..i] })

    floor.place(:pipe(i), pipe.run.squares())
  }

  for i, shield in plan.shields {
    // A shield can't cover a wall or a pipe, so it opens nothing.
    invariant floor.is_of(plan) and stand_clear(plan.shields[..i], plan)

    floor.place(:shield(i), shield.run.squares())
  }

  if not plan.workers.all(worker => worker.stops.all(stop => room.has(stop.square))) {
    fail LayoutProblem.outside_room
  }

  floor
}

fn Floor.place(edit self, fixture: Fixture, squares: [Square]) {
  claim @room == old @room
  claim if succeeds { @has_placed(old self, fixture, squares) }

  for square in squares {
    if not @room.has(square) { fail LayoutProblem.outside_room }
    if @at(square) is some(other) and not (other is :wall(_) and fixture is :wall(_)) {
      fail LayoutProblem.overlap
    }

    @fixtures[@room.index_of(square)] = fixture
  }
}

// A wall or a pipe closes just its own squares, and only a wall goes on one that was closed.
spec fn Floor.has_placed(self, before: Floor, fixture: Fixture, squares: [Square]) -> Bool {
  @room == before.room
    and every square in squares {
      @room.has(square) and (fixture is :wall(_) or is_open(before.at(square)))
    }
    and every square: Square {
      if @room.has(square) {
        is_open(@at(square))
          == (is_open(before.at(square)) and (is_open(fixture) or not squares.has(square)))
      }
    }
}

pub fn Floor.at(self, square: Square) -> Fixture? { @fixtures[@room.index_of(square)] }

pub fn Floor.shield_at(self, square: Square) -> Size? {
  if @at(square) is some(:shield(i)) { i } else { none }
}

// A shield doesn't turn a walk aside. If it did, it could change someone's dose without lying
// between them and a source.
fn is_open(fixture: Fixture?) -> Bool { fixture is not some(:wall(_) | :pipe(_)) }

// Returns each square that's entered on a shortest walk, or none if there's no way.
pub fn Floor.walk(self, from: Square, to: Square) -> List<Square>? {
  claim every plan: Plan {
    if @is_of(plan) { result == stated_walk(plan, from, to) }
  }

  claim every plan: Plan {
    if @is_of(plan) and result is some(path) { is_way(plan, path, from, to) }
  }

  @ground().walk(from, to)
}

pub fn Floor.ground(self) -> Ground { Ground { room: @room, is_open: @fixtures.map(is_open) } }

// Whether the path leads from one square to the other, around every wall and pipe.
pub spec fn is_way(plan: Plan, path: [Square], from: Square, to: Square) -> Bool {
  leads(path, from, to) and is_clear(plan, to) and every square in path { is_clear(plan, square) }
}

// Which of the ways is taken. That depends only on the plan's room, walls and pipes.
pub spec fn stated_walk(plan: Plan, from: Square, to: Square) -> List<Square>? {
  ground_of(plan).walk(from, to)
}

pub spec fn ground_of(plan: Plan) -> Ground {
  room = plan.room
  Ground { room, is_open: range_list(0, room.area()).map(i => is_clear(plan, room.square_at(i))) }
}
