// What stands on each square of the room, and how people walk among it.
import ./grid { Room, Square }
import ./plan { Plan }
import ./walks { Ground }

// A thing in a plan, by its position in the plan's list.
pub type Fixture = door | wall(Size) | pipe(Size) | shield(Size)

pub table LayoutProblem | message: Str {
  outside_room          | "something is outside the room"
  overlap               | "two things are on one square"
}

pub type Floor { room: Room, fixtures: List<Fixture?> }

// A square holds one thing, except that walls may cross.
pub fn Floor.of(plan: Plan) -> Floor {
  room = plan.room
  var floor = Floor { room, fixtures: List.filled(room.area(), none) }
  floor.place(:door, [plan.door])
  for i, wall in plan.walls { floor.place(:wall(i), wall.squares()) }
  for i, pipe in plan.pipes { floor.place(:pipe(i), pipe.run.squares()) }
  for i, shield in plan.shields { floor.place(:shield(i), shield.run.squares()) }

  if not plan.workers.all(worker => worker.stops.all(stop => room.has(stop.square))) {
    fail LayoutProblem.outside_room
  }

  floor
}

fn Floor.place(edit self, fixture: Fixture, squares: [Square]) {
  for square in squares {
    if not @room.has(square) { fail LayoutProblem.outside_room }
    if @at(square) is some(other) and not (other is :wall(_) and fixture is :wall(_)) {
      fail LayoutProblem.overlap
    }

    @fixtures[@room.index_of(square)] = fixture
  }
}

pub fn Floor.at(self, square: Square) -> Fixture? { @fixtures[@room.index_of(square)] }

// A shield doesn't turn a walk aside. If it did, it could change someone's dose without lying
// between them and a source.
fn is_open(fixture: Fixture?) -> Bool { fixture is not some(:wall(_) | :pipe(_)) }

// Returns each square that's entered on a shortest walk, or none if there's no way.
pub fn Floor.walk(self, from: Square, to: Square) -> List<Square>? {
  Ground { room: @room, is_open: @fixtures.map(is_open) }.walk(from, to)
}
