import random
import ./agenda { Agenda, Task }
import ./builders { at, line, point, shield }
import ./corridor { corridor }
import ./doses { Step }
import ./grid { Room, Square }
import ./job { Activity }
import ./plan { Minutes, Purpose, Shield, Stop, Worker }
import ./radiation { Percent, Pipe, Strength, rates_at }
import ./runs { Run }

test "a shield pays for a long job, and not for a short one" {
  short = Survey.of(corridor(10, [shield(point(2, 0), 10)]))
  expect short.verdicts == [Verdict { saves: 135.6, costs: 185.8, outcome: :not_worth_it }]
  expect short.unshielded_total == 150.8

  long = Survey.of(corridor(20, [shield(point(2, 0), 10)]))
  expect long.verdicts == [Verdict { saves: 270.6, costs: 185.8, outcome: :recommended }]
}

test "removal alone can tip the balance" {
  expect Survey.of(corridor(10, [shield(point(2, 0), 10, 2, 0)])).verdicts[0].outcome
    is :recommended
  expect Survey.of(corridor(10, [shield(point(2, 0), 10, 0, 2)])).verdicts[0].outcome
    is :recommended
  expect Survey.of(corridor(10, [shield(point(2, 0), 10, 2, 2)])).verdicts[0].outcome
    is :not_worth_it
}

test "a tie isn't recommended" {
  verdict = Survey.of(Plan { ..corridor(10, [shield(point(2, 0), 10)]), pipes: [] }).verdicts[0]
  expect verdict == Verdict { saves: 0, costs: 0, outcome: :not_worth_it }
}

test "a shield behind the worker saves nothing" {
  verdict = Survey.of(corridor(600, [shield(point(8, 0), 0)])).verdicts[0]
  expect verdict.saves == 0 and verdict.outcome is :not_worth_it
}

test "a shield that stands on a route isn't recommended, whatever it saves" {
  verdict = Survey.of(corridor(600, [shield(point(5, 0), 0, 0, 0)])).verdicts[0]
  expect verdict.outcome == :in_the_way(0)
}

test "a second shield gets no credit for what the first one stops" {
  verdicts = Survey.of(corridor(600, [shield(point(1, 0), 0), shield(point(2, 0), 50)])).verdicts
  expect verdicts[0].outcome is :recommended
  expect verdicts[1] == Verdict { saves: 0, costs: 0, outcome: :not_worth_it }
}

// Random plans, in a room that's small enough for things to shade each other.
type Small = Int where 0 <= it < 8
type Spot = (Small, Small)

type Addition =
  | wall(Spot, Spot)
  | pipe(Spot, Spot, Strength)
  | shield(Spot, Spot, Percent, Small, Small)
  | stop(Bool, Spot, Purpose)

fn run_of(start: Spot, end: Spot) -> Run { line(start.0, start.1, end.0, end.1) }

fn with_addition(take plan: Plan, addition: Addition) -> Plan {
  match addition {
    :wall(start, end) => plan.walls.push(run_of(start, end))
    :pipe(start, end, strength) => plan.pipes.push(Pipe { run: run_of(start, end), strength })
    :shield(start, end, passes_percent, install_minutes, removal_minutes) => plan.shields.push(
      Shield { run: run_of(start, end), passes_percent, install_minutes, removal_minutes }
    )
    :stop(is_ana, (x, y), purpose) =>
      plan.workers[if is_ana { 0 } else { 1 }].stops.push(Stop { square: at(x, y), purpose })
  }

  plan
}

// Leaves out each addition that can't be made, as the editor would.
fn survey_of(additions: [Addition]) -> Survey {
  var survey = Survey.of(Plan {
    room: Room { width: 8, height: 8 },
    door: at(0, 7),
    pipes: [Pipe { run: line(7, 0, 7, 1), strength: 500 }],
    workers: [
      Worker { name: "Ana", stops: [Stop { square: at(2, 3), purpose: :work(90) }] },
      Worker { name: "Ben" },
    ],
  })

  for addition in additions.first_items(16) {
    survey = Survey.of(with_addition(survey.plan(), addition)) catch _ { continue }
  }

  survey
}

test "deleting a shield changes the crew's dose by just what its verdict said" (
  additions: List<Addition>,
) {
  survey = survey_of(additions)
  expect survey.verdicts.size == survey.plan().shields.size
  for i, verdict in survey.verdicts {
    var plan = copy survey.plan()
    plan.shields.remove(i)
    rise = Survey.of(plan).tally.total - survey.tally.total
    expect rise == verdict.saves - verdict.costs
    expect verdict.saves >= 0 and verdict.costs >= 0
    if verdict.outcome is not :in_the_way(_) {
      expect (verdict.outcome is :recommended | :no_net_gain) == (rise > 0)
    }

    if survey.plan().shields[i].passes_percent == 100 { expect verdict.saves == 0 }
  }

  expect survey.unshielded_total == Survey.of(Plan { ..survey.plan(), shields: [] }).tally.total
}

test "the tasks that the keys select among are those of the listed steps" (
  additions: List<Addition>,
  fitters: List<(Small, Small)>,
) {
  var plan = copy survey_of(additions).plan()
  for i, (installer, remover) in fitters.first_items(plan.shields.size) {
    if installer < 4 { plan.shields[i].installer = installer % 2 }
    if remover < 4 { plan.shields[i].remover = remover % 2 }
  }

  for person, sheet in Survey.of(plan).tally.sheets {
    expect Agenda.of(plan, person).errands.map(errand => errand.task)
      == sheet.steps.map(step => step.activity.task)
  }
}

// Names the layer that a shield is in, for the line from `source` to `here`.
fn model_layer(run: Run, source: Square, here: Square) -> Text {
  squares = run.squares()
  is_upright = if squares.size == 1 {
    (here.x - source.x).abs() >= (here.y - source.y).abs()
  } else {
    squares[0].x == squares[1].x
  }

  if is_upright { "column {squares[0].x}" } else { "row {squares[0].y}" }
}

// The µSv/h at a square, in floats and straight from the plan.
fn model_rate(plan: Plan, here: Square) -> F64 {
  var total = 0.0
  for pipe in plan.pipes {
    for source in pipe.run.squares() {
      var layers = Map<Text, Int>()
      for shield in plan.shields {
        if not shield.run.lies_between(source, here) { continue }
        edit least = layers.get_or_insert(model_layer(shield.run, source, here), 100)
        least = min(least, shield.passes_percent)
      }

      distance = F64(here.x - source.x).hypot(F64(here.y - source.y)) * 0.5
      var rate = F64(pipe.strength) / (distance * distance)
      for _, percent in layers { rate *= F64(percent) / 100.0 }
      total += rate
    }
  }

  total
}

// The most nSv/h that rounding adds to a rate. Each source is rounded up by under 1, and again at
// each layer, of which there are no more than shields.
fn rate_rounding(plan: Plan) -> F64 {
  F64(plan.pipes.sum(pipe => pipe.run.squares().size) * (1 + plan.shields.size))
}

// A dose is never less than this many µSv/h for this long, and is only more by its rounding.
fn expect_dose(dose: Dose, plan: Plan, rate: F64, seconds: Int) {
  hours = F64(seconds) / 3600.0
  excess = F64(dose.units) / 10.0 - rate * hours
  expect -0.000001 <= excess <= 0.1 + hours * 0.001 * rate_rounding(plan)
}

// A room that's crowded with short shields, so that many lines go through a joint or a corner.
fn crowded_room(edit rng: random.Rng) -> Survey {
  var additions = List<Addition>()
  for _ in 0..16 {
    (x, y, length) = (rng.below(8), rng.below(8), rng.below(6))
    end = if rng.below(2) == 0 { (min(x + length, 7), y) } else { (x, min(y + length, 7)) }
    additions.push(:shield((x, y), end, rng.below(101), 1, 1))
  }

  survey_of(additions)
}

fn Survey.rate_on(self, square: Square) -> Int {
  rates_at([square], @job.sources, @job.barriers)[0]
}

fn Survey.open_squares(self) -> List<Square> {
  List
    .filled_by(@plan().room.area(), i => @plan().room.square_at(i))
    .filter(square => not is_solid(@plan(), square))
}

test "on every square, each layer counts once, and the rate is never less than the model's" (
  seed: u64,
) {
  var rng = random.new(seed)
  survey = crowded_room(edit rng)
  for square in survey.open_squares() {
    excess = F64(survey.rate_on(square)) - model_rate(survey.plan(), square) * 1000.0
    expect -0.000001 <= excess <= rate_rounding(survey.plan())
  }
}

test "cutting a shield into pieces changes the rate on no square outside it" (seed: u64) {
  var rng = random.new(seed)
  survey = crowded_room(edit rng)
  for i, whole in survey.plan().shields {
    squares = whole.run.squares()
    var plan = copy survey.plan(), start = 0
    plan.shields.remove(i)
    while start < squares.size {
      next = start + 2 + rng.below(2)
      end = if squares.size - next < 2 { squares.size } else { next }
      piece = Shield { ..whole, run: Run { first: squares[start], last: squares[end - 1] } }
      plan.shields.insert(rng.below(plan.shields.size + 1), piece)
      start = end
    }

    cut = Survey.of(plan)
    for square in survey.open_squares() {
      if not whole.run.has(square) { expect cut.rate_on(square) == survey.rate_on(square) }
    }
  }
}

test "each stop is listed, at its rate times its minutes, and never less" (
  additions: List<Addition>,
) {
  survey = survey_of(additions)
  for w, worker in survey.plan().workers {
    for i, stop in worker.stops {
      steps = survey.tally.sheets[w].steps
      expect steps.count(step => step.activity.task == :walk_to(i)) == 1
      (:work(minutes) | :wait(minutes)) = stop.purpose else continue
      listed =
        steps.filter(step => step.activity.task == :work(i) or step.activity.task == :wait(i))
      expect listed.size == 1
      expect_dose(
        listed[0].dose,
        survey.plan(),
        model_rate(survey.plan(), stop.square),
        minutes * 60,
      )
    }
  }
}

fn is_solid(plan: Plan, square: Square) -> Bool {
  plan.walls.any(wall => wall.has(square)) or plan.pipes.any(pipe => pipe.run.has(square))
}

// How many squares the shortest way enters. The model spreads by one square at a time.
fn model_distance(plan: Plan, from: Square, to: Square) -> Int? {
  var reached = Set.of([from]), edge: List<Square> = [from], distance = 0
  while not edge.has(to) {
    if edge.is_empty() { return none }
    edge = edge
      .flat_map(square => plan.room.neighbors(square))
      .filter(next => not is_solid(plan, next) and reached.add(next))
    distance += 1
  }

  distance
}

fn is_possible(plan: Plan) -> Bool {
  walls = plan.walls.flat_map(wall => wall.squares())
  others = [plan.door]
    + plan.pipes.flat_map(pipe => pipe.run.squares())
    + plan.shields.flat_map(shield => shield.run.squares())
  visited = plan.workers.flat_map(worker => worker.stops.map(stop => stop.square))
    + plan.shields.map(shield => shield.run.first)
  (walls + others + visited).all(
    square => square.x < plan.room.width and square.y < plan.room.height
  )
    and others.all(square => (walls + others).count(other => other == square) == 1)
    and visited.all(square => model_distance(plan, plan.door, square) is not none)
}

test "a plan is refused exactly when something is outside, overlaps or can't be reached" (
  additions: List<Addition>,
) {
  // This room is too small for some of the additions.
  var plan = Plan {
    room: Room { width: 7, height: 6 },
    door: at(1, 1),
    workers: [Worker { name: "Ana" }, Worker { name: "Ben" }],
  }

  for addition in additions.first_items(16) {
    changed = with_addition(plan, addition)
    if is_possible(changed) {
      plan = Survey.of(changed).plan()
    } else {
      expect Survey.of(changed) fails Impossible { .. }
    }
  }
}

// `plan` has just the shields that are standing during the step.
fn expect_step(step: Step, plan: Plan, task: Task, squares: [Square], seconds: Int) {
  expect step.activity.task == task and step.activity.squares == squares
  expect step.activity.seconds == seconds

  var rates = 0.0
  for square in squares { rates += model_rate(plan, square) }
  expect_dose(step.dose, plan, rates / F64(max(squares.size, 1)), seconds)
}

// Any of the shortest ways will do.
fn expect_walk(step: Step, plan: Plan, task: Task, from: Square, to: Square) {
  path = step.activity.squares
  expect model_distance(plan, from, to) == some(path.size)
  var here = from
  for square in path {
    expect (square.x - here.x).abs() + (square.y - here.y).abs() == 1 and not is_solid(plan, square)
    here = square
  }

  expect here == to
  expect_step(step, plan, task, path, path.size)
}

test "a worker's steps are just their walks and stays, each at the dose that the plan gives" (
  additions: List<Addition>,
) {
  survey = survey_of(additions)
  plan = survey.plan()
  for w, worker in plan.workers {
    var steps = Deque.of(copy survey.tally.sheets[w].steps), here = plan.door
    for i, stop in worker.stops {
      expect_walk(next_step(edit steps), plan, :walk_to(i), here, stop.square)
      here = stop.square
      match stop.purpose {
        :work(minutes) => expect_step(next_step(edit steps), plan, :work(i), [here], minutes * 60)
        :wait(minutes) => expect_step(next_step(edit steps), plan, :wait(i), [here], minutes * 60)
        :turn => {}
      }
    }

    if not worker.stops.is_empty() {
      expect_walk(next_step(edit steps), plan, :walk_out, here, plan.door)
    }

    expect steps.is_empty()
  }
}

fn next_step(edit steps: Deque<Step>) -> Step { steps.pop_front() else panic("a step is missing") }

test "the fitter's steps are at the doses that the plan gives, behind only the earlier shields" (
  additions: List<Addition>,
) {
  survey = survey_of(additions)
  shields = survey.plan().shields
  var trips = List<(Size, Task, Minutes)>()
  for i, shield in shields { trips.push((i, :install(i), shield.install_minutes)) }
  for i, shield in reverse shields { trips.push((i, :remove(i), shield.removal_minutes)) }

  var steps = Deque.of(copy survey.tally.sheets[survey.plan().workers.size].steps)
  for (i, task, minutes) in trips {
    plan = Plan { ..survey.plan(), shields: shields[..i] }
    squares = shields[i].run.squares()
    middle = squares[(squares.size - 1) / 2]
    expect_walk(next_step(edit steps), plan, :walk_to_shield(i), plan.door, middle)
    expect_step(next_step(edit steps), plan, task, squares, minutes * 60)
    expect_walk(next_step(edit steps), plan, :walk_out, middle, plan.door)
  }

  expect steps.is_empty()
}

// Who installs a shield and who removes it. The third person is the fitter.
type Person = Int where 0 <= it < 3

test "who fits a shield only moves its steps from one person's list to another's" (
  additions: List<Addition>,
  fitters: [(Person, Person); 16],
) {
  before = survey_of(additions)
  var plan = copy before.plan()
  for i, edit shield in plan.shields {
    shield.installer = if fitters[i].0 == 2 { none } else { fitters[i].0 }
    shield.remover = if fitters[i].1 == 2 { none } else { fitters[i].1 }
  }

  after = Survey.of(plan)
  expect after.tally.total == before.tally.total and after.verdicts == before.verdicts
  expect after.unshielded_total == before.unshielded_total

  (trips, count) = (before.tally.sheets[2].steps.chunks(3).list(), plan.shields.size)
  for person, sheet in after.tally.sheets {
    var steps = List<Step>()
    for i in 0..count {
      if fitters[i].0 == person { steps.extend(trips[i]) }
    }

    if person < 2 { steps.extend(before.tally.sheets[person].steps) }
    for i in reverse 0..count {
      if fitters[i].1 == person { steps.extend(trips[2 * count - 1 - i]) }
    }

    expect sheet.steps.map(as_listed) == steps.map(as_listed)
    expect sheet.total == steps.sum(step => step.dose)
  }
}

fn as_listed(step: Step) -> Step {
  Step { ..step, activity: Activity { ..step.activity, fitted_by: none } }
}

test "the longest walk through the hottest room doesn't overflow" {
  set_time_limit(120s)

  // Every other row is a pipe, with a gap at alternate ends.
  pipes = List.filled_by(49, i => Pipe {
    run: line(i % 2, 2 * i + 1, 98 + i % 2, 2 * i + 1),
    strength: 100_000,
  })

  workers: List<Worker> = [
    Worker { name: "Ana", stops: [Stop { square: at(0, 98), purpose: :work(1440) }] },
  ]
  survey =
    Survey.of(Plan { room: Room { width: 100, height: 100 }, door: at(0, 0), pipes, workers })
  walk = survey.tally.sheets[0].steps[0]

  // Beside one square of pipe, the rate is already 400,000 µSv/h.
  expect walk.activity.seconds == 50 * 99 + 98 and walk.dose > 550_000
}
