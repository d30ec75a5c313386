import ./builders { at, line, point, shield }
import ./corridor { corridor }
import ./driver { Driver, last_number, panel_rows }
import ./example
import ./plan { Name, Plan, Shield, Worker }
import ./radiation
import ./survey

fn shielded_corridor() -> Driver { Driver.new(corridor(10, [shield(point(2, 0), 10)])) }

test "a shield's values are edited, and an empty answer keeps one" {
  var driver = shielded_corridor()
  expect driver.press("ge").contains("Percent of the radiation that S1 lets through [10]:")
  _ = driver.press("20\r\r0\r")
  expect driver.app.plan() == corridor(10, [shield(point(2, 0), 20, 2, 0)])
  expect driver.app.mode is :browsing
}

test "a longer stay turns the advice around" {
  var driver = shielded_corridor()
  expect driver.press("←←\r 20 \r").contains("recommended")
}

test "a number that's out of range is asked for again" {
  var driver = shielded_corridor()
  answer = each("101", "-1", "1.5", "q", "99999999999999999999")
  expect driver.press("ge{answer}\r").contains("That has to be a whole number from 0 to 100.")
  expect driver.app.plan() == corridor(10, [shield(point(2, 0), 10)])
  expect driver.press("7\r\r\r").contains("S1 passes 7%")
}

test "Esc takes back every answer of a form" {
  var driver = shielded_corridor()
  before = driver.press("g")
  _ = driver.press("e90\r30\r\x1b")
  expect driver.press("") == before and driver.app.past.is_empty()
}

test "a whole form is undone and redone as one change" {
  var driver = shielded_corridor()
  before = driver.press("g")
  after = driver.press("e90\r30\r20\r")
  expect after != before and driver.press("u") == before
  expect driver.press("u").contains("nothing to undo")
  expect driver.press("U") == after
  expect driver.press("ue5\r\r\rU").contains("nothing to redo")
}

test "the room can't shrink past what's in it" {
  var driver = shielded_corridor()
  expect driver.press("→→→r3\r").contains("Not possible: something is outside the room.")
  expect driver.press("3.5\r2\r").contains("Room 3.5 × 2.0 m")
  expect driver.app.cursor.x == 6
}

test "a wall, a pipe and a shield are drawn from end to end" {
  var driver = Driver.new(Plan.empty())
  _ = driver.press("↑b→→\r↑↑p↑↑↑\r750\r→→s↓↓\r40\r6\r3\r")
  plan = driver.app.plan()
  expect plan.walls == [line(0, 10, 2, 10)]
  expect plan.pipes.map(pipe => (pipe.run, pipe.strength)) == [(line(2, 5, 2, 8), 750)]
  expect plan.shields == [
    Shield { run: line(4, 5, 4, 7), passes_percent: 40, install_minutes: 6, removal_minutes: 3 },
  ]
  expect driver.app.past.size == 3
}

test "a shield is judged while it's being drawn, and Esc takes it away" {
  var driver = Driver.new(corridor(600, []))
  expect driver.press("←←←←s").contains("recommended")
  expect not driver.press("\x1b").contains("S1")
  expect driver.app.plan() == corridor(600, [])
}

test "a run can't be placed over something else" {
  var driver = Driver.new(corridor(10, []))
  screen = driver.press("←←←←s←←\r")
  expect screen.contains("XXXXXX") and screen.contains("two things are on one square")
  expect driver.app.plan() == corridor(10, [])

  _ = driver.press("→\r\r\r\r")
  expect driver.app.plan().shields.map(shield => shield.run) == [line(1, 0, 2, 0)]
}

test "a wall can't cut a route" {
  var driver = Driver.new(corridor(10, []))
  expect driver.press("←b\r").contains("there's no way to walk to Ana's stop 1")
  expect driver.app.plan() == corridor(10, [])
}

fn Driver.route(self) -> List<(Int, Int, Text)> {
  @app.stops().map(stop => (Int(stop.square.x), Int(stop.square.y), "{stop.purpose.letter()}"))
}

test "a new worker's route is drawn stop by stop" {
  var driver = Driver.new(Plan.empty())
  screen = driver.words_after("nZoë\r→→a5\r↑↑t→→w25\r")
  expect driver.route() == [(2, 11, "A"), (2, 9, "T"), (4, 9, "W")]
  for line in [
    "Zoë's steps", "Wait at A1 5 min", "Walk to T2 2 s", "Work at W3 25 min", "Walk out 6 s",
  ] {
    expect screen.contains(line)
  }
}

test "a stop goes into the selected walk, or after the selected stay" {
  var driver = Driver.new(corridor(10, []))
  _ = driver.press("]→a\r→t")
  expect driver.route() == [(5, 0, "A"), (6, 0, "T"), (4, 0, "W")]
  _ = driver.press("[[←←←w\r")
  expect driver.route() == [(5, 0, "A"), (2, 0, "W"), (6, 0, "T"), (4, 0, "W")]
}

test "a stop that's canceled and added again goes where it would have gone" {
  var driver = Driver.new(corridor(10, []))
  _ = driver.press("]→a\x1ba\r")
  expect driver.route() == [(5, 0, "A"), (4, 0, "W")]
}

test "a stop needs a worker, and somewhere to stand" {
  var driver = Driver.new(corridor(10, []))
  expect driver.press("←←←←←←w").contains("there's no way to walk to Ana's stop 2")
  expect driver.press("→\t{each("w", "N", "X")}").contains("Select a worker with Tab")
  expect driver.app.plan() == corridor(10, []) and driver.app.mode is :browsing
}

test "a worker is renamed and deleted, and undo brings them back" {
  var driver = Driver.new(corridor(10, []))
  expect driver.press("NAnita\r").contains("Anita's steps")
  expect not driver.press("X").contains("Anita")
  expect driver.words_after("u").contains("Anita 150.8")
}

fn crew_named(names: [Name]) -> Plan {
  Plan { ..Plan.empty(), workers: names.map(name => Worker { name }) }
}

test "the suggested name is the next that's free" {
  var driver = Driver.new(crew_named(["Ana", "Worker 3"]))
  expect driver.press("n").contains("Worker's name [Worker 4]:")
  _ = driver.press("\r")
  expect driver.app.finished.plan == crew_named(["Ana", "Worker 3", "Worker 4"])
}

test "a name that's taken is asked for again, and a worker may keep their own" {
  plan = crew_named(["Ana", "Worker 3"])
  var driver = Driver.new(plan)
  screen = driver.press("N{each("Worker 3", " Fitter ", "Whole crew")}\r")
  expect screen.contains("That name is taken.") and screen.contains("Worker's name [Ana]:")
  expect driver.app.plan() == plan

  expect not driver.press("Ana\r").contains("taken")
  expect driver.app.mode is :browsing and driver.app.plan() == plan
}

const tempting_names: List<Name> = [
  "Ana", "ana", "Worker 1", "Worker 2", "Worker 3", "Worker 4", "Fitter", "Whole crew",
]

type NameChoice = Int where 0 <= it < 8
type CrewChange = add_suggested | add(NameChoice) | rename(NameChoice) | remove | next | undo | redo

test "whatever is done to the crew, no two rows of its list have one name" (
  changes: List<CrewChange>,
) {
  var driver = Driver.new(crew_named(["Ana", "Worker 3", "Worker 4"]))
  for change in changes.first_items(20) {
    _ = driver.press(match change {
      :add_suggested => "n"
      :add(i) => "n{tempting_names[i]}\r"
      :rename(i) => if driver.app.plan().is_fitter(driver.app.selection.person) {
        ""
      } else {
        "N {tempting_names[i]} \r"
      }
      :remove => "X"
      :next => "\t"
      :undo => "u"
      :redo => "U"
    })

    // This takes the name in brackets.
    if driver.app.mode is :asking(_) { _ = driver.press("\r") }
    rows = List.filled_by(driver.app.plan().person_count(), i => driver.app.plan().name_of(i))
      + ["Whole crew"]
    expect driver.app.mode is :browsing and Set.of(rows).size == rows.size
  }
}

test "only a name that's someone else's is refused, even in a crew that has clashes already" {
  names: List<Name> = ["Ana", "Ana", "Fitter", "Worker 2"]
  (person, name) = (each(0..4), tempting_names[each(0..8)])
  var driver = Driver.new(crew_named(names)), expected = crew_named(names)
  screen = driver.press("\t".repeat(person) + "N{name}\r")
  is_taken = name != names[person] and (names.has(name) or name == "Whole crew")
  if not is_taken { expected.workers[person].name = name }
  expect screen.contains("That name is taken.") == is_taken
  expect (driver.app.mode is :browsing) == not is_taken and driver.app.plan() == expected
}

test "turns take a route around a shield that's in its way" {
  var driver = Driver.new(Plan.empty())
  expect driver.press("nAna\r→→→→w\r←←s\r\r\r\r").contains("in Ana's way")
  expect not driver.press("[[←←←←↑t→→→→t]]→→→→↑t←←←←t").contains("in Ana's way")
}

test "a shield can be carried past something, but not dropped on it" {
  var driver = shielded_corridor()
  expect driver.press("gm←←\r").contains("two things are on one square")
  expect driver.press("→→→→→→\r").contains("two things are on one square")
  expect driver.words_after("→→\r").contains("S1 saves 0.0")
  expect driver.app.finished.plan == corridor(10, [shield(point(8, 0), 10)])
}

test "a run can't be moved off either edge of the room" {
  var driver = Driver.new(example.pump_room())
  expect driver.press("gm{each("↑", "↓").repeat(9)}\r").contains("outside the room")
  _ = driver.press("\x1b")
  expect driver.app.plan() == example.pump_room()
}

test "a work spot moves for everyone who uses it" {
  var driver = Driver.new(example.pump_room())
  _ = driver.press("]m→\r")
  workers = driver.app.plan().workers
  expect workers[0].stops.map(stop => stop.square) == [at(14, 5), at(9, 3)]
  expect workers[1].stops.map(stop => stop.square) == [at(16, 9), at(14, 5)]
}

test "stops that are moved onto one square join, and undo parts them" {
  var driver = Driver.new(example.pump_room())
  _ = driver.press("\t")
  _ = driver.go_to(at(16, 9))
  _ = driver.press("m←←←↑↑↑↑\rm→→→↓↓↓↓\r")
  workers = driver.app.plan().workers
  expect workers[0].stops.map(stop => stop.square) == [at(16, 9), at(9, 3)]
  expect workers[1].stops.map(stop => stop.square) == [at(16, 9), at(16, 9)]

  driver.expect_rows("uu", ["Whole crew 948.6"])
  expect driver.app.plan() == example.pump_room()
}

test "the door and a pipe can be moved" {
  var driver = Driver.new(corridor(10, []))
  _ = driver.press("m→\r←←←←←←←m→\r")
  expect driver.app.plan().door == at(7, 0) and driver.app.plan().pipes[0].run == line(1, 0, 1, 0)
}

test "a wall is moved, but not to where it would cut a route" {
  plan = Plan { ..corridor(10, []), walls: [line(8, 0, 8, 0)] }
  var driver = Driver.new(plan)
  expect driver.press("→→m←←←\r").contains("there's no way to walk to Ana's stop 1")
  expect driver.app.plan() == plan and driver.app.past.is_empty()
  _ = driver.press("←←\r")
  expect driver.app.finished.plan == Plan { ..plan, walls: [line(3, 0, 3, 0)] }
}

test "everything but the door can be deleted" {
  var driver = shielded_corridor()
  expect driver.press("x").contains("moved, but not deleted")
  expect driver.press("←x").contains("nothing here to delete")
  _ = driver.press("←x←←x←b\rx←x")
  plan = driver.app.plan()
  expect plan.workers[0].stops.is_empty() and plan.shields.is_empty()
  expect plan.walls.is_empty() and plan.pipes.is_empty() and driver.app.past.size == 5
}

test "deleting a shared stop takes it from one worker only" {
  var driver = Driver.new(example.pump_room())
  _ = driver.press("]x")
  expect driver.app.plan().workers.map(worker => Int(worker.stops.size)) == [1, 2]
  expect driver.press("x").contains("Ben's steps")
}

const other_keys: List<Text> = [
  "←", "→", "↑", "↓", "→→→", "↑↑↑", "\r", "\r", "\r", "\r\r\r\r", "\t", "\x1b", "3\r", "40\r",
  "gfAna\r", "Ben\r",
]

// What a random test may press: every command but q, and the keys that carry a change through.
fn any_presses() -> List<Text> {
  Command.all.filter(command => command is not :quit).map(command => "{command.key}") + other_keys
}

test "whatever is pressed, the doses are those of the plan, and undo leads back" (
  choices: List<u8>,
) {
  var driver = Driver.new(example.pump_room())

  // The other keys are twice as likely, so that more changes are finished.
  presses = any_presses() + other_keys
  var history: List<Plan> = [example.pump_room()], place = 0
  for choice in choices.first_items(60) {
    keys = presses[choice % presses.size]
    was_browsing = driver.app.mode is :browsing
    _ = driver.press(keys)
    app = driver.app
    if was_browsing and keys == "u" {
      place = max(place - 1, 0)
    } else if was_browsing and keys == "U" {
      place = min(place + 1, history.size - 1)
    } else if app.finished.plan != history[place] {
      // So it wasn't refused. The only notice is for an Enter that was left over.
      expect app.notice.is_empty() or app.notice.starts_with("Put the cursor")
      place += 1
      history.truncate(place)
      history.push(app.finished.plan)
    }

    expect app.finished.plan == history[place]
    expect app.figures.survey.tally.total == survey.Survey.of(app.plan()).tally.total
    expect app.selection.step == 0
      or app.selection.step < driver.sheet_of(app.selection.person).steps.size
    barriers = if app.wants_unshielded_shading { [] } else { app.figures.survey.job.barriers }
    expect app.figures.shading.at(app.cursor)
      == radiation.rates_at([app.cursor], app.figures.survey.job.sources, barriers)[0]
    if app.mode is :browsing { expect app.plan() == app.finished.plan }
  }

  _ = driver.press("\x1b")
  for earlier in reverse 0..place {
    _ = driver.press("u")
    expect driver.app.plan() == history[earlier]
  }

  expect driver.app.past.is_empty()
  expect driver.app.plan() == example.pump_room()
}

test "keys that come ahead of the figures do what they would have done after them" (
  choices: List<(u8, Bool)>,
) {
  var slow = Driver.new(example.pump_room()), fast = Driver.new(example.pump_room())
  presses = any_presses() + ["r30\r9\r", "gs↓"]
  for (choice, waits) in choices.first_items(40) {
    keys = presses[choice % presses.size]
    expected = slow.press(keys)
    if waits { expect fast.press(keys) == expected } else { _ = fast.first_screen_after(keys) }
    expect fast.app.finished.plan == slow.app.finished.plan

    // A drag only follows the cursor once the keys stop, or at Enter.
    expect fast.app.mode is :dragging(_, :untried) or fast.app.plan() == slow.app.plan()
  }
}

test "after o, every key does what it would have, and only [, ], w, a and t go back" (
  choices: List<u8>,
) {
  // Both get the same keys, but only `ranked` gets an o, whenever it's in the order of the job.
  var plain = Driver.new(example.pump_room()), ranked = Driver.new(example.pump_room())
  presses = any_presses().filter(keys => keys != "o")
  var is_on = false
  for choice in choices.first_items(40) {
    keys = presses[choice % presses.size]
    if plain.app.mode is :browsing {
      if not is_on { _ = ranked.press("o") }
      is_on = not ["[", "]", "w", "a", "t"].has(keys)
    }

    (expected, screen) = (plain.press(keys), ranked.press(keys))
    expect ranked.app.plan() == plain.app.plan() and ranked.app.past == plain.app.past
    expect ranked.app.selection == plain.app.selection
    expect ranked.app.cursor == plain.app.cursor and ranked.app.lists_largest_steps == is_on
    if is_on and ranked.app.mode is not :reading_help {
      doses = panel_rows(screen, "largest steps, µSv").map(row => last_number(row))
      sheet = plain.sheet_of(plain.app.selection.person)
      largest = sheet.steps.map(step => step.dose.units).sorted().last_items(5).reversed()
      expect doses[..largest.size] == largest
      expect doses[..doses.size - 1].sum() == sheet.total.units
      expect doses.last() == sheet.total.units
    }

    if not is_on { expect screen == expected }
  }
}

test "o leaves a change to be redone, and is only a letter in an answer" {
  var driver = Driver.new(example.pump_room())
  after = driver.press("NBo\r")
  expect after.contains("Bo's steps") and driver.press("uooU") == after
}

test "Esc puts the selection back, whatever was begun and whatever was selected" {
  var driver = Driver.new(example.pump_room())

  // The cursor ends on a step of the selected person's, or on Ben's waiting area.
  _ = driver.press("\t".repeat(each(0..3)) + "]".repeat(each(0..5)))
  if each(false, true) { _ = driver.go_to(at(16, 9)) }
  before = driver.press("")
  for key in Command.all.map(command => command.key) + ['\r'] {
    var tried = copy driver
    _ = tried.press("{key}")
    if tried.app.mode is :browsing { continue }
    expect tried.press("\x1b") == before
    expect tried.app.selection == driver.app.selection
  }
}

test "the help lists every key, and closes without changing anything" {
  var driver = shielded_corridor()
  before = driver.press("")
  page = driver.words_after("?")
  expect Command.all.all(command => page.contains("{command.key} {command.help}"))
  expect page.contains("\"No net gain\" means") and page.contains("real work")
  expect page.contains("\"Too much for Ben\" means")
  expect driver.press("").lines().any(row => row == "╰{"─".repeat(78)}╯")
  _ = driver.press("X{each("\x1b", "q", "?")}")
  expect driver.press("") == before and not driver.session.has_quit()
}
