import unicode
import ./builders { at, line, point, shield, worker }
import ./corridor { corridor }
import ./driver { Driver, last_number, panel_rows }
import ./example
import ./grid { Room }
import ./plan { Allowance, Minutes, Name, Plan, Shield, Stop, Worker }
import ./radiation { Percent, Pipe, Strength }
import ./rooms { by_the_pipe, by_the_valve, lower, near, two_layers, two_pipes, upper }

test "the crew's totals and a worker's steps are listed" {
  var driver = Driver.new(corridor(10, [shield(point(2, 0), 10)]))
  driver.expect_rows("", [
    "Ana 15.2",
    "Fitter 185.8",
    "Whole crew 201.0",
    "Walk to W1 2 s 0.1",
    "Work at W1 10 min 15.0",
    "Walk out 2 s 0.1",
    "Total 15.2",
  ])
}

test "Tab shows the fitter's steps, and Shift-Tab goes back" {
  var driver = Driver.new(corridor(10, [shield(point(2, 0), 10)]))
  screen = driver.words_after("\t")
  expect screen.contains("Install S1 2 min 120.0") and screen.contains("Remove S1 1 min 60.0")
  expect driver.press("\x1b[Z").contains("Ana's steps")
}

test "each shield has its advice" {
  (minutes, x, advice) = each(
    (10, 2, "S1 saves 135.6 costs 185.8 not worth it"),
    (20, 2, "S1 saves 270.6 costs 185.8 recommended"),
    (20, 5, "in Ana's way"),
  )
  var driver = Driver.new(corridor(minutes, [shield(point(x, 0), 10)]))
  expect driver.words_after("").contains(advice)
}

test "a shield that's in the way names the first worker who crosses it" {
  (x, name) = each((5, "Ben"), (3, "Cy"), (1, "Di"))
  workers =
    [("Ana", 8), ("Ben", 4), ("Cy", 2), ("Di", 1)].map(((who, stop)) => worker(who, at(stop, 0), 5))
  var driver = Driver.new(Plan { ..corridor(5, [shield(point(x, 0), 10)]), workers })
  expect driver.press("").contains("in {name}'s way")
}

test "a shield that only pays by protecting the fitting of a rejected one is no net gain" {
  var driver = Driver.new(two_layers(30))
  driver.expect_rows("", [
    "S1 saves 234.5 costs 177.6 no net gain",
    "S2 saves 3.5 costs 25.2 not worth it",
    "Whole crew 204.2",
    "Whole crew with no shields 46.8",
  ])
}

test "shields that each pay beside the other, but are worse than none, are no net gain" {
  var driver = Driver.new(two_pipes(240))
  driver.expect_rows("", [
    "S1 saves 217.6 costs 141.5 no net gain",
    "S2 saves 204.5 costs 175.3 no net gain",
    "Whole crew 1,362.8",
    "Whole crew with no shields 1,343.0",
  ])
}

test "two layers are both recommended for a long job" {
  var driver = Driver.new(two_layers(240))
  driver.expect_rows("", [
    "S1 saves 307.6 costs 177.6 recommended",
    "S2 saves 27.9 costs 25.2 recommended",
    "Whole crew 212.3",
    "Whole crew with no shields 371.6",
  ])
}

test "a shield that pays stays recommended when others are dropped" {
  var plan = two_layers(30)
  plan.pipes.push(Pipe { run: line(2, 0, 4, 0), strength: 500 })
  plan.shields.push(shield(line(1, 3, 5, 3), 10, 3, 2))
  plan.workers.push(worker("Ben", at(3, 5), 120))
  var driver = Driver.new(plan)
  driver.expect_rows("", [
    "S1 saves 245.5 costs 184.0 no net gain",
    "S2 saves 7.2 costs 40.4 not worth it",
    "S3 saves 421.9 costs 47.6 recommended",
  ])

  expect driver.words_after("ggx").contains("│S1 saves 86.0 costs 184.0 not worth it│")
  screen = driver.words_after("gx")
  expect screen.contains("│Whole crew 228.8│") and screen.contains("no shields 600.9│")
  expect screen.contains(" recommended│") and not screen.contains("S2 saves")
}

const warning = "Delete one at a time: all at once is worse."

test "two shields that cover for each other come with a warning, until one is deleted" {
  var driver = Driver.new(by_the_valve([upper(), lower()]))
  driver.expect_rows("", [
    "S1 saves 0.0 costs 58.8 not worth it",
    "S2 saves 0.0 costs 39.6 not worth it",
    "Whole crew 142.5",
    "Whole crew with no shields 438.9",
  ])

  expect driver.words_after("").contains(warning)

  one = driver.words_after("gx")
  expect one.contains("│Whole crew 83.7│") and one.contains(" recommended│")
  expect not one.contains(warning)
  expect driver.press("u").contains(warning)
}

test "there's no warning if deleting both lowers the dose" {
  var driver = Driver.new(by_the_valve([upper(), lower()], 10))
  screen = driver.press("")
  expect screen.count("not worth it") == 2 and not screen.contains(warning)
}

test "only a recommended shield is green" {
  (minutes, advice) = each((30, "no net gain"), (30, "not worth it"), (240, "recommended"))
  var driver = Driver.new(two_layers(minutes))
  run = driver.frame().runs().flat_map(row => row).first_where(run => run.text.contains(advice))
    else panic("{advice} isn't shown")
  expect (run.style.color == :green) == (advice == "recommended")
}

test "the example has one shield that's worth installing, and one that isn't" {
  var driver = Driver.new(example.pump_room())
  driver.expect_rows("", [
    "S1 saves 497.6 costs 319.4 recommended",
    "S2 saves 45.7 costs 220.8 not worth it",
  ])
}

test "a shield's cost isn't cut short by a worker's name" {
  name = each("Worker 1", "Maria")
  plan = by_the_pipe([shield(line(11, 2, 11, 6), 10, 5, 5)], worker(name, at(11, 4), 30))
  var driver = Driver.new(plan)
  driver.expect_rows("", ["S1 saves 0.2 costs 16.0 in {name}'s way"])
}

test "a shield with large figures takes a second row" {
  var plan = by_the_pipe([near()], worker("Ana", at(14, 4), 1440))
  plan.pipes[0].strength = 100_000
  var driver = Driver.new(plan)
  driver.expect_rows("", ["S1 saves 1,010,340.9 costs 35,490.2 ", " recommended"])
}

// Returns what's in the list of shields, as one line with single spaces.
fn listed_shields(screen: Str) -> Text {
  rows = screen.lines()
  title = rows.find_where(row => row.contains("Shields, µSv")) else panic("there's no title")
  total = rows.find_where(row => row.contains("with no shields")) else panic("there's no total")
  cells = rows[title + 1..total].map(row => row.split_text("│").get(1) else panic("no border"))
  cells.join(" ").words().list().join(" ")
}

// Tries each way to write the name, from the longest down.
fn model_name(name: Str, columns: Int) -> Text {
  if tui.display_width(name) <= columns { return name }
  characters = unicode.graphemes(name).list()
  for kept in reverse 0..characters.size - 3 {
    short = "{characters[..kept].join("")}…{characters.last_items(3).join("")}"
    if tui.display_width(short) <= columns { return short }
  }

  tui.truncate(name, max(columns, 0))
}

// A name may have all of the shield's second row, unless the cost has to go there too.
fn in_full(plan: Plan, index: Size, verdict: Verdict, columns: Int) -> Text {
  costs = "costs {dose_text(verdict.costs)}"
  figures = "S{index + 1} saves {dose_text(verdict.saves)} {costs}"
  free = if figures.size < columns { columns } else { columns - costs.size - 1 }
  advice = match verdict.outcome {
    :recommended => "recommended"
    :no_net_gain => "no net gain"
    :too_much_for(i) => "too much for {model_name(plan.name_of(i), free - 13)}"
    :not_worth_it => "not worth it"
    :in_the_way(i) => "in {model_name(plan.workers[i].name, free - 9)}'s way"
  }

  "{figures} {advice}"
}

// Goes to each shield in turn. It has to be listed, and every listed shield has to be whole.
fn expect_whole_shields(plan: Plan, size: (Int, Int)) {
  var driver = Driver.new(plan, size)
  verdicts = copy driver.app.figures.survey.verdicts

  // A shield is listed for every seven rows above the status line and the two of hints.
  room_for = (size.1 - 3) / 7
  for selected in 0..verdicts.size {
    listed = listed_shields(driver.press("g"))
    shown = List.filled_by(verdicts.size, i => i).filter(i => listed.contains("S{i + 1} saves"))
    expect shown.has(selected) and shown.size >= min(verdicts.size, room_for)
    expect listed == shown.map(i => in_full(plan, i, verdicts[i], size.0 - 36)).join(" ")
  }
}

const names: List<Name> = [
  "Ana",
  "Maria",
  "Worker 1",
  "Bartholomew Okonkwo",
  "放射線管理担当者",
  "Senior mechanical maintenance technician 2",
  "放射線管理担当者".repeat(3),
]

type Extra = Int where 0 <= it <= 12
type NameIndex = Int where 0 <= it < 7

test "every listed shield shows both figures whole, with its advice" (
  layers: List<(Percent, Minutes)>,
  strength: Strength,
  minutes: Minutes,
  name: NameIndex,
  extra: (Extra, Extra),
) {
  // The third shield and any after it are in the worker's way.
  var plan = by_the_pipe([], worker(names[name], at(15, 4), minutes))
  plan.pipes[0].strength = strength
  for i, (percent, install_minutes) in layers.first_items(11) {
    x = if i < 2 { 17 - i } else { 16 - i }
    plan.shields.push(shield(line(x, 0, x, 11), percent, install_minutes, 5))
  }

  expect_whole_shields(plan, (80, 24))
  expect_whole_shields(plan, (80 + extra.0, 24 + extra.1))

  // Any shield that pays is too much for someone who has no other work.
  plan.workers.push(Worker { name: names[name], allowance: 1 })
  for edit one in plan.shields { one.installer = 1 }
  expect_whole_shields(plan, (80, 24))
}

// The shield is fitted beside three pipes, and Ana stays 999 days behind it.
fn largest_figures() -> Plan {
  stay = Stop { square: at(11, 4), purpose: :work(1440) }
  Plan {
    ..Plan.empty(),
    pipes: [0, 1, 2].map(y => Pipe { run: line(0, y, 21, y), strength: 100_000 }),
    shields: [shield(line(0, 3, 21, 3), 0, 1440, 1440)],
    workers: [Worker { name: "Ana", stops: List.filled(999, stay) }],
  }
}

test "the largest figures take a row each" {
  expect_whole_shields(largest_figures(), (80, 24))
  var driver = Driver.new(largest_figures())
  expect driver.press("").contains("│costs ")
}

test "the largest figures are whole beside the longest advice" {
  var plan = largest_figures()
  plan.workers.push(Worker { name: "Bartholomew Okonkwo", allowance: 100_000 })
  (plan.shields[0].installer, plan.shields[0].remover) = (1, 1)
  expect_whole_shields(plan, (80, 24))
  var driver = Driver.new(plan)
  expect driver.press("").contains(" too much for Bartholo…kwo│")
}

test "the cursor follows the selected step, and g visits each shield" {
  var driver = Driver.new(corridor(10, [shield(point(1, 0), 50), shield(point(2, 0), 10)]))
  expect driver.press("[").contains("Ana works 10 min")
  expect driver.press("]").contains("· Door")
  expect driver.press("g").contains("S1 passes 50%")
  expect driver.press("g").contains("S2 passes 10%")
  expect driver.press("g").contains("S1 passes 50%")
}

test "a long list scrolls, and its total says that there's more" {
  var plan = corridor(1, [])
  plan.workers[0].stops = List.filled(20, Stop { square: at(4, 0), purpose: :work(1) })
  var driver = Driver.new(plan)
  expect driver.words_after("").contains("Total (28 more) 300.8")
  expect not driver.press("").contains("Work at W1 ")
  expect driver.press("]").contains("Work at W1 ")
}

test "a step's number is kept apart from its minutes" {
  (count, minutes) = (each(9, 10, 100), each(5, 999, 1440))
  var plan = corridor(1, [])
  plan.workers[0].stops = List.filled(count, Stop { square: at(4, 0), purpose: :work(minutes) })
  var driver = Driver.new(plan)
  expect driver.words_after("").contains("│Work at W{count} {minutes} min ")
}

test "the doses on the screen add up to the total on the screen" {
  var driver = Driver.new(example.pump_room(), (100, 40))
  rows = driver.press("\t".repeat(each(0..3))).lines()
  title = rows.find_where(row => row.contains("'s steps")) else panic("there's no title")
  total = rows.find_where(row => row.contains("│Total")) else panic("there's no total")
  expect total - title > 5
  expect rows[title + 1..total].sum(row => last_number(row)) == last_number(rows[total])
}

// Worker i works for i + 1 minutes at each of two spots, so that no two have the same dose.
fn crew_of(count: Size) -> Plan {
  workers = List.filled_by(count, i => Worker {
    name: "Worker {i + 1}",
    stops: [4, 3].map(x => Stop { square: at(x, 0), purpose: :work(i + 1) }),
  })

  Plan { ..corridor(1, [shield(point(2, 0), 10)]), workers }
}

test "the listed steps add up to each person's row, and those rows to the crew's" {
  count = each(0, 1, 2, 3, 4, 5, 9)
  var driver = Driver.new(crew_of(count), (100, 50))
  crew = panel_rows(driver.press(""), "Crew, µSv")
  expect crew.size == count + 2 and crew[count + 1].starts_with("Whole crew ")
  expect crew[..count + 1].sum(row => last_number(row)) == last_number(crew[count + 1])

  for person in 0..=count {
    name = if person < count { "Worker {person + 1}" } else { "Fitter" }
    steps = panel_rows(driver.press(""), "{name}'s steps, µSv")
    total = steps[steps.size - 1]
    expect steps[..steps.size - 1].sum(row => last_number(row)) == last_number(total)
    expect crew[person] == total.replace("Total", name)
    _ = driver.press("\t")
  }
}

test "a crew that scrolls has the same rows, and its total counts those that are out of sight" {
  var tall = Driver.new(crew_of(9), (100, 50)), driver = Driver.new(crew_of(9))
  whole = panel_rows(tall.press(""), "Crew, µSv")
  for person in 0..10 {
    rows = panel_rows(driver.press(""), "Crew, µSv")
    expect rows.has(whole[person]) and any first in 0..=5 { rows[..5] == whole[first..first + 5] }
    expect rows[5] == whole[10].replace("crew", "crew (5 more)")
    _ = driver.press("\t")
  }
}

test "while a change is being made, every figure is that of the plan as it would be" {
  // These move a shield and a work spot, and answer the first question about a shield.
  var driver = Driver.new(example.pump_room(), (100, 40))
  before = driver.press("")
  screen = driver.press(each("gm←", "]m→", "ge50\r"))
  expect driver.app.mode is not :browsing
  expect panel_rows(screen, "Crew, µSv") != panel_rows(before, "Crew, µSv")

  var fresh = Driver.new(driver.app.plan(), (100, 40))
  finished = fresh.press("")
  for title in ["Crew, µSv", "Ana's steps"] {
    expect panel_rows(screen, title) == panel_rows(finished, title)
  }

  expect listed_shields(screen) == listed_shields(finished)
  expect driver.words_after("")
    .contains("no shields {dose_text(fresh.app.figures.survey.unshielded_total)}│")
}

test "a drag ends up the same whether the arrows come together or one at a time" {
  // The first way crosses a pipe, and the second ends on it.
  (arrows, last) = (each("→→→→", "→→→", "←↓←"), each("", "\r"))
  var together = Driver.new(example.pump_room()), singly = Driver.new(example.pump_room())
  for key in "gm{arrows}".chars { _ = singly.press("{key}") }
  expect together.press("gm{arrows}{last}") == singly.press(last)
  expect together.app.finished.plan == singly.app.finished.plan
}

test "a walk of over a minute is listed in seconds" {
  plan = Plan { ..corridor(1, []), room: Room { width: 100, height: 1 }, door: at(99, 0) }
  var driver = Driver.new(plan)
  expect driver.words_after("").contains("│Walk to W1 95 s ")
}

test "a tiny terminal is no trouble" {
  var driver = Driver.new(example.pump_room(), (each(0, 1, 3, 20, 37), each(0, 1, 4, 9)))
  _ = driver.press("→]g\t")
  driver.session.resize((80, 24))
  expect driver.press("").contains("Ben's steps")
}

// The example with just S1, which the second worker fits. Each may take 300 µSv.
fn technicians(second: Name) -> Plan {
  var plan = example.pump_room()
  plan.shields = [Shield { ..plan.shields[0], installer: 1, remover: 1 }]
  plan.workers = [
    Worker { ..plan.workers[0], name: "Technician 1", allowance: 300 },
    Worker { name: second, allowance: 300 },
  ]

  plan
}

test "the advice takes a second row to say which technician it's about" {
  var driver = Driver.new(technicians("Technician 2"))
  driver.expect_rows("", ["S1 saves 328.1 costs 319.4 ", " too much for Technician 2"])
  expect driver.press("\to").contains("╭ Techn…n 2's largest steps, µSv ╮")
}

test "a name that's too long for its row loses its middle" {
  var driver = Driver.new(technicians("Senior mechanical maintenance technician 2"))
  driver.expect_rows("\t", [
    "too much for Senior mechanical maintenan…n 2",
    "Senior mec…n 2 319.4 of 300 over",
  ])

  expect driver.press("").contains("╭ Senior mechan…n 2's steps, µSv ╮")
}

const letters = ["a", "B", "7", "-", "放", "e\u{301}", "Technician"]

test "any name is shortened only as far as its row needs, and keeps its end if it can" (
  drawn: List<u8>,
  strength: Strength,
  minutes: Minutes,
  allowance: Allowance?,
) {
  name = "X" + drawn.first_items(30).map(i => letters[i % letters.size]).join("")
  var plan = by_the_pipe([near()], Worker { ..worker(name, at(17, 4), minutes), allowance })
  plan.pipes[0].strength = strength
  expect_whole_shields(plan, (80, 24))

  var driver = Driver.new(plan)
  var figures = dose_text(driver.sheet_of(0).total)
  if allowance is some(limit) { figures.add(" of {limit.with_commas()}") }
  if driver.app.figures.survey.is_over(0) { figures.add(" over") }
  driver.expect_rows("", ["{model_name(name, 31 - figures.size)} {figures}"])
  expect driver.press("").contains("╭ {model_name(name, 17)}'s steps, µSv ")
  expect driver.press("o").contains("╭ {model_name(name, 9)}'s largest steps, µSv ")
}
