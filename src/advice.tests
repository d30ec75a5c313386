import random
import ./builders { at, line, shield, worker }
import ./driver { Driver }
import ./example
import ./plan { Plan, Shield, Worker }
import ./radiation { Pipe, Strength }
import ./rooms { by_the_pipe, by_the_valve, lower, two_layers, two_pipes, upper, valve_room }
import ./runs { Run }
import ./survey { Survey }

fn by_two_pipes(shields: [Shield], only_worker: Worker, second_strength: Strength) -> Plan {
  var plan = by_the_pipe(shields, only_worker)
  plan.pipes.push(Pipe { run: line(19, 8, 19, 9), strength: second_strength })
  plan
}

// Up to six layers between two pipes and a worker, in any order. Random shields all over a room
// hardly ever pay, or protect each other's fitter. One at x = 11 is in the worker's way.
fn random_layers(edit rng: random.Rng) -> Plan {
  var columns: List<Int> = [11, 12, 13, 14, 15, 16, 17, 18]
  rng.shuffle(edit columns)
  var shields = List<Shield>()
  for x in columns[..2 + rng.below(5)] {
    top = 1 + rng.below(5)
    run = line(x, top, x, top + 1 + rng.below(3))
    shields.push(shield(run, rng.below(60), rng.below(20), rng.below(10)))
  }

  ana = worker("Ana", at(11, 3 + rng.below(4)), rng.below(400))
  by_two_pipes(shields, ana, 1 + rng.below(1500))
}

fn crew_dose(plan: Plan, shields: [Shield]) -> Dose {
  Survey.of(Plan { ..plan, shields }).tally.total
}

fn recommended_shields(plan: Plan) -> List<Shield> {
  var shields = List<Shield>()
  for i, verdict in Survey.of(plan).verdicts {
    if verdict.outcome is :recommended { shields.push(plan.shields[i]) }
  }

  shields
}

test "deleting all but the recommended shields lowers the dose, and they stay recommended" (
  seed: u64,
) {
  var rng = random.new(seed)
  for _ in 0..5 {
    plan = random_layers(edit rng)
    shields = recommended_shields(plan)
    if shields.is_empty() { continue }
    expect crew_dose(plan, shields) < crew_dose(plan, [])
    expect recommended_shields(Plan { ..plan, shields }) == shields
  }
}

// Ben and Cy join Ana, and anyone may have an allowance or fit a shield. The work is long, so that
// several shields pay.
fn shared_layers(edit rng: random.Rng) -> Plan {
  var plan = random_layers(edit rng)
  plan.workers[0].stops[0].purpose = :work(rng.below(1441))
  plan.workers.push(Worker { name: "Ben", stops: plan.workers[0].stops })
  plan.workers[1].stops[0].purpose = :wait(rng.below(60))
  plan.workers.push(Worker { name: "Cy" })
  people: List<Size?> = [0, 1, 2, none]
  for edit one in plan.shields {
    (one.installer, one.remover) = (people[rng.below(4)], people[rng.below(4)])
  }

  for person in 0..4 {
    if rng.below(4) > 0 { plan.set_allowance(person, 1 + rng.below(600)) }
  }

  plan
}

// Those who are over with just these shields, and take more than with none.
fn model_overloaded(plan: Plan, shields: [Shield]) -> List<Size> {
  allowances = plan.workers.map(one => one.allowance) + [plan.fitter_allowance]
  with_them = Survey.of(Plan { ..plan, shields }).tally.sheets
  with_none = Survey.of(Plan { ..plan, shields: [] }).tally.sheets
  people: List<Size> = List.filled_by(allowances.size, i => i)
  people.filter(
    i => allowances[i] is some(allowance)
      and with_them[i].total.units > 10 * allowance
      and with_them[i].total > with_none[i].total
  )
}

test "with just the recommended shields, nobody who's over is worse off, and they stay recommended" (
  seed: u64,
) {
  var rng = random.new(seed)
  for _ in 0..5 {
    plan = shared_layers(edit rng)
    shields = recommended_shields(plan)
    expect model_overloaded(plan, shields).is_empty()
    expect shields.is_empty() or crew_dose(plan, shields) < crew_dose(plan, [])
    expect recommended_shields(Plan { ..plan, shields }) == shields
  }
}

// A slow model of the advice, which only knows the doses with a given list of shields.
fn pays_among(plan: Plan, shields: [Shield], one: Shield) -> Bool {
  crew_dose(plan, shields) < crew_dose(plan, shields.filter(other => other != one))
}

// What one of the candidates reads once they're settled.
fn model_settled(plan: Plan, candidates: [Shield], one: Shield) -> Outcome {
  rest = candidates.filter(other => pays_among(plan, candidates, other))
  if not rest.has(one) { return :no_net_gain }
  if rest.size < candidates.size { return model_settled(plan, rest, one) }
  if crew_dose(plan, rest) >= crew_dose(plan, []) { return :no_net_gain }

  overloaded = model_overloaded(plan, rest)
  if overloaded.is_empty() { return :recommended }
  for person in model_fitters(plan, one) {
    if overloaded.has(person) { return :too_much_for(person) }
  }

  bearable =
    rest.filter(other => not model_fitters(plan, other).any(person => overloaded.has(person)))
  model_settled(plan, bearable, one)
}

fn model_fitters(plan: Plan, one: Shield) -> List<Size> {
  [one.installer else plan.workers.size, one.remover else plan.workers.size]
}

fn model_outcomes(plan: Plan) -> List<Outcome> {
  // Nobody goes anywhere that Ana doesn't.
  walked = Survey.of(plan).job.routes[0].flat_map(activity => activity.squares)
  clear = plan.shields.filter(one => not walked.any(square => one.run.has(square)))
  candidates = clear.filter(one => pays_among(plan, plan.shields, one))
  plan.shields.map(one => if not clear.has(one) {
    :in_the_way(0)
  } else if not candidates.has(one) {
    :not_worth_it
  } else {
    model_settled(plan, candidates, one)
  })
}

fn outcomes(plan: Plan) -> List<Outcome> {
  Survey.of(plan).verdicts.map(verdict => verdict.outcome)
}

test "the advice agrees with a slow model" (seed: u64) {
  var rng = random.new(seed)
  plan = random_layers(edit rng)
  expect outcomes(plan) == model_outcomes(plan)
}

test "it does with allowances too, whoever fits the shields" (seed: u64) {
  var rng = random.new(seed)
  plan = shared_layers(edit rng)
  expect outcomes(plan) == model_outcomes(plan)
}

// Layers that pass so little, and are so often cut at the line to Ana, that they cover for each
// other. One at x = 11 is in her way.
fn spare_layers(edit rng: random.Rng) -> Plan {
  var columns: List<Int> = [11, 12, 13, 14, 15, 16, 17, 18]
  rng.shuffle(edit columns)
  var shields = List<Shield>()
  for x in columns[..1 + rng.below(4)] {
    joint = 3 + rng.below(3)
    runs: List<Run> = if rng.below(2) == 0 {
      [line(x, 2, x, 7)]
    } else {
      [line(x, 2, x, joint), line(x, joint + 1, x, 7)]
    }

    percent = [0, 5, 10, 60][rng.below(4)]
    for run in runs {
      shields.push(shield(run, percent, rng.below(6), rng.below(3)))
    }
  }

  by_the_valve(shields, rng.below(600))
}

// Reads the screen, and then really deletes the shields.
fn expect_warning_just_if_worse(plan: Plan) {
  var driver = Driver.new(plan)
  drawn = copy driver.app.figures.survey

  // It has to show wherever the list is scrolled to.
  screens = plan.shields.map(_ => driver.press("g"))
  for i, verdict in drawn.verdicts {
    if verdict.outcome is not :not_worth_it { continue }
    _ = driver.go_to(plan.shields[i].run.first)
    _ = driver.press("x")
  }

  is_worse = driver.app.figures.survey.tally.total > drawn.tally.total
  for screen in screens {
    expect screen.contains("│Delete one at a time: all at once is worse.") == is_worse
  }
}

test "there's a warning exactly when deleting all that's not worth it raises the dose" (seed: u64) {
  var rng = random.new(seed)
  for _ in 0..10 { expect_warning_just_if_worse(spare_layers(edit rng)) }
}

test "a tie gets no warning" {
  var tie = by_the_valve([upper(), lower()], 61)
  tie.pipes[0].strength = 259
  expect outcomes(tie) == [:not_worth_it, :not_worth_it]
  expect crew_dose(tie, tie.shields) == crew_dose(tie, [])
  expect_warning_just_if_worse(tie)
}

// Random plans seldom reach the next three cases.
test "shields that together only tie with having none aren't recommended" {
  tie = two_pipes(256)
  expect crew_dose(tie, tie.shields) == crew_dose(tie, [])
  expect outcomes(tie) == [:no_net_gain, :no_net_gain]
  expect outcomes(two_pipes(257)) == [:recommended, :recommended]
}

test "dropping one shield can drop another in the next round" {
  shields = [
    shield(line(12, 4, 12, 7), 31, 6, 4),
    shield(line(17, 2, 17, 3), 11, 15, 4),
    shield(line(16, 1, 16, 4), 40, 19, 5),
    shield(line(13, 5, 13, 6), 43, 6, 2),
  ]
  plan = by_two_pipes(shields, worker("Ana", at(11, 3), 253), 513)
  expect pays_among(plan, [shields[0], shields[2], shields[3]], shields[3])
  expect outcomes(plan) == [:recommended, :not_worth_it, :no_net_gain, :no_net_gain]
}

test "shields are dropped all at once, even if one of them would pay alone" {
  shields = [
    shield(line(18, 4, 18, 5), 1, 17, 6),
    shield(line(15, 5, 15, 8), 40, 19, 5),
    shield(line(17, 3, 17, 5), 36, 4, 7),
  ]
  plan = by_two_pipes(shields, worker("Ana", at(11, 5), 211), 519)
  expect shields[1..].any(one => pays_among(plan, [one], one))
  expect outcomes(plan) == [:not_worth_it, :no_net_gain, :no_net_gain]
}

test "a shield that another seals off can be recommended, since people walk through shields" {
  var plan =
    by_the_valve([shield(line(15, 0, 15, 11), 10, 1, 1), shield(line(17, 2, 17, 4), 10, 1, 1)])
  plan.workers = [worker("Ana", at(11, 3), 600)]
  var driver = Driver.new(plan)
  driver.expect_rows("", [
    "S1 saves 114.3 costs 12.6 recommended",
    "S2 saves 112.5 costs 61.8 recommended",
    "Whole crew 87.1",
  ])
}

test "a shield that takes the fitter over is too much, until someone else removes it" {
  var driver = Driver.new(valve_room())
  driver.expect_rows("\t\tl97\r", ["S1 saves 430.8 costs 96.4 recommended"])
  driver.expect_rows("l96\r", ["S1 saves 430.8 costs 96.4 ", " too much for Fitter"])
  driver.expect_rows("gf\rBen\r", ["Fitter 68.3 of 96", "S1 saves 430.8 costs 96.4 recommended"])
}

test "if both who fit a shield are overloaded, its installer is named" {
  (installer, remover) = each(("Ben", "Fitter"), ("Fitter", "Ben"))
  var driver = Driver.new(valve_room())
  screen = driver.words_after("\tl20\r\tl20\rgf{installer}\r{remover}\r")
  expect screen.contains(" 2 over ") and screen.contains(" too much for {installer}│")
  if installer == "Ben" {
    driver.expect_rows("", ["Ben 72.5 of 20 over", "Fitter 28.1 of 20 over"])
  }
}

test "someone who's over, but takes just what they would with no shields, isn't overloaded" {
  // At 114 minutes, the shield saves Ben just what installing it costs him.
  var plan = valve_room()
  plan.pipes[0].strength = 2001
  plan.shields[0].installer = 1
  plan.workers[1] = Worker { ..worker("Ben", at(5, 5), 114), allowance: 1 }
  expect Survey.of(plan).tally.sheets[1].total
    == Survey.of(Plan { ..plan, shields: [] }).tally.sheets[1].total
  expect outcomes(plan) == [:recommended]

  plan.workers[1].stops[0].purpose = :work(113)
  expect outcomes(plan) == [:too_much_for(1)]
}

test "dropping a shield for one person can overload another" {
  var plan = two_layers(240)
  plan.workers.push(Worker { name: "Ben" })
  var driver = Driver.new(plan)
  driver.expect_rows("", ["Ana 9.5", "Fitter 202.8", "Whole crew 212.3"])
  screen = driver.press("\t\tl200\r")
  expect screen.count("too much for Fitter") == 2 and not screen.contains("Delete one at a time")

  driver.expect_rows("ggfBen\rBen\r", ["Ben 25.2", "Fitter 177.6 of 200"])
  expect outcomes(driver.app.plan()) == [:recommended, :recommended]
  _ = driver.press("l100\r")
  expect outcomes(driver.app.plan()) == [:too_much_for(2), :recommended]
  driver.expect_rows("\t\tl100\r", ["Ben 25.2 of 100"])
  expect outcomes(driver.app.plan()) == [:too_much_for(2), :too_much_for(1)]
  expect driver.press("").contains(" too much for Ben│")
  driver.expect_rows("gx", ["Ben 249.3 of 100 over"])
}

test "an allowance is weighed against just the shields that are left" {
  expect outcomes(Plan { ..example.pump_room(), fitter_allowance: 400 })
    == [:recommended, :not_worth_it]
  expect outcomes(Plan { ..example.pump_room(), fitter_allowance: 300 })
    == [:too_much_for(2), :not_worth_it]
}

test "a shield that only paid beside one that's too much is no net gain" {
  var plan = two_pipes(257)
  plan.workers.push(Worker { name: "Ben", allowance: 1 })
  expect outcomes(plan) == [:recommended, :recommended]
  plan.shields[0].remover = 1
  expect outcomes(plan) == [:too_much_for(1), :no_net_gain]
}
