import random
import ./driver { Driver }
import ./layered { by_the_pipe, by_the_valve, lower, shield, two_pipes, upper, worker }
import ./plan { Plan, Shield, Worker }
import ./radiation { Pipe, Strength }
import ./runs { Run }
import ./shapes { at, line }
import ./survey { Survey }

fn by_two_pipes(shields: [Shield], only_worker: Worker, second_strength: Strength) -> Plan {
  var plan = by_the_pipe(shields, only_worker)
  plan.pipes.push(Pipe { run: line(19, 8, 19, 9), strength: second_strength })
  plan
}

// Up to six layers between two pipes and a worker, in any order. Random shields all over a room
// hardly ever pay, or protect each other's fitter. One at x = 11 is in the worker's way.
fn random_layers(edit rng: random.Rng) -> Plan {
  var columns: List<Int> = [11, 12, 13, 14, 15, 16, 17, 18]
  rng.shuffle(edit columns)
  var shields = List<Shield>()
  for x in columns[..2 + rng.below(5)] {
    top = 1 + rng.below(5)
    run = line(x, top, x, top + 1 + rng.below(3))
    shields.push(shield(run, rng.below(60), rng.below(20), rng.below(10)))
  }

  ana = worker("Ana", at(11, 3 + rng.below(4)), rng.below(400))
  by_two_pipes(shields, ana, 1 + rng.below(1500))
}

fn crew_dose(plan: Plan, shields: [Shield]) -> Dose {
  Survey.of(Plan { ..plan, shields }).tally.total
}

fn recommended_shields(plan: Plan) -> List<Shield> {
  var shields = List<Shield>()
  for i, verdict in Survey.of(plan).verdicts {
    if verdict.outcome is :recommended { shields.push(plan.shields[i]) }
  }

  shields
}

test "deleting all but the recommended shields lowers the dose, and they stay recommended" (
  seed: u64,
) {
  var rng = random.new(seed)
  for _ in 0..5 {
    plan = random_layers(edit rng)
    shields = recommended_shields(plan)
    if shields.is_empty() { continue }
    expect crew_dose(plan, shields) < crew_dose(plan, [])
    expect recommended_shields(Plan { ..plan, shields }) == shields
  }
}

// A slow model of the advice, which only knows the crew's dose with a given list of shields.
fn pays_among(plan: Plan, shields: [Shield], one: Shield) -> Bool {
  crew_dose(plan, shields) < crew_dose(plan, shields.filter(other => other != one))
}

fn model_recommended(plan: Plan, candidates: [Shield]) -> List<Shield> {
  rest = candidates.filter(one => pays_among(plan, candidates, one))
  if rest.size < candidates.size { return model_recommended(plan, rest) }
  if crew_dose(plan, rest) < crew_dose(plan, []) { rest } else { [] }
}

fn model_outcomes(plan: Plan) -> List<Outcome> {
  walked = Survey.of(plan).job.routes[0].flat_map(activity => activity.squares)
  clear = plan.shields.filter(one => not walked.any(square => one.run.has(square)))
  candidates = clear.filter(one => pays_among(plan, plan.shields, one))
  chosen = model_recommended(plan, candidates)
  plan.shields.map(one => if not clear.has(one) {
    :in_the_way(0)
  } else if not candidates.has(one) {
    :not_worth_it
  } else if chosen.has(one) {
    :recommended
  } else {
    :no_net_gain
  })
}

fn outcomes(plan: Plan) -> List<Outcome> {
  Survey.of(plan).verdicts.map(verdict => verdict.outcome)
}

test "the advice agrees with a slow model" (seed: u64) {
  var rng = random.new(seed)
  plan = random_layers(edit rng)
  expect outcomes(plan) == model_outcomes(plan)
}

// Layers that pass so little, and are so often cut at the line to Ana, that they cover for each
// other. One at x = 11 is in her way.
fn spare_layers(edit rng: random.Rng) -> Plan {
  var columns: List<Int> = [11, 12, 13, 14, 15, 16, 17, 18]
  rng.shuffle(edit columns)
  var shields = List<Shield>()
  for x in columns[..1 + rng.below(4)] {
    joint = 3 + rng.below(3)
    runs: List<Run> = if rng.below(2) == 0 {
      [line(x, 2, x, 7)]
    } else {
      [line(x, 2, x, joint), line(x, joint + 1, x, 7)]
    }

    percent = [0, 5, 10, 60][rng.below(4)]
    for run in runs {
      shields.push(shield(run, percent, rng.below(6), rng.below(3)))
    }
  }

  by_the_valve(shields, rng.below(600))
}

// Reads the screen, and then really deletes the shields.
fn expect_warning_just_if_worse(plan: Plan) {
  var driver = Driver.new(plan)
  drawn = copy driver.app.survey

  // It has to show wherever the list is scrolled to.
  screens = plan.shields.map(_ => driver.press("g"))
  for i, verdict in drawn.verdicts {
    if verdict.outcome is not :not_worth_it { continue }
    _ = driver.go_to(plan.shields[i].run.first)
    _ = driver.press("x")
  }

  is_worse = driver.app.survey.tally.total > drawn.tally.total
  for screen in screens {
    expect screen.contains("│Delete one at a time: all at once is worse.") == is_worse
  }
}

test "there's a warning exactly when deleting all that's not worth it raises the dose" (seed: u64) {
  var rng = random.new(seed)
  for _ in 0..10 { expect_warning_just_if_worse(spare_layers(edit rng)) }
}

test "a tie gets no warning" {
  var tie = by_the_valve([upper(), lower()], 61)
  tie.pipes[0].strength = 259
  expect outcomes(tie) == [:not_worth_it, :not_worth_it]
  expect crew_dose(tie, tie.shields) == crew_dose(tie, [])
  expect_warning_just_if_worse(tie)
}

// Random plans seldom reach the next three cases.
test "shields that together only tie with having none aren't recommended" {
  tie = two_pipes(256)
  expect crew_dose(tie, tie.shields) == crew_dose(tie, [])
  expect outcomes(tie) == [:no_net_gain, :no_net_gain]
  expect outcomes(two_pipes(257)) == [:recommended, :recommended]
}

test "dropping one shield can drop another in the next round" {
  shields = [
    shield(line(12, 4, 12, 7), 31, 6, 4),
    shield(line(17, 2, 17, 3), 11, 15, 4),
    shield(line(16, 1, 16, 4), 40, 19, 5),
    shield(line(13, 5, 13, 6), 43, 6, 2),
  ]
  plan = by_two_pipes(shields, worker("Ana", at(11, 3), 253), 513)
  expect pays_among(plan, [shields[0], shields[2], shields[3]], shields[3])
  expect outcomes(plan) == [:recommended, :not_worth_it, :no_net_gain, :no_net_gain]
}

test "shields are dropped all at once, even if one of them would pay alone" {
  shields = [
    shield(line(18, 4, 18, 5), 1, 17, 6),
    shield(line(15, 5, 15, 8), 40, 19, 5),
    shield(line(17, 3, 17, 5), 36, 4, 7),
  ]
  plan = by_two_pipes(shields, worker("Ana", at(11, 5), 211), 519)
  expect shields[1..].any(one => pays_among(plan, [one], one))
  expect outcomes(plan) == [:not_worth_it, :no_net_gain, :no_net_gain]
}
