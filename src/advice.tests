import random
import ./layered { by_the_pipe, shield, worker }
import ./plan { Plan, Shield }
import ./radiation { Pipe }
import ./shapes { at, line }
import ./survey { Survey }

// Up to six layers between two pipes and a worker, in any order. Random shields all over a room
// hardly ever pay, or protect each other's fitter. One at x = 11 is in the worker's way.
fn random_layers(edit rng: random.Rng) -> Plan {
  var columns: List<Int> = [11, 12, 13, 14, 15, 16, 17, 18]
  rng.shuffle(edit columns)
  var shields = List<Shield>()
  for x in columns[..2 + rng.below(5)] {
    top = 1 + rng.below(5)
    run = line(x, top, x, top + 1 + rng.below(3))
    shields.push(shield(run, rng.below(60), rng.below(20), rng.below(10)))
  }

  var plan = by_the_pipe(shields, worker("Ana", at(11, 3 + rng.below(4)), rng.below(400)))
  plan.pipes.push(Pipe { run: line(19, 8, 19, 9), strength: 1 + rng.below(1500) })
  plan
}

fn crew_dose(plan: Plan, shields: [Shield]) -> Dose {
  Survey.of(Plan { ..plan, shields }).tally.total
}

fn recommended_shields(plan: Plan) -> List<Shield> {
  var shields = List<Shield>()
  for i, verdict in Survey.of(plan).verdicts {
    if verdict.outcome is :recommended { shields.push(plan.shields[i]) }
  }

  shields
}

test "deleting all but the recommended shields lowers the dose, and they stay recommended" (
  seed: u64,
) {
  var rng = random.new(seed)
  for _ in 0..5 {
    plan = random_layers(edit rng)
    shields = recommended_shields(plan)
    if shields.is_empty() { continue }
    expect crew_dose(plan, shields) < crew_dose(plan, [])
    expect recommended_shields(Plan { ..plan, shields }) == shields
  }
}
