// A plan that can be carried out, with everything that's worked out from it.
import ./advice { Verdict, judge }
import ./doses { Dose, Tally }
import ./floor { Floor, LayoutProblem }
import ./job { Job, Unreachable }
import ./plan { Plan }

pub type Survey {
  pub readonly plan: Plan,
  pub readonly floor: Floor,
  pub readonly job: Job,
  pub readonly tally: Tally,
  // One for each shield.
  pub readonly verdicts: List<Verdict>,
  // The crew's dose if there were no shields at all.
  pub readonly unshielded_total: Dose,
}
  claim @tally.is_of(@job)
  // A shield is recommended only if the crew's dose falls, with installation and removal counted.
  claim every shield, verdict in @verdicts { verdict.is_sound(@job, @tally, shield) }

pub data Impossible { reason: Text }

pub fn Survey.of(plan: Plan) -> Survey {
  floor = Floor.of(plan) catch e { fail Impossible { reason: e.message } }
  job = Job.of(plan, floor) catch e {
    fail Impossible { reason: "there's no way to walk to {e.place}" }
  }

  tally = Tally.of(job)
  Survey {
    plan,
    floor,
    job,
    tally,
    verdicts: List.filled_by(job.barriers.size, shield => judge(job, tally, shield)),
    unshielded_total: doses.unshielded_total(job),
  }
}

// The positions of the recommended shields, in order.
fn recommended(verdicts: [Verdict]) -> List<Size> {
  claim every i, verdict in verdicts { result.has(i) == (verdict.outcome is :recommended) }
  claim every i in 1..result.size { result[i - 1] < result[i] }

  shields: List<Size> = List.filled_by(verdicts.size, i => i)
  shields.filter(i => verdicts[i].outcome is :recommended)
}

// If anything is recommended and every other shield is deleted, the crew's dose is lower than with
// no shields, and each shield that's left is still recommended.
pub proof fn advice_is_safe_to_follow(plan: Plan) {
  claim if Survey.of(plan) returns drawn
      and not recommended(drawn.verdicts).is_empty()
      and plan.with_only(recommended(drawn.verdicts)) returns advised
      and Survey.of(advised) returns followed {
    followed.tally.total < followed.unshielded_total
      and every verdict in followed.verdicts { verdict.outcome is :recommended }
  }
}
