// A plan that can be carried out, with everything that's worked out from it.
import ./advice { Verdict, judge }
import ./doses { Dose, Tally }
import ./floor { Floor, LayoutProblem }
import ./job { Job, Unreachable }
import ./plan { Plan }

pub type Survey {
  pub readonly plan: Plan,
  pub readonly floor: Floor,
  pub readonly job: Job,
  pub readonly tally: Tally,
  // One for each shield.
  pub readonly verdicts: List<Verdict>,
  // The crew's dose if there were no shields at all.
  pub readonly unshielded_total: Dose,
}
  claim @tally.is_of(@job)
  // A shield is recommended only if the crew's dose falls, with installation and removal counted.
  claim every shield, verdict in @verdicts { verdict.is_sound(@job, @tally, shield) }

pub data Impossible { reason: Text }

pub fn Survey.of(plan: Plan) -> Survey {
  floor = Floor.of(plan) catch e { fail Impossible { reason: e.message } }
  job = Job.of(plan, floor) catch e {
    fail Impossible { reason: "there's no way to walk to {e.place}" }
  }

  tally = Tally.of(job)
  Survey {
    plan,
    floor,
    job,
    tally,
    verdicts: List.filled_by(job.barriers.size, shield => judge(job, tally, shield)),
    unshielded_total: doses.unshielded_total(job),
  }
}
