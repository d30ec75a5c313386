// A plan that can be carried out, with everything that's worked out from it.
part advice, safe_advice

import ./allowances
import ./comparisons { deleting_every_shield, deleting_every_shield_for, only_fitting_adds_dose }
import ./doses { Dose, Tally, own_work_dose, unshielded_dose, work_dose }
import ./job { Job }
import ./layout { Impossible, Layout }
import ./plan { Plan }
import ./verdicts { Outcome, Verdict, fitting_dose, judge }

pub type Survey {
  pub readonly layout: Layout,
  pub readonly job: Job,
  pub readonly tally: Tally,
  // One for each shield.
  pub readonly verdicts: List<Verdict>,
  // The crew's dose if there were no shields at all.
  pub readonly unshielded_total: Dose,
  // Whether deleting every shield that's not worth it, all at once, would raise the crew's dose.
  pub readonly deleting_all_is_worse: Bool = false,
}
  claim @job.is_of(@layout.plan)
  claim @tally.is_of(@job)
  claim @unshielded_total.units == work_dose(@job, [])
  claim @verdicts.size == @layout.plan.shields.size
  // A shield is recommended only if the crew's dose falls, with installation and removal counted.
  claim every shield, verdict in @verdicts { verdict.is_sound(@job, @tally, shield) }
  claim every shield, verdict in @verdicts {
    verdict.costs.units == fitting_dose(@tally.sheets, shield)
  }
  claim every shield, verdict in @verdicts {
    verdict.says_whose_way(@job.routes, @layout.plan.shields[shield].run)
  }

// This fails if the plan isn't possible.
pub fn Survey.of(plan: Plan) -> Survey {
  claim if succeeds { result.plan() == plan }

  Survey.of_layout(Layout.of(plan))
}

pub fn Survey.of_layout(layout: Layout) -> Survey {
  claim result.layout == layout

  // Shields that pay, one by one and together, are never turned down if they overload nobody.
  claim if result.tally.total < result.unshielded_total
      and result.overloads_nobody()
      and every verdict in result.verdicts {
        verdict.saves > verdict.costs and verdict.outcome is not :in_the_way(_)
      } {
    every verdict in result.verdicts { verdict.outcome is :recommended }
  }

  var survey = judged_singly(layout)
  survey.verdicts = survey.settled_verdicts()
  survey.deleting_all_is_worse = survey.total_after_deleting() > survey.tally.total
  survey
}

pub fn Survey.plan(self) -> read Plan { @layout.plan }

pub fn Survey.is_over(self, person: Size) -> Bool {
  allowances.is_over(@tally.sheets[person], @plan().allowance_of(person))
}

// Each verdict here takes all the other shields as installed.
fn judged_singly(layout: Layout) -> Survey {
  job = Job.of(layout)
  tally = Tally.of(job)
  Survey {
    layout,
    job,
    tally,
    verdicts: List.filled_by(job.barriers.size, shield => judge(job, tally, shield)),
    unshielded_total: doses.unshielded_total(job),
  }
}
