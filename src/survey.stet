// A plan that can be carried out, with everything that's worked out from it.
import ./advice { Outcome, Verdict, fitting_dose, judge }
import ./allowances
import ./comparisons { deleting_every_shield, deleting_every_shield_for, only_fitting_adds_dose }
import ./doses { Dose, Tally, own_work_dose, unshielded_dose, work_dose }
import ./job { Job }
import ./layout { Impossible, Layout }
import ./plan { Plan }

pub type Survey {
  pub readonly layout: Layout,
  pub readonly job: Job,
  pub readonly tally: Tally,
  // One for each shield.
  pub readonly verdicts: List<Verdict>,
  // The crew's dose if there were no shields at all.
  pub readonly unshielded_total: Dose,
  // Whether deleting every shield that's not worth it, all at once, would raise the crew's dose.
  pub readonly deleting_all_is_worse: Bool = false,
}
  claim @job.is_of(@layout.plan)
  claim @tally.is_of(@job)
  claim @unshielded_total.units == work_dose(@job, [])
  claim @verdicts.size == @layout.plan.shields.size
  // A shield is recommended only if the crew's dose falls, with installation and removal counted.
  claim every shield, verdict in @verdicts { verdict.is_sound(@job, @tally, shield) }
  claim every shield, verdict in @verdicts {
    verdict.costs.units == fitting_dose(@tally.sheets, shield)
  }
  claim every shield, verdict in @verdicts {
    verdict.says_whose_way(@job.routes, @layout.plan.shields[shield].run)
  }

// This fails if the plan isn't possible.
pub fn Survey.of(plan: Plan) -> Survey {
  claim if succeeds { result.plan() == plan }

  Survey.of_layout(Layout.of(plan))
}

pub fn Survey.of_layout(layout: Layout) -> Survey {
  claim result.layout == layout

  // Shields that pay, one by one and together, are never turned down if they overload nobody.
  claim if result.tally.total < result.unshielded_total
      and result.overloads_nobody()
      and every verdict in result.verdicts {
        verdict.saves > verdict.costs and verdict.outcome is not :in_the_way(_)
      } {
    every verdict in result.verdicts { verdict.outcome is :recommended }
  }

  var survey = judged_singly(layout)
  survey.verdicts = survey.settled_verdicts()
  survey.deleting_all_is_worse = survey.total_after_deleting() > survey.tally.total
  survey
}

pub fn Survey.plan(self) -> read Plan { @layout.plan }

pub fn Survey.is_over(self, person: Size) -> Bool {
  allowances.is_over(@tally.sheets[person], @plan().allowance_of(person))
}

// Someone who's over, but no worse off for the shields, isn't overloaded.
fn Survey.is_overloaded(self, person: Size) -> Bool {
  claim result == @overloads(person)

  @is_over(person) and @tally.sheets[person].total > unshielded_dose(@job, person)
}

spec fn Survey.overloads(self, person: Size) -> Bool {
  total = @tally.sheets[person].total.units
  @plan().allowance_of(person) is some(allowance)
    and total > allowance * 10
    and total > own_work_dose(@job, person)
}

spec fn Survey.overloads_nobody(self) -> Bool {
  every person in 0..@tally.sheets.size { not @overloads(person) }
}

// The crew's dose once every shield that's not worth it is deleted. Each of those was judged with
// the others in place, and they may cover for each other.
fn Survey.total_after_deleting(self) -> Dose {
  rest = @plan().with_only(left_after_deleting(@verdicts))
  if rest == @plan() { return @tally.total }
  job = Job.of(Layout.of(rest)) catch _ { panic("deleting a shield cuts nothing off") }
  Tally.of(job).total
}

// A shield may pay only because of another that won't be installed. So this drops shields until
// the ones that are left pay with no others, and overload nobody.
fn Survey.settled_verdicts(self) -> List<Verdict> {
  claim only_withdraws(@verdicts, result)
  claim if @is_advisable() { result == @verdicts }
  claim if not recommended(result).is_empty()
      and @plan().with_only(recommended(result)) returns left {
    if left == @plan() {
      @is_advisable()
    } else {
      Layout.of(left) returns layout and judged_singly(layout).is_advisable()
    }
  }

  var verdicts = copy @verdicts
  loop {
    kept = recommended(verdicts)
    if kept.is_empty() { return verdicts }

    // If every shield is kept, there's no need to work the doses out again.
    advised = @plan().with_only(kept)
    dropped = if advised == @plan() {
      @shields_to_drop()
    } else {
      trial = judged_singly(Layout.of(advised)) catch _ {
        panic("deleting a shield cuts nothing off")
      }

      trial.shields_to_drop()
    }

    if dropped.is_empty() { return verdicts }
    for (i, outcome) in dropped {
      invariant only_withdraws(@verdicts, verdicts)

      verdicts[kept[i]].outcome = outcome
    }
  }
}

// The only change is from "recommended" to "no net gain" or "too much for" someone.
spec fn only_withdraws(before: [Verdict], after: [Verdict]) -> Bool {
  after.size == before.size and every i, verdict in before {
    after[i] == verdict
      or (verdict.outcome is :recommended
        and after[i].outcome.is_withdrawn()
        and after[i] == Verdict { ..verdict, outcome: after[i].outcome })
  }
}

// Returns the shields that one round of settling drops, each with what it then reads. Allowances
// only count once the shields pay.
fn Survey.shields_to_drop(self) -> List<(Size, Outcome)> {
  claim @verdicts.is_empty() or result.is_empty() == @is_advisable()
  claim every (_, outcome) in result { outcome.is_withdrawn() }

  unpaid = @unpaid_shields()
  if unpaid.is_empty() { @overloading_shields() } else { unpaid.map(i => (i, :no_net_gain)) }
}

// Returns the shields that an overloaded person installs or removes. The installer is named first.
fn Survey.overloading_shields(self) -> List<(Size, Outcome)> {
  claim result.is_empty() == @overloads_nobody()
  claim every (i, outcome) in result {
    outcome is :too_much_for(person)
      and @overloads(person)
      and (person == @plan().installer_of(i) or person == @plan().remover_of(i))
  }

  is_overloaded = List.filled_by(@tally.sheets.size, person => @is_overloaded(person))
  var found = List<(Size, Outcome)>()
  for i in 0..@plan().shields.size {
    invariant found.is_empty() == every done in 0..i {
      not is_overloaded[@plan().installer_of(done)] and not is_overloaded[@plan().remover_of(done)]
    }

    (installer, remover) = (@plan().installer_of(i), @plan().remover_of(i))
    person = if is_overloaded[installer] { installer } else { remover }
    if is_overloaded[person] { found.push((i, :too_much_for(person))) }
  }

  // Anyone who's overloaded fits a shield, so there's always one to drop.
  prove every person in 0..@tally.sheets.size {
    if found.is_empty() { not is_overloaded[person] }
  } by {
    if found.is_empty() and is_overloaded[person] { only_fitting_adds_dose(self, person) }
  }

  found
}

// Returns the shields that don't pay in this plan. If each pays, but together they're no better
// than having none, it returns them all.
fn Survey.unpaid_shields(self) -> List<Size> {
  claim result.is_empty() == (@verdicts.is_empty() or @pays())

  shields: List<Size> = List.filled_by(@verdicts.size, i => i)
  unpaid = shields.filter(i => @verdicts[i].outcome is not :recommended)
  if unpaid.is_empty() and @tally.total >= @unshielded_total { shields } else { unpaid }
}

spec fn Survey.is_advisable(self) -> Bool { @pays() and @overloads_nobody() }

// Whether the shields pay, both together and one by one.
spec fn Survey.pays(self) -> Bool {
  @tally.total < @unshielded_total
    and every verdict in @verdicts { verdict.outcome is :recommended }
}

// Each verdict here takes all the other shields as installed.
fn judged_singly(layout: Layout) -> Survey {
  job = Job.of(layout)
  tally = Tally.of(job)
  Survey {
    layout,
    job,
    tally,
    verdicts: List.filled_by(job.barriers.size, shield => judge(job, tally, shield)),
    unshielded_total: doses.unshielded_total(job),
  }
}

// The positions of the recommended shields, in order.
fn recommended(verdicts: [Verdict]) -> List<Size> {
  claim every i, verdict in verdicts { result.has(i) == (verdict.outcome is :recommended) }
  claim every i in 1..result.size { result[i - 1] < result[i] }

  shields: List<Size> = List.filled_by(verdicts.size, i => i)
  shields.filter(i => verdicts[i].outcome is :recommended)
}

// The positions of all the shields but those that are not worth it, in order.
fn left_after_deleting(verdicts: [Verdict]) -> List<Size> {
  claim every i, verdict in verdicts { result.has(i) == (verdict.outcome is not :not_worth_it) }
  claim every i in 1..result.size { result[i - 1] < result[i] }

  shields: List<Size> = List.filled_by(verdicts.size, i => i)
  shields.filter(i => verdicts[i].outcome is not :not_worth_it)
}

// There's a warning exactly when deleting every shield that's not worth it, and no other, raises
// the crew's dose.
pub proof fn warning_is_exact(plan: Plan) {
  claim if Survey.of(plan) returns drawn
      and plan.with_only(left_after_deleting(drawn.verdicts)) returns rest
      and Survey.of(rest) returns followed {
    drawn.deleting_all_is_worse == (followed.tally.total > drawn.tally.total)
  }
}

// If anything is recommended and every other shield is deleted, the crew's dose is lower than with
// no shields, and each shield that's left is still recommended.
pub proof fn advice_is_safe_to_follow(plan: Plan) {
  claim if Survey.of(plan) returns drawn
      and not recommended(drawn.verdicts).is_empty()
      and plan.with_only(recommended(drawn.verdicts)) returns advised
      and Survey.of(advised) returns followed {
    followed.tally.total < followed.unshielded_total
      and every verdict in followed.verdicts { verdict.outcome is :recommended }
      and if Survey.of(Plan { ..plan, shields: [] }) returns bare {
        followed.tally.total < bare.tally.total
      }
  }

  prove every followed: Survey, bare: Survey {
    if bare.plan() == Plan { ..followed.plan(), shields: [] } {
      bare.tally.total == followed.unshielded_total
    }
  } by {
    deleting_every_shield(followed, bare)
  }
}

// If just the recommended shields are kept, nobody who's over takes more than with no shields.
pub proof fn advice_overloads_nobody(plan: Plan, person: Size) {
  require person <= plan.workers.size

  claim if Survey.of(plan) returns drawn
      and plan.with_only(recommended(drawn.verdicts)) returns advised
      and Survey.of(advised) returns followed
      and Survey.of(Plan { ..plan, shields: [] }) returns bare
      and plan.allowance_of(person) is some(allowance)
      and followed.tally.sheets[person].total.units > allowance * 10 {
    followed.tally.sheets[person].total <= bare.tally.sheets[person].total
  }

  prove every followed: Survey, bare: Survey {
    if bare.plan() == Plan { ..followed.plan(), shields: [] }
        and person < followed.tally.sheets.size {
      bare.tally.sheets[person].total.units == own_work_dose(followed.job, person)
    }
  } by {
    deleting_every_shield_for(followed, bare, person)
  }
}
