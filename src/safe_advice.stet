// What the planner gets by following the advice. These are only proofs.
part of survey

// There's a warning exactly when deleting every shield that's not worth it, and no other, raises
// the crew's dose.
pub proof fn warning_is_exact(plan: Plan) {
  claim if Survey.of(plan) returns drawn
      and plan.with_only(left_after_deleting(drawn.verdicts)) returns rest
      and Survey.of(rest) returns followed {
    drawn.deleting_all_is_worse == (followed.tally.total > drawn.tally.total)
  }
}

// If anything is recommended and every other shield is deleted, the crew's dose is lower than with
// no shields, and each shield that's left is still recommended.
pub proof fn advice_is_safe_to_follow(plan: Plan) {
  claim if Survey.of(plan) returns drawn
      and not recommended(drawn.verdicts).is_empty()
      and plan.with_only(recommended(drawn.verdicts)) returns advised
      and Survey.of(advised) returns followed {
    followed.tally.total < followed.unshielded_total
      and every verdict in followed.verdicts { verdict.outcome is :recommended }
      and if Survey.of(Plan { ..plan, shields: [] }) returns bare {
        followed.tally.total < bare.tally.total
      }
  }

  prove every followed: Survey, bare: Survey {
    if bare.plan() == Plan { ..followed.plan(), shields: [] } {
      bare.tally.total == followed.unshielded_total
    }
  } by {
    deleting_every_shield(followed, bare)
  }
}

// If just the recommended shields are kept, nobody who's over takes more than with no shields.
pub proof fn advice_overloads_nobody(plan: Plan, person: Size) {
  require person <= plan.workers.size

  claim if Survey.of(plan) returns drawn
      and plan.with_only(recommended(drawn.verdicts)) returns advised
      and Survey.of(advised) returns followed
      and Survey.of(Plan { ..plan, shields: [] }) returns bare
      and plan.allowance_of(person) is some(allowance)
      and followed.tally.sheets[person].total.units > allowance * 10 {
    followed.tally.sheets[person].total <= bare.tally.sheets[person].total
  }

  prove every followed: Survey, bare: Survey {
    if bare.plan() == Plan { ..followed.plan(), shields: [] }
        and person < followed.tally.sheets.size {
      bare.tally.sheets[person].total.units == own_work_dose(followed.job, person)
    }
  } by {
    deleting_every_shield_for(followed, bare, person)
  }
}
