// Which shields to recommend, and whether to warn against deleting the rest all at once. This
// starts from each shield's own verdict, in verdicts.stet.
part of survey

// A shield may pay only because of another that won't be installed. So this drops shields until
// the ones that are left pay with no others, and overload nobody.
fn Survey.settled_verdicts(self) -> List<Verdict> {
  claim only_withdraws(@verdicts, result)
  claim if @is_advisable() { result == @verdicts }
  claim if not recommended(result).is_empty()
      and @plan().with_only(recommended(result)) returns left {
    if left == @plan() {
      @is_advisable()
    } else {
      Layout.of(left) returns layout and judged_singly(layout).is_advisable()
    }
  }

  var verdicts = copy @verdicts
  loop {
    kept = recommended(verdicts)
    if kept.is_empty() { return verdicts }

    // If every shield is kept, there's no need to work the doses out again.
    advised = @plan().with_only(kept)
    dropped = if advised == @plan() {
      @shields_to_drop()
    } else {
      judged_singly(layout_after_deleting(advised)).shields_to_drop()
    }

    if dropped.is_empty() { return verdicts }
    for (i, outcome) in dropped {
      // Only shields that were still recommended are dropped.
      invariant only_withdraws(@verdicts, verdicts)

      verdicts[kept[i]].outcome = outcome
    }
  }
}

// Returns the shields that one round of settling drops, each with what it then reads. Allowances
// only count once the shields pay.
fn Survey.shields_to_drop(self) -> List<(Size, Outcome)> {
  claim @verdicts.is_empty() or result.is_empty() == @is_advisable()
  claim every (_, outcome) in result { outcome.is_withdrawn() }

  unpaid = @unpaid_shields()
  if unpaid.is_empty() { @overloading_shields() } else { unpaid.map(i => (i, :no_net_gain)) }
}

// Returns the shields that don't pay in this plan. If each pays, but together they're no better
// than having none, it returns them all.
fn Survey.unpaid_shields(self) -> List<Size> {
  claim result.is_empty() == (@verdicts.is_empty() or @pays())

  unpaid = shields_where(@verdicts, outcome => outcome is not :recommended)
  if unpaid.is_empty() and @tally.total >= @unshielded_total {
    recommended(@verdicts)
  } else {
    unpaid
  }
}

// Returns the shields that an overloaded person installs or removes. The installer is named first.
fn Survey.overloading_shields(self) -> List<(Size, Outcome)> {
  claim result.is_empty() == @overloads_nobody()
  claim every (i, outcome) in result {
    outcome is :too_much_for(person)
      and @overloads(person)
      and (person == @plan().installer_of(i) or person == @plan().remover_of(i))
  }

  is_overloaded = List.filled_by(@tally.sheets.size, person => @is_overloaded(person))
  var found = List<(Size, Outcome)>()
  for i in 0..@plan().shields.size {
    invariant found.is_empty() == every done in 0..i {
      not is_overloaded[@plan().installer_of(done)] and not is_overloaded[@plan().remover_of(done)]
    }

    (installer, remover) = (@plan().installer_of(i), @plan().remover_of(i))
    person = if is_overloaded[installer] { installer } else { remover }
    if is_overloaded[person] { found.push((i, :too_much_for(person))) }
  }

  // Anyone who's overloaded fits a shield, so there's always one to drop.
  prove every person in 0..@tally.sheets.size {
    if found.is_empty() { not is_overloaded[person] }
  } by {
    if found.is_empty() and is_overloaded[person] { only_fitting_adds_dose(self, person) }
  }

  found
}

// Someone who's over, but no worse off for the shields, isn't overloaded.
fn Survey.is_overloaded(self, person: Size) -> Bool {
  claim result == @overloads(person)

  @is_over(person) and @tally.sheets[person].total > unshielded_dose(@job, person)
}

// The crew's dose once every shield that's not worth it is deleted. Each of those was judged with
// the others in place, and they may cover for each other.
fn Survey.total_after_deleting(self) -> Dose {
  rest = @plan().with_only(left_after_deleting(@verdicts))
  if rest == @plan() { return @tally.total }
  Tally.of(Job.of(layout_after_deleting(rest))).total
}

// The plan has to be a possible one, less some of its shields.
fn layout_after_deleting(plan: Plan) -> Layout {
  Layout.of(plan) catch _ { panic("deleting a shield cuts nothing off") }
}

// The positions of the recommended shields.
fn recommended(verdicts: [Verdict]) -> List<Size> {
  claim every i, verdict in verdicts { result.has(i) == (verdict.outcome is :recommended) }
  claim every i in 1..result.size { result[i - 1] < result[i] }

  shields_where(verdicts, outcome => outcome is :recommended)
}

// The positions of all the shields but those that are not worth it.
fn left_after_deleting(verdicts: [Verdict]) -> List<Size> {
  claim every i, verdict in verdicts { result.has(i) == (verdict.outcome is not :not_worth_it) }
  claim every i in 1..result.size { result[i - 1] < result[i] }

  shields_where(verdicts, outcome => outcome is not :not_worth_it)
}

// The positions of the shields that have such an outcome, in order.
fn shields_where(verdicts: [Verdict], is_wanted: pure fn(Outcome) -> Bool) -> List<Size> {
  shields: List<Size> = List.filled_by(verdicts.size, i => i)
  shields.filter(i => is_wanted(verdicts[i].outcome))
}

// The only change is from "recommended" to "no net gain" or "too much for" someone.
spec fn only_withdraws(before: [Verdict], after: [Verdict]) -> Bool {
  after.size == before.size and every i, verdict in before {
    after[i] == verdict
      or (verdict.outcome is :recommended
        and after[i].outcome.is_withdrawn()
        and after[i] == Verdict { ..verdict, outcome: after[i].outcome })
  }
}

spec fn Survey.is_advisable(self) -> Bool { @pays() and @overloads_nobody() }

// Whether the shields pay, both together and one by one.
spec fn Survey.pays(self) -> Bool {
  @tally.total < @unshielded_total
    and every verdict in @verdicts { verdict.outcome is :recommended }
}

spec fn Survey.overloads(self, person: Size) -> Bool {
  total = @tally.sheets[person].total.units
  @plan().allowance_of(person) is some(allowance)
    and total > allowance * 10
    and total > own_work_dose(@job, person)
}

spec fn Survey.overloads_nobody(self) -> Bool {
  every person in 0..@tally.sheets.size { not @overloads(person) }
}
