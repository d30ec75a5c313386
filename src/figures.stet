// All that's slow to work out from a plan, which the editor keeps between keys.
import ./layout { Layout }
import ./plan { Plan }
import ./shading { Shading }
import ./survey { Survey }

pub type Figures {
  pub readonly survey: Frozen<Survey>,
  pub readonly shading: Frozen<Shading>,
  // Whether the room is shaded as if it had no shields.
  pub readonly has_unshielded_shading: Bool = false,
  // The last survey that had no half-made change in it, so that Esc needn't work it out again.
  kept_for_cancel: Frozen<Survey>,
}
  // The shading is never stale beside the other figures.
  claim @shading.shows(
    @survey.plan().room,
    @survey.job.sources,
    if @has_unshielded_shading { [] } else { @survey.job.barriers },
  )

pub fn Figures.new(take survey: Survey) -> Figures {
  shading = Frozen.of(Shading.of(survey.plan().room, survey.job.sources, survey.job.barriers))
  frozen = Frozen.of(survey)
  Figures { survey: frozen, shading, kept_for_cancel: frozen }
}

pub fn Figures.are_of(self, plan: Plan, wants_unshielded_shading: Bool) -> Bool {
  claim if result {
    @survey.plan() == plan
      and @shading.shows(
        plan.room,
        @survey.job.sources,
        if wants_unshielded_shading { [] } else { @survey.job.barriers },
      )
  }

  @survey.plan() == plan and @has_unshielded_shading == wants_unshielded_shading
}

// Returns the figures of `draft`, and only works out those that differ from these. `finished` is
// the plan that Esc would go back to.
pub fn Figures.updated(
  self,
  draft: Layout,
  finished: Plan,
  wants_unshielded_shading: Bool,
) -> Figures {
  claim result.are_of(draft.plan, wants_unshielded_shading)

  kept_for_cancel = if @survey.plan() == finished { @survey } else { @kept_for_cancel }
  survey = if draft.plan == kept_for_cancel.plan() {
    kept_for_cancel
  } else if draft.plan == @survey.plan() {
    @survey
  } else {
    Frozen.of(Survey.of_layout(draft))
  }

  (room, sources) = (draft.plan.room, survey.job.sources)
  barriers = if wants_unshielded_shading { [] } else { survey.job.barriers }
  shading = if @shading.is_of(room, sources, barriers) {
    @shading
  } else {
    Frozen.of(Shading.of(room, sources, barriers))
  }

  Figures { survey, shading, has_unshielded_shading: wants_unshielded_shading, kept_for_cancel }
}
