// The state of the editor, and what the user can do to it. There are no ports here.
part editing

import unicode
import ./agenda { Agenda }
import ./doses { Sheet }
import ./drags { Drag, Material, Motion }
import ./fields { Field }
import ./floor { Fixture, LayoutProblem }
import ./grid { Square }
import ./layout { Impossible, Layout }
import ./plan { Plan, Purpose, Stop, Worker }
import ./shading { Shading }
import ./survey { Survey }

// The keys change the plan at once. Its figures can take many seconds, so they follow in
// `work_out_figures`. The large parts are frozen, because the state is copied at each key.
pub type App {
  // The plan, including a change that's still being made.
  layout: Frozen<Layout>,
  // The same without that change.
  pub readonly settled: Frozen<Layout>,
  // The figures that were last worked out, and what they're of.
  pub readonly survey: Frozen<Survey>,
  pub readonly shading: Frozen<Shading>,
  shaded_without_shields: Bool = false,
  // The last figures of a plan that was settled, so that Esc needn't work them out again.
  settled_survey: Frozen<Survey>,
  pub readonly past: List<Frozen<Plan>> = [],
  future: List<Frozen<Plan>> = [],
  pub mode: Mode = :browsing,
  pub notice: Text = "",
  pub readonly cursor: Square,
  // The selected row of the crew's list, which has the workers and then the fitter.
  pub readonly person: Size = 0,
  // The selected row of that person's steps, or 0 if they have none.
  pub readonly step: Size = 0,
  // The person and step that were selected when the last command was given, for Esc to go back to.
  earlier_selection: (Size, Size) = (0, 0),
  pub readonly shades_without_shields: Bool = false,
  // Whether just the person's largest steps are listed. `step` is kept meanwhile, as at any time.
  pub readonly lists_largest_steps: Bool = false,
}
  // The shading is never stale beside the other figures.
  claim @shading.shows(
    @survey.plan().room,
    @survey.job.sources,
    if @shaded_without_shields { [] } else { @survey.job.barriers },
  )
  // Whatever replaces the plan, the one before it is a single undo or redo away.
  claim every method {
    @settled.plan == old @settled.plan
      or (@past.last() is some(undone) and undone == old @settled.plan)
      or (@future.last() is some(redone) and redone == old @settled.plan)
  }

pub fn App.new(survey: Survey) -> App {
  shading = Shading.of(survey.plan().room, survey.job.sources, survey.job.barriers)
  (layout, figures) = (Frozen.of(survey.layout), Frozen.of(survey))
  var app = App {
    layout,
    settled: layout,
    survey: figures,
    shading: Frozen.of(shading),
    settled_survey: figures,
    cursor: survey.plan().door,
  }

  app.select_person(0)
  app
}

pub fn App.plan(self) -> read Plan { @layout.plan }

// A change counts even if it has been undone.
pub fn App.has_changed_plan(self) -> Bool { not @past.is_empty() or not @future.is_empty() }

pub fn App.move_cursor(edit self, right: Int, down: Int) {
  @cursor = @plan().room.nearest_square(@cursor.x + right, @cursor.y + down)
  if @mode is :dragging(drag, _) { @mode = :dragging(drag, :untried) }
}

pub fn App.sheet_of(self, person: Size) -> read Sheet { @survey.tally.sheets[person] }

// The selected person's stops.
pub fn App.stops(self) -> [Stop] { @plan().stops_of(@person) }

fn App.agenda(self) -> Agenda { Agenda.of(@plan(), @person) }

pub fn App.shield_at_cursor(self) -> Size? {
  if @layout.floor.at(@cursor) is some(:shield(i)) { i } else { none }
}

pub fn App.select_person(edit self, person: Size) {
  @person = person
  @step = @agenda().last_step()
}

pub fn App.cycle_person(edit self, offset: Int) {
  @select_person((@person + offset).floor_mod(@plan().person_count()))
}

// The cursor goes to where the step ends.
pub fn App.cycle_step(edit self, offset: Int) {
  @lists_largest_steps = false
  errands = @agenda().errands
  if errands.is_empty() { return }
  @step = (@step + offset).floor_mod(errands.size)
  @cursor = errands[@step].action.end()
}

pub fn App.toggle_largest_steps(edit self) { @lists_largest_steps = not @lists_largest_steps }

pub fn App.go_to_next_shield(edit self) {
  shields = @plan().shields
  if shields.is_empty() { return }
  next = if @shield_at_cursor() is some(i) { (i + 1) % shields.size } else { 0 }
  @cursor = shields[next].run.middle()
}

pub fn App.toggle_shielded_shading(edit self) {
  @shades_without_shields = not @shades_without_shields
}

// Whether the figures have yet to catch up with the keys.
pub fn App.is_working(self) -> Bool {
  claim result or @has_current_figures()

  @mode is :dragging(_, :untried)
    or @survey.plan() != @plan()
    or @shaded_without_shields != @shades_without_shields
}

spec fn App.has_current_figures(self) -> Bool {
  @survey.plan() == @plan()
    and @shading.shows(
      @plan().room,
      @survey.job.sources,
      if @shades_without_shields { [] } else { @survey.job.barriers },
    )
}

// This is the editor's only slow step.
pub fn App.work_out_figures(edit self) {
  claim not @is_working() and @settled.plan == old @settled.plan

  @follow_cursor()
  if @survey.plan() == @settled.plan { @settled_survey = @survey }
  if @plan() == @settled_survey.plan() {
    @survey = @settled_survey
  } else if @plan() != @survey.plan() {
    @survey = Frozen.of(Survey.of_layout(@layout))
  }

  @shaded_without_shields = @shades_without_shields
  refresh(edit @shading, @survey, @shades_without_shields)
}

// What's drawn. Until the figures catch up, it's the plan that they're of.
pub fn App.as_shown(self) -> App {
  claim result.has_current_figures()
  claim @is_working() or identical(result, self)

  if not @is_working() { return self }
  var shown = App { ..self, mode: :browsing, shades_without_shields: @shaded_without_shields }
  shown.set_layout(Frozen.of(@survey.layout))
  shown
}

fn refresh(edit shading: Frozen<Shading>, survey: Survey, is_without_shields: Bool) {
  (room, sources) = (survey.plan().room, survey.job.sources)
  barriers = if is_without_shields { [] } else { survey.job.barriers }
  if not shading.is_of(room, sources, barriers) {
    shading = Frozen.of(Shading.of(room, sources, barriers))
  }
}
