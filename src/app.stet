// The state of the editor, and what the user can do to it. There are no ports here.
part editing

import unicode
import ./agenda { Agenda }
import ./drags { Drag, Material, Motion }
import ./fields { Field }
import ./figures { Figures }
import ./floor { Fixture, LayoutProblem }
import ./grid { Square }
import ./layout { Impossible, Layout }
import ./plan { Plan, Purpose, Stop, Worker }
import ./selection { Selection }
import ./survey { Survey }

// The keys change the plan at once. Its figures can take many seconds, so they follow in
// `work_out_figures`. The large parts are frozen, because the state is copied at each key.
pub type App {
  // The plan as the keys have left it, including a change that's half made. Commands start from it.
  draft: Frozen<Layout>,
  // The plan as of the last finished change. It's what is saved, and what Esc goes back to.
  pub readonly finished: Frozen<Layout>,
  // These were worked out last, and may be of an earlier draft. They're only for drawing.
  pub readonly figures: Figures,
  pub readonly past: List<Frozen<Plan>> = [],
  future: List<Frozen<Plan>> = [],
  pub mode: Mode = :browsing,
  pub notice: Text = "",
  pub readonly cursor: Square,
  // This and the cursor are places in the draft.
  pub readonly selection: Selection,
  // What was selected when the last command was given, for Esc to go back to.
  earlier_selection: Selection,
  pub readonly wants_unshielded_shading: Bool = false,
  // Whether just the person's largest steps are listed. A step is selected meanwhile too.
  pub readonly lists_largest_steps: Bool = false,
}
  // Whatever replaces the plan, the one before it is a single undo or redo away.
  claim every method {
    @finished.plan == old @finished.plan
      or (@past.last() is some(undone) and undone == old @finished.plan)
      or (@future.last() is some(redone) and redone == old @finished.plan)
  }

pub fn App.new(take survey: Survey) -> App {
  layout = Frozen.of(survey.layout)
  selection = Selection.of(layout.plan, 0)
  App {
    draft: layout,
    finished: layout,
    figures: Figures.new(survey),
    cursor: layout.plan.door,
    selection,
    earlier_selection: selection,
  }
}

pub fn App.plan(self) -> read Plan { @draft.plan }

// A change counts even if it has been undone.
pub fn App.has_changed_plan(self) -> Bool { not @past.is_empty() or not @future.is_empty() }

pub fn App.move_cursor(edit self, right: Int, down: Int) {
  @cursor = @plan().room.nearest_square(@cursor.x + right, @cursor.y + down)
  if @mode is :dragging(drag, _) { @mode = :dragging(drag, :untried) }
}

// The selected person's stops.
pub fn App.stops(self) -> [Stop] { @plan().stops_of(@selection.person) }

fn App.agenda(self) -> Agenda { Agenda.of(@plan(), @selection.person) }

fn App.shield_at_cursor(self) -> Size? { @draft.floor.shield_at(@cursor) }

pub fn App.select_person(edit self, person: Size) { @selection = Selection.of(@plan(), person) }

pub fn App.cycle_person(edit self, offset: Int) {
  @select_person((@selection.person + offset).floor_mod(@plan().person_count()))
}

// The cursor goes to where the step ends.
pub fn App.cycle_step(edit self, offset: Int) {
  @lists_largest_steps = false
  errands = @agenda().errands
  if errands.is_empty() { return }
  @selection.step = (@selection.step + offset).floor_mod(errands.size)
  @cursor = errands[@selection.step].action.end()
}

pub fn App.toggle_largest_steps(edit self) { @lists_largest_steps = not @lists_largest_steps }

pub fn App.go_to_next_shield(edit self) {
  shields = @plan().shields
  if shields.is_empty() { return }
  next = if @shield_at_cursor() is some(i) { (i + 1) % shields.size } else { 0 }
  @cursor = shields[next].run.middle()
}

pub fn App.toggle_shielded_shading(edit self) {
  @wants_unshielded_shading = not @wants_unshielded_shading
}

// Whether the figures have yet to catch up with the keys.
pub fn App.is_working(self) -> Bool {
  claim result or @figures.are_of(@plan(), @wants_unshielded_shading)

  @mode is :dragging(_, :untried) or not @figures.are_of(@plan(), @wants_unshielded_shading)
}

// This is the editor's only slow step.
pub fn App.work_out_figures(edit self) {
  claim not @is_working() and @finished.plan == old @finished.plan

  @follow_cursor()
  @figures = @figures.updated(@draft, @finished.plan, @wants_unshielded_shading)
}
