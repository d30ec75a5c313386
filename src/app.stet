// The state of the editor, and what the user can do to it. There are no ports here.
part editing

import unicode
import ./doses { Sheet }
import ./drags { Drag, Material, Motion }
import ./fields { Field }
import ./floor { Fixture, LayoutProblem }
import ./grid { Square }
import ./job { Task, steps_per_trip, tasks_of }
import ./plan { Plan, Purpose, Stop, Worker }
import ./shading { Shading }
import ./survey { Survey }

// The large parts are frozen, because the state is copied at each key.
pub type App {
  // What's on the screen, including a change that's still being made.
  pub readonly survey: Frozen<Survey>,
  // The same without that change.
  pub readonly settled: Frozen<Survey>,
  pub readonly past: List<Frozen<Plan>> = [],
  future: List<Frozen<Plan>> = [],
  pub mode: Mode = :browsing,
  pub notice: Text = "",
  pub readonly shading: Frozen<Shading>,
  pub readonly cursor: Square,
  // The selected row of the crew's list, which has the workers and then the fitter.
  pub readonly person: Size = 0,
  // The selected row of that person's steps, or 0 if they have none.
  pub readonly step: Size = 0,
  // The person and step that were selected when the last command was given, for Esc to go back to.
  earlier_selection: (Size, Size) = (0, 0),
  pub readonly shades_without_shields: Bool = false,
  // Whether just the person's largest steps are listed. `step` is kept meanwhile, as at any time.
  pub readonly lists_largest_steps: Bool = false,
}
  // The shading is never stale.
  claim @shading.shows(
    @survey.plan.room,
    @survey.job.sources,
    if @shades_without_shields { [] } else { @survey.job.barriers },
  )
  // Whatever replaces the plan, the one before it is a single undo or redo away.
  claim every method {
    @settled.plan == old @settled.plan
      or (@past.last() is some(undone) and undone == old @settled.plan)
      or (@future.last() is some(redone) and redone == old @settled.plan)
  }

pub fn App.new(survey: Survey) -> App {
  shading = Shading.of(survey.plan.room, survey.job.sources, survey.job.barriers)
  settled = Frozen.of(survey)
  var app = App { survey: settled, settled, shading: Frozen.of(shading), cursor: survey.plan.door }
  app.select_person(0)
  app
}

pub fn App.plan(self) -> read Plan { @survey.plan }

// A change counts even if it has been undone.
pub fn App.has_changed_plan(self) -> Bool { not @past.is_empty() or not @future.is_empty() }

pub fn App.move_cursor(edit self, right: Int, down: Int) {
  @cursor = @plan().room.nearest_square(@cursor.x + right, @cursor.y + down)
  if @mode is :dragging(drag, _) { @mode = :dragging(drag, :untried) }
}

pub fn App.person_count(self) -> Size { @plan().workers.size + 1 }

pub fn App.is_fitter(self, person: Size) -> Bool { person == @plan().workers.size }

pub fn App.name_of(self, person: Size) -> Text { @plan().name_of(person) }

pub fn App.sheet_of(self, person: Size) -> read Sheet { @survey.tally.sheets[person] }

// The selected person's stops.
pub fn App.stops(self) -> [Stop] {
  if @is_fitter(@person) { [] } else { @plan().workers[@person].stops }
}

// The selected person's tasks, one for each of their steps.
fn App.tasks(self) -> List<Task> { tasks_of(@plan(), @person) }

fn App.selected_task(self) -> Task? { @tasks().get(@step) }

// How many of the selected worker's steps are installations, which come before their route.
fn App.steps_before_route(self) -> Size {
  if @is_fitter(@person) { return 0 }
  steps_per_trip * @plan().shields.count(shield => shield.installer == some(@person))
}

pub fn App.shield_at_cursor(self) -> Size? {
  if @survey.floor.at(@cursor) is some(:shield(i)) { i } else { none }
}

pub fn App.select_person(edit self, person: Size) {
  @person = person
  @step = max(@tasks().size - 1, 0)
}

pub fn App.cycle_person(edit self, offset: Int) {
  @select_person((@person + offset).floor_mod(@person_count()))
}

// The cursor goes to where the step ends.
pub fn App.cycle_step(edit self, offset: Int) {
  @lists_largest_steps = false
  tasks = @tasks()
  if tasks.is_empty() { return }
  @step = (@step + offset).floor_mod(tasks.size)
  @cursor = match tasks[@step] {
    :walk_to(i) | :work(i) | :wait(i) => @stops()[i].square
    :walk_to_shield(i) | :install(i) | :remove(i) => @plan().shields[i].run.middle()
    :walk_out => @plan().door
  }
}

pub fn App.toggle_largest_steps(edit self) { @lists_largest_steps = not @lists_largest_steps }

pub fn App.go_to_next_shield(edit self) {
  shields = @plan().shields
  if shields.is_empty() { return }
  next = if @shield_at_cursor() is some(i) { (i + 1) % shields.size } else { 0 }
  @cursor = shields[next].run.middle()
}

pub fn App.toggle_shielded_shading(edit self) {
  @shades_without_shields = not @shades_without_shields
  refresh(edit @shading, @survey, @shades_without_shields)
}

fn refresh(edit shading: Frozen<Shading>, survey: Survey, is_without_shields: Bool) {
  (room, sources) = (survey.plan.room, survey.job.sources)
  barriers = if is_without_shields { [] } else { survey.job.barriers }
  if not shading.is_of(room, sources, barriers) {
    shading = Frozen.of(Shading.of(room, sources, barriers))
  }
}
