// Changes to the plan. A change is shown as it's made, and is finished by the last Enter. Until
// then, Esc takes all of it back.
part of app

pub type Mode = browsing | dragging(Drag, Placement) | asking(Form) | reading_help

// Whether a drag could end at the cursor. Trying that is a step of its own, so that the squares
// which the cursor only passes during a wait are skipped.
pub type Placement = untried | possible | impossible

// The questions that are left, and what's been typed for the first.
pub data Form { fields: List<Field>, typed: Text = "" } where not fields.is_empty()

// Shows a changed plan. If it can't be carried out, this says why and returns false.
fn App.propose(edit self, plan: Plan) -> Bool {
  claim if result { @plan() == plan } else { identical(self, App { ..old self, notice: @notice }) }

  layout = Layout.of(plan) catch e { return @refuse(e.reason) }
  @set_draft(Frozen.of(layout))
  true
}

fn App.refuse(edit self, reason: Str) -> Bool {
  @notice = "Not possible: {reason}."
  false
}

fn App.set_draft(edit self, layout: Frozen<Layout>) {
  @selection = @selection.carried(@plan(), layout.plan)
  @draft = layout
  @cursor = @plan().room.nearest_square(@cursor.x, @cursor.y)
}

// Asks these questions, and finishes the change when there are none left.
fn App.ask(edit self, fields: [Field]) {
  if fields.is_empty() { @finish_change() } else { @mode = :asking(Form { fields }) }
}

fn App.finish_change(edit self) {
  @mode = :browsing
  if @plan() == @finished.plan { return }
  @past.push(Frozen.of(@finished.plan))
  @future.clear()
  @finished = @draft
}

pub fn App.remember_selection(edit self) { @earlier_selection = @selection }

pub fn App.cancel(edit self) {
  claim @plan() == old @finished.plan and @finished.plan == old @finished.plan

  @mode = :browsing
  @notice.clear()
  @set_draft(@finished)
  @selection = @earlier_selection
}

// An empty answer keeps the value that's there.
pub fn App.answer(edit self) {
  :asking(form) = copy @mode else return
  answer = unicode.trim(form.typed)
  if not answer.is_empty() {
    @mode = :asking(Form { fields: form.fields })
    var plan = copy @plan()
    form.fields[0].set(edit plan, answer) catch e {
      @notice = e.message
      return
    }

    if not @propose(plan) { return }
  }

  @notice.clear()
  @ask(form.fields[1..])
}

pub fn App.undo(edit self) {
  plan = @past.pop() else return @notice.add("There's nothing to undo.")
  @future.push(Frozen.of(@finished.plan))
  @finished = restored(plan)
  @set_draft(@finished)
}

pub fn App.redo(edit self) {
  plan = @future.pop() else return @notice.add("There's nothing to redo.")
  @past.push(Frozen.of(@finished.plan))
  @finished = restored(plan)
  @set_draft(@finished)
}

// Only plans are kept for undo, since a layout is as large as its room.
fn restored(plan: Plan) -> Frozen<Layout> {
  Frozen.of(Layout.of(plan) catch _ { panic("a plan that was finished is possible") })
}

pub fn App.start_drawing(edit self, material: Material) { @start_drag(:draw(material)) }

pub fn App.start_moving(edit self) {
  match @pick_target() {
    some(:fixture(fixture)) => @start_drag(:move(fixture))
    some(:stop(_, _)) => @start_drag(:move_stops)
    none => @notice = "There's nothing here to move."
  }
}

fn App.start_drag(edit self, motion: Motion) {
  @mode = :dragging(Drag { start: @cursor, motion }, :untried)
}

// Shows the plan as it would be if the drag ended at the cursor.
pub fn App.follow_cursor(edit self) {
  :dragging(drag, :untried) = @mode else return
  is_possible = match drag.applied(@finished.plan, @cursor) {
    some(plan) => @propose(plan)
    none => @refuse(LayoutProblem.outside_room.message)
  }

  // Otherwise the doses on the screen would be those of where the cursor was before.
  if not is_possible { @set_draft(@finished) }
  @mode = :dragging(drag, if is_possible { :possible } else { :impossible })
}

pub fn App.finish_drag(edit self) {
  @follow_cursor()
  :dragging(drag, :possible) = @mode else return
  plan = @plan()
  @ask(match drag.motion {
    :draw(:wall) | :move(_) | :move_stops => []
    :draw(:pipe) => @fields_of(:fixture(:pipe(plan.pipes.size - 1)))
    :draw(:shield) => @fields_of(:fixture(:shield(plan.shields.size - 1)))
  })
}

pub fn App.resize_room(edit self) { @ask([:room_width, :room_height]) }

pub type Target = fixture(Fixture) | stop(worker: Size, index: Size)

// Returns what's drawn on top at the cursor. Of several visits to one square, it prefers that of
// the selected step.
fn App.target(self) -> Target? {
  stops = @stops()
  if @agenda().errands.get(@selection.step) is some(errand)
      and errand.task.stop() is some(i)
      and stops[i].square == @cursor {
    return :stop(@selection.person, i)
  }

  if stops.find_last_where(stop => stop.square == @cursor) is some(i) {
    return :stop(@selection.person, i)
  }

  if @draft.floor.at(@cursor) is some(fixture) { return :fixture(fixture) }
  for person, worker in reverse @plan().workers {
    if worker.stops.find_last_where(stop => stop.square == @cursor) is some(i) {
      return :stop(person, i)
    }
  }

  none
}

fn App.fields_of(self, target: Target) -> List<Field> {
  match target {
    :fixture(:door | :wall(_)) => []
    :fixture(:pipe(i)) => [:strength(i)]
    :fixture(:shield(i)) => [:passes(i), :install_time(i), :removal_time(i)]
    :stop(worker, i) if @plan().workers[worker].stops[i].purpose is :turn => []
    :stop(worker, i) => [:stop_time(worker, i)]
  }
}

// Whoever owns a stop is selected, so that it's plain whose route is being changed.
fn App.pick_target(edit self) -> Target? {
  target = @target()
  if target is some(:stop(worker, _)) and worker != @selection.person { @select_person(worker) }
  target
}

pub fn App.edit_values(edit self) {
  fields = if @pick_target() is some(target) { @fields_of(target) } else { [] }
  if fields.is_empty() {
    return @notice.add("Put the cursor on a pipe, a shield, a work spot or a waiting area.")
  }

  @ask(fields)
}

pub fn App.choose_fitters(edit self) {
  shield = @shield_at_cursor() else return @notice.add("Put the cursor on a shield.")
  @ask([:installer(shield), :remover(shield)])
}

pub fn App.delete(edit self) {
  var plan = copy @plan()
  match @pick_target() {
    some(:fixture(:wall(i))) => plan.walls.remove(i)
    some(:fixture(:pipe(i))) => plan.pipes.remove(i)
    some(:fixture(:shield(i))) => plan.shields.remove(i)
    some(:stop(worker, i)) => plan.workers[worker].stops.remove(i)
    some(:fixture(:door)) => return @notice.add("The door can be moved, but not deleted.")
    none => return @notice.add("There's nothing here to delete.")
  }

  if @propose(plan) { @finish_change() }
}

pub fn App.add_worker(edit self) {
  var plan = copy @plan()
  worker = plan.workers.size
  plan.workers.push(Worker { name: plan.suggested_name() })
  if not @propose(plan) { return }
  @select_person(worker)
  @ask([:worker_name(worker)])
}

// The fitter's route follows from the shields, so only a worker's can be changed.
fn App.worker_to_change(edit self) -> Size? {
  worker = @plan().as_worker(@selection.person)
  if worker is none { @notice = "Select a worker with Tab, or add one with n." }
  worker
}

pub fn App.rename_worker(edit self) {
  if @worker_to_change() is some(worker) { @ask([:worker_name(worker)]) }
}

pub fn App.edit_allowance(edit self) { @ask([:allowance(@selection.person)]) }

pub fn App.remove_worker(edit self) {
  worker = @worker_to_change() else return
  var plan = copy @plan()
  plan.remove_worker(worker)
  if not @propose(plan) { return }
  @select_person(max(worker - 1, 0))
  @finish_change()
}

// The new stop goes in the middle of the selected walk, or after the selected stay. From a trip to
// a shield, it goes at the nearer end of the route. The walk that leaves it is then selected, so
// that stops can be added one after another.
pub fn App.add_stop(edit self, purpose: Purpose) {
  @lists_largest_steps = false
  worker = @worker_to_change() else return
  index = @agenda().stops_before(@selection.step)
  var plan = copy @plan()
  plan.workers[worker].stops.insert(index, Stop { square: @cursor, purpose })
  if not @propose(plan) { return }
  @selection.step = @agenda().step_leaving(index)
  @ask(@fields_of(:stop(worker, index)))
}
