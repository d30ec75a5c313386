// The values in a plan that the user types in.
import ./grid { Side, max_side, meters, squares_per_meter }
import ./plan {
  Allowance, Minutes, Name, Plan, max_allowance, max_minutes, shield_label, stop_label,
}
import ./radiation { Percent, Strength, max_strength }

pub type Field =
  | strength(pipe: Size)
  | passes(shield: Size)
  | install_time(shield: Size)
  | removal_time(shield: Size)
  | installer(shield: Size)
  | remover(shield: Size)
  | stop_time(worker: Size, stop: Size)
  | worker_name(Size)
  | allowance(person: Size)
  | room_width
  | room_height

pub data BadAnswer { message: Text }

const no_allowance = "none"

pub fn Field.question(self, plan: Plan) -> Text {
  match self {
    :strength(_) => "µSv/h at 1 m from each square of the pipe"
    :passes(i) => "Percent of the radiation that {shield_label(i)} lets through"
    :install_time(i) => "Minutes to install {shield_label(i)}"
    :removal_time(i) => "Minutes to remove {shield_label(i)}"
    :installer(i) => "Who installs {shield_label(i)}"
    :remover(i) => "Who removes {shield_label(i)}"
    :stop_time(worker, i) => "Minutes at {stop_label(plan.workers[worker].stops, i)}"
    :worker_name(_) => "Worker's name"
    :allowance(_) => "Allowance in µSv, or {no_allowance}"
    :room_width => "Meters from left to right"
    :room_height => "Meters from top to bottom"
  }
}

pub fn Field.value(self, plan: Plan) -> Text {
  match self {
    :strength(i) => "{plan.pipes[i].strength}"
    :passes(i) => "{plan.shields[i].passes_percent}"
    :install_time(i) => "{plan.shields[i].install_minutes}"
    :removal_time(i) => "{plan.shields[i].removal_minutes}"
    :installer(i) => plan.name_of(plan.installer_of(i))
    :remover(i) => plan.name_of(plan.remover_of(i))
    :stop_time(worker, i) => match plan.workers[worker].stops[i].purpose {
      :work(minutes) | :wait(minutes) => "{minutes}"
      :turn => panic("nobody is asked how long a turn takes")
    }
    :worker_name(i) => plan.workers[i].name
    :allowance(person) => plan.allowance_of(person).map(limit => "{limit}") else no_allowance
    :room_width => meters(plan.room.width)
    :room_height => meters(plan.room.height)
  }
}

pub fn Field.set(self, edit plan: Plan, answer: Str) {
  match self {
    :strength(i) => plan.pipes[i].strength = whole_number(answer, 1, max_strength)
    :passes(i) => plan.shields[i].passes_percent = whole_number(answer, 0, 100)
    :install_time(i) => plan.shields[i].install_minutes = whole_number(answer, 0, max_minutes)
    :removal_time(i) => plan.shields[i].removal_minutes = whole_number(answer, 0, max_minutes)
    :installer(i) => plan.set_installer(i, person_named(plan, answer))
    :remover(i) => plan.set_remover(i, person_named(plan, answer))
    :stop_time(worker, i) => match edit plan.workers[worker].stops[i].purpose {
      :work(minutes) | :wait(minutes) => minutes = whole_number(answer, 0, max_minutes)
      :turn => panic("nobody is asked how long a turn takes")
    }
    :worker_name(i) => plan.workers[i].name = name_for(i, plan, answer)
    :allowance(person) => plan.set_allowance(person, allowance(answer))
    :room_width => plan.room.width = side(answer)
    :room_height => plan.room.height = side(answer)
  }
}

// A worker may keep their own name, even if a saved plan gave it to someone else too.
fn name_for(worker: Size, plan: Plan, answer: Str) -> Name {
  if answer != plan.workers[worker].name and plan.uses_name(answer) {
    fail BadAnswer { message: "That name is taken." }
  }

  Name.of(answer) else fail BadAnswer { message: "That has to be a name." }
}

fn person_named(plan: Plan, answer: Str) -> Size {
  plan.person_named(answer) else fail BadAnswer { message: "Nobody has that name." }
}

fn allowance(answer: Str) -> Allowance? {
  if answer == no_allowance { return none }
  whole_number(answer, 1, max_allowance) catch e {
    fail BadAnswer { message: "{e.message} Type {no_allowance} for no allowance." }
  }
}

// Commas are optional, but an answer that has one has to be just as the number is printed.
fn whole_number(answer: Str, low: Int, high: Int) -> Int {
  claim if succeeds { low <= result <= high }

  if answer.replace(",", "").to_int() is some(number)
      and low <= number <= high
      and (not answer.has(',') or answer == number.with_commas()) {
    return number
  }

  fail BadAnswer { message: "That has to be a whole number from {low} to {high.with_commas()}." }
}

type Meters = Decimal(1)

fn side(answer: Str) -> Side {
  tenths_per_square = 10 / squares_per_meter
  if Meters.read(answer) is some(length)
      and length.units % tenths_per_square == 0
      and Side.of(length.units / tenths_per_square) is some(squares) {
    return squares
  }

  fail BadAnswer {
    message: "That has to be a length from {meters(1)} to {meters(max_side)}, in half meters.",
  }
}

expect side("7") == 14 and side("0.5") == 1 and side("50.0") == 100
expect side(each("0", "-1", "7.2", "7.51", "50.5", "wide")) fails BadAnswer { .. }
