// What each list says: the crew's totals, one person's steps, and the advice on shields.
import extra/tui { Color, Style }
import ./allowances { first_step_over, stay_time }
import ./doses { Dose }
import ./listing { Entry, Line, border_columns, height_for, title_margin }
import ./plan { Plan, crew_name, shield_label }
import ./ranking { largest_steps }
import ./scene { Scene }
import ./verdicts { Outcome, Verdict }
import ./wording { dose_text, with_name }

const time_end_column = 19

const all_at_once_warning = Line {
  left: "Delete one at a time: all at once is worse.",
  style: Style { color: :yellow, bold: true },
}

// `width` includes the border, here and in the other lists.
pub fn crew(scene: Scene, width: Int, max_entries: Size) {
  people: List<Size> = List.filled_by(scene.plan().person_count(), person => person)
  entries: List<Entry> = people.map(person => [person_line(scene, person, width - border_columns)])
  over_count = people.count(person => scene.survey().is_over(person))
  title = if over_count == 0 { "Crew, µSv" } else { "Crew, µSv · {over_count} over" }
  total = Line { left: crew_name, right: dose_text(scene.survey().tally.total) }
  listing.show(title, height_for(entries, max_entries), entries, scene.selection.person, total)
}

fn person_line(scene: Scene, person: Size, columns: Int) -> Line {
  var line = Line { left: "", right: dose_text(scene.survey().tally.sheets[person].total) }
  if scene.plan().allowance_of(person) is some(limit) {
    line.right.add(" of {limit.with_commas()}")
  }

  if scene.survey().is_over(person) {
    line.right.add(" over")
    line.style = Style { color: :red }
  }

  line.left =
    with_name("", scene.plan().name_of(person), "", columns - tui.display_width(line.right) - 1)
  line
}

pub fn steps_in_order(scene: Scene, width: Int) {
  title = title_of(scene, "'s steps, µSv", width)
  listing.show(
    title,
    :fill,
    step_entries(scene),
    scene.selection.step,
    total_line(scene),
    stay_line(scene),
  )
}

pub fn steps_by_dose(scene: Scene, width: Int) {
  all = step_entries(scene)
  largest = largest_steps(scene.sheet())
  var entries: List<Entry> = largest.listed.map(i => all[i])

  // With this row, the list adds up to its total. The step that takes someone over has a dose, so
  // if that's left out, the row is there to carry its mark.
  if largest.rest > 0 {
    others = (all.size - largest.listed.size).with_noun("other step")
    is_marked = marked_step(scene) is some(i) and not largest.listed.has(i)
    entries.push([
      Line {
        left: others,
        right: marked_dose(largest.rest, is_marked),
        style: Style { dim: true },
      },
    ])
  }

  listing.show(
    title_of(scene, "'s largest steps, µSv", width),
    :fill,
    entries,
    none,
    total_line(scene),
  )
}

// Only the ending says which list this is, so it's the name that gives way.
fn title_of(scene: Scene, ending: Str, width: Int) -> Text {
  with_name("", scene.plan().name_of(scene.selection.person), ending, width - title_margin)
}

// The selected person's steps, in the order of the job.
fn step_entries(scene: Scene) -> List<Entry> {
  (sheet, marked) = (scene.sheet(), marked_step(scene))
  List.filled_by(sheet.steps.size, i => {
    step = sheet.steps[i]
    (task, time) = (wording.task_text(scene, step.activity.task), wording.time_text(step.activity))
    [
      Line {
        left: "{task} ".pad_end(time_end_column - time.size) + time,
        right: marked_dose(step.dose, marked == some(i)),
      },
    ]
  })
}

fn marked_step(scene: Scene) -> Size? { first_step_over(scene.sheet(), scene.allowance()) }

fn marked_dose(dose: Dose, is_marked: Bool) -> Text {
  if is_marked { "! {dose_text(dose)}" } else { dose_text(dose) }
}

fn total_line(scene: Scene) -> Line {
  Line { left: "Total", right: dose_text(scene.sheet().total) }
}

fn stay_line(scene: Scene) -> Line? {
  (sheet, allowance) = (scene.sheet(), try scene.allowance())
  if not (try sheet.steps.get(scene.selection.step)).activity.task.is_stay() { return none }
  match stay_time(sheet, scene.selection.step, allowance) {
    some(minutes) => Line { left: "Stay time {minutes.with_commas()} min" }
    none => Line { left: "No stay time", style: Style { color: :red } }
  }
}

pub fn shields(scene: Scene, width: Int, max_entries: Size) {
  verdicts = scene.survey().verdicts
  entries = List.filled_by(
    verdicts.size,
    i => verdict_entry(scene.plan(), i, verdicts[i], width - border_columns),
  )
  total = Line {
    left: "Whole crew with no shields",
    right: dose_text(scene.survey().unshielded_total),
  }

  warning: Line? = if scene.survey().deleting_all_is_worse { all_at_once_warning } else { none }
  height = height_for(entries, max_entries, warning)
  selected = scene.survey().layout.floor.shield_at(scene.cursor)
  listing.show("Shields, µSv", height, entries, selected, total, warning)
}

// Uses the first layout in which no figure is cut short. A name is only shortened on a second row.
fn verdict_entry(plan: Plan, shield: Size, verdict: Verdict, columns: Int) -> Entry {
  (label, saves, costs) = (shield_label(shield), dose_text(verdict.saves), dose_text(verdict.costs))
  advice = advice_line(plan, verdict.outcome, columns)
  aligned = Line { ..advice, left: "{label} saves {saves.pad_start(7)} costs {costs.pad_start(7)}" }
  if aligned.fits(columns) { return [aligned] }

  tight = Line { ..advice, left: "{label} saves {saves} costs {costs}" }
  if tight.fits(columns) { return [tight] }

  figures = Line { ..tight, right: "" }
  if figures.fits(columns) { return [figures, advice] }

  cost = "costs {costs}"
  beside_cost = advice_line(plan, verdict.outcome, columns - cost.size - 1)
  [Line { ..figures, left: "{label} saves {saves}" }, Line { ..beside_cost, left: cost }]
}

fn advice_line(plan: Plan, outcome: Outcome, columns: Int) -> Line {
  (right, color): (Text, Color) = match outcome {
    :recommended => ("recommended", :green)
    :no_net_gain => ("no net gain", :red)
    :too_much_for(person) => (with_name("too much for ", plan.name_of(person), "", columns), :red)
    :not_worth_it => ("not worth it", :red)
    :in_the_way(worker) => (with_name("in ", plan.name_of(worker), "'s way", columns), :yellow)
  }

  Line { left: "", right, style: Style { color } }
}
