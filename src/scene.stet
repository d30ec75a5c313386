// What the room and the lists show. Until the figures catch up with the keys, that's the plan that
// they're of, so nothing here leads to the draft.
import ./app { App }
import ./doses { Sheet }
import ./drags { Drag }
import ./figures { Figures }
import ./grid { Square }
import ./plan { Allowance, Plan, Stop }
import ./selection { Selection }
import ./survey { Survey }

pub type Scene {
  pub readonly figures: Figures,
  pub readonly cursor: Square,
  pub readonly selection: Selection,
  // A drag that can't end at the cursor.
  pub readonly refused_drag: Drag? = none,
}

pub fn Scene.of(app: App) -> Scene {
  claim identical(result.figures, app.figures)
  claim app.is_working()
    or (result.figures.are_of(app.plan(), app.wants_unshielded_shading)
      and result.cursor == app.cursor
      and result.selection == app.selection)

  if app.is_working() {
    shown = app.figures.survey.plan()
    return Scene {
      figures: app.figures,
      cursor: shown.room.nearest_square(app.cursor.x, app.cursor.y),
      selection: app.selection.carried(app.plan(), shown),
    }
  }

  refused_drag: Drag? = if app.mode is :dragging(drag, :impossible) { drag } else { none }
  Scene { figures: app.figures, cursor: app.cursor, selection: app.selection, refused_drag }
}

pub fn Scene.survey(self) -> read Survey { @figures.survey.value }

pub fn Scene.plan(self) -> read Plan { @survey().plan() }

// These three are the selected person's.
pub fn Scene.sheet(self) -> read Sheet { @survey().tally.sheets[@selection.person] }

pub fn Scene.stops(self) -> [Stop] { @plan().stops_of(@selection.person) }

pub fn Scene.allowance(self) -> Allowance? { @plan().allowance_of(@selection.person) }
