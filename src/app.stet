// The state of the editor, and what the user can do to it. There are no ports here.
import ./grid { Square }
import ./plan { Plan }
import ./shading { Shading }
import ./survey { Survey }

// The large parts are frozen, because the state is copied at each key.
pub data App {
  survey: Frozen<Survey>,
  shading: Frozen<Shading>,
  cursor: Square,
  shades_without_shields: Bool = false,
}

pub fn App.new(survey: Survey) -> App {
  shading = Shading.of(survey.plan.room, survey.job.sources, survey.job.barriers())
  App { survey: Frozen.of(survey), shading: Frozen.of(shading), cursor: survey.plan.door }
}

pub fn App.plan(self) -> read Plan { @survey.plan }

pub fn App.move_cursor(edit self, right: Int, down: Int) {
  @cursor = @plan().room.nearest_square(@cursor.x + right, @cursor.y + down)
}

pub fn App.toggle_shielded_shading(edit self) {
  @shades_without_shields = not @shades_without_shields
  @refresh_shading()
}

fn App.refresh_shading(edit self) {
  (room, sources) = (@plan().room, @survey.job.sources)
  barriers = if @shades_without_shields { [] } else { @survey.job.barriers() }
  if not @shading.is_of(room, sources, barriers) {
    @shading = Frozen.of(Shading.of(room, sources, barriers))
  }
}
