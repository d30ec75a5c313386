// The state of the editor, and what the user can do to it. There are no ports here.
import ./grid { Square }
import ./plan { Plan }

pub data App { plan: Plan, cursor: Square }

pub fn App.new(plan: Plan) -> App { App { plan, cursor: plan.door } }

pub fn App.move_cursor(edit self, right: Int, down: Int) {
  @cursor = @plan.room.nearest_square(@cursor.x + right, @cursor.y + down)
}
