// What the planner has drawn.
import ./grid { Room, Square }

// Everyone comes in and leaves by the door.
pub data Plan { room: Room, door: Square }

// This room fits a terminal of 80 by 24.
pub fn Plan.empty() -> Plan {
  Plan { room: Room { width: 22, height: 12 }, door: Square { x: 0, y: 11 } }
}
