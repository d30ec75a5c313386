import ./driver { Driver }
import ./grid { Room, Square }
import ./plan { Plan }

test "the cursor starts at the door, and stops at the room's edge" {
  var driver = Driver.new(Plan.empty())
  expect driver.press("").contains("Room 11.0 × 6.0 m")
  expect driver.press("←↓").contains("0.0, 5.5 m")
  expect driver.press("→→→↑").contains("1.5, 5.0 m")
  expect driver.press("\x1b[1;2C").contains("4.0, 5.0 m")
}

test "a large room scrolls with the cursor" {
  room = Room { width: 100, height: 100 }
  var driver = Driver.new(Plan { ..Plan.empty(), room, door: Square { x: 99, y: 99 } })
  expect driver.press("").contains("Dr")
  expect not driver.press("←".repeat(60)).contains("Dr")
}
