import ./corridor { corridor, shield_at }
import ./driver { Driver }

fn shielded_corridor() -> Driver { Driver.new(corridor(10, [shield_at(2, 10)])) }

test "a shield's values are edited, and an empty answer keeps one" {
  var driver = shielded_corridor()
  expect driver.press("ge").contains("Percent of the radiation that S1 lets through [10]:")
  _ = driver.press("20\r\r0\r")
  expect driver.app.plan() == corridor(10, [shield_at(2, 20, 2, 0)])
  expect driver.app.mode is :browsing
}

test "a longer stay turns the advice around" {
  var driver = shielded_corridor()
  expect driver.press("←←\r 20 \r").contains("recommended")
}

test "a number that's out of range is asked for again" {
  var driver = shielded_corridor()
  answer = each("101", "-1", "1.5", "q", "99999999999999999999")
  expect driver.press("ge{answer}\r").contains("That has to be a whole number from 0 to 100.")
  expect driver.app.plan() == corridor(10, [shield_at(2, 10)])
  expect driver.press("7\r\r\r").contains("S1 passes 7%")
}

test "Esc takes back every answer of a form" {
  var driver = shielded_corridor()
  before = driver.press("g")
  _ = driver.press("e90\r30\r\x1b")
  expect driver.press("") == before and driver.app.past.is_empty()
}

test "a whole form is undone and redone as one change" {
  var driver = shielded_corridor()
  before = driver.press("g")
  after = driver.press("e90\r30\r20\r")
  expect after != before and driver.press("u") == before
  expect driver.press("u").contains("nothing to undo")
  expect driver.press("U") == after
  expect driver.press("ue5\r\r\rU").contains("nothing to redo")
}

test "the room can't shrink past what's in it" {
  var driver = shielded_corridor()
  expect driver.press("→→→r3\r").contains("Not possible: something is outside the room.")
  expect driver.press("3.5\r2\r").contains("Room 3.5 × 2.0 m")
  expect driver.app.cursor.x == 6
}
