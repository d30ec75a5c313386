// The two examples in README.md, key for key.
import ./driver { Driver }
import ./example
import ./plan { Plan }

const shift_up = "\x1b[1;2A"
const shift_right = "\x1b[1;2C"
const shift_left = "\x1b[1;2D"

test "the example room is improved as the README says" {
  var driver = Driver.new(example.pump_room())
  driver.expect_rows("", ["Whole crew 948.6"])
  driver.expect_rows("gm←←\r", ["Whole crew 768.5"])
  expect driver.press("").contains("not worth it")
  expect not driver.press("gx").contains("not worth it")
  driver.expect_rows("", ["Whole crew 586.3"])
}

test "an empty room gets its first advice as the README says" {
  var driver = Driver.new(Plan.empty())
  _ = driver.press(shift_up + shift_right.repeat(3) + "p\r2000\r")
  driver.expect_rows("nAna\r" + shift_left.repeat(2) + "w240\r", ["Whole crew 320.4"])
  driver.expect_rows(shift_right + "↑s↓↓\r\r\r\r", [
    "S1 saves 240.2 costs 79.8 recommended",
    "Whole crew 160.0",
  ])
}
