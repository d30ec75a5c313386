import ./builders { point, shield }
import ./corridor { corridor }
import ./driver { Driver, panel_rows }
import ./example
import ./grid { Room, Square }
import ./plan { Plan }
import ./radiation { rates_at }

test "the cursor starts at the door, and stops at the room's edge" {
  var driver = Driver.new(Plan.empty())
  expect driver.press("").contains("Room 11.0 × 6.0 m")
  expect driver.press("←↓").contains("0.0, 5.5 m")
  expect driver.press("→→→↑").contains("1.5, 5.0 m")
  expect driver.press("\x1b[1;2C").contains("4.0, 5.0 m")
}

test "a large room scrolls with the cursor" {
  room = Room { width: 100, height: 100 }
  var driver = Driver.new(Plan { ..Plan.empty(), room, door: Square { x: 99, y: 99 } })
  expect driver.press("").contains("Dr")
  expect not driver.press("←".repeat(60)).contains("Dr")
}

test "the room is shaded by dose rate, with the shields or without" {
  var driver = Driver.new(corridor(10, [shield(point(2, 0), 10)]))
  shielded = driver.press("←←")
  expect shielded.contains("══▓▓S1::W1••Dr .") and shielded.contains("2.0, 0.0 m · 90.0 µSv/h")

  bare = driver.press("v")
  expect bare.contains("══▓▓S1▒▒W1••Dr::") and bare.contains("2.0, 0.0 m · 900.0 µSv/h")
  expect bare.contains("shaded with no shields")
  expect driver.press("v") == shielded
}

test "the shading and the rate at the cursor follow each change, and its undoing" {
  // Each of these ends with the cursor on Ana's work spot.
  (keys, squares, rate) = each(
    ("ge50\r\r\r→→", "══▓▓S1░░W1••Dr::", "450.0"),  // the shield's percentage
    ("g←←e360\r→→→→", "══▒▒S1 .W1••Dr  ", "9.0"),   // the pipe's strength
    ("g←←m→\r→→→", "▓▓══S1░░W1••Dr..", "160.0"),    // the pipe's place
    ("gm→→→→→\r←←←", "══▓▓▓▓▒▒W1••DrS1", "900.0"),  // the shield's place
  )
  var driver = Driver.new(corridor(10, [shield(point(2, 0), 10)]))
  changed = driver.press(keys)
  expect changed.contains(squares) and changed.contains("2.0, 0.0 m · {rate} µSv/h")

  undone = driver.press("u")
  expect undone.contains("══▓▓S1::W1••Dr .") and undone.contains("2.0, 0.0 m · 90.0 µSv/h")
}

test "every square shows its own rate, at the cursor and in its shade" {
  // With nobody in the room, only the fixtures cover the shading.
  var driver = Driver.new(Plan { ..example.pump_room(), workers: [], shields: [] })
  survey = copy driver.app.figures.survey
  rows = driver.press("").lines().map(row => row.char_list())
  bands = [(3000, "▓▓"), (1000, "▒▒"), (300, "░░"), (100, "::"), (30, ".."), (10, " ."), (0, "  ")]
  for i in 0..survey.plan().room.area() {
    square = survey.plan().room.square_at(i)
    if survey.layout.floor.at(square) is not none { continue }
    rate = rates_at([square], survey.job.sources, [])[0]
    band = bands.first_where(((from, _)) => rate >= from * 1000) else panic("no rate is below 0")
    drawn = rows[1 + square.y][1 + 2 * square.x..]
    expect "{drawn[0]}{drawn[1]}" == band.1

    tenths = rate.ceil_div(100)
    expect driver.go_to(square).contains(" m · {(tenths / 10).with_commas()}.{tenths % 10} µSv/h")
  }
}

test "the line below the room says what the cursor is on" {
  var driver = Driver.new(corridor(10, [shield(point(2, 0), 10)]))
  expect driver.press("←←←←").contains("S1 passes 10%, 2 min to install, 1 to remove")
  expect driver.press("←←").contains("Pipe, each square 3,600 µSv/h at 1 m")
}

test "the cursor's line reads Working… until the new figures show" {
  var driver = Driver.new(example.pump_room())
  (begun, last) = each(
    ("l50", "\r"),
    ("ge9", "\r"),
    ("g", "x"),
    ("", "X"),
    ("gx", "u"),
    ("gxu", "U"),
    ("gm", "←"),
    ("gm←", "\x1b"),
    ("", "v"),
  )
  before = driver.press(begun)
  waiting = driver.first_screen_after(last)
  expect waiting.lines()[21].trim() == "Working…"
  expect panel_rows(waiting, "Crew, µSv") == panel_rows(before, "Crew, µSv")

  after = driver.press("")
  expect not after.contains("Working…") and after.lines()[21].contains("µSv/h")
  expect after.lines()[..21] != before.lines()[..21]
}

test "a key that changes no figure isn't followed by a wait" {
  var driver = Driver.new(example.pump_room())
  _ = driver.press(each("", "gm←", "ge9\r"))
  expect not driver.first_screen_after(each("\t", "o", "]", "\r")).contains("Working…")
}
