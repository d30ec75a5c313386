// The shading on terminals with many colors, few or none.
import tasks
import extra/tui
import ./main { run_editor, terminal_frame }

with main

// What the eye can tell of one column.
data Look { char: Char, background: tui.Color }

fn looks_of(row: [tui.Run]) -> List<Look> {
  row.flat_map(run => run.text.char_list().map(char => {
    (color, background) = (run.style.color, run.style.background)
    Look { char: if color == background and color is not :usual { ' ' } else { char }, background }
  }))
}

test "on any terminal, no two bands look alike, and the room is shaded as the legend says" {
  run_as_written()
  (name, value) = each(
    ("TERM", "xterm"),
    ("TERM", "screen"),
    ("TERM", "linux"),
    ("TERM", "dumb"),
    ("TERM", "xterm-256color"),
    ("COLORTERM", "truecolor"),
    ("NO_COLOR", "1"),
  )
  Env.vars["TERM"] = "xterm"
  Env.vars[name] = value
  Env.arguments = []
  Stdin.after(2s, "q")
  (_, rows) = tasks.all(
    () => run_editor(),
    () => {
      _ = tasks.sleep(1s)
      terminal_frame().runs().map(looks_of)
    },
  )

  // A band's swatch is in the two columns before its label.
  legend = rows.first_where(row => row[1].char == 'µ') else panic("there's no legend")
  swatches = [7, 11, 16, 21, 27, 33, 38].map(column => copy legend[column..column + 2])
  for swatch in swatches { expect swatches.count(other => other == swatch) == 1 }

  // The example has a bare square of each band but the lowest.
  for band, (x, y) in [(1, 6), (0, 0), (3, 0), (4, 0), (20, 0), (19, 2)] {
    expect rows[1 + y][1 + 2 * x..][..2] == swatches[band + 1]
  }
}
