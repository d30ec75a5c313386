// Sizes, scrolls and draws a list in a panel, whatever it says.
import extra/term_ui as ui
import extra/tui { Frame, Style }
import ./scrolling { first_visible }

// The columns that a panel's border takes from each row.
pub const border_columns = 2

// The columns of a panel's top border that its title can't use.
pub const title_margin = 4

// If there isn't room for both sides, the left is cut short.
pub data Line { left: Text, right: Text = "", style: Style = Style {} }

// One item of a list. Its lines are selected and scrolled together.
pub type Entry = List<Line>

// Leaves room for the tallest entries, so that the height doesn't change as the list scrolls. The
// border and the total take three rows.
pub fn height_for(entries: [Entry], max_entries: Size, note: Line? = none) -> ui.Length {
  :fixed(
    entries.map(entry => entry.size).sorted().last_items(max_entries).sum() + rows_of(note) + 3
  )
}

fn rows_of(note: Line?) -> Size {
  if note is none { 0 } else { 1 }
}

// The total says so when some entries are scrolled out of sight, since it still includes them.
// A note goes below it, and never scrolls.
pub fn show(
  title: Str,
  height: ui.Length,
  entries: [Entry],
  selected: Size?,
  total: Line,
  note: Line? = none,
) {
  ui.panel(title, height: height, () => ui.canvas((edit frame) => {
    (first, shown) =
      visible_entries(entries, selected else 0, max(frame.rows - 1 - rows_of(note), 0))
    var row = 0
    for i in first..first + shown {
      for line in entries[i] {
        put_line(edit frame, row, line, Style { ..line.style, reverse: selected == some(i) })
        row += 1
      }
    }

    more = if shown < entries.size { " ({entries.size - shown} more)" } else { "" }
    put_line(edit frame, row, Line { ..total, left: total.left + more }, Style { bold: true })
    if note is some(line) { put_line(edit frame, row + 1, line, line.style) }
  }))
}

// Returns the first and the number of the entries around the selected one that fit whole.
fn visible_entries(entries: [Entry], selected: Size, rows: Size) -> (Size, Size) {
  for count in reverse 1..=min(entries.size, rows) {
    first = first_visible(selected, count, entries.size)
    if entries[first..first + count].sum(entry => entry.size) <= rows { return (first, count) }
  }

  (0, 0)
}

pub fn Line.fits(self, columns: Int) -> Bool {
  tui.display_width(@left) + 1 + tui.display_width(@right) <= columns
}

fn put_line(edit frame: Frame, row: Size, line: Line, style: Style) {
  right = tui.truncate(line.right, frame.columns)
  right_column = frame.columns - tui.display_width(right)
  frame.put(0, row, " ".repeat(frame.columns), style)
  frame.put(0, row, tui.truncate(line.left, max(right_column - 1, 0)), style)
  frame.put(right_column, row, right, style)
}
