// The page that ? opens.
import extra/term_ui as ui
import extra/tui { Style }
import ./keys { Command }

const other_keys = [("←↑↓→", "cursor; Shift for 2.5 m"), ("Tab", "next person")]

const explanation = """
  On the plan, ══ is a hot pipe, ## a shield, Dr the door, W a work spot, A a waiting area and T a turn. A square is 0.5 m, and walls don't shield.
  Select a walk with [ or ] to add a stop to it. The dose of installing and removing a shield is what it costs, whoever fits it.
  "No net gain" means that a shield pays only beside one that isn't recommended, or that the shields that pay are together no better than none.
  "Too much for Ben" means he'd be over, and worse off than with no shields.
  The strengths are made up. This is for training, not for planning real work.
  """

pub fn page() {
  entries = Command.all.map(command => ("{command.key}", "{command.help}"))
    + other_keys.map(((key, help)) => ("{key}", "{help}"))
  half = entries.size.ceil_div(2)
  ui.row(() => {
    key_column(entries[..half])
    key_column(entries[half..])
  })

  ui.separator()
  ui.text(explanation)
}

fn key_column(entries: [(Text, Text)]) {
  ui.column(
    width: :fill,
    () => for (key, help) in entries {
      ui.row(() => {
        ui.label(key, style: Style { bold: true }, width: :fixed(6))
        ui.label(help)
      })
    },
  )
}
