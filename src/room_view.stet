// Draws the room from above.
import colors { ColorSupport }
import extra/tui { Color, Frame, Style }
import ./floor { Fixture }
import ./grid { Square }
import ./plan { Plan, Purpose, shield_label, stop_label }
import ./radiation { Rate, nano_per_micro }
import ./scene { Scene }
import ./scrolling { first_visible }

// Two columns of a terminal are about as wide as one row is high.
const columns_per_square = 2

// A band starts at `from` µSv/h. Its texture is for a terminal that has too few colors to tell the
// bands apart.
table Band  | from: Int | label: Str | color: u8 | texture: Str {
  lowest    | 0         | "0"        | 17        | "  "
  very_low  | 10        | "10"       | 24        | " ."
  low       | 30        | "30"       | 29        | ".."
  medium    | 100       | "100"      | 100       | "::"
  high      | 300       | "300"      | 136       | "░░"
  very_high | 1000      | "1k"       | 166       | "▒▒"
  highest   | 3000      | "3k"       | 160       | "▓▓"
}

const white = Color.numbered(231)
const black = Color.numbered(16)
const cursor_style = Style { color: white, background: black, bold: true, reverse: true }

data Tile { glyph: Text, style: Style, is_background: Bool = false }

type Mark = path | selected_path | other_stop(Purpose) | stop(Size) | refused

pub fn draw(edit frame: Frame, scene: Scene, palette: ColorSupport) {
  room = scene.plan().room
  across = frame.columns / columns_per_square
  left = first_visible(scene.cursor.x, across, room.width)
  top = first_visible(scene.cursor.y, frame.rows, room.height)
  marks = route_marks(scene)
  for y in top..min(top + frame.rows, room.height) {
    for x in left..min(left + across, room.width) {
      tile = tile_at(scene, marks, Square { x, y }, palette)
      frame.put((x - left) * columns_per_square, y - top, tile.glyph, tile.style)
    }
  }
}

// Marks the selected person's walks and everyone's stops. A later mark covers an earlier one.
fn route_marks(scene: Scene) -> Map<Square, Mark> {
  var marks = Map<Square, Mark>()
  steps = scene.sheet().steps
  for step in steps {
    for square in step.activity.squares { marks[square] = :path }
  }

  if steps.get(scene.selection.step) is some(selected) {
    for square in selected.activity.squares { marks[square] = :selected_path }
  }

  for worker in scene.plan().workers {
    for stop in worker.stops { marks[stop.square] = :other_stop(stop.purpose) }
  }

  for i, stop in scene.stops() { marks[stop.square] = :stop(i) }
  if scene.refused_drag is some(drag) {
    for square in drag.outline(scene.plan(), scene.cursor) { marks[square] = :refused }
  }

  marks
}

fn mark_tile(scene: Scene, mark: Mark, shade: Color) -> Tile {
  style = Style { color: white, background: shade }
  match mark {
    :path => Tile { glyph: "• ", style, is_background: true }
    :selected_path => Tile {
      glyph: "••",
      style: Style { ..style, bold: true },
      is_background: true,
    }
    :refused => Tile { glyph: "XX", style: Style { color: :numbered(196), background: white } }
    :other_stop(purpose) => Tile {
      glyph: "{purpose.letter().lower_ascii()} ",
      style: Style { color: white, background: :numbered(238) },
    }
    :stop(i) => Tile {
      glyph: fit_tag(stop_label(scene.stops(), i)),
      style: Style { color: black, background: :numbered(229), bold: true },
    }
  }
}

fn tile_at(scene: Scene, marks: Map<Square, Mark>, square: Square, palette: ColorSupport) -> Tile {
  shade = band_of(scene.figures.shading.at(square)).tile(palette)
  top_mark = marks.get(square)
  tile = if scene.survey().layout.floor.at(square) is some(fixture)
      and top_mark is not some(:stop(_) | :refused) {
    fixture_tile(scene.plan(), fixture, square)
  } else if top_mark is some(mark) {
    mark_tile(scene, mark, shade.style.background)
  } else {
    shade
  }

  if square != scene.cursor { return tile }
  Tile { glyph: if tile.is_background { "[]" } else { tile.glyph }, style: cursor_style }
}

fn fixture_tile(plan: Plan, fixture: Fixture, square: Square) -> Tile {
  match fixture {
    :door => Tile { glyph: "Dr", style: Style { color: black, background: :numbered(120) } }
    :wall(_) => Tile { glyph: "██", style: Style { color: :numbered(245) }, is_background: true }
    :pipe(i) => Tile {
      glyph: if plan.pipes[i].run.is_across() { "══" } else { "││" },
      style: Style { color: white, background: :numbered(163), bold: true },
    }
    :shield(i) => Tile {
      glyph: if square == plan.shields[i].run.middle() { fit_tag(shield_label(i)) } else { "##" },
      style: Style { color: black, background: :numbered(117) },
    }
  }
}

// Fits a letter and a number, such as S3, into a square. S12 becomes 12, and S123 becomes S+.
fn fit_tag(tag: Str) -> Text {
  match tag.size {
    0..=2 => tag
    3 => tag[1..]
    else => "{tag[..1]}+"
  }
}

expect fit_tag("S3") == "S3" and fit_tag("S12") == "12" and fit_tag("S123") == "S+"

fn band_of(rate: Rate) -> Band {
  Band.all.last_where(band => rate >= band.from * nano_per_micro)
    else panic("the lowest band starts at 0")
}

expect band_of(0) is :lowest and band_of(99_999) is :low and band_of(100_000) is :medium

// Where the color is enough, the texture is hidden by drawing it in that color.
fn Band.tile(self, palette: ColorSupport) -> Tile {
  background = Color.numbered(@color)
  color = if palette is :ansi256 | :true_color { background } else { black }
  Tile { glyph: @texture, style: Style { color, background }, is_background: true }
}

pub fn legend(palette: ColorSupport) -> List<tui.Run> {
  var runs: List<tui.Run> = [tui.Run { text: " µSv/h " }]
  for band in Band.all {
    tile = band.tile(palette)
    runs.push(tui.Run { text: tile.glyph, style: tile.style })
    runs.push(tui.Run { text: "{band.label} " })
  }

  runs
}
