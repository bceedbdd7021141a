// What the screen shows, and what each key does.
import extra/term_ui as ui
import extra/tui { Frame, Key, Style }
import ./app { App }
import ./diagram
import ./team { Player, players }

// How many squares the cursor moves with Shift.
const stride: i8 = 4

table Direction | arrow: Key | letter: Char | capital: Char | dx: i8 | dy: i8 {
  left          | :left      | 'h'          | 'H'           | -1     | 0
  down          | :down      | 'j'          | 'J'           | 0      | 1
  up            | :up        | 'k'          | 'K'           | 0      | -1
  right         | :right     | 'l'          | 'L'           | 1      | 0
}

// This runs again after every key, so it changes the state only when a key was pressed.
pub fn show(edit app: App) {
  ui.label(" Play Board", style: Style { bold: true })
  ui.row(height: :fill, () => {
    ui.canvas(width: :fixed(diagram.columns), (edit frame) => draw_board(edit frame, app))
    ui.column(width: :fill, () => {
      ui.label("Player {app.player}", style: Style { bold: true })
      ui.label("at {app.cursor.name()}")
    })
  })

  ui.label(" 1-5 player  m move her start  q quit", style: Style { dim: true })

  cursor_keys(edit app)
  if pressed_player() is some(player) { app.select_player(player) }
  if is_typed('m') { app.place_player() }
  if is_typed('q') { ui.quit() }
}

fn draw_board(edit frame: Frame, app: App) {
  diagram.draw_court(edit frame)
  diagram.draw_cursor(edit frame, app.cursor)
  diagram.draw_players(edit frame, app.play.start, app.player)
}

fn is_typed(char: Char) -> Bool { ui.is_pressed(:char(char)) }

fn pressed_player() -> Player? {
  var pressed: Player? = none
  for player in players {
    if is_typed(Char(u8('0' + player))) { pressed = player }
  }

  pressed
}

fn cursor_keys(edit app: App) {
  for way in Direction.all {
    if ui.is_pressed(way.arrow) or is_typed(way.letter) { app.move_cursor(way.dx, way.dy) }
    if ui.is_pressed(way.arrow, mods: :shift) or is_typed(way.capital) {
      app.move_cursor(stride * way.dx, stride * way.dy)
    }
  }
}
