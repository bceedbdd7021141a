// The page where the coach draws the play.
import extra/term_ui as ui
import extra/tui { Key, Style }
import ./action_list
import ./app { App }
import ./arrows { Arrow }
import ./diagram
import ./keys { is_typed, pressed_player }
import ./scene { Scene, Stop }
import ./team { players }
import ./words

// How many squares the cursor moves with Shift.
const stride: i8 = 4

// This leaves room to say who has the ball.
const heading_columns = 16

table Direction | arrow: Key | letter: Char | capital: Char | dx: i8 | dy: i8 {
  left          | :left      | 'h'          | 'H'           | -1     | 0
  down          | :down      | 'j'          | 'J'           | 0      | 1
  up            | :up        | 'k'          | 'K'           | 0      | -1
  right         | :right     | 'l'          | 'L'           | 1      | 0
}

pub const hints = "1-5 player  c cut  d dribble  p pass  s screen  x defender  Tab next  ? help"

pub fn show(app: App) {
  ui.canvas(width: :fixed(diagram.columns), (edit frame) => whole_play(app).draw(edit frame))
  ui.column(width: :fill, () => {
    ui.label(player_line(app), style: Style { bold: true })
    ui.label("at {app.cursor.name()}", style: Style { dim: true })
    ui.separator()
    action_list.show(app.plan, app.selected)
  })
}

fn player_line(app: App) -> Text {
  heading = words.player_heading(app.plan.play, app.player)
  if app.player != app.plan.play.script.last_holder() { return heading }
  "{tui.truncate(heading, heading_columns)} has the ball"
}

fn whole_play(app: App) -> Scene {
  play = app.plan.play
  Scene {
    formation: play.start,
    holder: play.script.first_holder,
    defenders: play.defenders,
    arrows: play.script.positions()
      .map(at => Arrow { ..arrows.for_action(app.plan, at), is_selected: app.selected == at }),
    tips_may_overlap: true,
    finishes: players
      .map(player => Stop { player, spot: play.last_spot(player) })
      .filter(finish => finish.spot != play.start.spot(finish.player)),
    selected: app.player,
    cursor: app.cursor,
  }
}

pub fn handle_keys(edit app: App) {
  cursor_keys(edit app)
  if pressed_player() is some(player) { app.select_player(player) }
  if is_typed('[') { app.select_action(-1) }
  if is_typed(']') { app.select_action(1) }
  if is_typed('w') { app.ask_wait() }
  if is_typed('a') { app.aim_action() }
  if is_typed('<') { app.reorder_action(-1) }
  if is_typed('>') { app.reorder_action(1) }
  if is_typed('e') or ui.is_pressed(:delete) { app.erase_action() }
  if is_typed('m') { app.place_player() }
  if is_typed('x') { app.toggle_defender() }
  if is_typed('n') { app.ask_name() }
  if is_typed('t') { app.ask_title() }
  if is_typed('b') { app.give_ball() }
  if is_typed('c') { app.draw_run(:cut(app.cursor)) }
  if is_typed('d') { app.draw_run(:dribble(app.cursor)) }
  if is_typed('p') { app.ask(:pass_to) }
  if is_typed('s') { app.ask(:screen_for) }
}

fn cursor_keys(edit app: App) {
  for way in Direction.all {
    if ui.is_pressed(way.arrow) or is_typed(way.letter) { app.move_cursor(way.dx, way.dy) }
    if ui.is_pressed(way.arrow, mods: :shift) or is_typed(way.capital) {
      app.move_cursor(stride * way.dx, stride * way.dy)
    }
  }
}
