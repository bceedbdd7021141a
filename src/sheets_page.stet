// The page that shows the selected player's sheet.
import extra/term_ui as ui
import extra/tui { Style }
import ./app { App }
import ./diagram
import ./keys { is_typed, pressed_player }
import ./sheet
import ./words

pub const hints = "1-5 player  ↑ ↓ scroll  w write all five to files  f flip  Tab next  ? help"

pub fn show(app: App) {
  ui.canvas(
    width: :fixed(diagram.columns),
    (edit frame) => sheet.scene_for(app.plan, app.player).draw(edit frame),
  )
  ui.column(width: :fill, gap: 1, () => {
    ui.text(words.player_heading(app.plan.play, app.player), style: Style { bold: true })
    ui.scroll(scroll_name(app), takes_focus: false, () => {
      ui.text(sheet.paragraphs(app.plan, app.player).join("\n\n"))
    })
  })
}

// Each player's has its own name, so that a sheet opens at its top.
fn scroll_name(app: App) -> Text { "sheet {app.player}" }

pub fn handle_keys(edit app: App) {
  if pressed_player() is some(player) { app.select_player(player) }
  if is_typed('w') { app.to_write = :sheets }
  if ui.is_pressed(:up) or is_typed('k') { ui.scroll_by(scroll_name(app), -1) }
  if ui.is_pressed(:down) or is_typed('j') { ui.scroll_by(scroll_name(app), 1) }
}
