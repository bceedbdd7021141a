// The page that steps through the play's numbered pictures. After the last, it shows the finish.
import extra/term_ui as ui
import extra/tui { Style }
import ./app { App }
import ./colors
import ./diagram
import ./keys { is_typed }
import ./scene { Scene }
import ./words

pub const hints = "← → step through the pictures  w write them  f flip  Tab next  ? help  q quit"

pub fn show(app: App) {
  (plan, picture) = (app.plan, app.picture)
  ui.canvas(
    width: :fixed(diagram.columns),
    (edit frame) => Scene.of_picture(plan, picture).draw(edit frame),
  )
  ui.column(width: :fill, gap: 1, () => {
    heading = words.picture_heading(picture, plan.schedule.picture_count())
    ui.label(heading, style: Style { bold: true })
    for at in plan.actions_in(picture) {
      ui.text(words.caption(plan, at), style: colors.style_of(plan, at))
    }
  })
}

pub fn handle_keys(edit app: App) {
  if ui.is_pressed(:left) or is_typed('h') { app.turn_picture(-1) }
  if ui.is_pressed(:right) or is_typed('l') or is_typed(' ') { app.turn_picture(1) }
  if is_typed('w') { app.to_write = :pictures }
}
