// The page that steps through the play's numbered pictures. After the last, it shows the finish.
import extra/term_ui as ui
import extra/tui { Frame, Style }
import ./app { App }
import ./arrows
import ./diagram
import ./keys { is_typed }
import ./plan { Plan }
import ./schedule { Picture }
import ./team { players }
import ./words

pub const hints = "← → step through the pictures  w write them  f flip  Tab next  ? help  q quit"

pub fn show(app: App) {
  (plan, picture) = (app.plan, app.picture)
  ui.canvas(width: :fixed(diagram.columns), (edit frame) => draw_picture(edit frame, plan, picture))
  ui.column(width: :fill, gap: 1, () => {
    heading = words.picture_heading(picture, plan.schedule.picture_count())
    ui.label(heading, style: Style { bold: true })
    for at in plan.actions_in(picture) {
      ui.text(words.caption(plan, at), style: arrows.style_of(plan, at))
    }
  })
}

pub fn draw_picture(edit frame: Frame, plan: Plan, picture: Picture) {
  (formation, holder) = (plan.formation_at(picture), plan.holder_at(picture))
  figures = diagram.figures(players, formation, holder, plan.play.defenders)
  its_arrows = plan.actions_in(picture).map(at => arrows.for_action(plan, at))
  diagram.draw_court(edit frame)
  arrows.draw(edit frame, its_arrows, figures, [formation.spot(holder)], tips_may_overlap: false)
  diagram.draw_ball(edit frame, formation.spot(holder))
  diagram.draw_figures(edit frame, figures)
}

pub fn handle_keys(edit app: App) {
  if ui.is_pressed(:left) or is_typed('h') { app.turn_picture(-1) }
  if ui.is_pressed(:right) or is_typed('l') or is_typed(' ') { app.turn_picture(1) }
  if is_typed('w') { app.wants_pictures = true }
}
