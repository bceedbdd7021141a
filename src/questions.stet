// Asks the coach for the rest of a command.
import extra/term_ui as ui
import extra/tui { Style }
import ./app { App, Question }
import ./keys { pressed_player }
import ./team { Player }

pub fn ask(edit app: App, question: Question) {
  match question {
    :pass_to => if ask_player("{app.player} passes to whom?") is some(to) { app.draw_pass(to) }
    :screen_for => if ask_player("{app.player} screens for whom?") is some(teammate) {
      app.draw_screen(teammate)
    }
  }

  if ui.is_pressed(:escape) { app.question = none }
}

fn ask_player(prompt: Str) -> Player? {
  ui.label(" {prompt} Press 1-5, or Esc to cancel.", style: Style { bold: true })
  pressed_player()
}
