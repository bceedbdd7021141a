// The whole screen: a title, a page, a notice and a row of keys.
import extra/term_ui as ui
import extra/tui { Style }
import ./app { App }
import ./board
import ./keys { is_typed }
import ./questions

// This runs again after every key, so it changes the state only when a key was pressed.
pub fn show(edit app: App) {
  // A notice stays until the next key.
  ui.intercept_keys(_ => {
    app.notice.clear()
    false
  })

  ui.label(" Play Board", style: Style { bold: true })
  ui.row(height: :fill, () => board.show(app))
  ui.label(" {app.notice}", style: Style { color: :yellow })
  if app.question is some(question) { return questions.ask(edit app, question) }

  ui.label(" {board.hints}", style: Style { dim: true })
  board.handle_keys(edit app)
  if is_typed('q') { ui.quit() }
}
