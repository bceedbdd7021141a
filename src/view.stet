// The whole screen: a title, a page, a notice and a row of keys.
import extra/term_ui as ui
import extra/tui { Style }
import ./app { App, Page }
import ./colors
import ./diagram
import ./draw_page
import ./help
import ./keys { is_typed }
import ./pictures_page
import ./questions
import ./sheets_page
import ./words

const min_columns = 80
const min_rows = 24

// This runs again after every key, so it changes the state only when a key was pressed.
pub fn show(edit app: App) {
  ui.with_size((columns, rows) => {
    if columns >= min_columns and rows >= min_rows { return show_page(edit app) }

    // Other keys are ignored, since the coach couldn't see what they did.
    ui.text(
      "The court needs {min_columns} columns and {min_rows} rows. Enlarge the window, or press q to quit."
    )
    if is_typed('q') { ui.quit() }
  })
}

fn show_help(edit app: App) {
  ui.row(height: :fill, () => help.show())
  ui.label(" {help.hints}", style: Style { dim: true })
  ui.intercept_keys(event => {
    app.is_showing_help = false

    // Ctrl-C and Ctrl-Z work as usual.
    event is not :key(_, :ctrl)
  })
}

fn show_page(edit app: App) {
  title_bar(app)
  if app.is_showing_help { return show_help(edit app) }

  // A notice stays until the next key.
  ui.intercept_keys(_ => {
    app.notice.clear()
    false
  })

  ui.row(height: :fill, () => match app.page {
    :draw => draw_page.show(app)
    :pictures => pictures_page.show(app)
    :sheets => sheets_page.show(app)
  })

  status_line(app)
  if not app.save_problem.is_empty() {
    ui.text(" Not saved: {app.save_problem}", style: Style { color: :red, bold: true })
  }

  if app.question is some(question) { return questions.ask(edit app, question) }

  ui.label(" {hints(app.page)}", style: Style { dim: true })
  handle_keys(edit app)
}

table hints(page: Page) -> Str {
  :draw     => draw_page.hints
  :pictures => pictures_page.hints
  :sheets   => sheets_page.hints
}

fn title_bar(app: App) {
  ui.row(() => {
    title = app.plan.play.title
    ui.label(
      " {if title.is_empty() { "Play Board" } else { title }}",
      style: Style { bold: true },
      width: :fixed(diagram.columns),
    )
    for page in Page.all {
      ui.label(" {page.title} ", style: Style { reverse: page == app.page })
    }
  })
}

fn status_line(app: App) {
  if app.notice.is_empty() and app.plan.schedule.has_circle() {
    return ui.label(" {words.circle_warning(app.plan)}", style: colors.circle_style)
  }

  ui.text(" {app.notice}", style: Style { color: :yellow })
}

fn handle_keys(edit app: App) {
  match app.page {
    :draw => draw_page.handle_keys(edit app)
    :pictures => pictures_page.handle_keys(edit app)
    :sheets => sheets_page.handle_keys(edit app)
  }

  if ui.is_pressed(:tab) { app.turn_page(1) }
  if ui.is_pressed(:tab, mods: :shift) { app.turn_page(-1) }
  if is_typed('?') { app.is_showing_help = true }
  if is_typed('f') { app.flip() }
  if is_typed('u') { app.undo() }
  if is_typed('U') { app.redo() }
  if is_typed('q') { ui.quit() }
}
