// Asks the coach for the rest of a command.
import extra/term_ui as ui
import extra/tui { Style }
import ./app { App, Question }
import ./keys { pressed_player }
import ./team { Player }
import ./words

const max_answer_rows = 12

pub fn ask(edit app: App, question: Question) {
  match question {
    :pass_to => {
      holder = app.plan.play.script.last_holder()
      if ask_player("{holder} passes to whom?") is some(to) { app.draw_pass(to) }
    }
    :screen_for => if ask_player("{app.player} screens for whom?") is some(teammate) {
      app.screen_for(teammate)
    }
    :which_run(teammate) => {
      runs = app.plan.play.script.runs_by(teammate).reversed()
      answers = runs.map(at => line_for(app, at)) + ["Her next run, which isn't drawn yet"]
      if ask_choice(edit app, "Which run uses the screen?", answers) is some(choice) {
        app.draw_screen(teammate, runs.get(choice))
      }
    }
    :name => if ask_text(edit app, "Player {app.player}'s name:") { app.accept_name() }
    :title => if ask_text(edit app, "The play's title:") { app.accept_title() }
    :wait_for(at) => {
      others = app.plan.play.script.positions().filter(other => other != at)
      after = app.plan.actions()[at].after
      answers =
        others.map(other => "[{if after.has(other) { "x" } else { " " }}] {line_for(app, other)}")
      if ask_choice(edit app, "What must {words.letter(at)} wait for?", answers) is some(choice) {
        app.toggle_wait(at, others[choice])
      }
    }
  }

  if ui.is_pressed(:escape) { app.question = none }
}

fn ask_player(prompt: Str) -> Player? {
  ui.label(" {prompt} Press 1-5, or Esc to cancel.", style: Style { bold: true })
  pressed_player()
}

// Returns true when Enter is pressed.
fn ask_text(edit app: App, prompt: Str) -> Bool {
  var is_entered = false
  ui.row(gap: 1, () => {
    ui.label(" {prompt}", style: Style { bold: true })
    is_entered = ui.text_input("typed", edit app.typed)
  })

  is_entered
}

fn line_for(app: App, at: Size) -> Text {
  "{words.letter(at)} {words.in_full(app.plan.actions()[at])}"
}

// Returns the answer's position once Enter is pressed.
fn ask_choice(edit app: App, prompt: Str, answers: [Text]) -> Size? {
  var chosen: Size? = none
  ui.label(" ↑ ↓ choose  Enter accept  Esc cancel", style: Style { bold: true })
  ui.dialog("choice", prompt, width: :fixed(60), () => {
    rows = min(answers.size, max_answer_rows)
    app.choice = ui.list(
      "answers",
      answers.size,
      app.choice,
      height: :fixed(rows),
      at => ui.label(answers[at]),
    )
    if ui.is_pressed(:enter) { chosen = app.choice }
    if ui.is_pressed(:escape) { app.question = none }
  })

  chosen
}
