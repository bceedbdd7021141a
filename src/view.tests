// A Session runs the view with no terminal.
import ./court { Spot }
import ./play { Play }

const up = "\x1b[A"
const shift_left = "\x1b[1;2D"

// Returns the state and the screen after these keys are typed on a new play.
fn after(keys: Str) -> (App, Frame) {
  var app = App.new(Play {}), session = ui.Session.new((80, 24))
  session.send_keys(keys, uses_alt: false)
  frame = session.render((edit provider) => with ui.View = edit provider { show(edit app) })
  (app, frame)
}

fn app_after(keys: Str) -> App { after(keys).0 }

fn screen_after(keys: Str) -> Text { after(keys).1.text() }

test "arrows and letters move the cursor, and go further with Shift" {
  expect app_after("{up}{shift_left}").cursor == Spot { x: -4, y: 12 }
  expect app_after("lKK").cursor == Spot { x: 1, y: 5 }
}

test "a player is placed at the cursor" {
  expect app_after("5LLjm").play.start.spot(5) == Spot { x: -3, y: 3 }
  expect screen_after("5LLjm").contains("[5]")
}

test "players who share a spot can both be seen" { expect screen_after("2HHhJm3").contains(" 12 ") }
