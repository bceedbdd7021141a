// Types keys into the view with no terminal, and reads back what it shows.
import extra/term_ui as ui
import extra/tui { Frame }
import ./app { App }
import ./diagram
import ./plan { Plan }
import ./play { Play }
import ./printout
import ./schedule { Picture }
import ./sheet
import ./team { Player }
import ./view
import ./words

pub const up = "\x1b[A"
pub const down = "\x1b[B"
pub const left = "\x1b[D"
pub const right = "\x1b[C"
pub const shift_left = "\x1b[1;2D"
pub const shift_tab = "\x1b[Z"
pub const delete = "\x1b[3~"

pub const give_and_go = "p21KKkkc2jdp1"

// 2 and 3 both cut, and then each is to screen for the cut that the other has already made.
pub const circle = "2Kc3KcLs2\r2Hs3\r"

// 1 passes and cuts to the basket, and 3 fills the top.
pub const fill = "p21KKkkc3LLlJc"

// Then 5 fills the wing, and 1 goes out to the corner.
pub const fill_all = "p21KKkkc3LLlJc5llJjjjc1HHhhhkc"

// 1 cuts straight to 5's corner.
pub const rotation = "p21HHhhhKKkkkc3LLlJc5llJjjjc"

// 1 dribbles up beside 2 and hands off, both go, and 4 fills the wing.
pub const hand_off_and_fill = "1LLKdp22HHJd1KKc4hhJjjjc"

// Types any keys, and returns the screen once the view has had all of the session's events.
pub fn render(edit session: ui.Session, edit app: App, keys: Str = "") -> Frame {
  session.send_keys(keys, uses_alt: false)
  session.render((edit provider) => with ui.View = edit provider { view.show(edit app) })
}

// Returns the state and the screen after these keys are typed on a play.
pub fn after(keys: Str, size: (Int, Int) = (80, 24), play: Play = Play {}) -> (App, Frame) {
  var app = App.new(play), session = ui.Session.new(size)
  frame = render(edit session, edit app, keys)
  (app, frame)
}

pub fn screen_of(plan: Plan, keys: Str, size: (Int, Int) = (80, 24)) -> Frame {
  after(keys, size, plan.play).1
}

// The court that begins on this line of a screen or a paper.
pub fn court_in(text: Str, first_line: Size) -> Text {
  text.lines()[first_line..first_line + diagram.rows]
    .map(line => line.char_list().first_items(diagram.columns).map(char => "{char}").join(""))
    .join("\n")
}

pub fn court_on(screen: Frame) -> Text { court_in(screen.text(), 1) }

// The rest begin on a new board.
pub fn app_after(keys: Str) -> App { after(keys).0 }

pub fn screen_after(keys: Str) -> Text { after(keys).1.text() }

pub fn pictures_after(keys: Str) -> List<Picture?> { app_after(keys).plan.schedule.pictures }

// The letters of the actions that the list shows with a "!".
pub fn marked_after(keys: Str) -> List<Text> {
  (app, frame) = after(keys)
  app.plan.play.script.positions()
    .map(at => words.letter(at))
    .filter(letter => frame.text().contains(" {letter}! "))
}

// The numbered steps on a player's sheet.
pub fn steps_after(keys: Str, player: Player) -> List<Text> {
  sheet.paragraphs(app_after(keys).plan, player).filter(line => line.starts_with("#"))
}

pub fn drawing_after(keys: Str) -> Text { court_on(after(keys).1) }

// The court of picture 1, on its page and on paper.
pub fn first_courts_after(keys: Str) -> List<Text> {
  [drawing_after("{keys}\t"), court_in(printout.text(app_after(keys).plan), 3)]
}

// The court on a player's printed sheet.
pub fn diagram_after(keys: Str, player: Player) -> Text {
  court_in(sheet.printed(app_after(keys).plan, player), 2)
}
