// The list of keys, which takes the place of a page until it's closed.
import extra/term_ui as ui
import extra/tui { Style }
import ./arrows

const key_columns = 16

const keys: List<(Text, Text)> = [
  ("arrows, hjkl", "move the cursor, and further with Shift"),
  ("1-5", "pick a player"),
  ("m  b", "start her at the cursor, or with the ball"),
  ("c  d", "draw her cut, or her dribble, to the cursor"),
  ("s", "draw her screen at the cursor"),
  ("p", "pass from whoever has the ball"),
  ("x", "place or remove a defender at the cursor"),
  ("[  ]", "select an action in the list"),
  ("w", "make it wait for another action, or stop it waiting"),
  ("a  e", "aim it at the cursor, or erase it"),
  ("<  >", "move it up or down the list"),
  ("n  t", "name the player, or the play"),
  ("f", "flip the play to the other side"),
  ("u  U", "undo, or redo"),
  ("Tab", "go on to the numbered pictures, and the players' sheets"),
  ("q", "quit (the play is saved as you go)"),
]

pub const hints = "Press any key to go back."

pub fn show() {
  ui.column(padding: (1, 1), () => {
    for (key, meaning) in keys {
      ui.row(() => {
        ui.label(key, style: Style { bold: true }, width: :fixed(key_columns))
        ui.label(meaning)
      })
    }

    ui.spacer()
    ui.label(arrows.legend)
    ui.label("(1) has the ball   ₁ where she ends up   A! too near a defender or teammate")
  })
}
