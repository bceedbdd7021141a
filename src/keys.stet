// Keys that several pages read.
import extra/term_ui as ui
import ./team { Player, players }

pub fn is_typed(char: Char) -> Bool { ui.is_pressed(:char(char)) }

pub fn pressed_player() -> Player? {
  var pressed: Player? = none
  for player in players {
    if is_typed(Char(u8('0' + player))) { pressed = player }
  }

  pressed
}
