// The state of the interface, and what the coach can do to it. It knows nothing about the screen.
import ./court { Spot }
import ./play { Play }
import ./team { Player }

pub type App {
  pub readonly play: Play,
  pub readonly cursor: Spot,
  // The player whose next action is being drawn.
  pub readonly player: Player = 1,
}

pub fn App.new(play: Play) -> App { App { play, cursor: play.start.spot(1) } }

pub fn App.move_cursor(edit self, right: i8, down: i8) { @cursor = @cursor.shifted(right, down) }

pub fn App.select_player(edit self, player: Player) {
  @player = player
  @cursor = @play.start.spot(player)
}

pub fn App.place_player(edit self) { @play.start.place(@player, @cursor) }
