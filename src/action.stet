// One arrow on the board. Actions refer to each other by their positions in the play's list.
import ./court { Place, Spot }
import ./team { Player }

// `after` has the actions that the coach has told this one to wait for.
pub data Action { player: Player, kind: Kind, after: List<Size> = [] }

pub type Kind = cut(Spot) | dribble(Spot) | pass(Player) | screen(Screen)

// `run` is the teammate's cut or dribble that uses the screen, or none until that's drawn.
pub data Screen { spot: Spot, teammate: Player, run: Size? = none }

pub fn Action.uses_ball(self) -> Bool { @kind is :dribble(_) | :pass(_) }

// A run is a move that can use a screen.
pub fn Action.is_run(self) -> Bool { @kind is :cut(_) | :dribble(_) }

// Where the player ends up, or none if she doesn't move.
pub fn Action.destination(self) -> Spot? {
  match @kind {
    :cut(spot) | :dribble(spot) => spot
    :screen(screen) => screen.spot
    :pass(_) => none
  }
}

pub fn Action.place(self) -> Place? {
  Place { spot: try @destination(), is_screen: @kind is :screen(_) }
}

pub fn Action.receiver(self) -> Player? {
  if @kind is :pass(to) { to } else { none }
}

// A pass takes up the time of both the passer and the receiver.
pub fn Action.involves(self, player: Player) -> Bool { @player == player or @receiver() == player }

pub fn Action.screened_run(self) -> Size? {
  if @kind is :screen(screen) { screen.run } else { none }
}

// A pass has no destination, so it's left as it is.
pub fn Action.ending_at(self, spot: Spot) -> Action {
  kind: Kind = match @kind {
    :cut(_) => :cut(spot)
    :dribble(_) => :dribble(spot)
    :screen(screen) => :screen(Screen { ..screen, spot })
    :pass(to) => :pass(to)
  }

  Action { ..self, kind }
}

pub fn Action.flipped(self) -> Action {
  if @destination() is some(spot) { @ending_at(spot.flipped()) } else { self }
}

// Follows the actions that this one refers to, to their new positions. It forgets any that has
// none.
pub fn Action.renumber(edit self, new_position: fn(Size) -> Size?) {
  @after = @after.filter_map(other => new_position(other))
  if edit @kind is :screen(screen) and screen.run is some(run) { screen.run = new_position(run) }
}
