// A play, as the coach drew it.
import ./court { Spot, can_reach }
import ./script { Script }
import ./team { Formation, Name, Player }
import ./proofs/spot_rules { end_of, is_near_a_defender, spot_after }

pub data Play {
  title: Name = "",
  names: [Name; 5] = ["", "", "", "", ""],
  start: Formation = Formation.five_out(),
  script: Script = Script.new(),
  defenders: List<Spot> = [],
}

// The two ends of an action's arrow.
pub data Route { from: Spot, to: Spot }

pub fn Play.name_of(self, player: Player) -> Name { @names[player - 1] }

// Where a player is after the first `count` actions.
fn Play.spot_after(self, count: Size, player: Player) -> Spot {
  require count <= @script.actions.size
  claim result == spot_after(self, player, count)

  for action in reverse @script.actions[..count] {
    if action.player == player and action.destination() is some(spot) { return spot }
  }

  @start.spot(player)
}

pub fn Play.route(self, at: Size) -> Route {
  require at < @script.actions.size
  claim result.from == spot_after(self, @script.actions[at].player, at)
  claim result.to == end_of(self, at)

  action = @script.actions[at]
  to = match action.kind {
    :cut(spot) | :dribble(spot) => spot
    :screen(screen) => screen.spot
    :pass(receiver) => @spot_after(at, receiver)
  }

  Route { from: @spot_after(at, action.player), to }
}

// Where a player's next arrow would begin.
pub fn Play.last_spot(self, player: Player) -> Spot { @spot_after(@script.actions.size, player) }

// Puts a defender on a spot, or takes away the one who's there.
pub fn Play.toggle_defender(edit self, spot: Spot) {
  if @defenders.has(spot) {
    @defenders.retain(other => other != spot)
  } else {
    @defenders.push(spot)
  }
}

// Whether an action is a pass that goes too near a defender.
pub fn Play.is_risky(self, at: Size) -> Bool {
  require at < @script.actions.size
  claim result == is_near_a_defender(self, at)

  if @script.actions[at].receiver() is none { return false }
  route = @route(at)
  @defenders.any(defender => can_reach(defender, route.from, route.to))
}

// The same play on the other side of the court.
pub fn Play.flipped(self) -> Play {
  Play {
    ..self,
    start: @start.flipped(),
    script: @script.flipped(),
    defenders: @defenders.map(spot => spot.flipped()),
  }
}
