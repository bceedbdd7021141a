// Where the players are as a play goes on. These definitions are only for claims.
import ../action { Action }
import ../court { Spot, comes_near }
import ../play { Play }
import ../schedule { Picture }
import ../team { Player }

// Where an action takes a player, if it's a move of hers.
pub spec fn takes_her_to(action: Action, player: Player) -> Spot? {
  if action.player != player { return none }
  match action.kind {
    :cut(spot) | :dribble(spot) => spot
    :screen(screen) => screen.spot
    :pass(_) => none
  }
}

// Where she is once the first `count` actions are done.
pub spec fn spot_after(play: Play, player: Player, count: Int) -> Spot {
  decreases count

  if not (0 < count <= play.script.actions.size) { return play.start.spots[player - 1] }
  takes_her_to(play.script.actions[count - 1], player) else spot_after(play, player, count - 1)
}

// The same, counting only the actions that are in pictures before this one.
pub spec fn spot_by(
  play: Play,
  pictures: [Picture?],
  picture: Int,
  player: Player,
  count: Int,
) -> Spot {
  decreases count

  if not (0 < count <= play.script.actions.size and count <= pictures.size) {
    return play.start.spots[player - 1]
  }

  if pictures[count - 1] is some(its) and its < picture {
    if takes_her_to(play.script.actions[count - 1], player) is some(spot) { return spot }
  }

  spot_by(play, pictures, picture, player, count - 1)
}

// A pass ends at its receiver, and a move where it leaves its player.
pub spec fn end_of(play: Play, at: Int) -> Spot {
  require 0 <= at < play.script.actions.size

  action = play.script.actions[at]
  spot_after(play, if action.kind is :pass(to) { to } else { action.player }, at + 1)
}

pub spec fn is_near_a_defender(play: Play, at: Int) -> Bool {
  0 <= at < play.script.actions.size
    and play.script.actions[at].kind is :pass(to)
    and any defender in play.defenders {
      comes_near(
        defender,
        spot_after(play, play.script.actions[at].player, at),
        spot_after(play, to, at),
      )
    }
}
