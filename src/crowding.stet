// Finds the moves that end too near a teammate.
import ./court { Place }
import ./play { Play }
import ./schedule { Picture }
import ./team { Player, players }
import ./proofs/follow_rules { ends_crowded, marks_the_crowded, stands_at }

// For each action, whether it's a move whose end clashes with a teammate's place as its picture
// ends.
pub fn find_crowded(play: Play, pictures: [Picture?]) -> List<Bool> {
  require pictures.size == play.script.actions.size
  claim marks_the_crowded(play, pictures, result)

  List.filled_by(pictures.size, at => is_crowded(play, pictures, at))
}

fn is_crowded(play: Play, pictures: [Picture?], at: Size) -> Bool {
  proved require at < pictures.size == play.script.actions.size
  claim result == ends_crowded(play, pictures, at)

  action = play.script.actions[at]
  picture = pictures[at] else return false
  end = action.place() else return false
  players.any(teammate => {
    teammate != action.player and end.clashes_with(place_at_end(play, pictures, picture, teammate))
  })
}

// Where a player is as a picture ends.
fn place_at_end(play: Play, pictures: [Picture?], picture: Picture, player: Player) -> Place {
  proved require pictures.size == play.script.actions.size
  claim result == stands_at(play, pictures, picture, player, pictures.size)

  for at, action in reverse play.script.actions {
    invariant stands_at(play, pictures, picture, player, at)
      == stands_at(play, pictures, picture, player, pictures.size)

    is_done = pictures[at] is some(its) and its <= picture
    if is_done and action.player == player and action.place() is some(place) { return place }
  }

  Place { spot: play.start.spot(player) }
}
