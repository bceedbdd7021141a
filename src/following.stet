// Works out which moves follow which, so that a spot is filled only as it empties.
import ./court { Place }
import ./play { Play }
import ./schedule { Picture }
import ./team { Player, players }
import ./waits { Wait, mark_chains }

// Adds to each action's waits the moves that it follows, in the order of the teammates' numbers.
// `pictures` only has to say which actions are in one.
pub fn with_follows(play: Play, waits: [List<Wait>], pictures: [Picture?]) -> List<List<Wait>> {
  var links = copy waits

  // This goes up the list so that when players rotate, the first listed leads.
  for at in reverse 0..waits.size {
    follows = follows_of(play, links, pictures, at)
    links[at].append(follows)
  }

  links
}

fn follows_of(play: Play, links: [List<Wait>], pictures: [Picture?], at: Size) -> List<Wait> {
  // The searches share their marks until one comes back to this action.
  var follows = List<Wait>(), is_reached = List.filled(links.size, false)
  for teammate in players {
    on = move_that_makes_room(play, at, teammate) else continue
    if pictures[on] is none { continue }

    mark_chains(edit is_reached, links, on)
    if is_reached[at] {
      is_reached = List.filled(links.size, false)
    } else {
      follows.push(Wait { on, reason: :following })
    }
  }

  follows
}

// The move by which a teammate leaves the last of her places so far that clashes with this action's
// end.
fn move_that_makes_room(play: Play, at: Size, teammate: Player) -> Size? {
  actions = play.script.actions
  if teammate == actions[at].player { return none }

  end = try actions[at].place()
  arrival = actions[..at].find_last_where(other => {
    other.player == teammate and other.place() is some(place) and end.clashes_with(place)
  })

  if arrival is none and not end.clashes_with(Place { spot: play.start.spot(teammate) }) {
    return none
  }

  for next in (arrival else -1) + 1..actions.size {
    if actions[next].player == teammate and actions[next].place() is not none { return next }
  }

  none
}
