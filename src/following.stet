// Works out which moves follow which, so that a spot is filled only as it empties.
import ./court { Place }
import ./links { Link, are_in_range, has_link_to, mark_chains }
import ./play { Play }
import ./schedule { Picture }
import ./team { Player, players }
import ./proofs/chain_rules {
  Hops, chains_join, is_closed, leads_on, leads_to, leads_to_itself, leads_within,
}
import ./proofs/follow_rules {
  are_follows, are_links, follows, follows_make_no_circle, has_follow, her_place, is_in_the_way,
  makes_room, may_follow, settled_below,
}

part proofs/following

// Adds to each action's waits the moves that it follows, in the order of the teammates' numbers.
// `pictures` only has to say which actions are in one.
pub fn with_follows(play: Play, waits: [List<Link>], pictures: [Picture?]) -> List<List<Link>> {
  proved require waits.size == play.script.actions.size, pictures.size == waits.size
  proved require are_links(waits, waits)
  claim are_links(waits, result) and are_follows(play, waits, result, pictures)
  claim follows_make_no_circle(result)

  var links = copy waits

  // This goes up the list so that when players rotate, the first listed leads.
  for at in reverse 0..waits.size {
    invariant every earlier in 0..at { links[earlier] == waits[earlier] }
    invariant every later in at..links.size {
      every other in 0..links.size {
        follows(links, later, other)
          == may_follow(play, pictures, settled_below(waits, links, later), later, other)
      }
    }

    spec before = links
    its_follows = follows_of(play, links, pictures, at)
    links[at].append(its_follows)
    proof no_circle_is_added(before, links, at)
  }

  links
}

fn follows_of(play: Play, links: [List<Link>], pictures: [Picture?], at: Size) -> List<Link> {
  proved require are_in_range(links), links.size == play.script.actions.size
  proved require pictures.size == links.size, at < links.size
  claim every link in result { link.reason is :following and link.on < links.size }
  claim every other in 0..links.size {
    has_follow(result, other) == may_follow(play, pictures, links, at, other)
  }

  // The searches share their marks until one comes back to this action.
  var found = List<Link>(), is_reached = List.filled(links.size, false)
  for index, teammate in players {
    invariant is_closed(links, is_reached) and not is_reached[at]
    invariant every other in 0..links.size {
      has_follow(found, other)
        == (play.script.actions[other].player <= index
          and may_follow(play, pictures, links, at, other))
    }

    on = move_that_makes_room(play, at, teammate) else continue
    if pictures[on] is none { continue }

    mark_chains(edit is_reached, links, on)
    if is_reached[at] {
      is_reached = List.filled(links.size, false)
    } else {
      found.push(Link { on, reason: :following })
    }
  }

  found
}

// The move by which a teammate leaves the last of her places so far that clashes with this action's
// end.
fn move_that_makes_room(play: Play, at: Size, teammate: Player) -> Size? {
  require at < play.script.actions.size
  claim if result is some(other) { other < play.script.actions.size }
  claim every other in 0..play.script.actions.size {
    (result == other)
      == (play.script.actions[other].player == teammate and makes_room(play, at, other))
  }

  actions = play.script.actions
  if teammate == actions[at].player { return none }

  end = try actions[at].place()
  arrival = actions[..at].find_last_where(other => {
    other.player == teammate and other.place() is some(place) and end.clashes_with(place)
  })

  place = if arrival is some(move) {
    try actions[move].place()
  } else {
    Place { spot: play.start.spot(teammate) }
  }

  if not end.clashes_with(place) { return none }

  for next in (arrival else -1) + 1..actions.size {
    goes_elsewhere = actions[next].destination() is some(spot) and spot != place.spot
    if actions[next].player == teammate and goes_elsewhere { return next }
  }

  none
}
