// Which moves follow which, and which are crowded. These definitions are only for claims.
import ../court { Place }
import ../links { Link }
import ../play { Play }
import ../schedule { Picture }
import ../team { Player }
import ./chain_rules { leads_to }
import ./spot_rules { takes_her_to }

// They're on one square, or their squares touch and neither is a screen.
pub spec fn clash(a: Place, b: Place) -> Bool {
  do_touch = -1 <= a.spot.x - b.spot.x <= 1 and -1 <= a.spot.y - b.spot.y <= 1
  a.spot == b.spot or (do_touch and not a.is_screen and not b.is_screen)
}

// The place that an action gives a player, if it's a move of hers. For -1, it's her starting spot.
pub spec fn her_place(play: Play, player: Player, at: Int) -> Place? {
  if at == -1 {
    return Place { spot: play.start.spots[player - 1], is_screen: false }
  }

  if not (0 <= at < play.script.actions.size) { return none }
  action = play.script.actions[at]
  spot = takes_her_to(action, player) else return none
  Place { spot, is_screen: action.kind is :screen(_) }
}

// Whether the action at `at` is a move whose end clashes with the place that `arrival` gives a
// teammate.
pub spec fn is_in_the_way(play: Play, at: Int, teammate: Player, arrival: Int) -> Bool {
  0 <= at < play.script.actions.size
    and teammate != play.script.actions[at].player
    and her_place(play, play.script.actions[at].player, at) is some(end)
    and her_place(play, teammate, arrival) is some(place)
    and clash(end, place)
}

// Whether an action is a move of hers that ends on another square than the place that `arrival`
// gives her.
pub spec fn ends_elsewhere(play: Play, player: Player, arrival: Int, at: Int) -> Bool {
  her_place(play, player, arrival) is some(place)
    and her_place(play, player, at) is some(end)
    and end.spot != place.spot
}

// Whether she's on that square from `arrival` until the action at `at`.
pub spec fn stays(play: Play, player: Player, arrival: Int, at: Int) -> Bool {
  every between in arrival + 1..at { not ends_elsewhere(play, player, arrival, between) }
}

// Whether the other action is the move that leaves the last of its player's earlier places that's
// in the way.
pub spec fn makes_room(play: Play, at: Int, other: Int) -> Bool {
  if not (0 <= other < play.script.actions.size) { return false }
  teammate = play.script.actions[other].player
  any arrival in -1..min(at, other) {
    is_in_the_way(play, at, teammate, arrival)
      and (every later in arrival + 1..at { not is_in_the_way(play, at, teammate, later) })
      and stays(play, teammate, arrival, other)
      and ends_elsewhere(play, teammate, arrival, other)
  }
}

pub spec fn has_follow(links: [Link], other: Int) -> Bool {
  any link in links { link.reason is :following and link.on == other }
}

pub spec fn follows(links: [List<Link>], at: Int, other: Int) -> Bool {
  0 <= at < links.size and has_follow(links[at], other)
}

// An action's links are its waits, and otherwise only follows.
pub spec fn are_links(waits: [List<Link>], links: [List<Link>]) -> Bool {
  links.size == waits.size and every at in 0..links.size {
    (every wait in waits[at] { wait.reason is not :following and links[at].has(wait) })
      and every link in links[at] {
        link.on < links.size and (link.reason is :following or waits[at].has(link))
      }
  }
}

// All of the waits, but only the follows of the moves that are listed below this one.
pub spec fn settled_below(waits: [List<Link>], links: [List<Link>], at: Int) -> [List<Link>] {
  if 0 <= at < waits.size == links.size { waits[..at + 1] + links[at + 1..] } else { waits }
}

// A move follows one that makes room for it, unless that's in no picture, or already waits for it
// or follows it.
pub spec fn may_follow(
  play: Play,
  pictures: [Picture?],
  so_far: [List<Link>],
  at: Int,
  other: Int,
) -> Bool {
  0 <= other < pictures.size
    and makes_room(play, at, other)
    and pictures[other] is not none
    and not leads_to(so_far, other, at)
}

pub spec fn are_follows(
  play: Play,
  waits: [List<Link>],
  links: [List<Link>],
  pictures: [Picture?],
) -> Bool {
  every at in 0..links.size {
    every other in 0..links.size {
      follows(links, at, other)
        == may_follow(play, pictures, settled_below(waits, links, at), at, other)
    }
  }
}

// No move follows one that waits for it or follows it, directly or through others.
pub spec fn follows_make_no_circle(links: [List<Link>]) -> Bool {
  every at in 0..links.size {
    every other in 0..links.size {
      if follows(links, at, other) { not leads_to(links, other, at) }
    }
  }
}

// If the second action is in a picture, the first is in that one or an earlier one.
pub spec fn is_no_later(pictures: [Picture?], first: Int, second: Int) -> Bool {
  0 <= first < pictures.size
    and 0 <= second < pictures.size
    and if pictures[second] is some(later) { pictures[first] is some(earlier) and earlier <= later }
}

pub spec fn keeps_follows(links: [List<Link>], pictures: [Picture?]) -> Bool {
  every at in 0..links.size {
    every other in 0..links.size {
      if follows(links, at, other) { is_no_later(pictures, other, at) }
    }
  }
}

// Her place as a picture ends, counting only the first `count` actions.
pub spec fn stands_at(
  play: Play,
  pictures: [Picture?],
  picture: Int,
  player: Player,
  count: Int,
) -> Place {
  decreases count

  if not (0 < count <= pictures.size) {
    return Place { spot: play.start.spots[player - 1], is_screen: false }
  }

  if pictures[count - 1] is some(its) and its <= picture {
    if her_place(play, player, count - 1) is some(place) { return place }
  }

  stands_at(play, pictures, picture, player, count - 1)
}

// Whether an action is a move in a picture, whose end clashes with a teammate's place as that ends.
pub spec fn ends_crowded(play: Play, pictures: [Picture?], at: Int) -> Bool {
  0 <= at < play.script.actions.size
    and at < pictures.size
    and pictures[at] is some(picture)
    and her_place(play, play.script.actions[at].player, at) is some(end)
    and any teammate: Player {
      teammate != play.script.actions[at].player
        and clash(end, stands_at(play, pictures, picture, teammate, pictures.size))
    }
}

pub spec fn marks_the_crowded(play: Play, pictures: [Picture?], is_crowded: [Bool]) -> Bool {
  is_crowded.size == pictures.size
    and every at in 0..pictures.size { is_crowded[at] == ends_crowded(play, pictures, at) }
}
