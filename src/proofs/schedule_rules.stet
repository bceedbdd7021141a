// What a schedule has to satisfy. These definitions are only for claims, and are never built.
import ../action { Action }
import ../links { Link }
import ../schedule { Picture }
import ../team { Player }
import ./chain_rules { Hops }
import ./follow_rules { follows }

pub spec fn takes_part(action: Action, player: Player) -> Bool {
  action.player == player or (action.kind is :pass(to) and to == player)
}

pub spec fn share_player(a: Action, b: Action) -> Bool {
  takes_part(a, b.player) or (b.kind is :pass(to) and takes_part(a, to))
}

pub spec fn is_screen_for(action: Action, run: Int) -> Bool {
  action.kind is :screen(screen) and screen.run is some(its_run) and its_run == run
}

// Whether the action at `at` is a move that the earlier action's player makes after it.
pub spec fn moves_on(actions: [Action], earlier: Int, at: Int) -> Bool {
  0 <= earlier < at < actions.size
    and actions[earlier].player == actions[at].player
    and actions[at].kind is not :pass(_)
}

// The action at `at` can't start until `other` is finished, if that's an earlier action of one of
// its players, its screen, the run that its player was screening for, or one that the coach named.
pub spec fn must_wait(actions: [Action], at: Int, other: Int) -> Bool {
  if not (0 <= at < actions.size and 0 <= other < actions.size) { return false }
  (other < at and share_player(actions[other], actions[at]))
    or is_screen_for(actions[other], at)
    or (any screen in 0..at {
      moves_on(actions, screen, at) and is_screen_for(actions[screen], other)
    })
    or (any named in actions[at].after { named == other })
}

// One action must wait for another, directly or through others.
pub spec fn depends_on(actions: [Action], at: Int, other: Int) -> Bool {
  any hops: Hops { depends_within(actions, at, other, hops.count) }
}

pub spec fn depends_within(actions: [Action], at: Int, other: Int, hops: Int) -> Bool {
  decreases hops

  if hops <= 0 { return must_wait(actions, at, other) }
  any via in 0..actions.size {
    must_wait(actions, via, other) and depends_within(actions, at, via, hops - 1)
  }
}

// Just those actions are marked that must wait for themselves.
pub spec fn marks_the_circles(actions: [Action], is_in_circle: [Bool]) -> Bool {
  is_in_circle.size == actions.size
    and every at in 0..actions.size { is_in_circle[at] == depends_on(actions, at, at) }
}

// If the second action is in a picture, the first is in an earlier one.
pub spec fn comes_before(pictures: [Picture?], first: Int, second: Int) -> Bool {
  0 <= first < pictures.size
    and 0 <= second < pictures.size
    and if pictures[second] is some(later) { pictures[first] is some(earlier) and earlier < later }
}

// Nothing is in a picture unless all that it must wait for is in an earlier one.
pub spec fn keeps_waits(actions: [Action], pictures: [Picture?]) -> Bool {
  pictures.size == actions.size and every at in 0..actions.size {
    every other in 0..actions.size {
      if must_wait(actions, at, other) { comes_before(pictures, other, at) }
    }
  }
}

// The other action is in the picture just before this one's, or neither is in any.
pub spec fn is_held_by(pictures: [Picture?], at: Int, other: Int) -> Bool {
  0 <= at < pictures.size
    and 0 <= other < pictures.size
    and if pictures[at] is some(picture) {
      pictures[other] is some(before) and before + 1 == picture
    } else {
      pictures[other] is none
    }
}

// Both actions are in one picture.
pub spec fn is_level_with(pictures: [Picture?], at: Int, other: Int) -> Bool {
  0 <= at < pictures.size
    and 0 <= other < pictures.size
    and pictures[at] is not none
    and pictures[at] == pictures[other]
}

// Every action is in the first picture, unless something that it must wait for or that it follows
// holds it back. Only a wait can keep it out of the pictures.
pub spec fn is_prompt(actions: [Action], links: [List<Link>], pictures: [Picture?]) -> Bool {
  every at in 0..pictures.size {
    pictures[at] == 1 or any other in 0..actions.size {
      (must_wait(actions, at, other) and is_held_by(pictures, at, other))
        or (follows(links, at, other) and is_level_with(pictures, at, other))
    }
  }
}

pub spec fn is_caught_by(actions: [Action], pictures: [Picture?], picture: Int, at: Int) -> Bool {
  0 <= at < actions.size
    and at < pictures.size
    and actions[at].kind is :pass(_)
    and pictures[at] is some(its)
    and its < picture
}

// The first `count` actions end with the last pass that's caught before a picture, if any is.
pub spec fn is_last_catch(
  actions: [Action],
  pictures: [Picture?],
  picture: Int,
  count: Int,
) -> Bool {
  (count == 0 or is_caught_by(actions, pictures, picture, count - 1))
    and every at in count..actions.size { not is_caught_by(actions, pictures, picture, at) }
}
