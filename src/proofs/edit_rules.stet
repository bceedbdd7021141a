// What an edit does to the list of actions. These definitions are only for claims.
import ../action { Action }
import ./schedule_rules { is_screen_for }

// The same player does the same thing in the same place, whichever actions it refers to.
spec fn is_same_arrow(a: Action, b: Action) -> Bool {
  a.player == b.player and match (a.kind, b.kind) {
    (:screen(first), :screen(second)) =>
      first.spot == second.spot and first.teammate == second.teammate
    else => a.kind == b.kind
  }
}

// A screen that has no run is free for a new cut or dribble of its teammate's.
pub spec fn is_free_for(new: Action, other: Action) -> Bool {
  new.kind is :cut(_) | :dribble(_)
    and other.kind is :screen(screen)
    and screen.run is none
    and screen.teammate == new.player
}

// The run takes the first of each screener's.
spec fn takes_screen(new: Action, actions: [Action], at: Int) -> Bool {
  0 <= at < actions.size and is_free_for(new, actions[at]) and every earlier in 0..at {
    if actions[earlier].player == actions[at].player { not is_free_for(new, actions[earlier]) }
  }
}

// She holds a screen until it's used, so she could never set a second one for the same run.
pub spec fn nobody_screens_twice_for(actions: [Action], run: Int) -> Bool {
  every second in 0..actions.size {
    every first in 0..second {
      if is_screen_for(actions[first], run) and is_screen_for(actions[second], run) {
        actions[first].player != actions[second].player
      }
    }
  }
}

// What the action at `at` has become once the new one is added.
pub spec fn is_updated(before: [Action], new: Action, at: Int, now: Action) -> Bool {
  0 <= at < before.size
    and if takes_screen(new, before, at) {
      is_same_arrow(before[at], now)
        and now.after == before[at].after
        and is_screen_for(now, before.size)
    } else {
      now == before[at]
    }
}

pub spec fn is_added(before: [Action], new: Action, after: [Action]) -> Bool {
  after.size == before.size + 1
    and after[before.size] == new
    and every at in 0..before.size { is_updated(before, new, at, after[at]) }
}

// `order` has each action's old position. Each is the same arrow as it was, and screens for and
// waits for just those of the remaining actions that it did before.
pub spec fn is_rearranged(before: [Action], order: [Int], after: [Action]) -> Bool {
  after.size == order.size and every at in 0..order.size {
    0 <= order[at] < before.size
      and is_same_arrow(before[order[at]], after[at])
      and every other in 0..order.size {
        is_screen_for(after[at], other) == is_screen_for(before[order[at]], order[other])
          and is_told_to_wait(after[at], other) == is_told_to_wait(before[order[at]], order[other])
      }
  }
}

spec fn is_told_to_wait(action: Action, other: Int) -> Bool {
  any named in action.after { named == other }
}

pub spec fn is_erased(before: [Action], at: Int, after: [Action]) -> Bool {
  order = range_list(0, before.size - 1).map(other => if other < at { other } else { other + 1 })
  is_rearranged(before, order, after)
}

pub spec fn are_swapped(before: [Action], a: Int, b: Int, after: [Action]) -> Bool {
  order = range_list(0, before.size).map(at => if at == a { b } else if at == b { a } else { at })
  is_rearranged(before, order, after)
}
