// Works out who must wait for whom.
import ./action { Action }
import ./chains { all_are_marked, is_closed, leads_on, leads_to, leads_to_itself }
import ./rules { is_screen_for, moves_on, must_wait, share_player }
import ./script { Script }
import ./team { Player }

pub type Reason =
  // She's still busy with her previous action or catch.
  | her_turn
  // The receiver of her pass is.
  | receiver
  // Her run uses this screen.
  | screen
  // She has set a screen for this run, and can't leave until it's used.
  | holding_screen
  // The coach said so.
  | coach
  // A teammate has to leave the place that she's going to. `waits_of` never gives this reason.
  | following

// `on` is the position of the action that has to be finished first, or just started if it's one
// that she follows.
pub data Wait { on: Size, reason: Reason }

// Lists what an action waits for directly. Nothing here mentions the ball, because a catch is part
// of the receiver's turn, and so whatever she does with the ball waits for it.
pub fn waits_of(script: Script, at: Size) -> List<Wait> {
  require at < script.actions.size
  claim are_waits_of(script.actions, at, result)

  actions = script.actions
  for_turns(actions, at)
    + for_screens(actions, at)
    + for_held_screen(actions, at)
    + for_coach(actions[at])
}

fn for_coach(action: Action) -> List<Wait> {
  claim every wait in result { wait.reason is :coach and action.after.has(wait.on) }
  claim every other in action.after { names(result, other) }

  action.after.map(on => Wait { on, reason: :coach })
}

fn for_turns(actions: [Action], at: Size) -> List<Wait> {
  require at < actions.size
  claim every wait in result {
    wait.reason is :her_turn | :receiver and must_wait(actions, at, wait.on)
  }

  claim every earlier in 0..at { has_turn_after(actions, at, result, earlier) }

  var waits = List<Wait>()
  if previous_turn(actions, at, actions[at].player) is some(on) {
    waits.push(Wait { on, reason: :her_turn })
  }

  if actions[at].receiver() is some(to) and previous_turn(actions, at, to) is some(on) {
    waits.push(Wait { on, reason: :receiver })
  }

  waits
}

fn for_screens(actions: [Action], at: Size) -> List<Wait> {
  require at < actions.size
  claim every wait in result {
    wait.reason is :screen
      and must_wait(actions, at, wait.on)
      and is_screen_for(actions[wait.on], at)
  }

  claim every other in 0..actions.size {
    if is_screen_for(actions[other], at) { names(result, other) }
  }

  var waits = List<Wait>()
  for on, other in actions {
    if other.screened_run() == at { waits.push(Wait { on, reason: :screen }) }
  }

  waits
}

fn for_held_screen(actions: [Action], at: Size) -> List<Wait> {
  require at < actions.size
  claim every wait in result { wait.on >= actions.size or must_wait(actions, at, wait.on) }
  claim every wait in result {
    wait.reason is :holding_screen and any action in actions { is_screen_for(action, wait.on) }
  }

  claim every earlier in 0..at { holds_screen(actions, at, result, earlier) }

  move = previous_move(actions, at) else return []
  on = actions[move].screened_run() else return []
  [Wait { on, reason: :holding_screen }]
}

fn previous_turn(actions: [Action], at: Size, player: Player) -> Size? {
  actions[..at].find_last_where(other => other.involves(player))
}

// If this action is a move, returns its player's move before it.
fn previous_move(actions: [Action], at: Size) -> Size? {
  if actions[at].destination() is none { return none }
  player = actions[at].player
  actions[..at].find_last_where(other => other.player == player and other.destination() is not none)
}

// Marks an action, and all that it waits for, directly or through other actions.
pub fn mark_chains(edit is_marked: List<Bool>, waits: [List<Wait>], from: Size) {
  proved require is_closed(waits, is_marked), from < waits.size
  claim is_closed(waits, is_marked)
  claim every other in 0..waits.size {
    is_marked[other] == ((old is_marked)[other] or leads_to(waits, from, other))
  }

  if is_marked[from] {
    proof all_are_marked(waits, is_marked, from)
    return
  }

  is_marked[from] = true
  var pending: List<Size> = [from]
  while pending.pop() is some(at) {
    invariant every other in pending { other < waits.size and leads_to(waits, from, other) }
    invariant every other in 0..waits.size {
      (if (old is_marked)[other] { is_marked[other] })
        and if is_marked[other] { (old is_marked)[other] or leads_to(waits, from, other) }
    }

    proof leads_on(waits, from, at)
    for index, wait in waits[at] {
      invariant every earlier in 0..index { is_marked[waits[at][earlier].on] }
      invariant every other in 0..waits.size {
        every its in waits[other] {
          if is_marked[other] { is_marked[its.on] or pending.has(other) or other == at }
        }
      }

      if not is_marked[wait.on] {
        is_marked[wait.on] = true
        pending.push(wait.on)
      }
    }
  }

  proof all_are_marked(waits, is_marked, from)
}

// A list has only real waits, and leaves out only those that follow from nearer actions' lists.
pub spec fn are_waits_of(actions: [Action], at: Int, waits: [Wait]) -> Bool {
  0 <= at < actions.size
    and (every wait in waits {
      wait.reason is not :following and must_wait(actions, at, wait.on)
    })
    and (every wait in waits {
      if wait.reason is :screen { is_screen_for(actions[wait.on], at) }
    })
    and (every earlier in 0..at { has_turn_after(actions, at, waits, earlier) })
    and (every other in 0..actions.size {
      if is_screen_for(actions[other], at) { names(waits, other) }
    })
    and (every earlier in 0..at { holds_screen(actions, at, waits, earlier) })
    and (every other in actions[at].after { names(waits, other) })
}

pub spec fn are_all_waits(actions: [Action], waits: [List<Wait>]) -> Bool {
  waits.size == actions.size
    and every at in 0..actions.size { are_waits_of(actions, at, waits[at]) }
}

pub spec fn are_in_range(waits: [List<Wait>]) -> Bool {
  every at in 0..waits.size {
    every wait in waits[at] { wait.on < waits.size }
  }
}

pub spec fn names(waits: [Wait], other: Int) -> Bool {
  any wait in waits { wait.on == other }
}

pub spec fn has_turn_after(actions: [Action], at: Int, waits: [Wait], earlier: Int) -> Bool {
  if 0 <= earlier < at < actions.size and share_player(actions[earlier], actions[at]) {
    any wait in waits {
      earlier <= wait.on < at and share_player(actions[earlier], actions[wait.on])
    }
  }
}

pub spec fn holds_screen(actions: [Action], at: Int, waits: [Wait], screen: Int) -> Bool {
  if moves_on(actions, screen, at) and actions[screen].screened_run() is some(run) {
    names(waits, run) or any move in 0..at { moves_on(actions, screen, move) }
  }
}
