// Works out who must wait for whom.
import ./action { Action }
import ./links { Link, has_link_to }
import ./script { Script }
import ./team { Player }
import ./proofs/schedule_rules { is_screen_for, moves_on, must_wait, share_player }

// Lists what an action waits for directly. Nothing here mentions the ball, because a catch is part
// of the receiver's turn, and so whatever she does with the ball waits for it.
pub fn waits_of(script: Script, at: Size) -> List<Link> {
  require at < script.actions.size
  claim are_waits_of(script.actions, at, result)

  actions = script.actions
  for_turns(actions, at)
    + for_screens(actions, at)
    + for_held_screen(actions, at)
    + for_coach(actions[at])
}

fn for_coach(action: Action) -> List<Link> {
  claim every wait in result { wait.reason is :coach and action.after.has(wait.on) }
  claim every other in action.after { has_link_to(result, other) }

  action.after.map(on => Link { on, reason: :coach })
}

fn for_turns(actions: [Action], at: Size) -> List<Link> {
  require at < actions.size
  claim every wait in result {
    wait.reason is :her_turn | :receiver and must_wait(actions, at, wait.on)
  }

  claim every earlier in 0..at { has_turn_after(actions, at, result, earlier) }

  var waits = List<Link>()
  if previous_turn(actions, at, actions[at].player) is some(on) {
    waits.push(Link { on, reason: :her_turn })
  }

  if actions[at].receiver() is some(to) and previous_turn(actions, at, to) is some(on) {
    waits.push(Link { on, reason: :receiver })
  }

  waits
}

fn for_screens(actions: [Action], at: Size) -> List<Link> {
  require at < actions.size
  claim every wait in result {
    wait.reason is :screen
      and must_wait(actions, at, wait.on)
      and is_screen_for(actions[wait.on], at)
  }

  claim every other in 0..actions.size {
    if is_screen_for(actions[other], at) { has_link_to(result, other) }
  }

  var waits = List<Link>()
  for on, other in actions {
    if other.screened_run() == at { waits.push(Link { on, reason: :screen }) }
  }

  waits
}

fn for_held_screen(actions: [Action], at: Size) -> List<Link> {
  require at < actions.size
  claim every wait in result { wait.on >= actions.size or must_wait(actions, at, wait.on) }
  claim every wait in result {
    wait.reason is :holding_screen and any action in actions { is_screen_for(action, wait.on) }
  }

  claim every earlier in 0..at { holds_screen(actions, at, result, earlier) }

  move = previous_move(actions, at) else return []
  on = actions[move].screened_run() else return []
  [Link { on, reason: :holding_screen }]
}

fn previous_turn(actions: [Action], at: Size, player: Player) -> Size? {
  actions[..at].find_last_where(other => other.involves(player))
}

// If this action is a move, returns its player's move before it.
fn previous_move(actions: [Action], at: Size) -> Size? {
  if actions[at].destination() is none { return none }
  player = actions[at].player
  actions[..at].find_last_where(other => other.player == player and other.destination() is not none)
}

// A list has only real waits, and leaves out only those that follow from nearer actions' lists.
pub spec fn are_waits_of(actions: [Action], at: Int, waits: [Link]) -> Bool {
  0 <= at < actions.size
    and (every wait in waits {
      wait.reason is not :following and must_wait(actions, at, wait.on)
    })
    and (every wait in waits {
      if wait.reason is :screen { is_screen_for(actions[wait.on], at) }
    })
    and (every earlier in 0..at { has_turn_after(actions, at, waits, earlier) })
    and (every other in 0..actions.size {
      if is_screen_for(actions[other], at) { has_link_to(waits, other) }
    })
    and (every earlier in 0..at { holds_screen(actions, at, waits, earlier) })
    and (every other in actions[at].after { has_link_to(waits, other) })
}

pub spec fn are_all_waits(actions: [Action], waits: [List<Link>]) -> Bool {
  waits.size == actions.size
    and every at in 0..actions.size { are_waits_of(actions, at, waits[at]) }
}

pub spec fn has_turn_after(actions: [Action], at: Int, waits: [Link], earlier: Int) -> Bool {
  if 0 <= earlier < at < actions.size and share_player(actions[earlier], actions[at]) {
    any wait in waits {
      earlier <= wait.on < at and share_player(actions[earlier], actions[wait.on])
    }
  }
}

pub spec fn holds_screen(actions: [Action], at: Int, waits: [Link], screen: Int) -> Bool {
  if moves_on(actions, screen, at) and actions[screen].screened_run() is some(run) {
    has_link_to(waits, run) or any move in 0..at { moves_on(actions, screen, move) }
  }
}
