// Works out who must wait for whom.
import ./action { Action }
import ./script { Script }
import ./team { Player }

pub type Reason =
  // She's still busy with her previous action or catch.
  | her_turn
  // The receiver of her pass is.
  | receiver
  // Her run uses this screen.
  | screen
  // She has set a screen for this run, and can't leave until it's used.
  | holding_screen
  // The coach said so.
  | coach

// `on` is the position of the action that has to be finished first.
pub data Wait { on: Size, reason: Reason }

// Lists what an action waits for directly. Nothing here mentions the ball, because a catch is part
// of the receiver's turn, and so whatever she does with the ball waits for it.
pub fn waits_of(script: Script, at: Size) -> List<Wait> {
  require at < script.actions.size

  actions = script.actions
  action = actions[at]
  var waits = List<Wait>()
  if previous_turn(actions, at, action.player) is some(on) {
    waits.push(Wait { on, reason: :her_turn })
  }

  if action.receiver() is some(to) and previous_turn(actions, at, to) is some(on) {
    waits.push(Wait { on, reason: :receiver })
  }

  for on, other in actions {
    if other.screened_run() == at { waits.push(Wait { on, reason: :screen }) }
  }

  if previous_move(actions, at) is some(move) and actions[move].screened_run() is some(on) {
    waits.push(Wait { on, reason: :holding_screen })
  }

  for on in action.after { waits.push(Wait { on, reason: :coach }) }

  waits
}

fn previous_turn(actions: [Action], at: Size, player: Player) -> Size? {
  actions[..at].find_last_where(other => other.involves(player))
}

// If this action is a move, returns its player's move before it.
fn previous_move(actions: [Action], at: Size) -> Size? {
  if actions[at].destination() is none { return none }
  player = actions[at].player
  actions[..at].find_last_where(other => other.player == player and other.destination() is not none)
}
