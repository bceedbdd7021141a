// A play's actions, in the order that the coach listed them, and the rule about the ball.
//
// An edit that could break a rule passes a new list to `Script.of`, so a refusal changes nothing.
import ./action { Action }
import ./court { Spot }
import ./team { Player }
import ./proofs/edit_rules {
  are_swapped, is_added, is_erased, is_free_for, is_updated, nobody_screens_twice_for,
}

pub type Script { pub readonly first_holder: Player = 1, pub readonly actions: List<Action> = [] }
  claim is_legal(@first_holder, @actions)

pub type Problem = lacks_ball(holder: Player) | has_ball | to_herself | no_such_run | no_such_action

// The first action of a list that breaks a rule.
pub data Fault { at: Size, action: Action, problem: Problem }

// Who has the ball once the first `count` actions are done.
pub spec fn holder_after(first_holder: Player, actions: [Action], count: Int) -> Player {
  decreases count

  if not (0 < count <= actions.size) { return first_holder }
  if actions[count - 1].kind is :pass(to) { return to }
  holder_after(first_holder, actions, count - 1)
}

// Only the holder dribbles or passes, and she can't cut or screen, which would be traveling.
pub spec fn is_allowed(action: Action, holder: Player, actions: [Action]) -> Bool {
  if any other in action.after { other >= actions.size } { return false }
  match action.kind {
    :cut(_) => action.player != holder
    :dribble(_) => action.player == holder
    :pass(to) => action.player == holder and to != holder
    :screen(screen) => action.player != holder
      and action.player != screen.teammate
      and if screen.run is some(run) {
        run < actions.size and actions[run].is_run() and actions[run].player == screen.teammate
      }
  }
}

pub spec fn is_legal(first_holder: Player, actions: [Action]) -> Bool {
  every at in 0..actions.size {
    is_allowed(actions[at], holder_after(first_holder, actions, at), actions)
  }
}

fn problem_with(action: Action, holder: Player, actions: [Action]) -> Problem? {
  claim (result is none) == is_allowed(action, holder, actions)

  if action.after.any(other => other >= actions.size) { return :no_such_action }
  if action.uses_ball() and action.player != holder { return :lacks_ball(holder) }
  if not action.uses_ball() and action.player == holder { return :has_ball }
  if action.receiver() == action.player { return :to_herself }
  if action.kind is :screen(screen) {
    if screen.teammate == action.player { return :to_herself }
    if screen.run is some(run) {
      runner = actions.get(run) else return :no_such_run
      if not runner.is_run() or runner.player != screen.teammate { return :no_such_run }
    }
  }

  none
}

pub fn Script.new() -> Script { Script {} }

pub fn Script.of(first_holder: Player, actions: [Action]) -> Script {
  claim succeeds == is_legal(first_holder, actions)
  claim if succeeds {
    result.first_holder == first_holder and result.actions == actions
  }

  var holder = first_holder
  for at, action in actions {
    invariant holder == holder_after(first_holder, actions, at)

    if problem_with(action, holder, actions) is some(problem) { fail Fault { at, action, problem } }
    holder = action.receiver() else holder
  }

  Script { first_holder, actions }
}

pub fn Script.positions(self) -> List<Size> { List.filled_by(@actions.size, at => at) }

pub fn Script.runs_by(self, player: Player) -> List<Size> {
  @positions().filter(at => @actions[at].is_run() and @actions[at].player == player)
}

// Who has the ball for the next action that's drawn.
pub fn Script.last_holder(self) -> Player {
  @actions.filter_map(action => action.receiver()).last() else @first_holder
}

// Adds an action at the end. Of the screens that were waiting for its player, a run takes each
// screener's first.
pub fn Script.add(edit self, action: Action) {
  claim if fails { self == old self }
  claim if succeeds { is_added(old @actions, action, @actions) }
  claim if succeeds { nobody_screens_twice_for(@actions, @actions.size - 1) }

  var actions = copy @actions, screeners = Set<Player>()
  for at, edit other in actions {
    invariant every player: Player {
      screeners.has(player) == any earlier in 0..at {
        @actions[earlier].player == player and is_free_for(action, @actions[earlier])
      }
    }

    invariant every earlier in 0..at { is_updated(@actions, action, earlier, actions[earlier]) }

    if edit other.kind is :screen(screen) {
      is_free = action.is_run() and screen.teammate == action.player and screen.run is none
      if is_free and not screeners.has(other.player) {
        screen.run = @actions.size
        screeners.add(other.player)
      }
    }
  }

  actions.push(action)
  self = Script.of(@first_holder, actions)
}

pub fn Script.start_ball_with(edit self, player: Player) { self = Script.of(player, @actions) }

// Makes one action wait for another, or stops it waiting if it already does.
pub fn Script.toggle_wait(edit self, at: Size, other: Size) {
  var actions = copy @actions
  edit after = actions[at].after
  if after.has(other) { after.retain(each => each != other) } else { after.push(other) }
  self = Script.of(@first_holder, actions)
}

pub fn Script.aim(edit self, at: Size, spot: Spot) {
  var actions = copy @actions
  actions[at] = actions[at].ending_at(spot)
  self = Script.of(@first_holder, actions)
}

pub fn Script.flipped(self) -> Script {
  Script { first_holder: @first_holder, actions: @actions.map(action => action.flipped()) }
}

pub fn Script.erase(edit self, at: Size) {
  require at < @actions.size
  claim if fails { self == old self }
  claim if succeeds { is_erased(old @actions, at, @actions) }

  var order = @positions()
  order.remove(at)
  @rearrange(order)
}

pub fn Script.swap(edit self, a: Size, b: Size) {
  claim if fails { self == old self }
  claim if succeeds { are_swapped(old @actions, a, b, @actions) }

  var order = @positions()
  order.swap(a, b)
  @rearrange(order)
}

// Keeps just the actions at these positions, in this order.
fn Script.rearrange(edit self, order: [Size]) {
  var actions = order.map(at => @actions[at])
  for edit action in actions { action.renumber(at => order.find(at)) }
  self = Script.of(@first_holder, actions)
}
