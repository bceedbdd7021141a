// What a child's sheet has to say, word for word. These definitions are only for claims.
import ../cues { Cue }
import ../links { Link }
import ../plan { Plan }
import ../play { Play }
import ../team { Player }
import ../words { ordinal }
import ./spot_rules { end_of, is_near_a_defender, spot_after }

pub spec fn called(play: Play, player: Player) -> [u8] {
  name = play.names[player - 1]
  if name.is_empty() { "{player}" } else { "{name} ({player})" }
}

pub spec fn start_text(play: Play, player: Player) -> [u8] {
  "Start at "
    + play.start.spots[player - 1].name()
    + if play.script.first_holder == player { ", with the ball." } else { "." }
}

// The step for an action that she takes part in.
pub spec fn step_text(plan: Plan, player: Player, at: Int, cues: [Cue]) -> [u8] {
  play = plan.play
  if not (0 <= at < play.script.actions.size) { return [] }
  doer = play.script.actions[at].player
  if doer != player { return "Catch the pass from " + called(play, doer) + "." }
  cues.flat_map(cue => cue_text(play, cue) + " ")
    + job_text(play, at)
    + (if is_near_a_defender(play, at) { " Careful: a defender is near." } else { "" })
    + (if plan.is_crowded.get(at) == true { " Careful: a teammate is near." } else { "" })
}

pub spec fn job_text(play: Play, at: Int) -> [u8] {
  if not (0 <= at < play.script.actions.size) { return [] }
  to_name = end_of(play, at).name()
  match play.script.actions[at].kind {
    :cut(_) => "Cut to " + to_name + "."
    :dribble(_) => "Dribble to " + to_name + "."
    :pass(to) => "Pass to " + called(play, to) + " at " + to_name + "."
    :screen(screen) =>
      "Set a screen for " + called(play, screen.teammate) + " at " + to_name + ", and stand still."
  }
}

pub spec fn cue_text(play: Play, cue: Cue) -> [u8] {
  other = play.script.actions.get(cue.link.on) else return []
  from_name = spot_after(play, other.player, cue.link.on).name()
  to_name = end_of(play, cue.link.on).name()
  is_coachs = cue.link.reason is :coach
  what: [u8] = match other.kind {
    _ if cue.link.reason is :screen => "set your screen at " + to_name
    _ if cue.link.reason is :holding_screen => "use your screen"
    _ if cue.link.reason is :following and from_name == to_name => "change spots at " + from_name
    _ if cue.link.reason is :following => "leave " + from_name
    :cut(_) => if is_coachs { "cut to " + to_name } else { "cut" }
    :dribble(_) => if is_coachs { "dribble to " + to_name } else { "dribble" }
    :screen(_) => if is_coachs { "screen at " + to_name } else { "screen" }
    :pass(to) => if is_coachs { "pass to " + called(play, to) } else { "pass" }
  }

  which: [u8] = if cue.count is some(count) { " for the " + ordinal(count) + " time" } else { "" }
  "Wait for " + called(play, other.player) + " to " + what + which + "."
}

// Whether the words of a child's cue, apart from any count, are true of the action at `at`.
pub spec fn fits(play: Play, child: Player, link: Link, at: Int) -> Bool {
  actions = play.script.actions
  if not (0 <= at < actions.size and link.on < actions.size) { return false }
  if link.reason is :holding_screen { return at == link.on }
  if link.reason is :following {
    mover = actions[link.on].player
    name = spot_after(play, mover, link.on).name()
    (from, to) = (spot_after(play, mover, at), end_of(play, at))
    return actions[at].player == mover
      and actions[at].kind is not :pass(_)
      and from.name() == name
      and if end_of(play, link.on).name() == name {
        to.name() == name and to != from
      } else {
        to.name() != name
      }
  }

  is_vague = link.reason is :her_turn | :receiver
  actions[at].player == actions[link.on].player
    and match (actions[link.on].kind, actions[at].kind) {
      (:cut(meant), :cut(spot)) | (:dribble(meant), :dribble(spot)) =>
        is_vague or spot.name() == meant.name()
      (:pass(meant), :pass(to)) => is_vague or to == meant
      (:screen(meant), :screen(screen)) => (is_vague or screen.spot.name() == meant.spot.name())
        and if link.reason is :screen { screen.teammate == child }
      else => false
    }
}

// How many of the actions before `at` they're true of.
pub spec fn fitting_before(play: Play, child: Player, link: Link, at: Int) -> Int {
  range_list(0, at).count(other => fits(play, child, link, other))
}
