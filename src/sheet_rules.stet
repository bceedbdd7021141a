// What a child's sheet has to say, word for word. These definitions are only for claims.
import ./places { end_of, is_near_a_defender }
import ./play { Play }
import ./team { Player }
import ./waits { Wait }

pub spec fn called(play: Play, player: Player) -> [u8] {
  name = play.names[player - 1]
  if name.is_empty() { "{player}" } else { "{name} ({player})" }
}

pub spec fn start_text(play: Play, player: Player) -> [u8] {
  "Start at "
    + play.start.spots[player - 1].name()
    + if play.script.first_holder == player { ", with the ball." } else { "." }
}

// The step for an action that she takes part in.
pub spec fn step_text(play: Play, player: Player, at: Int, cues: [Wait]) -> [u8] {
  if not (0 <= at < play.script.actions.size) { return [] }
  doer = play.script.actions[at].player
  if doer != player { return "Catch the pass from " + called(play, doer) + "." }
  cues.flat_map(cue => cue_text(play, cue) + " ")
    + job_text(play, at)
    + if is_near_a_defender(play, at) { " Careful: a defender is near." } else { "" }
}

pub spec fn job_text(play: Play, at: Int) -> [u8] {
  if not (0 <= at < play.script.actions.size) { return [] }
  place = end_of(play, at).name()
  match play.script.actions[at].kind {
    :cut(_) => "Cut to " + place + "."
    :dribble(_) => "Dribble to " + place + "."
    :pass(to) => "Pass to " + called(play, to) + " at " + place + "."
    :screen(screen) =>
      "Set a screen for " + called(play, screen.teammate) + " at " + place + ", and stand still."
  }
}

pub spec fn cue_text(play: Play, cue: Wait) -> [u8] {
  other = play.script.actions.get(cue.on) else return []
  place = end_of(play, cue.on).name()
  is_coachs = cue.reason is :coach
  what: [u8] = match other.kind {
    _ if cue.reason is :screen => "set your screen at " + place
    _ if cue.reason is :holding_screen => "use your screen"
    :cut(_) => if is_coachs { "cut to " + place } else { "cut" }
    :dribble(_) => if is_coachs { "dribble to " + place } else { "dribble" }
    :screen(_) => if is_coachs { "screen at " + place } else { "screen" }
    :pass(to) => if is_coachs { "pass to " + called(play, to) } else { "pass" }
  }

  "Wait for " + called(play, other.player) + " to " + what + "."
}
