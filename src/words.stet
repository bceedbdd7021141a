// How actions and refusals are put to the coach.
import ./action { Action, Kind }
import ./links { Link }
import ./plan { Plan }
import ./play { Play }
import ./schedule { Picture }
import ./script { Fault }
import ./team { Player }

// There's no X, since that's a defender.
const alphabet = "ABCDEFGHIJKLMNOPQRSTUVWYZ"

// Players and pictures have numbers, so actions have letters: A to Z, then AA, AB and so on.
pub fn letter(at: Size) -> Text {
  last = "{Char(alphabet[at % alphabet.size])}"
  if at < alphabet.size { last } else { letter(at / alphabet.size - 1) + last }
}

// An action's letter, and a mark if it has a warning.
pub fn tag(plan: Plan, at: Size) -> Text {
  letter(at) + if warning(plan, at) is none { "" } else { "!" }
}

// What's wrong with a risky pass or a crowded move.
pub fn warning(plan: Plan, at: Size) -> Text? {
  if plan.play.is_risky(at) { return "Too near a defender!" }
  if plan.is_crowded[at] { "Too near a teammate!" } else { none }
}

// Her name and number, or just her number if she has no name.
pub fn who(play: Play, player: Player) -> Text {
  name = play.name_of(player)
  if name.is_empty() { "{player}" } else { "{name} ({player})" }
}

pub fn player_heading(play: Play, player: Player) -> Text {
  "Player {player} {play.name_of(player)}".trim_end()
}

// The picture after the last shows the finish.
pub fn picture_heading(picture: Picture, count: Int) -> Text {
  if picture <= count { "Picture {picture} of {count}" } else { "Where everyone ends up" }
}

pub fn caption(plan: Plan, at: Size) -> Text {
  ending = if warning(plan, at) is some(text) { " {text}" } else { "" }
  "{letter(at)}: {in_full(plan.actions()[at])}.{ending}"
}

pub fn brief(action: Action) -> Text {
  match action.kind {
    :cut(_) => "{action.player} cuts"
    :dribble(_) => "{action.player} dribbles"
    :pass(to) => "{action.player} passes to {to}"
    :screen(screen) => "{action.player} screens for {screen.teammate}"
  }
}

pub fn in_full(action: Action) -> Text {
  match action.kind {
    :cut(spot) | :dribble(spot) => "{brief(action)} to {spot.name()}"
    :screen(screen) => "{brief(action)} at {screen.spot.name()}"
    :pass(_) => brief(action)
  }
}

// Why an action waits or follows, short enough for one row beside the court.
pub fn explain(actions: [Action], at: Size, link: Link) -> Text {
  why = match link.reason {
    :her_turn => "{actions[at].player} is busy"
    :receiver => "receiver is busy"
    :screen => "the screen"
    :holding_screen => "holds her screen"
    :coach => "you said so"
    :following => return "Follows {letter(link.on)}: {actions[link.on].player} leaves"
  }

  "After {letter(link.on)}: {why}"
}

pub fn circle_warning(plan: Plan) -> Text {
  circle = plan.play.script.positions().filter(at => plan.schedule.is_in_circle[at])
  "These wait on one another in a circle, so are in no picture: {circle.map(at => letter(at)).join(" ")}"
}

pub table verb(kind: Kind) -> Str {
  :cut(_)     => "cut"
  :dribble(_) => "dribble"
  :pass(_)    => "pass"
  :screen(_)  => "screen"
}

// Says where or to whom as well.
pub fn verb_in_full(play: Play, kind: Kind) -> Text {
  match kind {
    :cut(spot) | :dribble(spot) => "{verb(kind)} to {spot.name()}"
    :screen(screen) => "{verb(kind)} at {screen.spot.name()}"
    :pass(to) => "{verb(kind)} to {who(play, to)}"
  }
}

pub fn ordinal(number: Int) -> Text { "{number}{ordinal_ending(number / 10 % 10, number % 10)}" }

table ordinal_ending(tens: Int, units: Int) -> Str {
  1 | _ => "th"
  _ | 1 => "st"
  _ | 2 => "nd"
  _ | 3 => "rd"
  _ | _ => "th"
}

pub fn refusal(fault: Fault) -> Text {
  attempt = "{fault.action.player} can't {verb(fault.action.kind)}"
  match fault.problem {
    :lacks_ball(holder) => "{attempt} while {holder} has the ball"
    :has_ball => "{attempt} while she has the ball"
    :to_herself => "{attempt} without a teammate"
    :no_such_run => "{attempt} for something that isn't that teammate's cut or dribble"
    :no_such_action => "{attempt} after an action that isn't there"
  }
}

expect [0, 24, 25, 26, 649, 650].map(at => letter(at)) == ["A", "Z", "AA", "AB", "ZZ", "AAA"]

expect [2, 3, 4, 10, 11, 12, 13, 20, 21, 22, 23, 101, 111, 112, 1013].map(n => ordinal(n)).join(" ")
  == "2nd 3rd 4th 10th 11th 12th 13th 20th 21st 22nd 23rd 101st 111th 112th 1013th"
