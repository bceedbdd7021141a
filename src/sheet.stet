// Writes one child's part of the play, in words and as a diagram.
import unicode/wrapping
import ./arrows { Arrow }
import ./cues { Cue, cues_for }
import ./plan { Plan }
import ./scene { Scene, Stop }
import ./schedule { Picture }
import ./team { Player }
import ./words { who }
import ./proofs/circle_promises { a_play_has_a_circle_just_if_an_action_is_left_out }
import ./proofs/schedule_rules { must_wait, takes_part }
import ./proofs/sheet_rules { cue_text, job_text, start_text, step_text }

const paper_columns = 72.0

// One of her actions or catches. `at` is its position in the play's list.
pub data Job { at: Size, picture: Picture }

spec fn is_hers(plan: Plan, player: Player, job: Job) -> Bool {
  job.at < plan.play.script.actions.size
    and takes_part(plan.play.script.actions[job.at], player)
    and plan.schedule.pictures[job.at] == job.picture
}

// Her jobs, in the order that she does them.
pub fn jobs(plan: Plan, player: Player) -> List<Job> {
  claim every job in result { is_hers(plan, player, job) }
  claim every at in 0..plan.play.script.actions.size {
    if takes_part(plan.play.script.actions[at], player) and plan.schedule.pictures[at] is not none {
      any job in result { job.at == at }
    }
  }

  claim every next in 1..result.size { result[next - 1].picture < result[next].picture }

  var found = List<Job>()
  for at, action in plan.actions() {
    invariant every job in found { job.at < at and is_hers(plan, player, job) }

    if action.involves(player) and plan.schedule.pictures[at] is some(picture) {
      prove every job in found { must_wait(plan.play.script.actions, at, job.at) }
      found.push(Job { at, picture })
    }
  }

  found
}

pub fn paragraphs(plan: Plan, player: Player) -> List<Text> {
  claim result.size == jobs(plan, player).size + 2
  claim result[0] == start_text(plan.play, player)
  claim every index, job in jobs(plan, player) {
    result[index + 1]
      == "#{job.picture} " + step_text(plan, player, job.at, cues_for(plan, player)[job.at])
  }

  // She's told that there may be more just if some action is in no picture.
  claim result[result.size - 1]
    == if plan.schedule.pictures.has(none) {
      "The play isn't finished, so there may be more."
    } else if result.size == 2 {
      "Stay there, and be ready."
    } else {
      "That's your whole part."
    }

  proof a_play_has_a_circle_just_if_an_action_is_left_out(plan)
  ball = if plan.play.script.first_holder == player { ", with the ball" } else { "" }
  start = "Start at {plan.play.start.spot(player).name()}{ball}."
  cues = cues_for(plan, player)
  steps = jobs(plan, player).map(job => {
    "#{job.picture} {instruction(plan, player, job.at, cues[job.at])}"
  })

  ending = if plan.schedule.has_circle() {
    "The play isn't finished, so there may be more."
  } else if steps.is_empty() {
    "Stay there, and be ready."
  } else {
    "That's your whole part."
  }

  [start] + steps + [ending]
}

fn instruction(plan: Plan, player: Player, at: Size, cues: [Cue]) -> Text {
  claim result == step_text(plan, player, at, cues)

  action = plan.actions()[at]
  if action.player != player {
    return "Catch the pass from {who(plan.play, action.player)}."
  }

  var text = ""
  for index, cue in cues {
    invariant text == cues[..index].flat_map(each => cue_text(plan.play, each) + " ")

    text.add("{sentence_for(plan, cue)} ")
  }

  text.add(command(plan, at))
  if plan.play.is_risky(at) { text.add(" Careful: a defender is near.") }
  if plan.is_crowded[at] { text.add(" Careful: a teammate is near.") }
  text
}

// What she does once she has had her cues.
fn command(plan: Plan, at: Size) -> Text {
  claim result == job_text(plan.play, at)

  to_name = plan.play.route(at).to.name()
  match plan.actions()[at].kind {
    :cut(_) => "Cut to {to_name}."
    :dribble(_) => "Dribble to {to_name}."
    :pass(to) => "Pass to {who(plan.play, to)} at {to_name}."
    :screen(screen) =>
      "Set a screen for {who(plan.play, screen.teammate)} at {to_name}, and stand still."
  }
}

// What she watches for before she goes.
fn sentence_for(plan: Plan, cue: Cue) -> Text {
  claim result == cue_text(plan.play, cue)

  (other, route) = (plan.actions()[cue.link.on], plan.play.route(cue.link.on))
  what: Text = match cue.link.reason {
    :screen => "set your screen at {route.to.name()}"
    :holding_screen => "use your screen"
    :her_turn | :receiver => words.verb(other.kind)
    :coach => words.verb_in_full(plan.play, other.kind)
    :following => {
      (from, to) = (route.from.name(), route.to.name())
      if from == to { "change spots at {from}" } else { "leave {from}" }
    }
  }

  which = if cue.count is some(count) { " for the {words.ordinal(count)} time" } else { "" }
  "Wait for {who(plan.play, other.player)} to {what}{which}."
}

// Her own arrows and the passes to her, each with the number of its picture.
pub fn scene_for(plan: Plan, player: Player) -> Scene {
  finish = Stop { player, spot: plan.formation_at(plan.schedule.picture_count() + 1).spot(player) }
  var her_arrows = List<Arrow>(), stops = List<Stop>()
  for job in jobs(plan, player) {
    (action, arrow) = (plan.actions()[job.at], arrows.for_action(plan, job.at))
    from = Stop { player: action.player, spot: arrow.route.from }
    to = Stop { player: action.receiver() else action.player, spot: arrow.route.to }
    for stop in [from, to] {
      if stop != finish { stops.push(stop) }
    }

    her_arrows.push(Arrow { ..arrow, label: "#{job.picture}" })
  }

  Scene {
    formation: plan.play.start,
    shown: [player],
    holder: plan.play.script.first_holder,
    defenders: plan.play.defenders,
    arrows: her_arrows,
    tips_may_overlap: true,
    stops,
    finishes: if finish.spot == plan.play.start.spot(player) { [] } else { [finish] },
  }
}

// The whole sheet as plain text, for printing.
pub fn printed(plan: Plan, player: Player) -> Text {
  heading =
    [plan.play.title, words.player_heading(plan.play, player)].filter(line => not line.is_empty())
  var parts: List<Text> = [
    heading.join("\n"),
    "{scene_for(plan, player).text().trim_end()}\n{arrows.legend}   #1 picture",
  ]
  for paragraph in paragraphs(plan, player) {
    parts.push(
      wrapping.at_spaces(paragraph, paper_columns, word => F64(word.char_count())).join("\n")
    )
  }

  parts.join("\n\n") + "\n"
}
