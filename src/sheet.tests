import ./action { Action }
import ./court { Spot }
import ./edits { Edit, each_layout, plan_after }
import ./play { Play }
import ./samples { cut, drawn, dribble, elbow, is_follow_cue, pass, screen }
import ./script { Script }
import ./team { Name, players }

fn plan_of(actions: [Action]) -> Plan { Plan.of(Play { script: drawn(actions) }) }

fn pick_and_roll() -> Plan {
  plan_of([screen(5, 1), dribble(1, Spot { x: 8, y: 7 }), cut(5), pass(1, 5), cut(3)])
}

test "each player is told her own part of a pick and roll" {
  expect paragraphs(pick_and_roll(), 1) == [
    "Start at the top of the key, with the ball.",
    "#2 Wait for 5 to set your screen at the right elbow. Dribble to the right wing.",
    "#4 Wait for 5 to cut. Pass to 5 at the basket.",
    "That's your whole part.",
  ]
  expect paragraphs(pick_and_roll(), 5) == [
    "Start at the left corner.",
    "#1 Set a screen for 1 at the right elbow, and stand still.",
    "#3 Wait for 1 to use your screen. Cut to the basket. Careful: a teammate is near.",
    "#4 Catch the pass from 1.",
    "That's your whole part.",
  ]
  expect paragraphs(pick_and_roll(), 2) == ["Start at the right wing.", "Stay there, and be ready."]
}

test "her diagram has her own arrows, and nobody else's" {
  text = scene_for(pick_and_roll(), 3).text()
  expect text.contains("#1") and text.contains("3") and text.contains("₃")
  expect not ["~", "•", "#2", "#3", "#4", "5", "₅", "("].any(mark => text.contains(mark))
}

test "she's warned of a risky pass, and told of a wait that the coach added" {
  script = drawn([cut(4), Action { ..pass(1, 2), after: [0] }])
  plan = Plan.of(Play { script, defenders: [Spot { x: 4, y: 11 }] })
  expect paragraphs(plan, 1)[1]
    == "#2 Wait for 4 to cut to the basket. Pass to 2 at the right wing. Careful: a defender is near."
}

test "the coach's waits name each kind of action, with the teammates' names" {
  script = drawn([
    dribble(1, Spot { x: 8, y: 7 }),
    pass(1, 3),
    screen(5, 2),
    Action { ..cut(4), after: [0, 2, 1] },
  ])
  plan = Plan.of(Play { script, names: ["Ava", "", "Cleo", "", ""] })
  expect paragraphs(plan, 4)[1]
    == [
      "#3 Wait for Ava (1) to dribble to the right wing.",
      "Wait for 5 to screen at the right elbow.",
      "Wait for Ava (1) to pass to Cleo (3).",
      "Cut to the basket.",
    ].join(" ")
}

test "each action that she waits for has one cue, even if two read alike" {
  // Only a play's file can name one action twice.
  plan = plan_of([cut(2), cut(2, elbow), cut(2), Action { ..cut(3, elbow), after: [0, 2, 2] }])
  expect paragraphs(plan, 3)[1]
    == [
      "#4 Wait for 2 to cut to the basket.",
      "Wait for 2 to cut to the basket for the 2nd time.",
      "Cut to the right elbow.",
    ].join(" ")
}

test "her screen is counted among that teammate's screens for her at a spot of that name" {
  script = Script.of(1, [
    screen(5, 2).ending_at(elbow.shifted(1, 0)),
    screen(5, 3),
    screen(4, 2),
    screen(5, 2).ending_at(elbow.flipped()),
    screen(5, 2, 5),
    cut(2),
  ])
  expect paragraphs(Plan.of(Play { script }), 2)[1]
    == "#5 Wait for 5 to set your screen at the right elbow for the 2nd time. Cut to the basket."
}

test "the run that she screens for is never counted" {
  plan = plan_of([cut(2), cut(2), screen(5, 2, 1), cut(5)])
  expect paragraphs(plan, 5)[2]
    == "#3 Wait for 2 to use your screen. Cut to the basket. Careful: a teammate is near."
}

test "a dribble is counted among those to a spot of that name, and not among the cuts" {
  plan = plan_of([
    cut(2),
    pass(1, 2),
    dribble(2),
    dribble(2, elbow),
    dribble(2),
    Action { ..cut(3), after: [4] },
  ])
  expect paragraphs(plan, 3)[1]
    == "#6 Wait for 2 to dribble to the basket for the 2nd time. Cut to the basket. Careful: a teammate is near."
}

test "a sheet leaves out a circle, and says that the play isn't finished" {
  plan = plan_of([cut(2), cut(3), screen(3, 2, 0), screen(2, 3, 1)])
  expect paragraphs(plan, 2)[1..] == ["The play isn't finished, so there may be more."]
}

test "the paper has her paragraphs word for word, in order, in lines that fit" (
  changes: List<Edit>,
  names: [Name; 5],
  player: Player,
) {
  plan = Plan.of(Play { ..plan_after(changes).play, names })

  // The heading and the diagram come first.
  on_paper = printed(plan, player).split_text("\n\n").map(part => Text(part))[2..]
  expect on_paper.map(part => part.words().list().join(" "))
    == paragraphs(plan, player).map(part => part.words().list().join(" "))
  for line in on_paper.join("\n").lines() {
    expect line.char_count() <= 72 or not line.contains(" ")
  }
}

fn ends_near(action: Action, spot: Spot) -> Bool {
  action.destination() is some(end) and (end.x - spot.x).abs() <= 1 and (end.y - spot.y).abs() <= 1
}

// Her paragraphs, without what depends on where her teammates stand.
fn ignoring_room(plan: Plan, player: Player) -> List<Text> {
  paragraphs(plan, player).map(step => {
    text = if step.starts_with("#") { step.cut(' ').1 else "" } else { step }
    text.replace(" Careful: a teammate is near.", "")
      .split_text(". ")
      .filter(sentence => not is_follow_cue(sentence))
      .join(". ")
  })
}

test "nothing on her paper changes when a teammate ends with a cut, unless it makes or takes room" (
  changes: List<Edit>,
  player: Player,
  teammate: Player,
  spot: Spot,
) {
  plan = plan_after(changes)
  var play = copy plan.play
  if teammate == player or teammate == play.script.last_holder() { return }

  // A cut that took a screen would hold the screener up.
  play.script = Script.of(play.script.first_holder, play.script.actions + [cut(teammate, spot)])
  expect ignoring_room(Plan.of(play), player) == ignoring_room(plan, player)

  left = plan.play.last_spot(teammate)
  changes_room = plan.actions().any(action => {
    (action.player != teammate and ends_near(action, left))
      or (action.player == player and ends_near(action, spot))
  })

  expect changes_room or printed(Plan.of(play), player) == printed(plan, player)
  expect printed(plan, player).starts_with("Player {player}\n\n")
}

// The names of her starting spot and of the ends of her moves, as her own sheet gives them.
fn places_on_sheet(plan: Plan, player: Player) -> List<Text> {
  paragraphs(plan, player).flat_map(step => sentences_of(step)).filter_map(sentence => {
    if not ["Start", "Cut", "Dribble", "Set"].any(verb => sentence.starts_with(verb)) {
      return none
    }

    place = sentence.cut_text(" at ").1 else try sentence.cut_text(" to ").1
    Text(place.cut(',').0)
  })
}

fn sentences_of(step: Str) -> List<Text> {
  text = if step.starts_with("#") { step.cut(' ').1 else "" } else { step }
  text.trim_suffix(".").split_text(". ").map(sentence => Text(sentence))
}

test "a teammate is told to leave a spot at least as often as a child is told to wait for that" (
  changes: List<Edit>,
  around: Spot,
) {
  plan = each_layout(changes, around)
  for sentence in players.flat_map(child => paragraphs(plan, child)).flat_map(sentences_of) {
    (whom, some(rest)) = sentence.cut_text(" to leave ") else continue
    (name, count) = rest.cut_text(" for the ")
    times = count?.trim_chars(ascii_set(" dehimnrst")).to_int() else 1
    teammate = players.first_where(player => whom == "Wait for {player}") else panic("a player")
    places = places_on_sheet(plan, teammate)
    departures =
      List.filled_by(places.size - 1, at => places[at] == name and places[at + 1] != name)
    expect departures.count(does_leave => does_leave) >= times
  }
}
