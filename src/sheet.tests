import ./action { Action }
import ./court { Spot }
import ./play { Play }
import ./samples { cut, drawn, dribble, pass, screen }

fn plan_of(actions: [Action]) -> Plan { Plan.of(Play { script: drawn(actions) }) }

fn pick_and_roll() -> Plan {
  plan_of([screen(5, 1), dribble(1, Spot { x: 8, y: 7 }), cut(5), pass(1, 5), cut(3)])
}

test "each player is told her own part of a pick and roll" {
  expect paragraphs(pick_and_roll(), 1) == [
    "Start at the top of the key, with the ball.",
    "#2 Wait for 5 to set your screen at the right elbow. Dribble to the right wing.",
    "#4 Wait for 5 to cut. Pass to 5 at the basket.",
    "That's your whole part.",
  ]
  expect paragraphs(pick_and_roll(), 5) == [
    "Start at the left corner.",
    "#1 Set a screen for 1 at the right elbow, and stand still.",
    "#3 Wait for 1 to use your screen. Cut to the basket.",
    "#4 Catch the pass from 1.",
    "That's your whole part.",
  ]
  expect paragraphs(pick_and_roll(), 2) == ["Start at the right wing.", "Stay there, and be ready."]
}

test "her diagram has her own arrows, and nobody else's" {
  var frame = Frame.new((diagram.columns, diagram.rows))
  draw(edit frame, pick_and_roll(), 3)
  text = frame.text()
  expect text.contains("#1") and text.contains("3") and text.contains("₃")
  expect not ["~", "•", "#2", "#3", "#4", "5", "₅", "("].any(mark => text.contains(mark))
}

test "she's warned of a risky pass, and told of a wait that the coach added" {
  script = drawn([cut(4), Action { ..pass(1, 2), after: [0] }])
  plan = Plan.of(Play { script, defenders: [Spot { x: 4, y: 11 }] })
  expect paragraphs(plan, 1)[1]
    == "#2 Wait for 4 to cut. Pass to 2 at the right wing. Careful: a defender is near."
}

test "a sheet leaves out a circle, and says that the play isn't finished" {
  plan = plan_of([cut(2), cut(3), screen(3, 2, 0), screen(2, 3, 1)])
  expect paragraphs(plan, 2)[1..] == ["The play isn't finished, so there may be more."]
}
