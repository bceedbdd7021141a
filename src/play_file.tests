import ./samples { cut, drawn, dribble, example_plan, pass, screen }

fn sample() -> Play {
  Play {
    title: "Pick and \"roll\"",
    names: ["Ava", "", "Zoë", "", ""],
    script: drawn([screen(5, 1), dribble(1), Action { ..cut(5), after: [1] }, pass(1, 5)]),
    defenders: [Spot { x: -1, y: 4 }],
  }
}

// Reads the sample after an edit to its compact JSON.
fn decode_edited(from: Str, to: Str) -> Play {
  compact = encode(sample()).utf8_lossy().replace("\n", "").replace(" ", "")
  expect compact.contains(from)
  decode(compact.replace(from, to))
}

test "a play reads back as it was saved" {
  expect decode(encode(sample())) == sample() and decode(encode(Play {})) == Play {}
}

test "a saved play keeps two screens by one player that are tied to one run" {
  play = Play { script: Script.of(1, [screen(5, 2, 2), screen(5, 2, 2), cut(2), cut(2)]) }
  expect decode(encode(play)).script.actions.map(action => action.screened_run())
    == [2, 2, none, none]
}

test "a file that breaks a rule of the game is refused, with the action's letter" {
  expect decode_edited(`"ball":1`, `"ball":2`) fails NotAPlay {
    reason: "in action B, 1 can't dribble while 2 has the ball",
  }

  expect decode_edited(`"run":1`, `"run":9`) fails NotAPlay { .. }
  expect decode_edited(`"after":[1]`, `"after":[4]`) fails NotAPlay { .. }
}

test "so is one with a spot off the court, a sixth player, an escape or an unknown field" {
  expect decode_edited(`"x":-1,`, `"x":-13,`) fails NotAPlay { .. }
  expect decode_edited(`"player":5`, `"player":6`) fails NotAPlay { .. }
  expect decode_edited("Ava", `\u001b[2J`) fails NotAPlay { .. }
  expect decode_edited(`"ball"`, `"coach":"Jo","ball"`) fails NotAPlay { .. }
}

test "the example opens, and has the four pictures and the risky pass that the README shows" {
  plan = example_plan()
  expect plan.schedule.pictures == [1, 1, 1, 2, 3, 4] and plan.play.is_risky(5)
}
