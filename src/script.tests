import ./samples { cut, drawn, dribble, pass, screen }

test "the ball follows the passes" {
  expect drawn([]).last_holder() == 1
  expect drawn([pass(1, 2), cut(1), dribble(2), pass(2, 4)]).last_holder() == 4
}

test "only the player with the ball dribbles or passes" {
  expect drawn([dribble(2)]) fails Fault { at: 0, problem: :lacks_ball(1), .. }
  expect drawn([pass(1, 2), pass(1, 3)]) fails Fault { at: 1, problem: :lacks_ball(2), .. }
}

test "the player with the ball doesn't cut or screen" {
  expect drawn([each(cut(1), screen(1, 2))]) fails Fault { problem: :has_ball, .. }
}

test "nobody passes to herself or screens for herself" {
  expect drawn([each(pass(1, 1), screen(2, 2))]) fails Fault { problem: :to_herself, .. }
}

test "a screen is for a run by the teammate" {
  expect drawn([pass(1, 2), cut(3), screen(5, 1, each(0, 1, 2, 3))]) fails Fault {
    problem: :no_such_run,
    ..,
  }

  expect drawn([dribble(1), screen(5, 1, 0)]).actions[1].screened_run() == 0
}

test "screens that are drawn first are used by the teammate's next run" {
  script = drawn([screen(5, 1), screen(4, 1), cut(3), pass(1, 2), cut(1), cut(1)])
  expect script.actions.map(action => action.screened_run()) == [4, 4, none, none, none, none]
}

test "a screen whose run is erased is taken by the next run that's drawn, and by no older one" {
  var script = drawn([cut(2), screen(4, 2), cut(2), cut(2)])
  script.erase(2)
  expect script.actions == [cut(2), screen(4, 2), cut(2)]
  script.swap(0, 1)
  expect script.actions == [screen(4, 2), cut(2), cut(2)]

  for action in [cut(3), pass(1, 2), dribble(2), dribble(2)] { script.add(action) }
  expect script.actions[0] == screen(4, 2, 5)
}

test "the ball starts with someone else only if the actions still work" {
  var script = drawn([cut(2)])
  script.start_ball_with(3)
  expect script.start_ball_with(2) fails Fault { problem: :has_ball, .. }
  expect script.first_holder == 3
}

test "an action can't wait for one that isn't there" {
  expect drawn([Action { ..cut(2), after: [1] }]) fails Fault { problem: :no_such_action, .. }
}

test "after an erasure or a swap, screens and waits still mean the same actions" {
  var script = drawn([cut(3), screen(5, 2), cut(2), Action { ..cut(4), after: [0, 2] }])
  script.erase(0)
  expect script.actions == [screen(5, 2, 1), cut(2), Action { ..cut(4), after: [1] }]
  script.swap(0, 1)
  expect script.actions == [cut(2), screen(5, 2, 0), Action { ..cut(4), after: [0] }]
  script.erase(0)
  expect script.actions == [screen(5, 2), cut(4)]
}

test "a pass can't be erased or moved while later actions need it" {
  var script = drawn([pass(1, 2), dribble(2)])
  expect script.erase(0) fails Fault { problem: :lacks_ball(1), .. }
  expect script.swap(0, 1) fails Fault { problem: :lacks_ball(1), .. }
  expect script.actions == [pass(1, 2), dribble(2)]
}
