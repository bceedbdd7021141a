import ./samples { basket, cut, drawn, elbow, pass, screen }

test "an arrow begins where the player's last one ended, and a pass goes to where she is by then" {
  play = Play { script: drawn([screen(2, 3), pass(1, 2), cut(1), pass(2, 1), cut(2)]) }
  expect play.route(0) == Route { from: play.start.spot(2), to: elbow }
  expect play.route(1) == Route { from: play.start.spot(1), to: elbow }
  expect play.route(3) == Route { from: elbow, to: basket }
  expect play.last_spot(2) == basket and play.last_spot(3) == play.start.spot(3)
}

test "a pass is judged by where its players are by then, and a cut is never risky" {
  play = Play {
    script: drawn([pass(1, 2), cut(1), pass(2, 1), pass(1, 2)]),
    defenders: [Spot { x: -9, y: 2 }, Spot { x: 1, y: 5 }],
  }

  expect [0, 1, 2, 3].map(at => play.is_risky(at)) == [false, false, true, true]
}
