import ./action { Action }
import ./plan { Plan }
import ./play { Play }
import ./samples { cut, drawn, dribble, pass, screen }

fn schedule_of(actions: [Action]) -> Schedule { Schedule.of(Play { script: drawn(actions) }) }

fn pictures(actions: [Action]) -> List<Picture?> { schedule_of(actions).pictures }

test "an empty play has no pictures" { expect schedule_of([]).picture_count() == 0 }

test "players who don't depend on each other move in the same picture" {
  expect pictures([cut(2), cut(2), cut(3), dribble(1)]) == [1, 2, 1, 1]
}

test "in a give and go, the return pass waits for the cut" {
  plan = Plan.of(Play { script: drawn([pass(1, 2), cut(1), pass(2, 1)]) })
  expect plan.schedule.pictures == [1, 2, 3]
  expect [1, 2, 3, 4].map(picture => plan.holder_at(picture)) == [1, 2, 2, 1]
}

test "a screen comes before its run, whichever was drawn first" {
  expect pictures([screen(5, 2), cut(2)]) == [1, 2]
  expect pictures([cut(2), cut(5), screen(5, 2, 0)]) == [3, 1, 2]
}

test "a screener rolls only after her screen is used, even if she has touched the ball since" {
  expect pictures([screen(5, 1), cut(5), dribble(1), pass(1, 5)]) == [1, 3, 2, 4]
  actions = [
    screen(5, 2),
    pass(1, 5),
    pass(5, 1),
    cut(5),
    cut(3),
    cut(3),
    cut(3),
    screen(3, 2),
    cut(2),
  ]
  expect pictures(actions) == [1, 2, 3, 6, 1, 2, 3, 4, 5]
}

test "a circle is never scheduled, nor is what waits on it, but the rest is" {
  schedule = schedule_of([cut(2), cut(3), screen(3, 2, 0), screen(2, 3, 1), pass(1, 2), cut(4)])
  expect schedule.pictures == [none, none, none, none, none, 1]
  expect schedule.is_in_circle == [true, true, true, true, false, false]
}
