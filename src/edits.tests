// Makes plays by generated edits.
import ./action { Action, Kind, Screen }
import ./court { Spot }
import ./plan { Plan }
import ./play { Play }
import ./script { Script }
import ./team { Player }

pub type Edit =
  | run(Player, Spot)
  | pass(Player)
  | screen(Player, teammate: Player, which_run: u8, Spot)
  | wait(u8, u8)
  | erase(u8)
  | swap(u8, u8)
  | defend(Spot)
  | place(Player, Spot)
  | give_ball(Player)
  | aim(u8, Spot)

fn apply(edit play: Play, change: Edit) {
  (holder, count) = (play.script.last_holder(), play.script.actions.size)
  match change {
    :run(player, spot) => {
      kind: Kind = if player == holder { :dribble(spot) } else { :cut(spot) }
      play.script.add(Action { player, kind })
    }
    :pass(to) => play.script.add(Action { player: holder, kind: :pass(to) })
    :screen(player, teammate, which_run, spot) => {
      runs = play.script.runs_by(teammate)
      run = runs.get(which_run % (runs.size + 1))
      play.script.add(Action { player, kind: :screen(Screen { spot, teammate, run }) })
    }
    :wait(at, other) => if count > 0 { play.script.toggle_wait(at % count, other % count) }
    :erase(at) => if count > 0 { play.script.erase(at % count) }
    :swap(a, b) => if count > 0 { play.script.swap(a % count, b % count) }
    :defend(spot) => play.toggle_defender(spot)
    :place(player, spot) => play.start.place(player, spot)
    :give_ball(player) => play.script.start_ball_with(player)
    :aim(at, spot) => if count > 0 { play.script.aim(at % count, spot) }
  }
}

pub fn plan_after(changes: [Edit]) -> Plan {
  var play = Play {}
  for change in changes {
    before = copy play
    apply(edit play, change) catch _ { expect play == before }
  }

  Plan.of(play)
}

fn with_spots(play: Play, moved: fn(Spot) -> Spot) -> Plan {
  var start = copy play.start
  for edit spot in start.spots { spot = moved(spot) }
  actions = play.script.actions.map(action => {
    action.ending_at(moved(action.destination() else return action))
  })

  script = Script.of(play.script.first_holder, actions)
  Plan.of(Play { start, script, defenders: play.defenders.map(spot => moved(spot)) })
}

// The same play squeezed into three squares of a row, so that players and defenders share them
// and more actions end at spots of one name.
pub fn in_three_squares(play: Play, around: Spot) -> Plan {
  with_spots(play, spot => around.shifted(i8((spot.x + spot.y) % 2), 0))
}

// The same play squeezed into five squares by five, so that arrows are short and end among others.
pub fn huddled(play: Play, around: Spot) -> Plan {
  with_spots(play, spot => around.shifted(i8(spot.x.floor_mod(5) - 2), i8(spot.y % 5 - 2)))
}

// The same play with every spot on one line through the middle of the court, so that arrows run
// along one another. `right` and `down` are the step from one of its squares to the next.
pub fn lined_up(play: Play, right: i8, down: i8) -> Plan {
  with_spots(play, spot => {
    steps = i8((spot.x + spot.y).floor_mod(21) - 10)
    Spot { x: 0, y: 10 }.shifted(steps * right, steps * down)
  })
}

// Some of these touch, and some have one name but don't touch.
const few_spots: List<Spot> = [
  Spot { x: 0, y: 13 },
  Spot { x: 1, y: 12 },
  Spot { x: 2, y: 13 },
  Spot { x: 9, y: 9 },
  Spot { x: 9, y: 12 },
  Spot { x: -9, y: 9 },
  Spot { x: -11, y: 2 },
  Spot { x: 0, y: 3 },
]

// The same play with every move ending at one of a few spots, so that players fill one another's.
pub fn on_few_spots(play: Play) -> Plan {
  actions = play.script.positions().map(at => {
    action = play.script.actions[at]
    spot = action.destination() else return action
    action.ending_at(few_spots[(at + spot.x + 3 * spot.y).floor_mod(few_spots.size)])
  })

  Plan.of(Play { ..play, script: Script.of(play.script.first_holder, actions) })
}

fn with_defenders_everywhere(play: Play) -> Plan {
  Plan.of(Play {
    ..play,
    defenders: List.filled_by(25 * 21, at => Spot { x: at % 25 - 12, y: at / 25 }),
  })
}

// A test that calls this runs on the play as it's drawn, and then on each way to squeeze it.
pub fn each_layout(changes: [Edit], around: Spot = Spot { x: 1, y: 3 }) -> Plan {
  plan = plan_after(changes)
  each(
    plan,
    in_three_squares(plan.play, around),
    huddled(plan.play, around),
    with_defenders_everywhere(huddled(plan.play, around).play),
    on_few_spots(plan.play),
  )
}
