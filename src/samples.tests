// Short ways to write actions in tests, and the plays and words that several of them expect.
import ./action { Action, Screen }
import ./court { Spot }
import ./plan { Plan }
import ./play_file
import ./script { Script }
import ./team { Player }

pub const basket = Spot { x: 0, y: 3 }
pub const elbow = Spot { x: 3, y: 9 }

pub fn cut(player: Player, to: Spot = basket) -> Action { Action { player, kind: :cut(to) } }

pub fn dribble(player: Player, to: Spot = basket) -> Action {
  Action { player, kind: :dribble(to) }
}

pub fn pass(player: Player, to: Player) -> Action { Action { player, kind: :pass(to) } }

pub fn screen(player: Player, teammate: Player, run: Size? = none) -> Action {
  Action { player, kind: :screen(Screen { spot: elbow, teammate, run }) }
}

// Draws these actions in turn. Player 1 starts with the ball.
pub fn drawn(actions: [Action]) -> Script {
  var script = Script.new()
  for action in actions { script.add(action) }
  script
}

pub const example: [u8] = embed "../examples/pick-and-roll.json"

pub fn example_plan() -> Plan { Plan.of(play_file.decode(example)) }

// The words that tests expect are written out here, so that a slip in the program's own is caught.
pub const legend = "━━► cut   ~~► dribble   ••► pass   ━━┫ screen   X defender"

pub fn is_follow_cue(sentence: Str) -> Bool {
  sentence.contains(" to leave ") or sentence.contains(" to change spots ")
}
