// A play as it's saved, in JSON.
import json { Json }
import ./action { Action }
import ./court { Spot }
import ./play { Play }
import ./script { Fault, Script }
import ./team { Formation, Name, Player }
import ./words

data SavedPlay {
  title: Name,
  names: [Name; 5],
  start: [Spot; 5],
  ball: Player,
  defenders: List<Spot>,
  actions: List<Action>,
}

SavedPlay is Json { is_saved = true }

pub data NotAPlay { reason: Text }

pub fn encode(play: Play) -> List<u8> {
  saved = SavedPlay {
    title: play.title,
    names: play.names,
    start: play.start.spots,
    ball: play.script.first_holder,
    defenders: play.defenders,
    actions: play.script.actions,
  }

  concat([json.pretty(json.encode(saved)), "\n"])
}

// A file may have been edited by hand, so it's held to the same rules as the board.
pub fn decode(contents: [u8]) -> Play {
  saved = json.decode_saved<SavedPlay>(contents) catch e { fail NotAPlay { reason: "{e}" } }
  script = Script.of(saved.ball, saved.actions) catch fault {
    fail NotAPlay { reason: "in action {words.letter(fault.at)}, {words.refusal(fault)}" }
  }

  Play {
    title: saved.title,
    names: saved.names,
    start: Formation { spots: saved.start },
    script,
    defenders: saved.defenders,
  }
}
