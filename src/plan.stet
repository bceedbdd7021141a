// A play together with its schedule.
import ./action { Action }
import ./play { Play }
import ./schedule { Picture, Schedule }
import ./team { Formation }

pub type Plan { pub readonly play: Play, pub readonly schedule: Schedule }

pub fn Plan.of(play: Play) -> Plan { Plan { play, schedule: Schedule.of(play.script) } }

pub fn Plan.actions(self) -> [Action] { @play.script.actions }

// The positions of the actions that a picture shows.
pub fn Plan.actions_in(self, picture: Picture) -> List<Size> {
  @play.script.positions().filter(at => @schedule.pictures[at] == picture)
}

// Where everyone stands as a picture begins.
pub fn Plan.formation_at(self, picture: Picture) -> Formation {
  var formation = @play.start
  for at, action in @actions() {
    if @schedule.is_done_by(at, picture) and action.destination() is some(spot) {
      formation.place(action.player, spot)
    }
  }

  formation
}
