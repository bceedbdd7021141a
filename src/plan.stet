// A play together with its schedule.
import ./action { Action }
import ./crowding { find_crowded }
import ./play { Play }
import ./schedule { Picture, Schedule }
import ./script { holder_after }
import ./team { Formation, Player }
import ./waits { are_all_waits }
import ./proofs/follow_rules {
  are_follows, are_links, follows_make_no_circle, keeps_follows, marks_the_crowded,
}
import ./proofs/schedule_rules {
  is_caught_by, is_last_catch, is_prompt, keeps_waits, marks_the_circles,
}
import ./proofs/spot_rules { spot_by }

pub type Plan {
  pub readonly play: Play,
  pub readonly schedule: Schedule,
  // For each action, whether it's a move that ends too near a teammate.
  pub readonly is_crowded: List<Bool>,
}
  claim are_all_waits(@play.script.actions, @schedule.waits)
  claim keeps_waits(@play.script.actions, @schedule.pictures)
  claim are_links(@schedule.waits, @schedule.links) and follows_make_no_circle(@schedule.links)
  claim are_follows(@play, @schedule.waits, @schedule.links, @schedule.pictures)
  claim keeps_follows(@schedule.links, @schedule.pictures)
  claim is_prompt(@play.script.actions, @schedule.links, @schedule.pictures)
  claim marks_the_circles(@play.script.actions, @schedule.is_in_circle)
  claim marks_the_crowded(@play, @schedule.pictures, @is_crowded)

pub fn Plan.of(play: Play) -> Plan {
  claim result.play == play

  schedule = Schedule.of(play)
  Plan { play, schedule, is_crowded: find_crowded(play, schedule.pictures) }
}

pub fn Plan.actions(self) -> [Action] { @play.script.actions }

// The positions of the actions that a picture shows.
pub fn Plan.actions_in(self, picture: Picture) -> List<Size> {
  claim every at in result {
    at < @schedule.pictures.size and @schedule.pictures[at] == picture
  }

  claim every at in 0..@schedule.pictures.size {
    if @schedule.pictures[at] == picture {
      any shown in result { shown == at }
    }
  }

  claim every next in 1..result.size { result[next - 1] < result[next] }

  @play.script.positions().filter(at => @schedule.pictures[at] == picture)
}

// Where everyone stands as a picture begins.
pub fn Plan.formation_at(self, picture: Picture) -> Formation {
  claim every player: Player {
    result.spots[player - 1]
      == spot_by(@play, @schedule.pictures, picture, player, @play.script.actions.size)
  }

  var formation = @play.start
  for at, action in @actions() {
    if @schedule.is_done_by(at, picture) and action.destination() is some(spot) {
      formation.place(action.player, spot)
    }
  }

  formation
}

// Who has the ball as a picture begins.
pub fn Plan.holder_at(self, picture: Picture) -> Player {
  claim any count in 0..=@play.script.actions.size {
    is_last_catch(@play.script.actions, @schedule.pictures, picture, count)
      and result == holder_after(@play.script.first_holder, @play.script.actions, count)
  }

  script = @play.script
  for at, action in reverse script.actions {
    if action.receiver() is some(to) and @schedule.is_done_by(at, picture) { return to }
  }

  script.first_holder
}
