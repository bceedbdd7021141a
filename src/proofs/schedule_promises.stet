// What must never happen to a team that runs a play from its pictures. These are only proofs.
import ../plan { Plan }
import ../schedule { Picture }
import ../script { Script, holder_after }
import ./schedule_rules { comes_before, is_last_catch, is_screen_for, keeps_waits, share_player }

pub proof fn a_screen_is_set_before_its_run(plan: Plan, screen: Size, run: Size) {
  require screen < plan.play.script.actions.size,
    is_screen_for(plan.play.script.actions[screen], run)
  claim comes_before(plan.schedule.pictures, screen, run)
}

pub proof fn nobody_has_two_jobs_at_once(plan: Plan, first: Size, second: Size) {
  require first < second < plan.play.script.actions.size
  require share_player(plan.play.script.actions[first], plan.play.script.actions[second])
  claim comes_before(plan.schedule.pictures, first, second)
}

// Whoever dribbles or passes in a picture is the one that it shows with the ball, and nobody who
// cuts or screens is.
pub proof fn only_the_holder_uses_the_ball(plan: Plan, at: Size, picture: Picture) {
  require at < plan.play.script.actions.size, plan.schedule.pictures[at] == picture
  claim (plan.play.script.actions[at].kind is :dribble(_) | :pass(_))
    == (plan.play.script.actions[at].player == plan.holder_at(picture))

  (script, pictures) = (plan.play.script, plan.schedule.pictures)
  prove every count in 0..=script.actions.size {
    if is_last_catch(script.actions, pictures, picture, count) {
      script.actions[at].uses_ball()
        == (script.actions[at].player == holder_after(script.first_holder, script.actions, count))
    }
  } by {
    holder_agrees(script, pictures, at, picture, count)
  }
}

// The first `count` actions end with the last pass that's finished when the picture begins.
proof fn holder_agrees(
  script: Script,
  pictures: [Picture?],
  at: Size,
  picture: Picture,
  count: Int,
) {
  require keeps_waits(script.actions, pictures), at < pictures.size, pictures[at] == picture
  require is_last_catch(script.actions, pictures, picture, count)
  claim script.actions[at].uses_ball()
    == (script.actions[at].player == holder_after(script.first_holder, script.actions, count))

  actions = script.actions
  holder = holder_after(script.first_holder, actions, count)
  if at < count {
    ball_comes_first(script, pictures, count - 1, count - 1)
  } else if actions[at].uses_ball() {
    holder_stays(script, count, at)
  } else if actions[at].player == holder {
    holder_stays(script, count, at)
  }
}

// An action by the holder comes after every dribble and pass that brought the ball to her.
pub proof fn ball_comes_first(script: Script, pictures: [Picture?], count: Int, at: Int) {
  require keeps_waits(script.actions, pictures), 0 <= count <= at < script.actions.size
  require script.actions[at].player == holder_after(script.first_holder, script.actions, count)
  claim every other in 0..count {
    if script.actions[other].uses_ball() { comes_before(pictures, other, at) }
  }

  decreases count

  if count > 0 {
    if script.actions[count - 1].uses_ball() {
      ball_comes_first(script, pictures, count - 1, count - 1)
    } else {
      ball_comes_first(script, pictures, count - 1, at)
    }
  }
}

// She keeps the ball until she passes it.
proof fn holder_stays(script: Script, from: Int, to: Int) {
  require 0 <= from <= to <= script.actions.size
  require every at in from..to {
    script.actions[at].kind is not :pass(_)
      or script.actions[at].player != holder_after(script.first_holder, script.actions, from)
  }

  claim holder_after(script.first_holder, script.actions, to)
    == holder_after(script.first_holder, script.actions, from)
  decreases to

  if from < to { holder_stays(script, from, to - 1) }
}
