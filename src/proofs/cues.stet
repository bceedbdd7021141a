// Shows that a cue's count is the one that its words call for.
part of cues

proof fn count_is_right(
  plan: Plan,
  player: Player,
  at: Size,
  wait: Wait,
  sights: [Sight],
  is_over: [Bool],
) {
  require at < plan.schedule.waits.size, plan.schedule.waits[at].has(wait)
  require sights.size == plan.play.script.actions.size, is_over.size == sights.size
  require every other in 0..sights.size {
    sight_of(plan.play, other, player) returns _
      and sights[other] == sight_of(plan.play, other, player)
      and is_over[other] == is_behind(plan, player, at, other)
  }

  claim is_counted_right(plan, player, at, wait, count_for(wait, sights, is_over))

  actions = plan.play.script.actions
  if wait.reason is not :holding_screen {
    prove every other in 0..wait.on {
      reads_alike(sights[wait.on], sights[other], wait.reason) == fits(actions, player, wait, other)
    }

    counts_agree(actions, player, wait, sights, wait.on)
    prove every later in 0..wait.on {
      every earlier in 0..later {
        if is_over[later] and actions[earlier].player == actions[later].player { is_over[earlier] }
      }
    } by {
      turn_is_behind(plan, player, at, earlier, later)
    }
  }
}

proof fn counts_agree(actions: [Action], player: Player, wait: Wait, sights: [Sight], end: Int) {
  require 0 <= end <= wait.on < sights.size
  require every other in 0..end {
    reads_alike(sights[wait.on], sights[other], wait.reason) == fits(actions, player, wait, other)
  }

  claim sights[..end].count(other => reads_alike(sights[wait.on], other, wait.reason))
    == fitting_before(actions, player, wait, end)
  decreases end

  if end > 0 { counts_agree(actions, player, wait, sights, end - 1) }
}

pub proof fn turn_is_behind(plan: Plan, player: Player, at: Int, earlier: Int, later: Int) {
  require 0 <= earlier < later < plan.play.script.actions.size, is_behind(plan, player, at, later)
  require share_player(plan.play.script.actions[earlier], plan.play.script.actions[later])
  claim is_behind(plan, player, at, earlier)
  decreases later

  (actions, waits) = (plan.play.script.actions, plan.schedule.waits)
  prove every job in 0..actions.size {
    if leads_to(waits, job, later) {
      every wait in waits[later] { leads_to(waits, job, wait.on) }
    }
  } by {
    leads_on(waits, job, later)
  }

  prove every between in earlier + 1..later {
    if share_player(actions[earlier], actions[between]) and is_behind(plan, player, at, between) {
      is_behind(plan, player, at, earlier)
    }
  } by {
    turn_is_behind(plan, player, at, earlier, between)
  }
}
