// Chooses which of a child's waits her sheet has to tell her about.
import ./chains { all_are_marked, is_closed, leads_on, leads_to }
import ./plan { Plan }
import ./rules { takes_part }
import ./team { Player }
import ./waits { Wait, names }

// For each action, what this player watches for before she starts it. Only her own have any cues.
pub fn cues_for(plan: Plan, player: Player) -> List<List<Wait>> {
  claim result.size == plan.play.script.actions.size
  claim every at in 0..result.size {
    if plan.play.script.actions[at].player == player { are_cues(plan, player, at, result[at]) }
  }

  waits = plan.schedule.waits
  var cues = List<List<Wait>>(), is_over = List.filled(waits.size, false)
  for at, action in plan.actions() {
    invariant every other in 0..waits.size { is_over[other] == is_behind(plan, player, at, other) }

    cues.push(if action.player == player { choose(waits[at], is_over) } else { [] })
    if action.involves(player) { mark_over(edit is_over, waits, at) }
  }

  cues
}

// Her screen is a cue even if it's been set, since that's how she learns where it is. An action has
// one cue at most, for the first of its reasons, and the coach's are listed last.
fn choose(waits: [Wait], is_over: [Bool]) -> List<Wait> {
  proved require every wait in waits { wait.on < is_over.size }
  claim every wait in waits { names(result, wait.on) or is_over[wait.on] }
  claim every cue in result {
    waits.has(cue) and (cue.reason is :screen or not is_over[cue.on])
  }

  var cues = List<Wait>()
  for wait in waits {
    is_needed = wait.reason is :screen or not is_over[wait.on]
    if is_needed and not cues.any(cue => cue.on == wait.on) { cues.push(wait) }
  }

  cues
}

// Marks a job, and all that it had to wait for, directly or through other actions.
fn mark_over(edit is_over: List<Bool>, waits: [List<Wait>], job: Size) {
  proved require is_closed(waits, is_over), job < waits.size
  claim is_closed(waits, is_over)
  claim every other in 0..waits.size {
    is_over[other] == ((old is_over)[other] or leads_to(waits, job, other))
  }

  var pending: List<Size> = [job]
  while pending.pop() is some(at) {
    invariant is_over.size == waits.size and (is_over[job] or pending.has(job))

    invariant every other in 0..waits.size {
      every wait in waits[other] {
        if is_over[other] { is_over[wait.on] or pending.has(wait.on) }
      }
    }

    if is_over[at] { continue }
    is_over[at] = true
    proof leads_on(waits, job, at)
    pending.extend(waits[at].map(wait => wait.on))
  }

  proof all_are_marked(waits, is_over, job)
}

// The cues leave out only what's behind her, and have nothing that is, apart from her screen.
pub spec fn are_cues(plan: Plan, player: Player, at: Int, cues: [Wait]) -> Bool {
  0 <= at < plan.schedule.waits.size
    and (every wait in plan.schedule.waits[at] {
      names(cues, wait.on) or is_behind(plan, player, at, wait.on)
    })
    and (every cue in cues {
      plan.schedule.waits[at].has(cue)
        and (cue.reason is :screen or not is_behind(plan, player, at, cue.on))
    })
}

// Whether another action is one of her jobs before `at`, or one of those had to wait for it.
pub spec fn is_behind(plan: Plan, player: Player, at: Int, other: Int) -> Bool {
  any job in 0..plan.play.script.actions.size {
    job < at
      and takes_part(plan.play.script.actions[job], player)
      and leads_to(plan.schedule.waits, job, other)
  }
}
