// Chooses which of a child's waits her sheet has to tell her about.
import ./plan { Plan }
import ./team { Player }
import ./waits { Wait }

// For each action, what this player watches for before she starts it. Only her own have any cues.
pub fn cues_for(plan: Plan, player: Player) -> List<List<Wait>> {
  waits = plan.schedule.waits
  var cues = List<List<Wait>>(), is_over = List.filled(waits.size, false)
  for at, action in plan.actions() {
    cues.push(if action.player == player { choose(waits[at], is_over) } else { [] })
    if action.involves(player) { mark_over(edit is_over, waits, at) }
  }

  cues
}

// Her screen is a cue even if it's been set, since that's how she learns where it is. An action has
// one cue at most, for the first of its reasons, and the coach's are listed last.
fn choose(waits: [Wait], is_over: [Bool]) -> List<Wait> {
  var cues = List<Wait>()
  for wait in waits {
    is_needed = wait.reason is :screen or not is_over[wait.on]
    if is_needed and not cues.any(cue => cue.on == wait.on) { cues.push(wait) }
  }

  cues
}

// Marks a job, and all that it had to wait for, directly or through other actions.
fn mark_over(edit is_over: List<Bool>, waits: [List<Wait>], job: Size) {
  var pending: List<Size> = [job]
  while pending.pop() is some(at) {
    if is_over[at] { continue }
    is_over[at] = true
    pending.extend(waits[at].map(wait => wait.on))
  }
}
