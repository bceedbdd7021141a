// What must never happen to a child who does just what her sheet says. These are only proofs.
import ../cues { Cue, are_cues, cues_for, is_implied, is_over_for, turn_is_over }
import ../links { Link }
import ../plan { Plan }
import ../play { Play }
import ../schedule { Picture, waits_are_kept }
import ../script { holder_after }
import ../team { Player }
import ./chain_rules { Hops, all_are_marked, has_first_hop, leads_to, leads_within, one_hop_leads }
import ./follow_promises {
  a_followed_move_goes_somewhere, link_is_kept, nobody_waits_in_a_circle, rank, rank_falls,
}
import ./follow_rules { follows, is_no_later, keeps_follows }
import ./schedule_promises { ball_comes_first, only_the_holder_uses_the_ball }
import ./schedule_rules { comes_before, keeps_waits, takes_part }
import ./sheet_rules { called, cue_text, fits, fitting_before }
import ./spot_rules { end_of, spot_after }

pub proof fn the_holder_never_waits_for_the_ball(plan: Plan, at: Size, picture: Picture, cue: Cue) {
  require at < plan.play.script.actions.size, plan.schedule.pictures[at] == picture
  require plan.play.script.actions[at].player == plan.holder_at(picture)
  require cues_for(plan, plan.play.script.actions[at].player)[at].has(cue)
  claim plan.play.script.actions[cue.link.on].kind is not (:dribble(_) | :pass(_))

  only_the_holder_uses_the_ball(plan, at, picture)
  link_is_kept(plan, at, cue.link.on)
  if plan.play.script.actions[cue.link.on].uses_ball() {
    if cue.link.on < at {
      ball_is_over(plan, at, at, at)
    } else {
      ball_comes_first(plan.play.script, plan.schedule.pictures, cue.link.on, cue.link.on)
    }
  }
}

// The dribbles and passes that brought the ball to `next` are over for the player of `at`.
proof fn ball_is_over(plan: Plan, at: Int, count: Int, next: Int) {
  require 0 <= count <= next <= at < plan.play.script.actions.size
  require plan.play.script.actions[next].player
    == holder_after(plan.play.script.first_holder, plan.play.script.actions, count)
  require next == at or is_over_for(plan, plan.play.script.actions[at].player, at, next)
  claim every other in 0..count {
    if plan.play.script.actions[other].uses_ball() {
      is_over_for(plan, plan.play.script.actions[at].player, at, other)
    }
  }

  decreases count

  actions = plan.play.script.actions
  if count > 0 {
    if actions[count - 1].uses_ball() {
      if next == at {
        job_is_over(plan, actions[at].player, at, count - 1)
      } else {
        turn_is_over(plan, actions[at].player, at, count - 1, next)
      }

      ball_is_over(plan, at, count - 1, count - 1)
    } else {
      ball_is_over(plan, at, count - 1, next)
    }
  }
}

proof fn job_is_over(plan: Plan, player: Player, at: Int, job: Int) {
  require 0 <= job < at <= plan.play.script.actions.size
  require takes_part(plan.play.script.actions[job], player)
  claim is_over_for(plan, player, at, job)

  prove leads_within(plan.schedule.waits, job, job, Hops { count: 0 }.count)
}

// If a cue says "Wait for 2 to leave ...", it names the spot that 2's action takes her from, and
// that action ends at a spot of another name.
pub proof fn whoever_is_said_to_leave_does(play: Play, cue: Cue) {
  require cue.link.on < play.script.actions.size
  claim {
    mover = play.script.actions[cue.link.on].player
    (from, to) = (spot_after(play, mover, cue.link.on), end_of(play, cue.link.on))
    opening = "Wait for " + called(play, mover) + " to leave "
    if cue_text(play, cue).starts_with(opening) {
      cue_text(play, cue).starts_with(opening + from.name()) and to.name() != from.name()
    }
  }
}

// Each action has the cues that `cues_for` claims to choose for its player.
spec fn are_all_cues(plan: Plan, cues: [List<Cue>]) -> Bool {
  cues.size == plan.play.script.actions.size and every at in 0..cues.size {
    are_cues(plan, plan.play.script.actions[at].player, at, cues[at])
  }
}

// Whether a child who has only a cue's words goes at the action `seen`. That's the one that the cue
// counts, or else the first that fits and isn't over.
spec fn goes_at(plan: Plan, at: Int, cue: Cue, seen: Int) -> Bool {
  actions = plan.play.script.actions
  if not (0 <= at < actions.size) { return false }
  child = actions[at].player
  fits(plan.play, child, cue.link, seen)
    and if cue.count is some(count) {
      fitting_before(plan.play, child, cue.link, seen) + 1 == count
    } else {
      not is_over_for(plan, child, at, seen) and every other in 0..seen {
        if fits(plan.play, child, cue.link, other) { is_over_for(plan, child, at, other) }
      }
    }
}

// She goes at the very action that the cue was chosen for, unless that's a screen that's over.
pub proof fn a_cue_means_its_action(plan: Plan, cues: [List<Cue>], at: Int, cue: Cue, seen: Int) {
  require are_all_cues(plan, cues), 0 <= at < cues.size, cues[at].has(cue)
  require not is_over_for(plan, plan.play.script.actions[at].player, at, cue.link.on)
  claim goes_at(plan, at, cue, seen) == (seen == cue.link.on)

  child = plan.play.script.actions[at].player
  if cue.link.reason is :following { a_followed_move_goes_somewhere(plan, at, cue.link.on) }
  prove fits(plan.play, child, cue.link, cue.link.on)
  if seen != cue.link.on and fits(plan.play, child, cue.link, seen) {
    count_grows(plan.play, child, cue.link, min(seen, cue.link.on), max(seen, cue.link.on))
  }
}

proof fn count_grows(play: Play, child: Player, link: Link, earlier: Int, later: Int) {
  require 0 <= earlier < later, fits(play, child, link, earlier)
  claim fitting_before(play, child, link, earlier) < fitting_before(play, child, link, later)
  decreases later

  if earlier < later - 1 { count_grows(play, child, link, earlier, later - 1) }
}

// She may go together with a move that she follows, but has to go after anything else.
spec fn heeds(times: [Picture?], link: Link, seen: Int, at: Int) -> Bool {
  if link.reason is :following {
    is_no_later(times, seen, at)
  } else {
    comes_before(times, seen, at)
  }
}

// `times` says when each action is done on the court, if it ever is. Each child does only the jobs
// on her sheet, in order, and waits for what the words of her cues say, but otherwise goes as soon
// or as late as she likes. She needn't wait for a screen that's over.
spec fn obeys_sheets(plan: Plan, cues: [List<Cue>], times: [Picture?]) -> Bool {
  actions = plan.play.script.actions
  times.size == actions.size and cues.size == times.size and every at in 0..times.size {
    (if plan.schedule.pictures[at] is none { times[at] is none })
      and (every earlier in 0..at {
        if takes_part(actions[earlier], actions[at].player) { comes_before(times, earlier, at) }
      })
      and (every cue in cues[at] { obeys_cue(plan, times, at, cue) })
  }
}

spec fn obeys_cue(plan: Plan, times: [Picture?], at: Int, cue: Cue) -> Bool {
  0 <= at < times.size == plan.play.script.actions.size
    and (times[at] is none
      or is_over_for(plan, plan.play.script.actions[at].player, at, cue.link.on)
      or any seen in 0..times.size {
        goes_at(plan, at, cue, seen) and heeds(times, cue.link, seen, at)
      })
}

pub proof fn nobody_starts_too_soon(plan: Plan, cues: [List<Cue>], times: [Picture?]) {
  require obeys_sheets(plan, cues, times)
  require are_all_cues(plan, cues)
  claim keeps_waits(plan.play.script.actions, times)
  claim keeps_follows(plan.schedule.links, times)

  prove every at in 0..times.size {
    every wait in plan.schedule.waits[at] { comes_before(times, wait.on, at) }
  } by {
    waits_are_obeyed(plan, cues, times, at)
  }

  waits_are_kept(plan.play.script.actions, plan.schedule.waits, times)
  prove every at in 0..times.size {
    every other in 0..times.size {
      if follows(plan.schedule.links, at, other) and times[at] is not none {
        is_no_later(times, other, at)
      }
    }
  } by {
    one_hop_leads(plan.schedule.links, at, other)
    chain_is_obeyed(plan, cues, times, at, other)
  }
}

// A chain with a stop on the way is two shorter ones, and one with none is a wait or has a cue.
proof fn chain_is_obeyed(plan: Plan, cues: [List<Cue>], times: [Picture?], at: Int, other: Int) {
  require obeys_sheets(plan, cues, times), are_all_cues(plan, cues)
  require 0 <= at < times.size, times[at] is not none
  require at != other, leads_to(plan.schedule.links, at, other)
  claim is_no_later(times, other, at)
  decreases rank(plan.schedule.links, at) - rank(plan.schedule.links, other)

  links = plan.schedule.links
  rank_falls(plan, at, other)
  prove every link in links[at] {
    if link.on != other and leads_to(links, link.on, other) { is_no_later(times, other, at) }
  } by {
    one_hop_leads(links, at, link.on)
    link_is_kept(plan, at, link.on)
    nobody_waits_in_a_circle(plan, at, link.on)
    chain_is_obeyed(plan, cues, times, at, link.on)
    chain_is_obeyed(plan, cues, times, link.on, other)
  }

  has_first_hop(links, at, other)
  waits_are_obeyed(plan, cues, times, at)
  cues_are_obeyed(plan, cues, times, at)
}

// No cue asks for more than the pictures do, so the sheets can always be obeyed to the end.
pub proof fn the_pictures_obey_the_sheets(plan: Plan, cues: [List<Cue>]) {
  require are_all_cues(plan, cues)
  claim obeys_sheets(plan, cues, plan.schedule.pictures)

  prove every at in 0..cues.size {
    every cue in cues[at] { obeys_cue(plan, plan.schedule.pictures, at, cue) }
  } by {
    the_pictures_obey_a_cue(plan, cues, at, cue)
  }
}

proof fn the_pictures_obey_a_cue(plan: Plan, cues: [List<Cue>], at: Int, cue: Cue) {
  require are_all_cues(plan, cues), 0 <= at < cues.size, cues[at].has(cue)
  claim obeys_cue(plan, plan.schedule.pictures, at, cue)

  if not is_over_for(plan, plan.play.script.actions[at].player, at, cue.link.on) {
    a_cue_means_its_action(plan, cues, at, cue, cue.link.on)
    if cue.link.reason is :following { prove follows(plan.schedule.links, at, cue.link.on) }
    prove heeds(plan.schedule.pictures, cue.link, cue.link.on, at)
  }
}

proof fn cues_are_obeyed(plan: Plan, cues: [List<Cue>], times: [Picture?], at: Int) {
  require obeys_sheets(plan, cues, times), 0 <= at < times.size
  require are_all_cues(plan, cues)
  claim every wait in plan.schedule.waits[at] {
    comes_before(times, wait.on, at)
      or is_over_for(plan, plan.play.script.actions[at].player, at, wait.on)
  }

  claim every link in plan.schedule.links[at] {
    if link.reason is :following {
      is_no_later(times, link.on, at) or is_implied(plan.schedule.links, at, link.on)
    }
  }

  child = plan.play.script.actions[at].player
  prove every cue in cues[at] {
    every seen in 0..times.size {
      if not is_over_for(plan, child, at, cue.link.on) and goes_at(plan, at, cue, seen) {
        seen == cue.link.on
      }
    }
  } by {
    a_cue_means_its_action(plan, cues, at, cue, seen)
  }
}

proof fn waits_are_obeyed(plan: Plan, cues: [List<Cue>], times: [Picture?], at: Int) {
  require obeys_sheets(plan, cues, times), 0 <= at < times.size
  require are_all_cues(plan, cues)
  claim every wait in plan.schedule.waits[at] { comes_before(times, wait.on, at) }
  decreases times[at] else 0

  (actions, waits) = (plan.play.script.actions, plan.schedule.waits)
  cues_are_obeyed(plan, cues, times, at)
  if times[at] is some(time) {
    prove every other in 0..times.size {
      if times[other] is some(its) and its < time {
        every wait in waits[other] { comes_before(times, wait.on, other) }
      }
    } by {
      waits_are_obeyed(plan, cues, times, other)
    }

    is_done = times.map(each => each is some(its) and its < time)
    prove every job in 0..at {
      if takes_part(actions[job], actions[at].player) {
        every other in 0..times.size {
          if leads_to(waits, job, other) { is_done[other] }
        }
      }
    } by {
      all_are_marked(waits, is_done, job)
    }
  }
}
