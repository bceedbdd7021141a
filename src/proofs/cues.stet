// Shows that a cue's count is the one that its words call for, and that just the follows that are
// needed have a cue.
part of cues

proof fn count_is_right(
  plan: Plan,
  player: Player,
  at: Size,
  link: Link,
  sights: [Sight],
  is_over: [Bool],
) {
  require at < plan.schedule.waits.size, plan.schedule.links[at].has(link)
  require sights.size == plan.play.script.actions.size, is_over.size == sights.size
  require every other in 0..sights.size {
    sight_of(plan.play, other, player) returns _
      and sights[other] == sight_of(plan.play, other, player)
      and is_over[other] == is_over_for(plan, player, at, other)
  }

  claim is_counted_right(plan, player, at, link, count_for(link, sights, is_over))

  actions = plan.play.script.actions
  if link.reason is :following {
    prove follows(plan.schedule.links, at, link.on)
    a_followed_move_goes_somewhere(plan, at, link.on)
    prove sights[link.on].from_name is not none
  }

  if link.reason is not :holding_screen {
    prove every other in 0..link.on {
      reads_alike(sights[link.on], sights[other], link.reason)
        == fits(plan.play, player, link, other)
    }

    counts_agree(plan.play, player, link, sights, link.on)
    prove every later in 0..link.on {
      every earlier in 0..later {
        if is_over[later] and actions[earlier].player == actions[later].player { is_over[earlier] }
      }
    } by {
      turn_is_over(plan, player, at, earlier, later)
    }
  }
}

proof fn counts_agree(play: Play, player: Player, link: Link, sights: [Sight], end: Int) {
  require 0 <= end <= link.on < sights.size
  require every other in 0..end {
    reads_alike(sights[link.on], sights[other], link.reason) == fits(play, player, link, other)
  }

  claim sights[..end].count(other => reads_alike(sights[link.on], other, link.reason))
    == fitting_before(play, player, link, end)
  decreases end

  if end > 0 { counts_agree(play, player, link, sights, end - 1) }
}

pub proof fn turn_is_over(plan: Plan, player: Player, at: Int, earlier: Int, later: Int) {
  require 0 <= earlier < later < plan.play.script.actions.size, is_over_for(plan, player, at, later)
  require share_player(plan.play.script.actions[earlier], plan.play.script.actions[later])
  claim is_over_for(plan, player, at, earlier)
  decreases later

  (actions, waits) = (plan.play.script.actions, plan.schedule.waits)
  prove every job in 0..actions.size {
    if leads_to(waits, job, later) {
      every wait in waits[later] { leads_to(waits, job, wait.on) }
    }
  } by {
    leads_on(waits, job, later)
  }

  prove every between in earlier + 1..later {
    if share_player(actions[earlier], actions[between]) and is_over_for(plan, player, at, between) {
      is_over_for(plan, player, at, earlier)
    }
  } by {
    turn_is_over(plan, player, at, earlier, between)
  }
}

spec fn are_needed(plan: Plan, at: Int, needed: [Link]) -> Bool {
  links = plan.schedule.links
  0 <= at < links.size
    and (every link in links[at] {
      if link.reason is :following { needed.has(link) or is_implied(links, at, link.on) }
    })
    and (every link in needed {
      links[at].has(link)
        and link.reason is :following
        and not is_implied(links, at, link.on)
        and not is_over_for(plan, plan.play.script.actions[at].player, at, link.on)
    })
}

// One of these links leads to the other action, and not just by following it.
spec fn is_further_back(links: [List<Link>], hers: [Link], other: Int) -> Bool {
  any link in hers {
    if link.reason is :following {
      link.on < links.size and any next in links[link.on] { leads_to(links, next.on, other) }
    } else {
      leads_to(links, link.on, other)
    }
  }
}

spec fn is_marked_by(plan: Plan, player: Player, end: Int, other: Int) -> Bool {
  any job in 0..plan.play.script.actions.size {
    job < end
      and plan.play.script.actions[job].player == player
      and is_further_back(plan.schedule.links, plan.schedule.links[job], other)
  }
}

proof fn marks_decide(plan: Plan, at: Size, has_started: [Bool], needed: [Link]) {
  require at < plan.schedule.links.size, has_started.size == plan.schedule.links.size
  require every other in 0..has_started.size {
    has_started[other] == is_marked_by(plan, plan.play.script.actions[at].player, at + 1, other)
  }

  require every link in plan.schedule.links[at] {
    if link.reason is :following and not has_started[link.on] { needed.has(link) }
  }

  require every link in needed {
    plan.schedule.links[at].has(link) and link.reason is :following and not has_started[link.on]
  }

  claim are_needed(plan, at, needed)

  (links, player) = (plan.schedule.links, plan.play.script.actions[at].player)
  prove every link in links[at] {
    if link.reason is :following {
      has_started[link.on] == is_implied(links, at, link.on)
        and if is_over_for(plan, player, at, link.on) { is_implied(links, at, link.on) }
    }
  } by {
    if has_started[link.on] { marked_is_implied(plan, at, link.on) }
    if is_implied(links, at, link.on) { implied_is_further_back(links, at, link.on) }
    if is_over_for(plan, player, at, link.on) { over_is_implied(plan, at, link.on) }
  }
}

proof fn implied_is_further_back(links: [List<Link>], at: Int, leader: Int) {
  require is_implied(links, at, leader), every link in links[at] { link.on < links.size }
  claim is_further_back(links, links[at], leader)

  prove every link in links[at] {
    if link.on != leader and leads_to(links, link.on, leader) {
      any next in links[link.on] { leads_to(links, next.on, leader) }
    }
  } by {
    has_first_hop(links, link.on, leader)
  }
}

proof fn marked_is_implied(plan: Plan, at: Int, leader: Int) {
  require follows(plan.schedule.links, at, leader)
  require is_marked_by(plan, plan.play.script.actions[at].player, at + 1, leader)
  claim is_implied(plan.schedule.links, at, leader)

  (actions, links) = (plan.play.script.actions, plan.schedule.links)
  prove every job in 0..=at {
    if actions[job].player == actions[at].player and is_further_back(links, links[job], leader) {
      is_implied(links, at, leader)
    }
  } by {
    further_back_is_implied(plan, job, leader)
    if job < at {
      prove every link in links[job] {
        if leads_to(links, link.on, leader) { leads_to(links, job, leader) }
      } by {
        one_hop_leads(links, job, link.on)
        chains_join(links, job, link.on, leader)
      }

      earlier_job_implies(plan, at, job, leader)
    }
  }
}

proof fn further_back_is_implied(plan: Plan, at: Int, leader: Int) {
  require 0 <= at < plan.schedule.links.size, 0 <= leader < plan.schedule.links.size
  require plan.schedule.pictures[leader] is not none
  require is_further_back(plan.schedule.links, plan.schedule.links[at], leader)
  claim is_implied(plan.schedule.links, at, leader)

  links = plan.schedule.links
  prove every link in links[at] {
    every next in links[link.on] {
      if leads_to(links, next.on, leader) { link.on != leader and leads_to(links, link.on, leader) }
    }
  } by {
    if link.on == leader { nobody_waits_in_a_circle(plan, leader, next.on) }
    one_hop_leads(links, link.on, next.on)
    chains_join(links, link.on, next.on, leader)
  }
}

proof fn over_is_implied(plan: Plan, at: Int, other: Int) {
  require 0 <= at < plan.schedule.links.size
  require is_over_for(plan, plan.play.script.actions[at].player, at, other)
  claim is_implied(plan.schedule.links, at, other)

  actions = plan.play.script.actions
  prove every job in 0..at {
    if takes_part(actions[job], actions[at].player) and leads_to(plan.schedule.waits, job, other) {
      is_implied(plan.schedule.links, at, other)
    }
  } by {
    more_links_keep_chains(plan.schedule.waits, plan.schedule.links, job, other)
    earlier_job_implies(plan, at, job, other)
  }
}

proof fn earlier_job_implies(plan: Plan, at: Int, job: Int, other: Int) {
  require 0 <= job < at < plan.schedule.links.size, leads_to(plan.schedule.links, job, other)
  require takes_part(plan.play.script.actions[job], plan.play.script.actions[at].player)
  claim is_implied(plan.schedule.links, at, other)

  (waits, links) = (plan.schedule.waits, plan.schedule.links)
  wait_is_a_chain(plan.play.script.actions, waits, at, job)
  has_first_hop(waits, at, job)
  prove every wait in waits[at] {
    if leads_to(waits, wait.on, job) { leads_to(links, wait.on, other) }
  } by {
    more_links_keep_chains(waits, links, wait.on, job)
    chains_join(links, wait.on, job, other)
  }
}

proof fn cues_are_right(plan: Plan, at: Size, for_waits: [Link], needed: [Link], cues: [Cue]) {
  require are_needed(plan, at, needed), cues.size == for_waits.size + needed.size
  require every wait in plan.schedule.waits[at] {
    has_link_to(for_waits, wait.on)
      or is_over_for(plan, plan.play.script.actions[at].player, at, wait.on)
  }

  require every wait in for_waits {
    plan.schedule.waits[at].has(wait)
      and (wait.reason is :screen
        or not is_over_for(plan, plan.play.script.actions[at].player, at, wait.on))
  }

  require every index in 0..for_waits.size { cues[index].link == for_waits[index] }
  require every index in 0..needed.size { cues[for_waits.size + index].link == needed[index] }
  require every cue in cues {
    is_counted_right(plan, plan.play.script.actions[at].player, at, cue.link, cue.count)
  }

  claim are_cues(plan, plan.play.script.actions[at].player, at, cues)
}
