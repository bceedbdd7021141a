// What following must never do to a play. These are only proofs.
import ../links { Link, has_link_to }
import ../plan { Plan }
import ../play { Play }
import ../schedule { Picture }
import ../team { Player }
import ./chain_rules {
  Hops, chains_join, has_first_hop, leads_on, leads_to, leads_to_itself, leads_within,
}
import ./follow_rules { follows, her_place, is_no_later, keeps_follows, stays }
import ./schedule_rules { comes_before, keeps_waits, must_wait }
import ./spot_rules { spot_after, takes_her_to }

// Whatever the waits alone would let be done is in a picture.
pub proof fn following_leaves_nothing_out(plan: Plan, times: [Picture?], at: Int) {
  require keeps_waits(plan.play.script.actions, times), 0 <= at < times.size, times[at] is not none
  claim plan.schedule.pictures[at] is not none
  decreases times[at] else 0

  prove every other in 0..times.size {
    if must_wait(plan.play.script.actions, at, other) { plan.schedule.pictures[other] is not none }
  } by {
    following_leaves_nothing_out(plan, times, other)
  }
}

// Nobody waits for a teammate to make room by standing still.
pub proof fn a_followed_move_goes_somewhere(plan: Plan, at: Int, other: Int) {
  require follows(plan.schedule.links, at, other)
  claim 0 <= other < plan.play.script.actions.size
    and takes_her_to(plan.play.script.actions[other], plan.play.script.actions[other].player)
      is some(end)
    and end != spot_after(plan.play, plan.play.script.actions[other].player, other)

  mover = plan.play.script.actions[other].player
  prove every arrival in -1..other {
    if her_place(plan.play, mover, arrival) is some(place)
        and stays(plan.play, mover, arrival, other) {
      spot_after(plan.play, mover, other) == place.spot
    }
  } by {
    she_is_still_there(plan.play, mover, arrival, other)
  }
}

proof fn she_is_still_there(play: Play, player: Player, arrival: Int, count: Int) {
  require -1 <= arrival < count <= play.script.actions.size, stays(play, player, arrival, count)
  claim if her_place(play, player, arrival) is some(place) {
    spot_after(play, player, count) == place.spot
  }

  decreases count

  if count > arrival + 1 { she_is_still_there(play, player, arrival, count - 1) }
}

// How many actions this one waits for or follows, directly or through others, counting itself.
pub spec fn rank(links: [List<Link>], at: Int) -> Int { reached_before(links, at, links.size) }

spec fn reached_before(links: [List<Link>], at: Int, end: Int) -> Int {
  claim 0 <= result <= max(end, 0)
  decreases end

  if end <= 0 { return 0 }
  reached_before(links, at, end - 1) + if leads_to(links, at, end - 1) { 1 } else { 0 }
}

// The children can do all of the pictures one action at a time, in order of rank.
pub proof fn nobody_waits_in_a_circle(plan: Plan, at: Int, other: Int) {
  require 0 <= at < plan.schedule.links.size, plan.schedule.pictures[at] is not none
  require has_link_to(plan.schedule.links[at], other)
  claim rank(plan.schedule.links, other) < rank(plan.schedule.links, at)
  claim not leads_to(plan.schedule.links, other, at)

  links = plan.schedule.links
  if leads_to(links, other, at) { chains_are_kept(plan, other, at) }
  leads_to_itself(links, at)
  leads_on(links, at, at)
  reaches_more(links, at, other, links.size)
}

proof fn reaches_more(links: [List<Link>], at: Int, other: Int, end: Int) {
  require 0 <= at, leads_to(links, at, other), not leads_to(links, other, at)
  claim reached_before(links, other, end) + (if at < end { 1 } else { 0 })
    <= reached_before(links, at, end)
  decreases end

  if end > 0 {
    reaches_more(links, at, other, end - 1)
    if leads_to(links, other, end - 1) { chains_join(links, at, other, end - 1) }
  }
}

pub proof fn chains_are_kept(plan: Plan, from: Int, to: Int) {
  require 0 <= from < plan.schedule.links.size, leads_to(plan.schedule.links, from, to)
  claim is_no_later(plan.schedule.pictures, to, from)

  prove every hops: Hops {
    if leads_within(plan.schedule.links, from, to, hops.count) {
      is_no_later(plan.schedule.pictures, to, from)
    }
  } by {
    short_chains_are_kept(plan, from, to, hops.count)
  }
}

proof fn short_chains_are_kept(plan: Plan, from: Int, to: Int, hops: Int) {
  require 0 <= from < plan.schedule.links.size, leads_within(plan.schedule.links, from, to, hops)
  claim is_no_later(plan.schedule.pictures, to, from)
  decreases hops

  (links, pictures) = (plan.schedule.links, plan.schedule.pictures)
  if hops > 0 {
    prove every via in 0..links.size {
      if has_link_to(links[via], to) and leads_within(links, from, via, hops - 1) {
        is_no_later(pictures, to, from)
      }
    } by {
      short_chains_are_kept(plan, from, via, hops - 1)
      link_is_kept(plan, via, to)
    }
  }
}

pub proof fn link_is_kept(plan: Plan, at: Int, other: Int) {
  require 0 <= at < plan.schedule.links.size, has_link_to(plan.schedule.links[at], other)
  claim follows(plan.schedule.links, at, other) or must_wait(plan.play.script.actions, at, other)
  claim is_no_later(plan.schedule.pictures, other, at)
}

// No other way to number the pictures keeps the waits and follows and has an action sooner.
pub proof fn each_action_is_as_early_as_it_can_be(plan: Plan, times: [Picture?], at: Int) {
  require keeps_waits(plan.play.script.actions, times), keeps_follows(plan.schedule.links, times)
  require 0 <= at < times.size, times[at] is not none
  claim plan.schedule.pictures[at] is some(picture) and times[at] is some(time) and picture <= time
  decreases (times[at] else 0, rank(plan.schedule.links, at))

  (links, pictures) = (plan.schedule.links, plan.schedule.pictures)
  following_leaves_nothing_out(plan, times, at)
  prove every other in 0..times.size {
    if must_wait(plan.play.script.actions, at, other) or follows(links, at, other) {
      pictures[other] is some(picture) and times[other] is some(time) and picture <= time
    }
  } by {
    if follows(links, at, other) { nobody_waits_in_a_circle(plan, at, other) }
    each_action_is_as_early_as_it_can_be(plan, times, other)
  }
}

pub proof fn rank_falls(plan: Plan, from: Int, to: Int) {
  require 0 <= from < plan.schedule.links.size, plan.schedule.pictures[from] is not none
  require from != to, leads_to(plan.schedule.links, from, to)
  claim rank(plan.schedule.links, to) < rank(plan.schedule.links, from)

  links = plan.schedule.links
  has_first_hop(links, from, to)
  prove every link in links[from] {
    if leads_to(links, link.on, to) { not leads_to(links, to, from) }
  } by {
    nobody_waits_in_a_circle(plan, from, link.on)
    if leads_to(links, to, from) { chains_join(links, link.on, to, from) }
  }

  reaches_more(links, from, to, links.size)
}
