// Shows that a follow which closes no circle as it's added is never in one.
part of following

// The second graph is the first with more follows from one action, and none of those led back.
spec fn adds_follows(before: [List<Link>], after: [List<Link>], at: Int) -> Bool {
  0 <= at < before.size
    and before.size == after.size
    and (every other in 0..before.size { other == at or after[other] == before[other] })
    and (every link in after[at] { before[at].has(link) or not leads_to(before, link.on, at) })
}

// A new chain goes through one of the new follows.
spec fn goes_through(
  before: [List<Link>],
  after: [List<Link>],
  at: Int,
  from: Int,
  to: Int,
) -> Bool {
  0 <= at < after.size and leads_to(before, from, at) and any link in after[at] {
    not leads_to(before, link.on, at) and leads_to(before, link.on, to)
  }
}

proof fn chain_is_old_or_goes_through(
  before: [List<Link>],
  after: [List<Link>],
  at: Int,
  from: Int,
  to: Int,
  hops: Int,
) {
  require adds_follows(before, after, at), leads_within(after, from, to, hops)
  claim leads_to(before, from, to) or goes_through(before, after, at, from, to)
  decreases hops

  leads_to_itself(before, to)
  if hops > 0 {
    prove every via in 0..after.size {
      if has_link_to(after[via], to) and leads_within(after, from, via, hops - 1) {
        leads_to(before, from, to) or goes_through(before, after, at, from, to)
      }
    } by {
      chain_is_old_or_goes_through(before, after, at, from, via, hops - 1)
      if leads_to(before, from, via) { leads_on(before, from, via) }
    }
  }
}

proof fn no_circle_is_added(before: [List<Link>], after: [List<Link>], at: Int) {
  require adds_follows(before, after, at), follows_make_no_circle(before)
  claim follows_make_no_circle(after)

  prove every follower in 0..after.size {
    every leader in 0..after.size {
      every hops: Hops {
        if follows(after, follower, leader) and leads_within(after, leader, follower, hops.count) {
          false
        }
      }
    }
  } by {
    chain_is_old_or_goes_through(before, after, at, leader, follower, hops.count)
    if follows(before, follower, leader) and leads_to(before, leader, at) {
      prove every link in after[at] {
        if leads_to(before, link.on, follower) { leads_to(before, link.on, at) }
      } by {
        leads_on(before, link.on, follower)
        chains_join(before, link.on, leader, at)
      }
    }
  }
}
