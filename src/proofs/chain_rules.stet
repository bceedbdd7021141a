// Where an action's links lead, through other actions. This is only for claims and proofs.
import ../links { Link, has_link_to }

// Unlike an Int in an `any`, this has no limit.
pub spec data Hops { count: Int }

// The first action is the second, or is linked to it, directly or through others.
pub spec fn leads_to(graph: [List<Link>], from: Int, to: Int) -> Bool {
  any hops: Hops { leads_within(graph, from, to, hops.count) }
}

pub spec fn leads_within(graph: [List<Link>], from: Int, to: Int, hops: Int) -> Bool {
  decreases hops

  if hops <= 0 { return from == to }
  any via in 0..graph.size {
    has_link_to(graph[via], to) and leads_within(graph, from, via, hops - 1)
  }
}

// All that a marked action is linked to is marked too.
pub spec fn is_closed(graph: [List<Link>], is_marked: [Bool]) -> Bool {
  is_marked.size == graph.size and every at in 0..graph.size {
    every link in graph[at] {
      link.on < graph.size and if is_marked[at] { is_marked[link.on] }
    }
  }
}

pub proof fn leads_on(graph: [List<Link>], from: Int, via: Int) {
  require 0 <= via < graph.size, leads_to(graph, from, via)
  claim every link in graph[via] { leads_to(graph, from, link.on) }

  prove every hops: Hops {
    if leads_within(graph, from, via, hops.count) {
      every link in graph[via] {
        leads_within(graph, from, link.on, Hops { count: max(hops.count, 0) + 1 }.count)
      }
    }
  }
}

pub proof fn all_are_marked(graph: [List<Link>], is_marked: [Bool], from: Int) {
  require is_closed(graph, is_marked), 0 <= from < graph.size, is_marked[from]
  claim every to in 0..graph.size {
    if leads_to(graph, from, to) { is_marked[to] }
  }

  prove every hops: Hops {
    every to in 0..graph.size {
      if leads_within(graph, from, to, hops.count) { is_marked[to] }
    }
  } by {
    near_are_marked(graph, is_marked, from, hops.count)
  }
}

proof fn near_are_marked(graph: [List<Link>], is_marked: [Bool], from: Int, hops: Int) {
  require is_closed(graph, is_marked), 0 <= from < graph.size, is_marked[from]
  claim every to in 0..graph.size {
    if leads_within(graph, from, to, hops) { is_marked[to] }
  }

  decreases hops

  if hops > 0 { near_are_marked(graph, is_marked, from, hops - 1) }
}

pub proof fn leads_to_itself(graph: [List<Link>], at: Int) { claim leads_to(graph, at, at) }

pub proof fn chains_join(graph: [List<Link>], from: Int, via: Int, to: Int) {
  require leads_to(graph, from, via), leads_to(graph, via, to)
  claim leads_to(graph, from, to)

  prove every hops: Hops {
    if leads_within(graph, via, to, hops.count) { leads_to(graph, from, to) }
  } by {
    short_chains_join(graph, from, via, to, hops.count)
  }
}

proof fn short_chains_join(graph: [List<Link>], from: Int, via: Int, to: Int, hops: Int) {
  require leads_to(graph, from, via), leads_within(graph, via, to, hops)
  claim leads_to(graph, from, to)
  decreases hops

  if hops > 0 {
    prove every last in 0..graph.size {
      if has_link_to(graph[last], to) and leads_within(graph, via, last, hops - 1) {
        leads_to(graph, from, to)
      }
    } by {
      short_chains_join(graph, from, via, last, hops - 1)
      leads_on(graph, from, last)
    }
  }
}

// Like `leads_to`, but it takes at least one link.
pub spec fn leads_away_to(graph: [List<Link>], from: Int, to: Int) -> Bool {
  any last in 0..graph.size { leads_to(graph, from, last) and has_link_to(graph[last], to) }
}

pub spec fn leads_back(graph: [List<Link>], at: Int) -> Bool { leads_away_to(graph, at, at) }

pub proof fn has_last_hop(graph: [List<Link>], from: Int, to: Int) {
  require from != to, leads_to(graph, from, to)
  claim leads_away_to(graph, from, to)
}

// An action is in no circle if it's outside a closed set that has all that it's linked to.
pub proof fn no_way_back(graph: [List<Link>], is_marked: [Bool], at: Int) {
  require is_closed(graph, is_marked), 0 <= at < graph.size, not is_marked[at]
  require every link in graph[at] { is_marked[link.on] }
  claim not leads_back(graph, at)

  all_are_marked(graph, is_marked.with_item_at(at, true), at)
}

// If each link of one graph is a chain in another, so is each of its chains.
pub proof fn chains_carry_over(a: [List<Link>], b: [List<Link>], from: Int, to: Int) {
  require are_chains_of(a, b), leads_to(a, from, to)
  claim leads_to(b, from, to)

  prove every hops: Hops {
    if leads_within(a, from, to, hops.count) { leads_to(b, from, to) }
  } by {
    short_chains_carry_over(a, b, from, to, hops.count)
  }
}

pub spec fn are_chains_of(a: [List<Link>], b: [List<Link>]) -> Bool {
  every at in 0..a.size {
    every link in a[at] { leads_to(b, at, link.on) }
  }
}

proof fn short_chains_carry_over(a: [List<Link>], b: [List<Link>], from: Int, to: Int, hops: Int) {
  require are_chains_of(a, b), leads_within(a, from, to, hops)
  claim leads_to(b, from, to)
  decreases hops

  if hops > 0 {
    prove every via in 0..a.size {
      if has_link_to(a[via], to) and leads_within(a, from, via, hops - 1) { leads_to(b, from, to) }
    } by {
      short_chains_carry_over(a, b, from, via, hops - 1)
      chains_join(b, from, via, to)
    }
  }
}

pub proof fn one_hop_leads(graph: [List<Link>], at: Int, other: Int) {
  require 0 <= at < graph.size, has_link_to(graph[at], other)
  claim leads_to(graph, at, other)

  leads_on(graph, at, at)
}

// A graph that has all of another's links has its chains too.
pub proof fn more_links_keep_chains(a: [List<Link>], b: [List<Link>], from: Int, to: Int) {
  require a.size == b.size, leads_to(a, from, to)
  require every at in 0..a.size {
    every link in a[at] { has_link_to(b[at], link.on) }
  }

  claim leads_to(b, from, to)

  prove every at in 0..a.size {
    every link in a[at] { leads_to(b, at, link.on) }
  } by {
    one_hop_leads(b, at, link.on)
  }

  chains_carry_over(a, b, from, to)
}

pub proof fn has_first_hop(graph: [List<Link>], from: Int, to: Int) {
  require 0 <= from < graph.size, from != to, leads_to(graph, from, to)
  claim any link in graph[from] { leads_to(graph, link.on, to) }

  prove every hops: Hops {
    if leads_within(graph, from, to, hops.count) {
      any link in graph[from] { leads_to(graph, link.on, to) }
    }
  } by {
    short_chain_has_first_hop(graph, from, to, hops.count)
  }
}

proof fn short_chain_has_first_hop(graph: [List<Link>], from: Int, to: Int, hops: Int) {
  require 0 <= from < graph.size, from != to, leads_within(graph, from, to, hops)
  claim any link in graph[from] { leads_to(graph, link.on, to) }
  decreases hops

  prove every via in 0..graph.size {
    if via != from and has_link_to(graph[via], to) and leads_within(graph, from, via, hops - 1) {
      any link in graph[from] { leads_to(graph, link.on, to) }
    }
  } by {
    short_chain_has_first_hop(graph, from, via, hops - 1)
    prove every link in graph[from] {
      if leads_to(graph, link.on, via) { leads_to(graph, link.on, to) }
    } by {
      leads_on(graph, link.on, via)
    }
  }
}
