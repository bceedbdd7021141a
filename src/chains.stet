// What an action waits for through other actions. This is only for claims and proofs.
import ./waits { Wait, names }

// Unlike an Int in an `any`, this has no limit.
pub spec data Hops { count: Int }

// The first action is the second, or waits for it, directly or through others.
pub spec fn leads_to(waits: [List<Wait>], from: Int, to: Int) -> Bool {
  any hops: Hops { leads_within(waits, from, to, hops.count) }
}

pub spec fn leads_within(waits: [List<Wait>], from: Int, to: Int, hops: Int) -> Bool {
  decreases hops

  if hops <= 0 { return from == to }
  any via in 0..waits.size {
    names(waits[via], to) and leads_within(waits, from, via, hops - 1)
  }
}

// All that a marked action waits for is marked too.
pub spec fn is_closed(waits: [List<Wait>], is_marked: [Bool]) -> Bool {
  is_marked.size == waits.size and every at in 0..waits.size {
    every wait in waits[at] {
      wait.on < waits.size and if is_marked[at] { is_marked[wait.on] }
    }
  }
}

pub proof fn leads_on(waits: [List<Wait>], from: Int, via: Int) {
  require 0 <= via < waits.size, leads_to(waits, from, via)
  claim every wait in waits[via] { leads_to(waits, from, wait.on) }

  prove every hops: Hops {
    if leads_within(waits, from, via, hops.count) {
      every wait in waits[via] {
        leads_within(waits, from, wait.on, Hops { count: max(hops.count, 0) + 1 }.count)
      }
    }
  }
}

pub proof fn all_are_marked(waits: [List<Wait>], is_marked: [Bool], from: Int) {
  require is_closed(waits, is_marked), 0 <= from < waits.size, is_marked[from]
  claim every to in 0..waits.size {
    if leads_to(waits, from, to) { is_marked[to] }
  }

  prove every hops: Hops {
    every to in 0..waits.size {
      if leads_within(waits, from, to, hops.count) { is_marked[to] }
    }
  } by {
    near_are_marked(waits, is_marked, from, hops.count)
  }
}

proof fn near_are_marked(waits: [List<Wait>], is_marked: [Bool], from: Int, hops: Int) {
  require is_closed(waits, is_marked), 0 <= from < waits.size, is_marked[from]
  claim every to in 0..waits.size {
    if leads_within(waits, from, to, hops) { is_marked[to] }
  }

  decreases hops

  if hops > 0 { near_are_marked(waits, is_marked, from, hops - 1) }
}

pub proof fn leads_to_itself(waits: [List<Wait>], at: Int) { claim leads_to(waits, at, at) }

pub proof fn chains_join(waits: [List<Wait>], from: Int, via: Int, to: Int) {
  require leads_to(waits, from, via), leads_to(waits, via, to)
  claim leads_to(waits, from, to)

  prove every hops: Hops {
    if leads_within(waits, via, to, hops.count) { leads_to(waits, from, to) }
  } by {
    short_chains_join(waits, from, via, to, hops.count)
  }
}

proof fn short_chains_join(waits: [List<Wait>], from: Int, via: Int, to: Int, hops: Int) {
  require leads_to(waits, from, via), leads_within(waits, via, to, hops)
  claim leads_to(waits, from, to)
  decreases hops

  if hops > 0 {
    prove every last in 0..waits.size {
      if names(waits[last], to) and leads_within(waits, via, last, hops - 1) {
        leads_to(waits, from, to)
      }
    } by {
      short_chains_join(waits, from, via, last, hops - 1)
      leads_on(waits, from, last)
    }
  }
}

// Like `leads_to`, but it takes at least one wait.
pub spec fn leads_away_to(waits: [List<Wait>], from: Int, to: Int) -> Bool {
  any last in 0..waits.size { leads_to(waits, from, last) and names(waits[last], to) }
}

pub spec fn leads_back(waits: [List<Wait>], at: Int) -> Bool { leads_away_to(waits, at, at) }

pub proof fn has_last_hop(waits: [List<Wait>], from: Int, to: Int) {
  require from != to, leads_to(waits, from, to)
  claim leads_away_to(waits, from, to)
}

// An action is in no circle if it's outside a closed set that has all that it waits for.
pub proof fn no_way_back(waits: [List<Wait>], is_marked: [Bool], at: Int) {
  require is_closed(waits, is_marked), 0 <= at < waits.size, not is_marked[at]
  require every wait in waits[at] { is_marked[wait.on] }
  claim not leads_back(waits, at)

  all_are_marked(waits, is_marked.with_item_at(at, true), at)
}

// If each wait of one graph is a chain in another, so is each of its chains.
pub proof fn chains_carry_over(a: [List<Wait>], b: [List<Wait>], from: Int, to: Int) {
  require are_chains_of(a, b), leads_to(a, from, to)
  claim leads_to(b, from, to)

  prove every hops: Hops {
    if leads_within(a, from, to, hops.count) { leads_to(b, from, to) }
  } by {
    short_chains_carry_over(a, b, from, to, hops.count)
  }
}

pub spec fn are_chains_of(a: [List<Wait>], b: [List<Wait>]) -> Bool {
  every at in 0..a.size {
    every wait in a[at] { leads_to(b, at, wait.on) }
  }
}

proof fn short_chains_carry_over(a: [List<Wait>], b: [List<Wait>], from: Int, to: Int, hops: Int) {
  require are_chains_of(a, b), leads_within(a, from, to, hops)
  claim leads_to(b, from, to)
  decreases hops

  if hops > 0 {
    prove every via in 0..a.size {
      if names(a[via], to) and leads_within(a, from, via, hops - 1) { leads_to(b, from, to) }
    } by {
      short_chains_carry_over(a, b, from, via, hops - 1)
      chains_join(b, from, via, to)
    }
  }
}

pub proof fn one_hop_leads(waits: [List<Wait>], at: Int, other: Int) {
  require 0 <= at < waits.size, names(waits[at], other)
  claim leads_to(waits, at, other)

  leads_on(waits, at, at)
}

// A graph that has all of another's waits has its chains too.
pub proof fn more_waits_keep_chains(a: [List<Wait>], b: [List<Wait>], from: Int, to: Int) {
  require a.size == b.size, leads_to(a, from, to)
  require every at in 0..a.size {
    every wait in a[at] { names(b[at], wait.on) }
  }

  claim leads_to(b, from, to)

  prove every at in 0..a.size {
    every wait in a[at] { leads_to(b, at, wait.on) }
  } by {
    one_hop_leads(b, at, wait.on)
  }

  chains_carry_over(a, b, from, to)
}

pub proof fn has_first_hop(waits: [List<Wait>], from: Int, to: Int) {
  require 0 <= from < waits.size, from != to, leads_to(waits, from, to)
  claim any wait in waits[from] { leads_to(waits, wait.on, to) }

  prove every hops: Hops {
    if leads_within(waits, from, to, hops.count) {
      any wait in waits[from] { leads_to(waits, wait.on, to) }
    }
  } by {
    short_chain_has_first_hop(waits, from, to, hops.count)
  }
}

proof fn short_chain_has_first_hop(waits: [List<Wait>], from: Int, to: Int, hops: Int) {
  require 0 <= from < waits.size, from != to, leads_within(waits, from, to, hops)
  claim any wait in waits[from] { leads_to(waits, wait.on, to) }
  decreases hops

  prove every via in 0..waits.size {
    if via != from and names(waits[via], to) and leads_within(waits, from, via, hops - 1) {
      any wait in waits[from] { leads_to(waits, wait.on, to) }
    }
  } by {
    short_chain_has_first_hop(waits, from, via, hops - 1)
    prove every wait in waits[from] {
      if leads_to(waits, wait.on, via) { leads_to(waits, wait.on, to) }
    } by {
      leads_on(waits, wait.on, via)
    }
  }
}
