// Shows that the direct waits lead to just what an action must wait for. These are only proofs.
import ../action { Action }
import ../links { Link, has_link_to }
import ../waits { are_all_waits }
import ./chain_rules {
  Hops, chains_join, leads_away_to, leads_back, leads_on, leads_to, leads_to_itself, leads_within,
}
import ./schedule_rules {
  depends_on, depends_within, is_screen_for, moves_on, must_wait, share_player,
}

pub proof fn circles_are_the_same(actions: [Action], waits: [List<Link>]) {
  require are_all_waits(actions, waits)
  claim every at in 0..actions.size { leads_back(waits, at) == depends_on(actions, at, at) }

  prove every at in 0..actions.size {
    every hops: Hops {
      if depends_within(actions, at, at, hops.count) { leads_back(waits, at) }
    }
  } by {
    dependence_is_found(actions, waits, at, at, hops.count)
  }

  prove every at in 0..actions.size {
    every last in 0..actions.size {
      every hops: Hops {
        if leads_within(waits, at, last, hops.count) and has_link_to(waits[last], at) {
          depends_on(actions, at, at)
        }
      }
    }
  } by {
    chain_is_needed(actions, waits, at, last, at, hops.count)
  }
}

proof fn chain_is_needed(
  actions: [Action],
  waits: [List<Link>],
  from: Int,
  last: Int,
  to: Int,
  hops: Int,
) {
  require are_all_waits(actions, waits), 0 <= last < waits.size
  require leads_within(waits, from, last, hops), has_link_to(waits[last], to)
  claim depends_within(actions, from, to, hops)
  decreases hops

  if hops > 0 {
    prove every via in 0..waits.size {
      if has_link_to(waits[via], last) and leads_within(waits, from, via, hops - 1) {
        depends_within(actions, from, last, hops - 1)
      }
    } by {
      chain_is_needed(actions, waits, from, via, last, hops - 1)
    }
  }
}

proof fn dependence_is_found(
  actions: [Action],
  waits: [List<Link>],
  from: Int,
  to: Int,
  hops: Int,
) {
  require are_all_waits(actions, waits), depends_within(actions, from, to, hops)
  claim leads_away_to(waits, from, to)
  decreases hops

  if hops <= 0 {
    wait_is_found(actions, waits, from, to)
  } else {
    prove every via in 0..actions.size {
      if must_wait(actions, via, to) and depends_within(actions, from, via, hops - 1) {
        leads_away_to(waits, from, to)
      }
    } by {
      dependence_is_found(actions, waits, from, via, hops - 1)

      // The last hop may itself take several direct waits.
      wait_is_found(actions, waits, via, to)
      finds_join(waits, from, via, to)
    }
  }
}

pub proof fn wait_is_a_chain(actions: [Action], waits: [List<Link>], at: Int, other: Int) {
  require are_all_waits(actions, waits), must_wait(actions, at, other)
  claim leads_to(waits, at, other)

  wait_is_found(actions, waits, at, other)
  prove every last in 0..waits.size {
    if leads_to(waits, at, last) and has_link_to(waits[last], other) { leads_to(waits, at, other) }
  } by {
    leads_on(waits, at, last)
  }
}

proof fn wait_is_found(actions: [Action], waits: [List<Link>], at: Int, other: Int) {
  require are_all_waits(actions, waits), must_wait(actions, at, other)
  claim leads_away_to(waits, at, other)

  if other < at and share_player(actions[other], actions[at]) {
    turn_is_found(actions, waits, other, at)
  }

  prove every screen in 0..at {
    if moves_on(actions, screen, at) and is_screen_for(actions[screen], other) {
      leads_away_to(waits, at, other)
    }
  } by {
    held_screen_is_found(actions, waits, screen, other, at)
  }
}

proof fn turn_is_found(actions: [Action], waits: [List<Link>], earlier: Int, at: Int) {
  require are_all_waits(actions, waits)
  require 0 <= earlier < at < actions.size, share_player(actions[earlier], actions[at])
  claim leads_away_to(waits, at, earlier)
  decreases at

  leads_to_itself(waits, at)
  prove every between in earlier + 1..at {
    if share_player(actions[earlier], actions[between]) and has_link_to(waits[at], between) {
      leads_away_to(waits, at, earlier)
    }
  } by {
    turn_is_found(actions, waits, earlier, between)
    finds_join(waits, at, between, earlier)
  }
}

proof fn held_screen_is_found(
  actions: [Action],
  waits: [List<Link>],
  screen: Int,
  run: Int,
  at: Int,
) {
  require are_all_waits(actions, waits)
  require moves_on(actions, screen, at), is_screen_for(actions[screen], run)
  claim leads_away_to(waits, at, run)
  decreases at

  prove every move in 0..at {
    if moves_on(actions, screen, move) { leads_away_to(waits, at, run) }
  } by {
    held_screen_is_found(actions, waits, screen, run, move)
    turn_is_found(actions, waits, move, at)
    finds_join(waits, at, move, run)
  }
}

proof fn finds_join(waits: [List<Link>], from: Int, via: Int, to: Int) {
  require leads_away_to(waits, from, via), leads_away_to(waits, via, to)
  claim leads_away_to(waits, from, to)

  prove every last in 0..waits.size {
    if leads_to(waits, from, last) and has_link_to(waits[last], via) { leads_to(waits, from, via) }
  } by {
    leads_on(waits, from, last)
  }

  prove every last in 0..waits.size {
    if leads_to(waits, via, last) { leads_to(waits, from, last) }
  } by {
    chains_join(waits, from, via, last)
  }
}
