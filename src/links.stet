// What ties one action to another. There are two kinds of link:
//
// - A *wait* is for an action that has to be finished first, so that's in an earlier picture. Only
//   waits can make a circle, or make an action over for a child. waits.stet finds them.
// - A *follow* is for a teammate's move that only has to have started, since it empties the spot
//   that this one fills. They may be in one picture. following.stet finds them.
//
// So a list named `waits` has no follows, and one named `links` has both kinds. A `graph` has a
// list for each action, and may be either.
import ./proofs/chain_rules { all_are_marked, is_closed, leads_on, leads_to, leads_to_itself }

// `on` is the position of the action that's waited for or followed.
pub data Link { on: Size, reason: Reason }

pub type Reason =
  // She's still busy with her previous action or catch.
  | her_turn
  // The receiver of her pass is.
  | receiver
  // Her run uses this screen.
  | screen
  // She has set a screen for this run, and can't leave until it's used.
  | holding_screen
  // The coach said so.
  | coach
  // A teammate has to leave the place that she's going to. Just this one is a follow.
  | following

// Marks an action, and all that it's linked to, directly or through other actions.
pub fn mark_chains(edit is_marked: List<Bool>, graph: [List<Link>], from: Size) {
  proved require is_closed(graph, is_marked), from < graph.size
  claim is_closed(graph, is_marked)
  claim every other in 0..graph.size {
    is_marked[other] == ((old is_marked)[other] or leads_to(graph, from, other))
  }

  if is_marked[from] {
    proof all_are_marked(graph, is_marked, from)
    return
  }

  is_marked[from] = true
  var pending: List<Size> = [from]
  while pending.pop() is some(at) {
    invariant every other in pending { other < graph.size and leads_to(graph, from, other) }
    invariant every other in 0..graph.size {
      (if (old is_marked)[other] { is_marked[other] })
        and if is_marked[other] { (old is_marked)[other] or leads_to(graph, from, other) }
    }

    proof leads_on(graph, from, at)
    for index, link in graph[at] {
      invariant every earlier in 0..index { is_marked[graph[at][earlier].on] }
      invariant every other in 0..graph.size {
        every its in graph[other] {
          if is_marked[other] { is_marked[its.on] or pending.has(other) or other == at }
        }
      }

      if not is_marked[link.on] {
        is_marked[link.on] = true
        pending.push(link.on)
      }
    }
  }

  proof all_are_marked(graph, is_marked, from)
}

pub spec fn are_in_range(graph: [List<Link>]) -> Bool {
  every at in 0..graph.size {
    every link in graph[at] { link.on < graph.size }
  }
}

pub spec fn has_link_to(links: [Link], other: Int) -> Bool {
  any link in links { link.on == other }
}
