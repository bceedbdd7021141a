// Chooses which of a child's waits and follows her sheet has to tell her about, and which need a
// count.
import ./links { Link, Reason, has_link_to, mark_chains }
import ./plan { Plan }
import ./play { Play }
import ./team { Player }
import ./words
import ./proofs/chain_rules {
  chains_join, has_first_hop, is_closed, leads_on, leads_to, more_links_keep_chains, one_hop_leads,
}
import ./proofs/dependence_lemmas { wait_is_a_chain }
import ./proofs/follow_promises { a_followed_move_goes_somewhere, nobody_waits_in_a_circle }
import ./proofs/follow_rules { follows }
import ./proofs/schedule_rules { share_player, takes_part }
import ./proofs/sheet_rules { fits, fitting_before }

part proofs/cues

// A cue has a `count` if she could take an earlier action for the one that it means. It's 3 for the
// third action of the play that fits the cue's words.
pub data Cue { link: Link, count: Int? }

// For each action, what this player watches for before she starts it. Only her own have any cues.
pub fn cues_for(plan: Plan, player: Player) -> List<List<Cue>> {
  claim result.size == plan.play.script.actions.size
  claim every at in 0..result.size {
    if plan.play.script.actions[at].player == player { are_cues(plan, player, at, result[at]) }
  }

  waits = plan.schedule.waits
  sights = List.filled_by(waits.size, at => sight_of(plan.play, at, player))
  needed_follows = choose_follows(plan, player)
  var cues = List<List<Cue>>(), is_over = List.filled(waits.size, false)
  for at, action in plan.actions() {
    invariant every other in 0..waits.size {
      is_over[other] == is_over_for(plan, player, at, other)
    }

    invariant cues.size == at and every job in 0..at {
      if plan.play.script.actions[job].player == player { are_cues(plan, player, job, cues[job]) }
    }

    var its_cues = List<Cue>()
    if action.player == player {
      chosen = choose(waits[at], is_over) + needed_follows[at]
      its_cues = chosen.map(link => Cue { link, count: count_for(link, sights, is_over) })
      prove every link in chosen {
        is_counted_right(plan, player, at, link, count_for(link, sights, is_over))
      } by {
        count_is_right(plan, player, at, link, sights, is_over)
      }

      proof cues_are_right(plan, at, choose(waits[at], is_over), needed_follows[at], its_cues)
    }

    cues.push(its_cues)
    if action.involves(player) { mark_chains(edit is_over, waits, at) }
  }

  cues
}

// Her screen is a cue even if it's been set, since that's how she learns where it is. An action has
// one cue at most, for the first of its reasons, and the coach's are listed last.
fn choose(waits: [Link], is_over: [Bool]) -> List<Link> {
  proved require every wait in waits { wait.on < is_over.size }
  claim every wait in waits { has_link_to(result, wait.on) or is_over[wait.on] }
  claim every cue in result {
    waits.has(cue) and (cue.reason is :screen or not is_over[cue.on])
  }

  var cues = List<Link>()
  for wait in waits {
    is_needed = wait.reason is :screen or not is_over[wait.on]
    if is_needed and not cues.any(cue => cue.on == wait.on) { cues.push(wait) }
  }

  cues
}

// For each of her own actions, the moves that it follows, apart from those that its other waits and
// follows already keep it from starting before.
fn choose_follows(plan: Plan, player: Player) -> List<List<Link>> {
  claim result.size == plan.play.script.actions.size
  claim every at in 0..result.size {
    if plan.play.script.actions[at].player == player { are_needed(plan, at, result[at]) }
  }

  // What has started before one of her steps has started before her later ones too.
  links = plan.schedule.links
  var chosen = List<List<Link>>(), has_started = List.filled(links.size, false)
  for at, action in plan.actions() {
    invariant is_closed(links, has_started) and chosen.size == at
    invariant every other in 0..links.size {
      has_started[other] == is_marked_by(plan, player, at, other)
    }

    var needed = List<Link>()
    if action.player == player {
      mark_started(edit has_started, links, at)
      needed = links[at].filter(link => link.reason is :following and not has_started[link.on])
      proof marks_decide(plan, at, has_started, needed)
    }

    chosen.push(needed)
  }

  chosen
}

// Marks what an action waits for, and all that's further back along its waits and follows.
fn mark_started(edit has_started: List<Bool>, links: [List<Link>], at: Size) {
  proved require is_closed(links, has_started), at < links.size
  claim is_closed(links, has_started)
  claim every other in 0..links.size {
    has_started[other] == ((old has_started)[other] or is_further_back(links, links[at], other))
  }

  for link in links[at] {
    if link.reason is :following {
      spec before = has_started
      for next_index, next in links[link.on] {
        invariant every other in 0..links.size {
          has_started[other]
            == (before[other]
              or any done in 0..next_index { leads_to(links, links[link.on][done].on, other) })
        }

        mark_chains(edit has_started, links, next.on)
      }
    } else {
      mark_chains(edit has_started, links, link.on)
    }
  }
}

// All that a cue's words can say about an action.
data Sight {
  player: Player,
  verb: Str,
  // The names of the spots where a move begins and ends. The first is none if they're one square.
  from_name: Text?,
  to_name: Text?,
  receiver: Player?,
  is_her_screen: Bool,
}

fn sight_of(play: Play, at: Size, watcher: Player) -> Sight {
  (action, from) = (play.script.actions[at], play.route(at).from)
  Sight {
    player: action.player,
    verb: words.verb(action.kind),
    from_name: if action.destination() is some(to) and to != from { from.name() } else { none },
    to_name: action.destination()?.name(),
    receiver: action.receiver(),
    is_her_screen: action.kind is :screen(screen) and screen.teammate == watcher,
  }
}

// Whether the words of her cue for one action are true of another too.
fn reads_alike(meant: Sight, other: Sight, reason: Reason) -> Bool {
  if other.player != meant.player { return false }
  if reason is :following {
    // Either both leave a spot of that name, or both change spots there.
    return other.from_name == meant.from_name
      and (other.to_name == other.from_name) == (meant.to_name == meant.from_name)
  }

  other.verb == meant.verb and match reason {
    :screen => other.is_her_screen and other.to_name == meant.to_name
    :coach => other.receiver == meant.receiver and other.to_name == meant.to_name
    else => true
  }
}

fn count_for(link: Link, sights: [Sight], is_over: [Bool]) -> Int? {
  proved require link.on < sights.size, is_over.size == sights.size

  // Just one run uses her screen.
  if link.reason is :holding_screen { return none }

  // A teammate does her actions in order, so if the nearest is over, so are the rest.
  (meant, earlier) = (sights[link.on], sights[..link.on])
  nearest = try earlier.find_last_where(other => reads_alike(meant, other, link.reason))
  if is_over[nearest] { return none }
  earlier.count(other => reads_alike(meant, other, link.reason)) + 1
}

// The cues leave out only a wait that's over or a follow that's implied, and have neither,
// apart from her screen.
pub spec fn are_cues(plan: Plan, player: Player, at: Int, cues: [Cue]) -> Bool {
  0 <= at < plan.schedule.waits.size
    and (every wait in plan.schedule.waits[at] {
      (any cue in cues { cue.link.on == wait.on and cue.link.reason is not :following })
        or is_over_for(plan, player, at, wait.on)
    })
    and (every link in plan.schedule.links[at] {
      if link.reason is :following {
        (any cue in cues { cue.link == link }) or is_implied(plan.schedule.links, at, link.on)
      }
    })
    and (every cue in cues {
      plan.schedule.links[at].has(cue.link)
        and (cue.link.reason is :screen or not is_over_for(plan, player, at, cue.link.on))
        and (if cue.link.reason is :following {
          not is_implied(plan.schedule.links, at, cue.link.on)
        })
        and is_counted_right(plan, player, at, cue.link, cue.count)
    })
}

// Whether a step's other waits and follows, directly or through others, keep it from starting
// before a move that it follows.
pub spec fn is_implied(links: [List<Link>], at: Int, leader: Int) -> Bool {
  0 <= at < links.size and any link in links[at] {
    (link.reason is not :following or link.on != leader) and leads_to(links, link.on, leader)
  }
}

// It has a count just if its words fit an earlier action that isn't over. Those that are over are
// counted too.
spec fn is_counted_right(plan: Plan, player: Player, at: Int, link: Link, count: Int?) -> Bool {
  is_unclear = any other in 0..link.on {
    fits(plan.play, player, link, other) and not is_over_for(plan, player, at, other)
  }

  if count is some(number) {
    is_unclear and number == fitting_before(plan.play, player, link, link.on) + 1
  } else {
    not is_unclear
  }
}

// Another action is over for her at `at` if it's one of her earlier jobs, or one of those had to
// wait for it.
pub spec fn is_over_for(plan: Plan, player: Player, at: Int, other: Int) -> Bool {
  any job in 0..plan.play.script.actions.size {
    job < at
      and takes_part(plan.play.script.actions[job], player)
      and leads_to(plan.schedule.waits, job, other)
  }
}
