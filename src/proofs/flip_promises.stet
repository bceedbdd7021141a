// What a flip changes, and what it must leave alone. These are only proofs.
import ../action { Action, Screen }
import ../court { Place, Spot, can_reach }
import ../links { Link }
import ../plan { Plan }
import ../play { Play }
import ../schedule { Picture }
import ../team { Player }
import ./chain_rules {
  Hops, are_chains_of, chains_carry_over, leads_to, more_links_keep_chains, one_hop_leads,
}
import ./dependence_lemmas { wait_is_a_chain }
import ./follow_promises { each_action_is_as_early_as_it_can_be, following_leaves_nothing_out }
import ./follow_rules {
  ends_crowded, ends_elsewhere, follows, is_in_the_way, makes_room, settled_below, stands_at,
}
import ./schedule_rules { depends_within, must_wait }
import ./spot_rules { is_near_a_defender, spot_after }

// The second spot is as far to the right as the first is to the left, and as far from the baseline.
spec fn is_opposite(a: Spot, b: Spot) -> Bool { a.x + b.x == 0 and a.y == b.y }

spec fn are_opposite(a: [Spot], b: [Spot]) -> Bool {
  a.size == b.size and every at in 0..a.size { is_opposite(a[at], b[at]) }
}

spec fn is_opposite_action(a: Action, b: Action) -> Bool {
  a.player == b.player and a.after == b.after and match (a.kind, b.kind) {
    (:cut(here), :cut(there)) | (:dribble(here), :dribble(there)) => is_opposite(here, there)
    (:pass(to), :pass(same)) => to == same
    (:screen(here), :screen(there)) => is_opposite(here.spot, there.spot)
      and there == Screen { ..here, spot: there.spot }
    else => false
  }
}

spec fn are_opposite_actions(a: [Action], b: [Action]) -> Bool {
  a.size == b.size and every at in 0..a.size { is_opposite_action(a[at], b[at]) }
}

// Every spot is on the other side, and all else is the same.
spec fn is_mirror(a: Play, b: Play) -> Bool {
  are_opposite(a.start.spots, b.start.spots)
    and are_opposite(a.defenders, b.defenders)
    and are_opposite_actions(a.script.actions, b.script.actions)
    and a.script.first_holder == b.script.first_holder
    and b == Play { ..a, start: b.start, script: b.script, defenders: b.defenders }
}

pub proof fn a_flip_swaps_left_and_right(play: Play) { claim is_mirror(play, play.flipped()) }

pub proof fn flipping_twice_changes_nothing(play: Play) { claim play.flipped().flipped() == play }

pub proof fn a_defender_reaches_as_far_on_both_sides(defender: Spot, from: Spot, to: Spot) {
  claim can_reach(defender.flipped(), from.flipped(), to.flipped()) == can_reach(defender, from, to)
}

pub proof fn a_flip_mirrors_the_arrows(a: Play, b: Play, at: Size) {
  require is_mirror(a, b), at < a.script.actions.size
  claim is_opposite(a.route(at).from, b.route(at).from)
    and is_opposite(a.route(at).to, b.route(at).to)

  spots_are_opposite(a, b, at)
}

pub proof fn a_flip_keeps_the_marked_passes(a: Play, b: Play, at: Size) {
  require is_mirror(a, b), at < a.script.actions.size
  claim is_near_a_defender(a, at) == is_near_a_defender(b, at)

  spots_are_opposite(a, b, at)
  if a.script.actions[at].kind is :pass(receiver) {
    (from, to) = (spot_after(a, a.script.actions[at].player, at), spot_after(a, receiver, at))
    prove every index in 0..a.defenders.size {
      can_reach(a.defenders[index], from, to)
        == can_reach(b.defenders[index], from.flipped(), to.flipped())
    } by {
      a_defender_reaches_as_far_on_both_sides(a.defenders[index], from, to)
    }
  }
}

proof fn spots_are_opposite(a: Play, b: Play, count: Int) {
  require is_mirror(a, b)
  claim every player: Player {
    is_opposite(spot_after(a, player, count), spot_after(b, player, count))
  }

  decreases count

  if count > 0 { spots_are_opposite(a, b, count - 1) }
}

proof fn waits_are_the_same(a: [Action], b: [Action]) {
  require are_opposite_actions(a, b)
  claim have_same_waits(a, b)
}

spec fn have_same_waits(a: [Action], b: [Action]) -> Bool {
  a.size == b.size and every at in 0..a.size {
    every other in 0..a.size { must_wait(a, at, other) == must_wait(b, at, other) }
  }
}

pub proof fn a_flip_keeps_the_pictures(a: Plan, b: Plan) {
  require is_mirror(a.play, b.play)
  claim a.schedule.pictures == b.schedule.pictures
  claim have_same_follows(a.schedule.links, b.schedule.links, 0)

  (first, second) = (a.schedule.pictures, b.schedule.pictures)
  waits_are_the_same(a.play.script.actions, b.play.script.actions)
  prove every at in 0..first.size { (first[at] is none) == (second[at] is none) } by {
    if first[at] is not none { following_leaves_nothing_out(b, first, at) }
    if second[at] is not none { following_leaves_nothing_out(a, second, at) }
  }

  follows_agree(a, b, 0)
  prove every at in 0..first.size { first[at] == second[at] } by {
    if first[at] is not none {
      each_action_is_as_early_as_it_can_be(b, first, at)
      each_action_is_as_early_as_it_can_be(a, second, at)
    }
  }
}

spec fn have_same_follows(a: [List<Link>], b: [List<Link>], from: Int) -> Bool {
  a.size == b.size and every at in from..a.size {
    every other in 0..a.size { follows(a, at, other) == follows(b, at, other) }
  }
}

proof fn follows_agree(a: Plan, b: Plan, at: Int) {
  require is_mirror(a.play, b.play), 0 <= at
  require have_same_waits(a.play.script.actions, b.play.script.actions)
  require every other in 0..a.schedule.pictures.size {
    (a.schedule.pictures[other] is none) == (b.schedule.pictures[other] is none)
  }

  claim have_same_follows(a.schedule.links, b.schedule.links, at)
  decreases a.schedule.links.size - at

  if at < a.schedule.links.size {
    follows_agree(a, b, at + 1)
    first = settled_below(a.schedule.waits, a.schedule.links, at)
    second = settled_below(b.schedule.waits, b.schedule.links, at)

    // The follows that are settled so far make the same chains on both sides.
    settled_chains_agree(a, b, at)
    settled_chains_agree(b, a, at)
    prove every other in 0..a.schedule.links.size {
      follows(a.schedule.links, at, other) == follows(b.schedule.links, at, other)
    } by {
      room_is_the_same(a.play, b.play, at, other)

      // A chain that keeps it from following on either side of the court is there on the other.
      if leads_to(first, other, at) { chains_carry_over(first, second, other, at) }
      if leads_to(second, other, at) { chains_carry_over(second, first, other, at) }
    }
  }
}

proof fn settled_chains_agree(a: Plan, b: Plan, at: Int) {
  require have_same_waits(a.play.script.actions, b.play.script.actions)
  require 0 <= at < a.schedule.links.size
  require have_same_follows(a.schedule.links, b.schedule.links, at + 1)
  claim are_chains_of(
    settled_below(a.schedule.waits, a.schedule.links, at),
    settled_below(b.schedule.waits, b.schedule.links, at),
  )

  first = settled_below(a.schedule.waits, a.schedule.links, at)
  second = settled_below(b.schedule.waits, b.schedule.links, at)
  prove every from in 0..first.size {
    every link in first[from] { leads_to(second, from, link.on) }
  } by {
    if link.reason is :following {
      prove from > at and follows(a.schedule.links, from, link.on)
      one_hop_leads(second, from, link.on)
    } else {
      prove must_wait(a.play.script.actions, from, link.on)
      wait_is_a_chain(b.play.script.actions, b.schedule.waits, from, link.on)
      more_links_keep_chains(b.schedule.waits, second, from, link.on)
    }
  }
}

proof fn room_is_the_same(a: Play, b: Play, at: Int, other: Int) {
  require is_mirror(a, b), 0 <= other < a.script.actions.size
  claim makes_room(a, at, other) == makes_room(b, at, other)

  teammate = a.script.actions[other].player
  prove every arrival in -1..max(at, other + 1) {
    is_in_the_way(a, at, teammate, arrival) == is_in_the_way(b, at, teammate, arrival)
      and every move in 0..=other {
        ends_elsewhere(a, teammate, arrival, move) == ends_elsewhere(b, teammate, arrival, move)
      }
  }
}

pub proof fn a_flip_keeps_the_marked_moves(a: Plan, b: Plan) {
  require is_mirror(a.play, b.play)
  claim a.is_crowded == b.is_crowded

  a_flip_keeps_the_pictures(a, b)
  prove every at in 0..a.is_crowded.size { a.is_crowded[at] == b.is_crowded[at] } by {
    crowding_is_the_same(a.play, b.play, a.schedule.pictures, at)
  }
}

proof fn crowding_is_the_same(a: Play, b: Play, pictures: [Picture?], at: Int) {
  require is_mirror(a, b), 0 <= at < pictures.size == a.script.actions.size
  claim ends_crowded(a, pictures, at) == ends_crowded(b, pictures, at)

  if pictures[at] is some(picture) { they_stand_opposite(a, b, pictures, picture, pictures.size) }
}

spec fn is_opposite_place(a: Place, b: Place) -> Bool {
  is_opposite(a.spot, b.spot) and a.is_screen == b.is_screen
}

proof fn they_stand_opposite(a: Play, b: Play, pictures: [Picture?], picture: Int, count: Int) {
  require is_mirror(a, b)
  claim every player: Player {
    is_opposite_place(
      stands_at(a, pictures, picture, player, count),
      stands_at(b, pictures, picture, player, count),
    )
  }

  decreases count

  if count > 0 { they_stand_opposite(a, b, pictures, picture, count - 1) }
}

pub proof fn a_flip_keeps_the_circles(a: Plan, b: Plan) {
  require is_mirror(a.play, b.play)
  claim a.schedule.is_in_circle == b.schedule.is_in_circle

  (first, second) = (a.play.script.actions, b.play.script.actions)

  // A wait never depends on a spot.
  waits_are_the_same(first, second)
  prove every at in 0..first.size {
    every hops: Hops {
      depends_within(first, at, at, hops.count) == depends_within(second, at, at, hops.count)
    }
  } by {
    dependence_is_the_same(first, second, at, hops.count)
  }
}

proof fn dependence_is_the_same(a: [Action], b: [Action], at: Int, hops: Int) {
  require have_same_waits(a, b), 0 <= at < a.size
  claim every other in 0..a.size {
    depends_within(a, at, other, hops) == depends_within(b, at, other, hops)
  }

  decreases hops

  if hops > 0 { dependence_is_the_same(a, b, at, hops - 1) }
}
