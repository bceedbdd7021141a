// What a flip changes, and what it must leave alone. These are only proofs.
import ./action { Action, Screen }
import ./chains { Hops }
import ./court { Spot, can_reach }
import ./places { is_near_a_defender, place_after }
import ./plan { Plan }
import ./play { Play }
import ./rules { depends_within, is_prompt, keeps_waits, must_wait }
import ./schedule { Picture }
import ./team { Player }

// The second spot is as far to the right as the first is to the left, and as far from the baseline.
spec fn is_opposite(a: Spot, b: Spot) -> Bool { a.x + b.x == 0 and a.y == b.y }

spec fn are_opposite(a: [Spot], b: [Spot]) -> Bool {
  a.size == b.size and every at in 0..a.size { is_opposite(a[at], b[at]) }
}

spec fn is_opposite_action(a: Action, b: Action) -> Bool {
  a.player == b.player and a.after == b.after and match (a.kind, b.kind) {
    (:cut(here), :cut(there)) | (:dribble(here), :dribble(there)) => is_opposite(here, there)
    (:pass(to), :pass(same)) => to == same
    (:screen(here), :screen(there)) => is_opposite(here.spot, there.spot)
      and there == Screen { ..here, spot: there.spot }
    else => false
  }
}

spec fn are_opposite_actions(a: [Action], b: [Action]) -> Bool {
  a.size == b.size and every at in 0..a.size { is_opposite_action(a[at], b[at]) }
}

// Every spot is on the other side, and all else is the same.
spec fn is_mirror(a: Play, b: Play) -> Bool {
  are_opposite(a.start.spots, b.start.spots)
    and are_opposite(a.defenders, b.defenders)
    and are_opposite_actions(a.script.actions, b.script.actions)
    and a.script.first_holder == b.script.first_holder
    and b == Play { ..a, start: b.start, script: b.script, defenders: b.defenders }
}

pub proof fn a_flip_swaps_left_and_right(play: Play) { claim is_mirror(play, play.flipped()) }

pub proof fn flipping_twice_changes_nothing(play: Play) { claim play.flipped().flipped() == play }

pub proof fn a_defender_reaches_as_far_on_both_sides(defender: Spot, from: Spot, to: Spot) {
  claim can_reach(defender.flipped(), from.flipped(), to.flipped()) == can_reach(defender, from, to)
}

pub proof fn a_flip_mirrors_the_arrows(a: Play, b: Play, at: Size) {
  require is_mirror(a, b), at < a.script.actions.size
  claim is_opposite(a.route(at).from, b.route(at).from)
    and is_opposite(a.route(at).to, b.route(at).to)

  places_are_opposite(a, b, at)
}

pub proof fn a_flip_keeps_the_marked_passes(a: Play, b: Play, at: Size) {
  require is_mirror(a, b), at < a.script.actions.size
  claim is_near_a_defender(a, at) == is_near_a_defender(b, at)

  places_are_opposite(a, b, at)
  if a.script.actions[at].kind is :pass(receiver) {
    (from, to) = (place_after(a, a.script.actions[at].player, at), place_after(a, receiver, at))
    prove every index in 0..a.defenders.size {
      can_reach(a.defenders[index], from, to)
        == can_reach(b.defenders[index], from.flipped(), to.flipped())
    } by {
      a_defender_reaches_as_far_on_both_sides(a.defenders[index], from, to)
    }
  }
}

proof fn places_are_opposite(a: Play, b: Play, count: Int) {
  require is_mirror(a, b)
  claim every player: Player {
    is_opposite(place_after(a, player, count), place_after(b, player, count))
  }

  decreases count

  if count > 0 { places_are_opposite(a, b, count - 1) }
}

proof fn waits_are_the_same(a: [Action], b: [Action]) {
  require are_opposite_actions(a, b)
  claim have_same_waits(a, b)
}

spec fn have_same_waits(a: [Action], b: [Action]) -> Bool {
  a.size == b.size and every at in 0..a.size {
    every other in 0..a.size { must_wait(a, at, other) == must_wait(b, at, other) }
  }
}

pub proof fn a_flip_keeps_the_pictures(a: Plan, b: Plan) {
  require is_mirror(a.play, b.play)
  claim a.schedule.pictures == b.schedule.pictures

  (actions, first, second) = (a.play.script.actions, a.schedule.pictures, b.schedule.pictures)
  waits_are_the_same(actions, b.play.script.actions)
  prove every at in 0..actions.size { first[at] == second[at] } by {
    if first[at] is some(picture) { pictures_agree(actions, first, second, picture) }
    if second[at] is some(picture) { pictures_agree(actions, first, second, picture) }
  }
}

// Only one schedule keeps a list's waits and is prompt.
proof fn pictures_agree(actions: [Action], first: [Picture?], second: [Picture?], last: Int) {
  require keeps_waits(actions, first), is_prompt(actions, first)
  require keeps_waits(actions, second), is_prompt(actions, second)
  claim every at in 0..actions.size {
    if (first[at] is some(its) and its <= last) or (second[at] is some(its) and its <= last) {
      first[at] == second[at]
    }
  }

  decreases last

  if last > 0 { pictures_agree(actions, first, second, last - 1) }
}

pub proof fn a_flip_keeps_the_circles(a: Plan, b: Plan) {
  require is_mirror(a.play, b.play)
  claim a.schedule.is_in_circle == b.schedule.is_in_circle

  (first, second) = (a.play.script.actions, b.play.script.actions)

  // A wait never depends on a spot.
  waits_are_the_same(first, second)
  prove every at in 0..first.size {
    every hops: Hops {
      depends_within(first, at, at, hops.count) == depends_within(second, at, at, hops.count)
    }
  } by {
    dependence_is_the_same(first, second, at, hops.count)
  }
}

proof fn dependence_is_the_same(a: [Action], b: [Action], at: Int, hops: Int) {
  require have_same_waits(a, b), 0 <= at < a.size
  claim every other in 0..a.size {
    depends_within(a, at, other, hops) == depends_within(b, at, other, hops)
  }

  decreases hops

  if hops > 0 { dependence_is_the_same(a, b, at, hops - 1) }
}
