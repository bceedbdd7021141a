// What the highlighted circles tell a coach. These are only proofs.
import ../action { Action }
import ../links { Link }
import ../plan { Plan }
import ../schedule { Picture }
import ./chain_rules { Hops }
import ./schedule_rules {
  comes_before, depends_on, depends_within, is_prompt, keeps_waits, must_wait,
}

// An action is left out of the pictures just if it's highlighted, or waits on one that is.
pub proof fn only_a_circle_holds_an_action_up(plan: Plan, at: Size) {
  require at < plan.play.script.actions.size
  claim if plan.schedule.is_in_circle[at] { plan.schedule.pictures[at] is none }
  claim (plan.schedule.pictures[at] is none) == any other in 0..plan.play.script.actions.size {
    plan.schedule.is_in_circle[other] and depends_on(plan.play.script.actions, at, other)
  }

  (actions, pictures) = (plan.play.script.actions, plan.schedule.pictures)
  prove every from in 0..actions.size {
    every to in 0..actions.size {
      every hops: Hops {
        if depends_within(actions, from, to, hops.count) { comes_before(pictures, to, from) }
      }
    }
  } by {
    dependence_is_kept(actions, pictures, from, to, hops.count)
  }

  if pictures[at] is none {
    walk_meets_a_circle(
      actions,
      plan.schedule.links,
      pictures,
      at,
      at,
      List.filled(actions.size, false),
    )
  }
}

// So sheets are refused just when a job would be missing from one.
pub proof fn a_play_has_a_circle_just_if_an_action_is_left_out(plan: Plan) {
  claim plan.schedule.has_circle() == any picture in plan.schedule.pictures { picture is none }

  prove every at in 0..plan.play.script.actions.size {
    (if plan.schedule.is_in_circle[at] { plan.schedule.pictures[at] is none })
      and (if plan.schedule.pictures[at] is none { plan.schedule.is_in_circle.has(true) })
  } by {
    only_a_circle_holds_an_action_up(plan, at)
  }
}

proof fn dependence_is_kept(
  actions: [Action],
  pictures: [Picture?],
  from: Int,
  to: Int,
  hops: Int,
) {
  require keeps_waits(actions, pictures), depends_within(actions, from, to, hops)
  claim comes_before(pictures, to, from)
  decreases hops

  if hops > 0 {
    prove every via in 0..actions.size {
      if depends_within(actions, from, via, hops - 1) { comes_before(pictures, via, from) }
    } by {
      dependence_is_kept(actions, pictures, from, via, hops - 1)
    }
  }
}

// Each action that's left out waits for another, so a walk along those comes to one a second time.
proof fn walk_meets_a_circle(
  actions: [Action],
  links: [List<Link>],
  pictures: [Picture?],
  from: Int,
  at: Int,
  is_passed: [Bool],
) {
  require is_prompt(actions, links, pictures),
    pictures.size == actions.size,
    is_passed.size == actions.size
  require 0 <= at < actions.size, pictures[at] is none, from == at or depends_on(actions, from, at)
  require every other in 0..actions.size {
    if is_passed[other] { depends_on(actions, other, at) }
  }

  claim any other in 0..actions.size {
    depends_on(actions, other, other) and depends_on(actions, from, other)
  }

  decreases is_passed.count(each => not each)

  if not is_passed[at] {
    prove every next in 0..actions.size {
      if must_wait(actions, at, next) and pictures[next] is none {
        any other in 0..actions.size {
          depends_on(actions, other, other) and depends_on(actions, from, other)
        }
      }
    } by {
      prove every other in 0..actions.size {
        if other == at or is_passed[other] { depends_on(actions, other, next) }
      } by {
        dependence_goes_on(actions, other, at, next)
      }

      walk_meets_a_circle(actions, links, pictures, from, next, is_passed.with_item_at(at, true))
    }
  }
}

proof fn dependence_goes_on(actions: [Action], from: Int, via: Int, to: Int) {
  require from == via or depends_on(actions, from, via), must_wait(actions, via, to)
  claim depends_on(actions, from, to)

  prove every hops: Hops {
    if depends_within(actions, from, via, hops.count) {
      depends_within(actions, from, to, Hops { count: max(hops.count, 0) + 1 }.count)
    }
  }
}
