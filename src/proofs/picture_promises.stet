// What a coach can rely on as she steps through the pictures. These are only proofs.
import ../court { Place, comes_near }
import ../plan { Plan }
import ../schedule { Picture }
import ../team { Player }
import ./follow_promises { nobody_waits_in_a_circle, rank }
import ./follow_rules { clash, follows, her_place, stands_at }
import ./schedule_rules { comes_before, must_wait, takes_part }
import ./spot_rules { spot_after, spot_by, takes_her_to }

pub proof fn no_picture_is_empty(plan: Plan, picture: Picture) {
  claim plan.actions_in(picture).is_empty() == (picture > plan.schedule.picture_count())

  pictures = plan.schedule.pictures
  prove every last in 0..pictures.size {
    if pictures[last] is some(its) and picture <= its { pictures.has(picture) }
  } by {
    earlier_pictures_are_used(plan, last, picture)
  }
}

proof fn earlier_pictures_are_used(plan: Plan, at: Int, picture: Picture) {
  require 0 <= at < plan.schedule.pictures.size
  require plan.schedule.pictures[at] is some(its) and picture <= its
  claim plan.schedule.pictures.has(picture)
  decreases (plan.schedule.pictures[at] else 0, rank(plan.schedule.links, at))

  pictures = plan.schedule.pictures
  if pictures[at] is some(number) and picture < number {
    prove every other in 0..pictures.size {
      if pictures[other] is some(before) and before + 1 == number { pictures.has(picture) }
    } by {
      earlier_pictures_are_used(plan, other, picture)
    }

    prove every other in 0..pictures.size {
      if follows(plan.schedule.links, at, other) and pictures[other] == number {
        pictures.has(picture)
      }
    } by {
      nobody_waits_in_a_circle(plan, at, other)
      earlier_pictures_are_used(plan, other, picture)
    }
  }
}

pub proof fn the_first_picture_is_the_start(plan: Plan, player: Player) {
  claim plan.formation_at(1).spot(player) == plan.play.start.spot(player)

  prove every count in 0..=plan.play.script.actions.size {
    spot_by(plan.play, plan.schedule.pictures, 1, player, count)
      == plan.play.start.spots[player - 1]
  }
}

pub proof fn an_arrow_begins_at_its_player(plan: Plan, at: Size, picture: Picture) {
  require at < plan.play.script.actions.size, plan.schedule.pictures[at] == picture
  claim plan.play.route(at).from
    == plan.formation_at(picture).spot(plan.play.script.actions[at].player)

  she_is_in_place(
    plan,
    at,
    picture,
    plan.play.script.actions[at].player,
    plan.play.script.actions.size,
  )
}

// A pass goes to where its picture shows the receiver, and is judged between the two players there.
pub proof fn a_pass_is_marked_as_it_is_shown(plan: Plan, at: Size, picture: Picture, to: Player) {
  require at < plan.play.script.actions.size, plan.schedule.pictures[at] == picture
  require plan.play.script.actions[at].kind == :pass(to)
  claim plan.play.route(at).to == plan.formation_at(picture).spot(to)
  claim {
    shown = plan.formation_at(picture)
    plan.play.is_risky(at) == any defender in plan.play.defenders {
      comes_near(defender, shown.spot(plan.play.script.actions[at].player), shown.spot(to))
    }
  }

  actions = plan.play.script.actions
  she_is_in_place(plan, at, picture, actions[at].player, actions.size)
  she_is_in_place(plan, at, picture, to, actions.size)
}

// A move is judged by the spots that the next picture shows, and by who's screening there.
pub proof fn a_move_is_marked_as_it_is_shown(
  plan: Plan,
  at: Size,
  picture: Picture,
  next: Picture,
) {
  require at < plan.play.script.actions.size, plan.schedule.pictures[at] == picture
  require plan.play.script.actions[at].kind is not :pass(_), next == picture + 1
  claim every player: Player {
    place_when_done(plan, picture, player).spot == plan.formation_at(next).spot(player)
  }

  claim plan.is_crowded[at] == any teammate: Player {
    teammate != plan.play.script.actions[at].player
      and clash(
        place_when_done(plan, picture, plan.play.script.actions[at].player),
        place_when_done(plan, picture, teammate),
      )
  }

  places_are_shown(plan, picture, plan.play.script.actions.size)
  she_stays_at_her_end(plan, at, picture, plan.play.script.actions.size)
}

spec fn place_when_done(plan: Plan, picture: Int, player: Player) -> Place {
  stands_at(plan.play, plan.schedule.pictures, picture, player, plan.schedule.pictures.size)
}

proof fn places_are_shown(plan: Plan, picture: Int, count: Int) {
  claim every player: Player {
    stands_at(plan.play, plan.schedule.pictures, picture, player, count).spot
      == spot_by(plan.play, plan.schedule.pictures, picture + 1, player, count)
  }

  decreases count

  if count > 0 { places_are_shown(plan, picture, count - 1) }
}

proof fn she_stays_at_her_end(plan: Plan, at: Int, picture: Picture, count: Int) {
  require 0 <= at < count <= plan.play.script.actions.size, plan.schedule.pictures[at] == picture
  require plan.play.script.actions[at].kind is not :pass(_)
  claim her_place(plan.play, plan.play.script.actions[at].player, at) == stands_at(
    plan.play,
    plan.schedule.pictures,
    picture,
    plan.play.script.actions[at].player,
    count,
  )
  decreases count

  if count > at + 1 { she_stays_at_her_end(plan, at, picture, count - 1) }
}

// As the picture of one of her jobs begins, she has made just the moves that are listed before it.
proof fn she_is_in_place(plan: Plan, at: Int, picture: Picture, player: Player, count: Int) {
  require 0 <= at < plan.play.script.actions.size, plan.schedule.pictures[at] == picture
  require takes_part(plan.play.script.actions[at], player),
    0 <= count <= plan.play.script.actions.size
  claim spot_by(plan.play, plan.schedule.pictures, picture, player, count)
    == spot_after(plan.play, player, min(count, at))
  decreases count

  if count > 0 { she_is_in_place(plan, at, picture, player, count - 1) }
}

// From one picture to the next, a player goes to the end of her own arrow, or else stays.
pub proof fn players_move_only_along_their_arrows(
  plan: Plan,
  picture: Picture,
  next: Picture,
  player: Player,
) {
  require next == picture + 1
  claim every at in plan.actions_in(picture) {
    if takes_her_to(plan.play.script.actions[at], player) is some(spot) {
      plan.formation_at(next).spot(player) == spot
    }
  }

  claim if every at in plan.actions_in(picture) {
    takes_her_to(plan.play.script.actions[at], player) is none
  } {
    plan.formation_at(next).spot(player) == plan.formation_at(picture).spot(player)
  }

  moves_are_made(plan, picture, player, plan.play.script.actions.size)
}

proof fn moves_are_made(plan: Plan, picture: Picture, player: Player, count: Int) {
  require 0 <= count <= plan.play.script.actions.size
  claim every at in 0..count {
    if plan.schedule.pictures[at] == picture
        and takes_her_to(plan.play.script.actions[at], player) is some(spot) {
      spot_by(plan.play, plan.schedule.pictures, picture + 1, player, count) == spot
    }
  }

  claim spot_by(plan.play, plan.schedule.pictures, picture + 1, player, count)
      == spot_by(plan.play, plan.schedule.pictures, picture, player, count)
    or any at in 0..count {
      plan.schedule.pictures[at] == picture
        and takes_her_to(plan.play.script.actions[at], player) is not none
    }

  decreases count

  if count > 0 { moves_are_made(plan, picture, player, count - 1) }
}
