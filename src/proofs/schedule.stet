// Shows that keeping each action's direct waits is enough to keep all of them.
part of schedule

pub spec fn keeps_direct_waits(waits: [List<Link>], pictures: [Picture?]) -> Bool {
  pictures.size == waits.size and every at in 0..waits.size {
    every wait in waits[at] { comes_before(pictures, wait.on, at) }
  }
}

proof fn turns_are_kept(
  actions: [Action],
  waits: [List<Link>],
  pictures: [Picture?],
  earlier: Int,
  at: Int,
) {
  require are_all_waits(actions, waits), keeps_direct_waits(waits, pictures)
  require 0 <= earlier < at < actions.size, share_player(actions[earlier], actions[at])
  claim comes_before(pictures, earlier, at)
  decreases at

  prove every between in earlier + 1..at {
    if share_player(actions[earlier], actions[between]) { comes_before(pictures, earlier, between) }
  } by {
    turns_are_kept(actions, waits, pictures, earlier, between)
  }
}

proof fn screens_are_held(
  actions: [Action],
  waits: [List<Link>],
  pictures: [Picture?],
  screen: Int,
  run: Int,
  at: Int,
) {
  require are_all_waits(actions, waits), keeps_direct_waits(waits, pictures)
  require moves_on(actions, screen, at), is_screen_for(actions[screen], run)
  claim comes_before(pictures, run, at)
  decreases at

  prove every move in 0..at {
    if moves_on(actions, screen, move) { comes_before(pictures, run, at) }
  } by {
    screens_are_held(actions, waits, pictures, screen, run, move)
    turns_are_kept(actions, waits, pictures, move, at)
  }
}

proof fn wait_is_kept(
  actions: [Action],
  waits: [List<Link>],
  pictures: [Picture?],
  at: Int,
  other: Int,
) {
  require are_all_waits(actions, waits),
    keeps_direct_waits(waits, pictures),
    must_wait(actions, at, other)
  claim comes_before(pictures, other, at)

  if other < at and share_player(actions[other], actions[at]) {
    turns_are_kept(actions, waits, pictures, other, at)
  }

  prove every screen in 0..at {
    if moves_on(actions, screen, at) and is_screen_for(actions[screen], other) {
      comes_before(pictures, other, at)
    }
  } by {
    screens_are_held(actions, waits, pictures, screen, other, at)
  }
}

pub proof fn waits_are_kept(actions: [Action], waits: [List<Link>], pictures: [Picture?]) {
  require are_all_waits(actions, waits), keeps_direct_waits(waits, pictures)
  claim keeps_waits(actions, pictures)

  prove every at in 0..actions.size {
    every other in 0..actions.size {
      if must_wait(actions, at, other) { comes_before(pictures, other, at) }
    }
  } by {
    wait_is_kept(actions, waits, pictures, at, other)
  }
}

// The earliest picture that a link allows, if the other action is in one.
spec fn allowed_by(pictures: [Picture?], link: Link) -> Int {
  if link.on < pictures.size and pictures[link.on] is some(other) {
    if link.reason is :following { other } else { other + 1 }
  } else {
    0
  }
}

// No action is in a later picture than one of its links calls for.
spec fn are_not_late(links: [List<Link>], pictures: [Picture?]) -> Bool {
  pictures.size == links.size and every at in 0..links.size {
    if pictures[at] is some(picture) {
      picture == 1 or any link in links[at] { picture <= allowed_by(pictures, link) }
    }
  }
}

spec fn is_not_early(links: [Link], pictures: [Picture?], at: Int) -> Bool {
  if 0 <= at < pictures.size and pictures[at] is some(picture) {
    every link in links { allowed_by(pictures, link) <= picture }
  }
}

spec fn leave_out_the_same(a: [Picture?], b: [Picture?]) -> Bool {
  a.size == b.size and every at in 0..a.size { (a[at] is none) == (b[at] is none) }
}

proof fn links_are_kept(
  play: Play,
  waits: [List<Link>],
  links: [List<Link>],
  by_waits: [Picture?],
  pictures: [Picture?],
) {
  require are_all_waits(play.script.actions, waits), keeps_direct_waits(waits, by_waits)
  require every at in 0..waits.size {
    by_waits[at] == 1 or any wait in waits[at] { is_held_by(by_waits, at, wait.on) }
  }

  require are_links(waits, links), are_follows(play, waits, links, by_waits)
  require leave_out_the_same(by_waits, pictures), are_not_late(links, pictures)
  require every at in 0..links.size { is_not_early(links[at], pictures, at) }
  claim keeps_direct_waits(waits, pictures), keeps_follows(links, pictures)
  claim are_follows(play, waits, links, pictures)
  claim is_prompt(play.script.actions, links, pictures)
}
