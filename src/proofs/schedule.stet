// Shows that following each action's direct waits is enough to keep all of them.
part of schedule

pub spec fn follows(waits: [List<Wait>], pictures: [Picture?]) -> Bool {
  pictures.size == waits.size and every at in 0..waits.size {
    every wait in waits[at] { comes_before(pictures, wait.on, at) }
  }
}

proof fn turns_are_kept(
  actions: [Action],
  waits: [List<Wait>],
  pictures: [Picture?],
  earlier: Int,
  at: Int,
) {
  require are_all_waits(actions, waits), follows(waits, pictures)
  require 0 <= earlier < at < actions.size, share_player(actions[earlier], actions[at])
  claim comes_before(pictures, earlier, at)
  decreases at

  prove every between in earlier + 1..at {
    if share_player(actions[earlier], actions[between]) { comes_before(pictures, earlier, between) }
  } by {
    turns_are_kept(actions, waits, pictures, earlier, between)
  }
}

proof fn screens_are_held(
  actions: [Action],
  waits: [List<Wait>],
  pictures: [Picture?],
  screen: Int,
  run: Int,
  at: Int,
) {
  require are_all_waits(actions, waits), follows(waits, pictures)
  require moves_on(actions, screen, at), is_screen_for(actions[screen], run)
  claim comes_before(pictures, run, at)
  decreases at

  prove every move in 0..at {
    if moves_on(actions, screen, move) { comes_before(pictures, run, at) }
  } by {
    screens_are_held(actions, waits, pictures, screen, run, move)
    turns_are_kept(actions, waits, pictures, move, at)
  }
}

proof fn wait_is_kept(
  actions: [Action],
  waits: [List<Wait>],
  pictures: [Picture?],
  at: Int,
  other: Int,
) {
  require are_all_waits(actions, waits), follows(waits, pictures), must_wait(actions, at, other)
  claim comes_before(pictures, other, at)

  if other < at and share_player(actions[other], actions[at]) {
    turns_are_kept(actions, waits, pictures, other, at)
  }

  prove every screen in 0..at {
    if moves_on(actions, screen, at) and is_screen_for(actions[screen], other) {
      comes_before(pictures, other, at)
    }
  } by {
    screens_are_held(actions, waits, pictures, screen, other, at)
  }
}

pub proof fn waits_are_kept(actions: [Action], waits: [List<Wait>], pictures: [Picture?]) {
  require are_all_waits(actions, waits), follows(waits, pictures)
  claim keeps_waits(actions, pictures)

  prove every at in 0..actions.size {
    every other in 0..actions.size {
      if must_wait(actions, at, other) { comes_before(pictures, other, at) }
    }
  } by {
    wait_is_kept(actions, waits, pictures, at, other)
  }
}
