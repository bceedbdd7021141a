// Compares plays that are made by generated edits with a slow, plain model.
import random
import ./court { Spot }
import ./edits { Edit, each_layout, plan_after }
import ./links { Link, Reason }
import ./play_file
import ./samples { cut, drawn, is_follow_cue, screen }
import ./sheet
import ./team { Name, players }

fn people(action: Action) -> List<Int> {
  if action.kind is :pass(to) { [action.player, to] } else { [action.player] }
}

// Whether each action has to come after each other one, directly or through any others.
fn model_order(actions: [Action]) -> List<List<Bool>> {
  count = actions.size
  var is_after = List.filled(count, List.filled(count, false))
  for at, action in actions {
    for other in action.after { is_after[at][other] = true }
    for later in at + 1..count {
      if people(action).any(person => people(actions[later]).has(person)) {
        is_after[later][at] = true
      }
    }

    if action.kind is :screen(screen) and screen.run is some(run) {
      is_after[run][at] = true
      for later in at + 1..count {
        if actions[later].player == action.player and actions[later].kind is not :pass(_) {
          is_after[later][run] = true
        }
      }
    }
  }

  through_others(is_after)
}

fn through_others(direct: [List<Bool>]) -> List<List<Bool>> {
  var is_after = copy direct
  for via in 0..direct.size {
    for from in 0..direct.size {
      for to in 0..direct.size {
        if is_after[from][via] and is_after[via][to] { is_after[from][to] = true }
      }
    }
  }

  is_after
}

// A place is a spot, and whether it's a screen.
fn model_clash(a: (Spot, Bool), b: (Spot, Bool)) -> Bool {
  (right, down) = (a.0.x - b.0.x, a.0.y - b.0.y)
  a.0 == b.0 or (right * right + down * down <= 2 and not a.1 and not b.1)
}

fn model_end(action: Action) -> (Spot, Bool)? {
  match action.kind {
    :cut(spot) | :dribble(spot) => (spot, false)
    :screen(screen) => (screen.spot, true)
    :pass(_) => none
  }
}

// The move that leaves the last of a teammate's places so far that clashes with this action's end.
fn model_leaver(play: Play, at: Size, teammate: Player) -> Size? {
  actions = play.script.actions
  end = try model_end(actions[at])
  moves = play.script.positions()
    .filter(other => actions[other].player == teammate and model_end(actions[other]) is not none)

  // Her nth move is the first that could leave her nth place.
  var places: List<(Spot, Bool)> = [(play.start.spot(teammate), false)]
  places.append(moves.filter(move => move < at).filter_map(move => model_end(actions[move])))
  nth = try places.find_last_where(place => model_clash(place, end))
  moves[nth..].filter(move => actions[move].destination() != places[nth].0).first()
}

fn model_is_left_out(is_after: [List<Bool>], at: Size) -> Bool {
  for other, is_needed in is_after[at] {
    if is_needed and is_after[other][other] { return true }
  }

  false
}

// The moves that each action follows, and whether it waits for or follows each other action,
// directly or through any others.
fn model_follows(play: Play) -> (List<List<Size>>, List<List<Bool>>) {
  actions = play.script.actions
  is_after = model_order(actions)
  var follows = List.filled(actions.size, List<Size>()), is_linked = copy is_after
  for at, action in reverse actions {
    for teammate in players.filter(player => player != action.player) {
      leaver = model_leaver(play, at, teammate) else continue
      if model_is_left_out(is_after, leaver) or is_linked[leaver][at] { continue }
      follows[at].push(leaver)
      is_linked[at][leaver] = true
      is_linked = through_others(is_linked)
    }
  }

  (follows, is_linked)
}

test "circles, follows and pictures agree with the model" (changes: List<Edit>) {
  plan = each_layout(changes)
  (is_after, pictures) = (model_order(plan.actions()), plan.schedule.pictures)
  (follows, is_linked) = model_follows(plan.play)
  for at, row in is_after {
    expect plan.schedule.is_in_circle[at] == row[at] and is_linked[at][at] == row[at]
    expect plan.schedule.links[at]
      == plan.schedule.waits[at] + follows[at].map(on => Link { on, reason: :following })
    if model_is_left_out(is_after, at) {
      expect pictures[at] is none
    } else {
      earlier = plan.play.script.positions().filter(other => row[other])
      latest = earlier.filter_map(other => pictures[other]).max() else 0
      leader = follows[at].filter_map(other => pictures[other]).max() else 0
      expect pictures[at] == max(latest + 1, leader)
    }
  }
}

test "one player's cuts and the screens for her make no circle, in whatever order they're drawn" (
  drawers: List<Player>,
) {
  actions = drawers
    .filter(player => player != 1)
    .map(player => if player == 2 { cut(2) } else { screen(player, 2) })
  expect not Schedule.of(Play { script: drawn(actions) }).has_circle()
}

test "a team that acts out the pictures finds the ball and the arrows where they're drawn" (
  changes: List<Edit>,
) {
  plan = plan_after(changes)
  var spots = copy plan.play.start.spots, holder = plan.play.script.first_holder
  for picture in 1..=plan.schedule.picture_count() + 1 {
    expect plan.formation_at(picture).spots == spots and plan.holder_at(picture) == holder
    expect plan.actions_in(picture).is_empty() == (picture > plan.schedule.picture_count())
    for at in plan.actions_in(picture) {
      (action, route) = (plan.actions()[at], plan.play.route(at))
      expect route.from == spots[action.player - 1]
      expect (action.player == holder) == (action.kind is :dribble(_) | :pass(_))
      match action.kind {
        :cut(spot) | :dribble(spot) => spots[action.player - 1] = spot
        :screen(screen) => spots[action.player - 1] = screen.spot
        :pass(to) => holder = to
      }

      expect route.to == spots[(if action.kind is :pass(to) { to } else { action.player }) - 1]
    }
  }
}

test "a team that acts out the pictures bumps into one another at just the marked moves" (
  changes: List<Edit>,
) {
  plan = each_layout(changes)
  var places = plan.play.start.spots.map(spot => (spot, false))
  var bumps = List.filled(plan.actions().size, false)
  for picture in 1..=plan.schedule.picture_count() {
    moves = plan.actions_in(picture).filter(at => plan.actions()[at].kind is not :pass(_))
    for at in moves {
      places[plan.actions()[at].player - 1] = model_end(plan.actions()[at]) else panic("a move")
    }

    for at in moves {
      // She clashes with herself, too.
      hers = places[plan.actions()[at].player - 1]
      bumps[at] = places.count(place => model_clash(place, hers)) > 1
    }
  }

  expect plan.is_crowded == bumps
}

// The sentences of a step that tell its player to wait.
fn cues_on_sheet(plan: Plan, at: Size, picture: Picture) -> List<Text> {
  lines = sheet.paragraphs(plan, plan.actions()[at].player)
  step = lines.filter_map(line => line.strip_prefix("#{picture} "))[0]
  step.split_text(". ").filter(sentence => sentence.starts_with("Wait")).map(cue => Text(cue))
}

// Whether another action is one of its player's earlier jobs, or one of those had to wait for it.
fn model_is_over(actions: [Action], is_after: [List<Bool>], at: Size, other: Size) -> Bool {
  for job in 0..at {
    is_hers = people(actions[job]).has(actions[at].player)
    if is_hers and (job == other or is_after[job][other]) { return true }
  }

  false
}

// The one cue for an action that she waits for, given all of her reasons for waiting.
fn model_cue(other: Action, reasons: [Reason]) -> Text {
  is_only_the_coachs = reasons.all(reason => reason is :coach)
  what = match other.kind {
    :screen(screen) if reasons.has(:screen) => "set your screen at {screen.spot.name()}"
    _ if reasons.has(:holding_screen) => "use your screen"
    :cut(spot) => if is_only_the_coachs { "cut to {spot.name()}" } else { "cut" }
    :dribble(spot) => "dribble to {spot.name()}"
    :screen(screen) => if is_only_the_coachs { "screen at {screen.spot.name()}" } else { "screen" }
    :pass(to) => "pass to {to}"
  }

  "Wait for {other.player} to {what}"
}

// The cue for following an action, or none if it takes its player nowhere.
fn model_follow_cue(play: Play, at: Size) -> Text? {
  mover = play.script.actions[at].player
  ends = play.script.actions[..at]
    .filter(other => other.player == mover)
    .filter_map(other => other.destination())
  (from, to) = (ends.last() else play.start.spot(mover), try play.script.actions[at].destination())
  if from.name() != to.name() { return "Wait for {mover} to leave {from.name()}" }
  if from != to { "Wait for {mover} to change spots at {from.name()}" } else { none }
}

// Every cue whose words are true of an action, for the child who's watching it.
fn model_true_cues(play: Play, at: Size, child: Player) -> List<Text> {
  other = play.script.actions[at]
  whats: List<Text> = match other.kind {
    :cut(spot) => ["cut", "cut to {spot.name()}"]
    :dribble(spot) => ["dribble to {spot.name()}"]
    :pass(to) => ["pass to {to}"]
    :screen(screen) if screen.teammate == child => [
      "screen",
      "screen at {screen.spot.name()}",
      "set your screen at {screen.spot.name()}",
    ]
    :screen(screen) => ["screen", "screen at {screen.spot.name()}"]
  }

  cues = whats.map(what => "Wait for {other.player} to {what}")
  if model_follow_cue(play, at) is some(cue) { cues + [cue] } else { cues }
}

// The actions that a cue's words fit, on the step for the action at `at`.
fn model_fits(plan: Plan, at: Size, cue: Str) -> List<Size> {
  (actions, child) = (plan.actions(), plan.actions()[at].player)
  if cue.ends_with("use your screen") {
    held = actions[..at].last_where(other => other.player == child and other.kind is :screen(_))
    return [held?.screened_run() else panic("she has set a screen for a run")]
  }

  plan.play.script.positions()
    .filter(other => model_true_cues(plan.play, other, child).any(words => words == cue))
}

fn model_ordinal(number: Int) -> Text {
  digits = "{number}"
  for (last, ending) in [("1", "st"), ("2", "nd"), ("3", "rd")] {
    if digits.ends_with(last) and not digits.ends_with("1{last}") { return digits + ending }
  }

  digits + "th"
}

// The cue for the action `meant`, with its count if it needs one.
fn model_counted(plan: Plan, is_after: [List<Bool>], at: Size, meant: Size, cue: Text) -> Text {
  earlier = model_fits(plan, at, cue).filter(alike => alike < meant)
  is_plain = earlier.all(alike => model_is_over(plan.actions(), is_after, at, alike))
  if is_plain { cue } else { "{cue} for the {model_ordinal(earlier.size + 1)} time" }
}

test "her cues are her screen, each wait that isn't over, and then each follow that's needed" (
  changes: List<Edit>,
) {
  plan = each_layout(changes)
  (actions, is_after) = (plan.actions(), model_order(plan.actions()))
  (follows, is_linked) = model_follows(plan.play)
  for at, waits in plan.schedule.waits {
    picture = plan.schedule.pictures[at] else continue
    var expected = List<Text>()
    for other, action in actions {
      reasons = waits.filter(wait => wait.on == other).map(wait => wait.reason)
      if reasons.is_empty() { continue }
      if reasons.has(:screen) or not model_is_over(actions, is_after, at, other) {
        expected.push(model_counted(plan, is_after, at, other, model_cue(action, reasons)))
      }
    }

    (cues, waited_for) = (cues_on_sheet(plan, at, picture), waits.map(wait => wait.on))
    expect cues.first_items(expected.size).sorted() == expected.sorted()

    needed = follows[at].filter(leader => {
      others = waited_for + follows[at].filter(other => other != leader)
      not others.any(other => other == leader or is_linked[other][leader])
    })

    expect cues[expected.size..] == needed.map(leader => {
      cue = model_follow_cue(plan.play, leader) else panic("a followed move goes somewhere")
      model_counted(plan, is_after, at, leader, cue)
    })
  }
}

// The action that a child takes a sentence to mean, if she knows only its words and what's over.
fn taken_to_mean(plan: Plan, is_after: [List<Bool>], at: Size, sentence: Str) -> Size? {
  (cue, count) = sentence.cut_text(" for the ")
  fitting = model_fits(plan, at, cue)
  if count is none {
    return fitting.filter(other => not model_is_over(plan.actions(), is_after, at, other)).first()
  }

  List
    .filled_by(fitting.size, index => index)
    .first_where(index => count == "{model_ordinal(index + 1)} time")
    .map(index => fitting[index])
}

test "a child who goes by the words of her cues has seen all that she has to wait for" (
  changes: List<Edit>,
) {
  plan = each_layout(changes)
  is_after = model_order(plan.actions())
  for at, row in is_after {
    picture = plan.schedule.pictures[at] else continue
    seen = cues_on_sheet(plan, at, picture)
      .filter(cue => not is_follow_cue(cue))
      .filter_map(cue => taken_to_mean(plan, is_after, at, cue))
    for other in plan.play.script.positions().filter(other => row[other]) {
      expect model_is_over(plan.actions(), is_after, at, other)
        or seen.any(signal => signal == other or is_after[signal][other])
    }
  }
}

test "children who go by their sheets all finish, and none starts before a move that she follows" (
  changes: List<Edit>,
  seed: u64,
) {
  var rng = random.new(seed)
  plan = each_layout(changes)
  (actions, is_after) = (plan.actions(), model_order(plan.actions()))
  follows = model_follows(plan.play).0
  var to_do = List<(Size, List<Size>)>(), has_started = List.filled(actions.size, false)
  for at, action in actions {
    picture = plan.schedule.pictures[at] else continue
    her_jobs =
      plan.play.script.positions().filter(job => job < at and actions[job].involves(action.player))

    // She can see a screener who's already standing there.
    signals = cues_on_sheet(plan, at, picture)
      .filter(cue => not cue.contains("set your screen"))
      .map(cue => taken_to_mean(plan, is_after, at, cue) else panic("nobody ever does that"))
    screens = plan.play.script.positions().filter(other => actions[other].screened_run() == at)
    to_do.push((at, her_jobs + signals + screens))
  }

  while not to_do.is_empty() {
    rng.shuffle(edit to_do)
    ready = to_do.find_where(((_, signals)) => signals.all(other => has_started[other]))
    (at, _) = to_do.remove(ready else panic("the children are all waiting for one another"))
    expect follows[at].all(leader => has_started[leader])
    has_started[at] = true
  }
}

test "a child who has the ball is never told to wait for a pass or a dribble" (
  changes: List<Edit>,
) {
  plan = each_layout(changes)
  is_after = model_order(plan.actions())
  for at, action in plan.actions() {
    if plan.schedule.pictures[at] is some(picture) and plan.holder_at(picture) == action.player {
      cues = cues_on_sheet(plan, at, picture)
      expect not cues.any(cue => cue.contains("to pass") or cue.contains("to dribble"))
      meant = cues.filter_map(cue => taken_to_mean(plan, is_after, at, cue))
      expect not meant.any(other => plan.actions()[other].uses_ball())
    }
  }
}

test "a flipped play has the same pictures and risks, and sheets for the other side" (
  changes: List<Edit>,
) {
  plan = each_layout(changes)
  flipped = Plan.of(plan.play.flipped())
  expect flipped.schedule.pictures == plan.schedule.pictures
  expect flipped.is_crowded == plan.is_crowded
  for at in plan.play.script.positions() {
    (to, flipped_to) = (plan.play.route(at).to, flipped.play.route(at).to)
    expect flipped_to.x == -to.x and flipped_to.y == to.y
    expect flipped.play.is_risky(at) == plan.play.is_risky(at)
  }

  for player in players {
    expected = sheet.paragraphs(plan, player)
      .join("\n")
      .replace("left", "LEFT")
      .replace("right", "left")
      .replace("LEFT", "right")
    expect sheet.paragraphs(flipped, player).join("\n") == expected
  }
}

test "any play reads back as it was saved" (changes: List<Edit>, title: Name, names: [Name; 5]) {
  play = Play { ..plan_after(changes).play, title, names }
  expect play_file.decode(play_file.encode(play)) == play
}
