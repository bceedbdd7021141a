// What each page shows of a play. The proofs stop at what the pages are given.
import extra/tui { Frame, Run }
import ./action { Action }
import ./court { Spot }
import ./diagram { column_of }
import ./edits { Edit, each_layout, huddled, in_three_squares, lined_up, on_few_spots, plan_after }
import ./plan { Plan }
import ./play { Play }
import ./printout
import ./samples { cut, drawn, example_plan, pass }
import ./script { Script }
import ./sessions { court_in, court_on, screen_of }
import ./sheet
import ./team { Formation, Player, players }
import ./words

// The rows beside the court, between the title and the status line.
fn side_rows(frame: Frame) -> List<Text> {
  frame.text().lines()[1..frame.rows - 2].map(line => {
    line.char_list().map(char => "{char}")[min(diagram.columns, line.char_count())..].join("")
  })
}

fn on_one_line(texts: [Text]) -> Text { texts.join(" ").words().list().join(" ") }

fn cell(frame: Frame, column: Int, row: Int) -> Char? {
  frame.text().lines()[row + 1].char_list().get(column)
}

fn caption(action: Action) -> Text {
  what = match action.kind {
    :cut(spot) => "cuts to {spot.name()}"
    :dribble(spot) => "dribbles to {spot.name()}"
    :pass(to) => "passes to {to}"
    :screen(screen) => "screens for {screen.teammate} at {screen.spot.name()}"
  }

  "{action.player} {what}."
}

test "the list gives each action's picture, and highlights just the circles and marked passes" (
  changes: List<Edit>,
) {
  plan = plan_after(changes)

  // The window has room for the whole warning, and the whole list, which begins on its sixth row.
  frame = screen_of(plan, "", (100 + 4 * plan.actions().size, 24 + plan.actions().size))
  (rows, runs) = (side_rows(frame), frame.runs())
  var in_circle = List<Text>()
  for at, picture in plan.schedule.pictures {
    is_in_circle = plan.schedule.is_in_circle[at]
    if is_in_circle { in_circle.push(words.letter(at)) }
    row = rows[4 + at].words().list()
    is_marked = plan.play.is_risky(at) or plan.is_crowded[at]
    expect row.first() == words.letter(at) + if is_marked { "!" } else { "" }
    expect row.last()
      == if picture is some(number) {
        "{number}"
      } else if is_in_circle {
        "CIRCLE"
      } else {
        "stuck"
      }

    expect (runs[5 + at].last()?.style.background == :red) == is_in_circle
  }

  warning = frame.text().lines()[frame.rows - 2]
  expect warning.cut(':').1?.trim() == if in_circle.is_empty() { none } else { in_circle.join(" ") }
}

test "an action's details have its warning and follows, and its waits in order or a \"…\"" (
  changes: List<Edit>,
  repeats: u8,
  around: Spot,
) {
  play = plan_after(changes).play
  squeezed = each(on_few_spots(play), huddled(play, around)).play
  actions = squeezed.script.actions
  at = actions.find_last_where(action => action.destination() is not none) else return

  // A play's file can name one wait any number of times.
  var waiting = copy actions
  waiting[at].after.grow_by(repeats % 16, 0)
  plan = Plan.of(Play { ..squeezed, script: Script.of(squeezed.script.first_holder, waiting) })
  frame = screen_of(plan, "[".repeat(actions.size - 1 - at), each((80, 24), (120, 50)))
  rows = side_rows(frame)

  if words.warning(plan, at) is some(warning) { expect rows.has(warning) }
  lines = plan.schedule.links[at].map(link => words.explain(waiting, at, link))
  expect rows.filter(row => row.starts_with("Follows"))
    == lines.filter(line => line.starts_with("Follows"))

  waits = lines.filter(line => line.starts_with("After"))
  shown = rows.filter(row => row.starts_with("After"))
  expect shown.map(row => Text(row.trim_suffix("…").trim())) == waits.first_items(shown.size)
  expect shown.size == waits.size or shown.last()?.ends_with("…") == true
}

test "each picture has its own captions, arrows, players and ball, even in the smallest window" (
  changes: List<Edit>,
  choice: u8,
) {
  plan = plan_after(changes)
  count = plan.schedule.picture_count()
  picture = choice % (count + 1) + 1
  frame = screen_of(plan, "\t" + "l".repeat(picture - 1))

  var expected: List<Text> = [
    if picture <= count { "Picture {picture} of {count}" } else { "Where everyone ends up" },
  ]
  var lines_allowed = ""
  for at, action in plan.actions() {
    if plan.schedule.pictures[at] != picture { continue }
    expected.push("{words.letter(at)}: {caption(action)}")
    if plan.play.is_risky(at) { expected.push("Too near a defender!") }
    if plan.is_crowded[at] { expected.push("Too near a teammate!") }
    lines_allowed.add(match action.kind {
      :cut(_) => "━┃\u{2571}\u{2572}◄►▲▼"
      :dribble(_) => "~◄►▲▼"
      :pass(_) => "•◄►▲▼"
      :screen(_) => "━┃\u{2571}\u{2572}┣┫┳┻"
    })
  }

  expect on_one_line(side_rows(frame)) == on_one_line(expected)
  for char in "━┃\u{2571}\u{2572}~•◄►▲▼┣┫┳┻".chars {
    expect lines_allowed.contains("{char}") or not frame.text().contains("{char}")
  }

  expect_on_court(frame, players, plan.formation_at(picture), plan.holder_at(picture), plan)
}

// What follows each blank line of the printed pictures.
fn printed_parts(plan: Plan) -> List<Text> {
  printout.text(plan).trim_suffix("\n").split_text("\n\n")[1..].map(part => Text(part))
}

fn left_out_lists(plan: Plan) -> List<Text> {
  var in_circle = "", stuck = ""
  for at, action in plan.actions() {
    var line = "\n{words.letter(at)}: {caption(action)}"
    if plan.play.is_risky(at) { line.add(" Too near a defender!") }
    if plan.schedule.is_in_circle[at] {
      in_circle.add(line)
    } else if plan.schedule.pictures[at] is none {
      stuck.add(line)
    }
  }

  lists: List<Text> = [
    "These wait on one another in a circle, so are in no picture:{in_circle}",
    "These are stuck waiting on a circle, so are in no picture:{stuck}",
  ]
  lists.filter(list => list.contains("\n"))
}

test "each action is printed just once, and those in no picture are listed at the end" (
  changes: List<Edit>,
) {
  plan = plan_after(changes)
  paper = printout.text(plan)
  for at, action in plan.actions() {
    expect paper.count("\n{words.letter(at)}: {caption(action)}") == 1
  }

  expect printed_parts(plan)[plan.schedule.picture_count() + 1..] == left_out_lists(plan)
}

test "each printed picture has the heading, court and captions that its page shows" (
  changes: List<Edit>,
  around: Spot,
) {
  drawn_plan = plan_after(changes)
  plan = each(drawn_plan, in_three_squares(drawn_plan.play, around))
  parts = printed_parts(plan)
  count = plan.schedule.picture_count()
  expect parts.size == count + 1 + left_out_lists(plan).size

  for turns in 0..=count {
    // The window is so wide that no caption is wrapped.
    frame = screen_of(plan, "\t" + "l".repeat(turns), (160, 24))
    beside = side_rows(frame).filter(row => not row.is_empty())
    court = court_on(frame).lines().map(row => Text(row.trim_end()))
    form_feed = if turns >= 2 and turns % 2 == 0 { "\x0c" } else { "" }
    expect parts[turns] == ([form_feed + beside[0]] + court + beside[1..]).join("\n")
  }
}

// The columns of the court in which one of its rows has this character.
fn columns_with(frame: Frame, row: Int, char: Char) -> List<Int> {
  List
    .filled_by(diagram.columns, column => column)
    .filter(column => cell(frame, column, row) == char)
}

// These players and all the defenders can be seen, each on her square unless she shares it, and the
// brackets are around the ball's holder and nobody else.
fn expect_on_court(
  frame: Frame,
  shown: [Player],
  formation: Formation,
  holder: Player,
  plan: Plan,
) {
  defenders = Set.of(plan.play.defenders).keys()
  spots = shown.map(player => formation.spot(player)) + defenders
  symbols = shown.map(player => Char(u8('0' + player))) + defenders.map(_ => 'X')
  for at, spot in spots {
    columns = columns_with(frame, spot.y, symbols[at])
    in_row = spots.count(other => other.y == spot.y)
    reach = if spots.count(other => other == spot) == 1 { 0 } else { in_row + 1 }
    expect columns.any(column => (column - column_of(spot)).abs() <= reach)
    expect columns_with(frame, spot.y, 'X').size >= defenders.count(other => other.y == spot.y)
  }

  court = court_on(frame)
  expect court.contains("({holder})") == shown.has(holder)
  expect court.count("(") + court.count(")") == if shown.has(holder) { 2 } else { 0 }
}

test "however crowded the court is, every page shows its players, defenders and ball" (
  changes: List<Edit>,
  around: Spot,
  player: Player,
  choice: u8,
) {
  plan = in_three_squares(plan_after(changes).play, around)
  (start, first_holder) = (plan.play.start, plan.play.script.first_holder)

  // The cursor is moved off the crowd's row, since it's drawn over the ball.
  drawing = screen_of(plan, if around.y == 0 { "j" } else { "k" })
  expect_on_court(drawing, players, start, first_holder, plan)

  picture = choice % (plan.schedule.picture_count() + 1) + 1
  frame = screen_of(plan, "\t" + "l".repeat(picture - 1))
  expect_on_court(frame, players, plan.formation_at(picture), plan.holder_at(picture), plan)
  expect_on_court(screen_of(plan, "\t\t{player}"), [player], start, first_holder, plan)
}

// If she ends away from her start, her small number is on that square, or else side by side with
// what is.
fn expect_finish(frame: Frame, player: Player, start: Spot, end: Spot) {
  if end == start { return }

  number = "₁₂₃₄₅".char_list()[player - 1]
  row = court_on(frame).lines()[end.y].char_list()
  expect columns_with(frame, end.y, number).any(column => {
    between = row[min(column, column_of(end))..=max(column, column_of(end))]
    between.all(char => "12345₁₂₃₄₅X()[]".contains("{char}"))
  })
}

test "however crowded the court is, the Draw page and her sheet show where each player ends up" (
  changes: List<Edit>,
  around: Spot,
) {
  plan = each_layout(changes, around)
  (start, finish) = (plan.play.start, plan.formation_at(plan.schedule.picture_count() + 1))
  drawing = screen_of(plan, "")
  for player in players {
    expect_finish(drawing, player, start.spot(player), plan.play.last_spot(player))
    her_sheet = screen_of(plan, "\t\t{player}")
    expect_finish(her_sheet, player, start.spot(player), finish.spot(player))
  }

  expect court_on(drawing).char_list().count(char => char is '₁'..='₅')
    == players.count(player => plan.play.last_spot(player) != start.spot(player))
}

const heads = "◄►▲▼"
const bars = "┣┫┳┻"

fn tips_for(action: Action) -> Str {
  if action.kind is :screen(_) { bars } else { heads }
}

// One of these tips is within a square of the end, or else there's no room for it any nearer.
fn expect_tip(court: Str, tips: Str, end: Spot) {
  var distances = List<Int>(), room = List<Int>()
  for row, line in court.lines() {
    for column, char in line.char_list() {
      (right, down) = (column - column_of(end), 2 * (row - end.y))
      if tips.contains("{char}") {
        if right.abs() <= 2 and down.abs() <= 2 { return }
        distances.push(right * right + down * down)
      } else if not "12345₁₂₃₄₅X()[]{heads}{bars}".contains("{char}") {
        room.push(right * right + down * down)
      }
    }
  }

  expect distances.min() is some(nearest) and room.all(distance => distance >= nearest)
}

test "each action in a picture has a tip of its own, near its end, on the page and on paper" (
  changes: List<Edit>,
  around: Spot,
  choice: u8,
) {
  plan = each_layout(changes, around)
  picture = choice % (plan.schedule.picture_count() + 1) + 1
  on_page = court_on(screen_of(plan, "\t" + "l".repeat(picture - 1)))
  on_paper = court_in(printed_parts(plan)[picture - 1], 1)
  for court in [on_page, on_paper] {
    shown = plan.actions_in(picture)
    for tips in [heads, bars] {
      expect court.char_list().count(char => tips.contains("{char}"))
        == shown.count(at => tips_for(plan.actions()[at]) == tips)
    }

    for at in shown {
      expect_tip(court, tips_for(plan.actions()[at]), plan.play.route(at).to)
    }
  }
}

// Only a later tip may cover one of these arrows'.
fn expect_tips(court: Str, plan: Plan, shown: [Size]) {
  for at in shown {
    tips = if at == shown.last() { Text(tips_for(plan.actions()[at])) } else { heads + bars }
    expect_tip(court, tips, plan.play.route(at).to)
  }
}

test "on the Draw page and a sheet, nothing hides a tip but another" (
  changes: List<Edit>,
  around: Spot,
  player: Player,
) {
  plan = each_layout(changes, around)
  drawing = court_on(screen_of(plan, "{player}"))
  expect_tips(drawing, plan, plan.play.script.positions())

  her_court = court_on(screen_of(plan, "\t\t{player}"))
  expect_tips(her_court, plan, sheet.jobs(plan, player).map(job => job.at))
}

const solid = "━┃\u{2571}\u{2572}"

// Whether an action's line goes through a cell of the row, column or diagonal that it lies along.
fn passes_through(plan: Plan, at: Size, column: Int, row: Int) -> Bool {
  route = plan.play.route(at)
  (from, to, here, for_tip) = if route.from.y == route.to.y {
    (column_of(route.from), column_of(route.to), column, 2)
  } else {
    (route.from.y, route.to.y, row, 1)
  }

  from < here < to - for_tip or to + for_tip < here < from
}

// Of each two marks in a row that are on a line of `these` and on one of `those`, just one is
// `mark`.
fn expect_turns(plan: Plan, marks: [(Int, Int, Char)], mark: Char, these: [Size], those: [Size]) {
  for next in 1..marks.size {
    pair = marks[next - 1..=next]
    is_shared = [copy these, copy those].all(actions => {
      actions.any(at => pair.all(((column, row, _)) => passes_through(plan, at, column, row)))
    })

    if is_shared { expect pair.count(((_, _, char)) => char == mark) == 1 }
  }
}

test "along a shared line, dots take turns with moves, and then waves with solid lines" (
  changes: List<Edit>,
  player: Player,
  choice: u8,
) {
  (right, down) = each((i8(1), i8(0)), (0, 1), (1, 1), (-1, 1))
  plan = lined_up(plan_after(changes).play, right, down)
  picture = choice % (plan.schedule.picture_count() + 1) + 1
  pages: List<(Text, List<Size>)> = [
    ("", plan.play.script.positions()),
    ("\t" + "l".repeat(picture - 1), plan.actions_in(picture)),
    ("\t\t{player}", sheet.jobs(plan, player).map(job => job.at)),
  ]
  for (keys, shown) in pages {
    var marks = List<(Int, Int, Char)>()
    for row, line in court_on(screen_of(plan, keys)).lines() {
      for column, char in line.char_list() {
        if "•~{solid}".contains("{char}") { marks.push((column, row, char)) }
      }
    }

    passes = shown.filter(at => plan.actions()[at].kind is :pass(_))
    dribbles = shown.filter(at => plan.actions()[at].kind is :dribble(_))
    others = shown.filter(at => not plan.actions()[at].uses_ball())
    expect_turns(plan, marks, '•', passes, dribbles + others)
    expect_turns(plan, marks.filter(((_, _, char)) => char != '•'), '~', dribbles, others)
  }
}

test "a long pass and a run nearly the same way can both be seen, at any angle" (
  from: Spot,
  to: Spot,
) {
  if max((to.x - from.x).abs(), (to.y - from.y).abs()) < 8 { return }
  var start = Formation.five_out()
  start.place(1, from)
  start.place(2, to)
  end = to.shifted(each(-1, 0, 1), each(-1, 0, 1))
  paper = sheet.printed(Plan.of(Play { start, script: drawn([pass(1, 2), cut(1, end)]) }), 1)
  court = court_in(paper, 2)
  expect court.contains("•") and solid.chars.any(char => court.contains("{char}"))
}

// What a reader would take for labels: the runs of letters and numbers on the court, apart from
// those that have only players, defenders and the basket.
fn labels_on(frame: Frame) -> List<Text> {
  text = court_on(frame).chars
    .map(char => {
      if char is 'A'..='Z' | '0'..='9' | '₁'..='₅' | '#' | '!' { "{char}" } else { " " }
    })
    .join("")

  text.words()
    .filter(word => not word.chars.all(char => char is '1'..='5' | '₁'..='₅' | 'X' | 'O'))
    .map(word => Text(word))
}

fn expect_labels(frame: Frame, allowed: [Text]) {
  labels = labels_on(frame)
  expect labels.all(label => allowed.has(label)) and Set.of(labels).size == labels.size
}

test "each label on the court is whole, stands apart, and belongs to one of its arrows" (
  changes: List<Edit>,
  player: Player,
  choice: u8,
) {
  plan = plan_after(changes)
  tags = plan.play.script.positions().map(at => words.tag(plan, at))
  expect_labels(screen_of(plan, ""), tags)

  picture = choice % (plan.schedule.picture_count() + 1) + 1
  frame = screen_of(plan, "\t" + "l".repeat(picture - 1))
  expect_labels(frame, plan.actions_in(picture).map(at => tags[at]))

  numbers = sheet.jobs(plan, player).map(job => "#{job.picture}")
  expect_labels(screen_of(plan, "\t\t{player}"), numbers)
}

test "however long a play is, each X on the court is a defender" (
  count: u8,
  defenders: List<Spot>,
) {
  // The cuts go from side to side on different rows, so that many have room for a label.
  cuts = List.filled_by(count, at => cut(2, Spot { x: 24 * (at % 2) - 12, y: at / 2 % 21 }))
  plan = Plan.of(Play { script: drawn(cuts), defenders: defenders.first_items(5) })
  for keys in ["", "\t" + "l".repeat(max(cuts.size - 1, 0)), "\t\t2"] {
    expect court_on(screen_of(plan, keys)).count("X") == Set.of(plan.play.defenders).size
  }
}

test "a long pass has its label, wherever a defender stands" (defender: Spot, to: Player) {
  if to == 1 { return }
  plan = Plan.of(Play { script: drawn([pass(1, to)]), defenders: [defender] })
  expect labels_on(screen_of(plan, each("", "\t"))) == [words.tag(plan, 0)]
  expect labels_on(screen_of(plan, "\t\t1")) == ["#1"]
}

test "the Sheets page has all of the chosen player's paragraphs" (
  changes: List<Edit>,
  player: Player,
) {
  plan = plan_after(changes)
  paragraphs = sheet.paragraphs(plan, player)
  frame = screen_of(plan, "\t\t{player}", (200, 24 + 4 * paragraphs.size))
  expect on_one_line(side_rows(frame)) == "Player {player} {on_one_line(paragraphs)}"
}

const first_picture: [u8] = embed "golden/picture-1.txt"
const last_picture: [u8] = embed "golden/picture-4.txt"
const screeners_sheet: [u8] = embed "golden/sheet-5.txt"

test "the example's pictures and a sheet have every arrow, defender and mark" {
  expect screen_of(example_plan(), "\t").text() + "\n" == first_picture.utf8_lossy()
  expect screen_of(example_plan(), "\tlll").text() + "\n" == last_picture.utf8_lossy()
  expect sheet.printed(example_plan(), 5) == screeners_sheet.utf8_lossy()
}

test "a pass is drawn in red just while it's marked" {
  is_marked = each(false, true)
  var play = example_plan().play
  if not is_marked { play.defenders.clear() }
  frame = screen_of(Plan.of(play), each("", "\tlll"))
  dots = frame.runs().flat_map(row => row.filter(run => run.text.contains("•")))
  expect not dots.is_empty() and dots.all(run => (run.style.color == :red) == is_marked)
}
