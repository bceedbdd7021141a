// What each page shows of a play. The proofs stop at what the pages are given.
import extra/term_ui as ui
import extra/tui { Frame, Run }
import ./action { Action }
import ./app { App }
import ./diagram { column_of }
import ./edits { Edit, plan_after }
import ./plan { Plan }
import ./play_file
import ./sheet
import ./team { Player, players }
import ./view
import ./words

// Returns the screen after these keys are typed on a play.
fn screen_of(plan: Plan, keys: Str, size: (Int, Int)) -> Frame {
  var app = App.new(plan.play), session = ui.Session.new(size)
  session.send_keys(keys, uses_alt: false)
  session.render((edit provider) => with ui.View = edit provider { view.show(edit app) })
}

// The rows beside the court, between the title and the status line.
fn side_rows(frame: Frame) -> List<Text> {
  frame.text().lines()[1..frame.rows - 2].map(line => {
    line.char_list().map(char => "{char}")[min(diagram.columns, line.char_count())..].join("")
  })
}

fn on_one_line(texts: [Text]) -> Text { texts.join(" ").words().list().join(" ") }

fn cell(frame: Frame, column: Int, row: Int) -> Char? {
  frame.text().lines()[row + 1].char_list().get(column)
}

fn caption(action: Action) -> Text {
  what = match action.kind {
    :cut(spot) => "cuts to {spot.name()}"
    :dribble(spot) => "dribbles to {spot.name()}"
    :pass(to) => "passes to {to}"
    :screen(screen) => "screens for {screen.teammate} at {screen.spot.name()}"
  }

  "{action.player} {what}."
}

test "the list gives each action's picture, and highlights just the circles and marked passes" (
  changes: List<Edit>,
) {
  plan = plan_after(changes)

  // The window has room for the whole warning, and the whole list, which begins on its sixth row.
  frame = screen_of(plan, "", (100 + 4 * plan.actions().size, 24 + plan.actions().size))
  (rows, runs) = (side_rows(frame), frame.runs())
  var in_circle = List<Text>()
  for at, picture in plan.schedule.pictures {
    is_in_circle = plan.schedule.is_in_circle[at]
    if is_in_circle { in_circle.push(words.letter(at)) }
    row = rows[4 + at].words().list()
    expect row.first() == words.letter(at) + if plan.play.is_risky(at) { "!" } else { "" }
    expect row.last()
      == if picture is some(number) {
        "{number}"
      } else if is_in_circle {
        "CIRCLE"
      } else {
        "stuck"
      }

    expect (runs[5 + at].last()?.style.background == :red) == is_in_circle
  }

  warning = frame.text().lines()[frame.rows - 2]
  expect warning.cut(':').1?.trim() == if in_circle.is_empty() { none } else { in_circle.join(" ") }
}

test "each picture has its own captions, arrows, players and ball, even in the smallest window" (
  changes: List<Edit>,
  choice: u8,
) {
  plan = plan_after(changes)
  count = plan.schedule.picture_count()
  picture = choice % (count + 1) + 1
  frame = screen_of(plan, "\t" + "l".repeat(picture - 1), (80, 24))

  var expected: List<Text> = [
    if picture <= count { "Picture {picture} of {count}" } else { "Where everyone ends up" },
  ]
  var lines_allowed = ""
  for at, action in plan.actions() {
    if plan.schedule.pictures[at] != picture { continue }
    expected.push("{words.letter(at)}: {caption(action)}")
    if plan.play.is_risky(at) { expected.push("Too near a defender!") }
    lines_allowed.add(match action.kind {
      :cut(_) => "━┃\u{2571}\u{2572}◄►▲▼"
      :dribble(_) => "~◄►▲▼"
      :pass(_) => "•◄►▲▼"
      :screen(_) => "━┃\u{2571}\u{2572}┣┫┳┻"
    })
  }

  expect on_one_line(side_rows(frame)) == on_one_line(expected)
  for char in "━┃\u{2571}\u{2572}~•◄►▲▼┣┫┳┻".chars {
    expect lines_allowed.contains("{char}") or not frame.text().contains("{char}")
  }

  // Players who are close together may cover one another, or the ball.
  shown = plan.formation_at(picture)
  for player in players {
    spot = shown.spot(player)
    if shown.spots.count(other => other.y == spot.y) > 1 { continue }
    expect cell(frame, column_of(spot), spot.y) == Char(u8('0' + player))
    expect (cell(frame, column_of(spot) - 1, spot.y) == '(') == (player == plan.holder_at(picture))
  }
}

test "the Sheets page has all of the chosen player's paragraphs" (
  changes: List<Edit>,
  player: Player,
) {
  plan = plan_after(changes)
  paragraphs = sheet.paragraphs(plan, player)
  frame = screen_of(plan, "\t\t{player}", (200, 24 + 4 * paragraphs.size))
  expect on_one_line(side_rows(frame)) == "Player {player} {on_one_line(paragraphs)}"
}

const example: [u8] = embed "../examples/pick-and-roll.json"
const first_picture: [u8] = embed "golden/picture-1.txt"
const last_picture: [u8] = embed "golden/picture-4.txt"
const screeners_sheet: [u8] = embed "golden/sheet-5.txt"

fn example_plan() -> Plan { Plan.of(play_file.decode(example)) }

test "the example's pictures and a sheet have every arrow, defender and mark" {
  expect screen_of(example_plan(), "\t", (80, 24)).text() + "\n" == first_picture.utf8_lossy()
  expect screen_of(example_plan(), "\tlll", (80, 24)).text() + "\n" == last_picture.utf8_lossy()
  expect sheet.printed(example_plan(), 5) == screeners_sheet.utf8_lossy()
}

test "a pass is drawn in red just while it's marked" {
  is_marked = each(false, true)
  var play = example_plan().play
  if not is_marked { play.defenders.clear() }
  frame = screen_of(Plan.of(play), each("", "\tlll"), (80, 24))
  dots = frame.runs().flat_map(row => row.filter(run => run.text.contains("•")))
  expect not dots.is_empty() and dots.all(run => (run.style.color == :red) == is_marked)
}
