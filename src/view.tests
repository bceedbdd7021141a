import extra/tui { Frame }
import ./court { Spot }
import ./play { Play }
import ./samples { basket, cut, dribble, pass }
import ./sessions {
  after, app_after, circle, delete, down, give_and_go, left, render, right, screen_after,
  shift_left, shift_tab, up,
}
import ./team { Player }

test "arrows and letters move the cursor, and go further with Shift" {
  expect app_after("{up}{shift_left}").cursor == Spot { x: -4, y: 12 }
  expect app_after("lKK").cursor == Spot { x: 1, y: 5 }
}

test "a player is placed at the cursor" {
  expect app_after("5LLjm").plan.play.start.spot(5) == Spot { x: -3, y: 3 }
  expect screen_after("5LLjm").contains("[5]")
}

test "a give and go is drawn and listed" {
  (app, frame) = after(give_and_go)
  expect app.plan.play.script.actions
    == [pass(1, 2), cut(1, basket), dribble(2, Spot { x: 9, y: 10 }), pass(2, 1)]
  expect frame.text().contains("D  2 passes to 1")
    and frame.text().contains("Player 1 has the ball")
}

test "an action that's refused says why, until the next key" {
  expect screen_after("2kd").contains("Not drawn: 2 can't dribble while 1 has the ball.")
  expect screen_after("kc").contains("Not drawn: 1 can't cut while she has the ball.")
  expect screen_after("2c").contains("First move the cursor")
  expect not screen_after("2kdk").contains("Not drawn")
  expect app_after("2kd2c1kcp1").plan.play == Play {}
}

test "a pass is made by whoever has the ball" {
  expect app_after("4p3").plan.actions() == [pass(1, 3)]
  expect screen_after("4p").contains("1 passes to whom?")
}

test "Esc cancels a question" {
  expect screen_after("p").contains("1 passes to whom?")
  expect app_after("p\x1b2").plan.play == Play {}
}

test "after a pass is canceled or refused, the keys still move the player who was picked" {
  start = app_after("3KKp" + each("\x1b", "1") + "m").plan.play.start
  expect start.spot(3) == Spot { x: -9, y: 1 } and start.spot(1) == Play {}.start.spot(1)
}

test "the ball can start with anyone" { expect screen_after("3b1").contains("(3)") }

test "the pictures show who does what, and who has the ball" {
  first = screen_after("{give_and_go}\th")
  expect first.contains("Picture 1 of 3")
    and first.contains("A: 1 passes to 2.")
    and first.contains("(1)")
  second = screen_after("{give_and_go}\tl")
  expect second.contains("B: 1 cuts to the basket.") and second.contains("C: 2 dribbles")
  expect second.contains("(2)") and not second.contains("A:")
}

test "stepping stops at the finish" {
  lines = screen_after("{give_and_go}\tllllll").lines().map(line => Text(line))
  expect lines[1].contains("Where everyone ends up") and lines[1 + basket.y].contains("(1)")
  expect screen_after("{give_and_go}\tllllllh").contains("Picture 3 of 3")
}

test "Shift-Tab goes back a page, and the pictures open at the first" {
  var app = app_after("p21KKkkcp1"), session = ui.Session.new((80, 24))
  her_sheet = render(edit session, edit app, shift_tab).text()
  expect her_sheet.contains("Player 1") and her_sheet.contains("Start at the top of the key,")
  expect render(edit session, edit app, shift_tab).text().contains("Picture 1 of 3")
  expect render(edit session, edit app, " {right}").text().contains("Picture 3 of 3")
  expect render(edit session, edit app, left).text().contains("Picture 2 of 3")
  expect render(edit session, edit app, "\t{shift_tab}").text().contains("Picture 1 of 3")
}

// Returns the rows of text that have the circle's highlight.
fn in_red(frame: Frame) -> List<Text> {
  frame.runs()
    .map(row => row.filter(run => run.style.background is :red).map(run => run.text).join(""))
}

test "a circle is highlighted, and left out of the pictures" {
  (_, frame) = after("{circle}1p24Hc")
  red = in_red(frame)
  expect red.count(row => row.contains("CIRCLE")) == 4
    and red.any(row => row.trim().ends_with("A B C D"))
  expect red.any(row => row.contains("┃")) and frame.text().contains("stuck")
  expect not red.any(row => row.contains("passes") or row.contains("4 cuts"))

  picture = screen_after("{circle}1p24Hc\t")
  expect picture.contains("Picture 1 of 1")
    and picture.contains("F: 4 cuts")
    and not picture.contains("A: ")
}

test "the selected action can be erased, moved in the list and aimed" {
  expect app_after("{give_and_go}eeee").plan.play == Play {} and app_after("2Kce").selected is none
  expect screen_after("{give_and_go}]e").contains("Not erased: 1 can't cut while she has the ball.")
  expect app_after("2Kc3Kc<<").plan.actions().map(action => action.player) == [3, 2]
  expect app_after("2Kc3Kc<>>").plan.actions().map(action => action.player) == [2, 3]
  expect app_after("KKdkka").plan.actions() == [dribble(1, basket)]
  expect screen_after("p2a").contains("A pass always goes to")
}

test "Delete erases the selected action, and undo brings it back" {
  keys = "p21KKkkcp1{delete}"
  erased = screen_after(keys)
  expect app_after(keys).plan.actions() == [pass(1, 2), cut(1, basket)]
  expect erased.contains("A  1 passes to 2")
    and erased.contains("B  1 cuts")
    and not erased.contains(" C  ")
  expect screen_after("{keys}u")
    .lines()
    .any(line => line.contains("C  2 passes to 1") and line.ends_with(" 3"))
}

test "changes are undone and redone, and refused ones don't count" {
  expect app_after("{give_and_go}2kduuuu").plan.play == Play {}
  expect app_after("{give_and_go}uuuuUUUU").plan.play == app_after(give_and_go).plan.play
  expect screen_after("u").contains("nothing to undo")
    and screen_after("p2u1p3U").contains("nothing to redo")
}

test "a pass is marked while a defender is near it" {
  marked = screen_after("p2HJkkx")
  expect marked.contains("[X]")
    and marked.contains("A! 1 passes to 2")
    and marked.contains("Too near a defender!")
  expect screen_after("p2HJkkx\t").contains("A: 1 passes to 2. Too near")
  expect not screen_after(each("p2HJkkxx", "p2HJx")).contains("!")
}

test "a play is flipped to the other side, and back" {
  play = app_after("{give_and_go}2Hxf").plan.play
  expect play.start.spot(2) == Spot { x: -9, y: 9 } and play.defenders == [Spot { x: -5, y: 10 }]
  expect play.script.actions[2] == dribble(2, Spot { x: -9, y: 10 })
  expect app_after("2f").cursor == Spot { x: -9, y: 9 }
  expect screen_after("{give_and_go}\tlf").contains("Picture 2 of 3")
  expect screen_after("{give_and_go}ff") == screen_after(give_and_go)
}

test "a sheet is shown for the chosen player, and a long one scrolls" {
  expect screen_after("{give_and_go}\t\t2").contains("#1 Catch the pass from 1.")
  long = "kdjd".repeat(8) + "\t\t"
  expect not screen_after(long).contains("whole part")
  expect screen_after(long + down.repeat(40)).contains("whole part")
}

test "j and k scroll a sheet, and another opens at its top" {
  (long, start) = ("kdjd".repeat(8) + "\t\t", "Start at the top of the key,")
  expect not screen_after("{long}jjj").contains(start)
  expect screen_after(long + each("", "jjjkkk", "jjj21")).contains(start)
}

test "players and the play can be named, and the sheets use the names" {
  screen = screen_after("tQuick cut\r2n Zoë \r1nAva\rp2\t\t1")
  expect screen.contains("Quick cut")
    and screen.contains("Player 1 Ava")
    and screen.contains("Pass to Zoë (2)")
  expect app_after("nAva\rn\x7f\x7fmy\r").plan.play.name_of(1) == "Amy"
  expect app_after("nAva\x1b").plan.play == Play {}
}

test "a long name is cut short only to say that she has the ball" {
  expect screen_after("nAlexandria-Rose\r").contains("Player 1 Alexan… has the ball")
  expect screen_after("nAlexandria-Rose\rp21").lines()[1].ends_with("Player 1 Alexandria-Rose")
}

test "a pasted tab is refused in a name" {
  (app, frame) = after("n\x1b[200~A\tB\x1b[201~\r")
  expect app.plan.play == Play {} and frame.text().contains("can't have a tab")
}

test "help lists the keys, and the key that closes it does nothing else" {
  expect screen_after("?").contains("flip the play") and not screen_after("?").contains("…")
  expect screen_after("?f") == screen_after("")
}

test "a window that's too small says so, and keys change nothing" {
  (app, frame) = after("p2", each((79, 24), (80, 23)))
  expect frame.text().contains("The court needs 80 columns") and app.plan.play == Play {}
}

test "whatever keys are pressed, the screen is drawn and undo gets back to the start" (
  choices: List<u8>,
) {
  var app = App.new(Play {}), session = ui.Session.new((80, 24))
  _ = render(edit session, edit app, if choices.size % 2 == 0 { circle } else { "" })
  for choice in choices {
    events = session.active_events().filter(event => event is not :key(:char('q'), _))
    session.send_event(events[choice % events.size])
    _ = render(edit session, edit app)
    count = app.plan.actions().size
    expect if app.selected is some(at) { at < count } else { count == 0 }
    expect app.picture <= app.plan.schedule.picture_count() + 1
  }

  for _ in 0..choices.size + 4 { app.undo() }
  expect app.plan.play == Play {}
}

// What the coach's next key would act on.
fn targets(app: App) -> (Play, Page, Player, Spot, Size?) {
  (app.plan.play, app.page, app.player, app.cursor, app.selected)
}

test "whichever question is canceled, all is as it was before it was asked" (choices: List<u8>) {
  var app = App.new(Play {}), session = ui.Session.new((80, 24))
  _ = render(edit session, edit app, "2Kc3Kc")

  var before = targets(app)
  for choice in choices {
    if app.question is none { before = targets(app) }
    events = session.active_events().filter(event => event is not :key(:char('q'), _))
    session.send_event(events[choice % events.size])
    _ = render(edit session, edit app)

    // An odd choice cancels the question, and an even one leaves it to be answered.
    if app.question is not none and choice % 2 == 1 {
      _ = render(edit session, edit app, "\x1b")
      expect app.question is none and targets(app) == before
    }
  }
}
