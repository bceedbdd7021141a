import extra/tui { Frame }
import ./court { Spot }
import ./diagram
import ./play { Play }
import ./printout
import ./samples { basket, cut, dribble, legend, pass }
import ./sessions {
  after, app_after, circle, diagram_after, down, drawing_after, fill_all, first_courts_after,
  give_and_go, render, screen_after, shift_left, up,
}
import ./sheet
import ./team { Player }

test "arrows and letters move the cursor, and go further with Shift" {
  expect app_after("{up}{shift_left}").cursor == Spot { x: -4, y: 12 }
  expect app_after("lKK").cursor == Spot { x: 1, y: 5 }
}

test "a player is placed at the cursor" {
  expect app_after("5LLjm").plan.play.start.spot(5) == Spot { x: -3, y: 3 }
  expect screen_after("5LLjm").contains("[5]")
}

test "players who share a spot can both be seen" { expect screen_after("2HHhJm3").contains("(1)2") }

test "in a hand-off, the picture circles whoever has the ball" {
  hand_off = "LLlKdp2\tl"
  expect screen_after(hand_off).contains("(1)") and screen_after("{hand_off}l").contains("(2)")
}

test "a player beside a crowded square hides nobody" {
  row = screen_after("2HHhJm3LLlJm4HHhhJJjjjm\t").lines()[1 + 13].char_list()
  expect "1234".chars.all(number => row.has(number))
}

test "a defender can be seen on a player's square" {
  expect screen_after("xp2" + each("", "\t", "\t\t1")).contains("X")
}

test "a give and go is drawn and listed" {
  (app, frame) = after(give_and_go)
  expect app.plan.play.script.actions
    == [pass(1, 2), cut(1, basket), dribble(2, Spot { x: 9, y: 10 }), pass(2, 1)]
  expect frame.text().contains("D  2 passes to 1")
    and frame.text().contains("Player 1 has the ball")
}

test "an action that's refused says why, until the next key" {
  expect screen_after("2kd").contains("Not drawn: 2 can't dribble while 1 has the ball.")
  expect screen_after("kc").contains("Not drawn: 1 can't cut while she has the ball.")
  expect screen_after("2c").contains("First move the cursor")
  expect not screen_after("2kdk").contains("Not drawn")
  expect app_after("2kd2c1kcp1").plan.play == Play {}
}

test "a pass is made by whoever has the ball" {
  expect app_after("4p3").plan.actions() == [pass(1, 3)]
  expect screen_after("4p").contains("1 passes to whom?")
}

test "Esc cancels a question" {
  expect screen_after("p").contains("1 passes to whom?")
  expect app_after("p\x1b2").plan.play == Play {}
}

test "after a pass is canceled or refused, the keys still move the player who was picked" {
  start = app_after("3KKp" + each("\x1b", "1") + "m").plan.play.start
  expect start.spot(3) == Spot { x: -9, y: 1 } and start.spot(1) == Play {}.start.spot(1)
}

test "the ball can start with anyone" { expect screen_after("3b1").contains("(3)") }

test "the pictures show who does what, and who has the ball" {
  first = screen_after("{give_and_go}\th")
  expect first.contains("Picture 1 of 3")
    and first.contains("A: 1 passes to 2.")
    and first.contains("(1)")
  second = screen_after("{give_and_go}\tl")
  expect second.contains("B: 1 cuts to the basket.") and second.contains("C: 2 dribbles")
  expect second.contains("(2)") and not second.contains("A:")
}

test "stepping stops at the finish" {
  lines = screen_after("{give_and_go}\tllllll").lines().map(line => Text(line))
  expect lines[1].contains("Where everyone ends up") and lines[1 + basket.y].contains("(1)")
  expect screen_after("{give_and_go}\tllllllh").contains("Picture 3 of 3")
}

// Returns the rows of text that have the circle's highlight.
fn in_red(frame: Frame) -> List<Text> {
  frame.runs()
    .map(row => row.filter(run => run.style.background is :red).map(run => run.text).join(""))
}

test "a circle is highlighted, and left out of the pictures" {
  (_, frame) = after("{circle}1p24Hc")
  red = in_red(frame)
  expect red.count(row => row.contains("CIRCLE")) == 4
    and red.any(row => row.trim().ends_with("A B C D"))
  expect red.any(row => row.contains("┃")) and frame.text().contains("stuck")
  expect not red.any(row => row.contains("passes") or row.contains("4 cuts"))

  picture = screen_after("{circle}1p24Hc\t")
  expect picture.contains("Picture 1 of 1")
    and picture.contains("F: 4 cuts")
    and not picture.contains("A: ")
}

test "the letters skip X, so the 24th arrow has no defender on it" {
  keys = "2" + "HcLc".repeat(13)
  shown = screen_after(keys).words().list().join(" ")
  for (letter, picture) in [("W", 23), ("Y", 24), ("Z", 25), ("AA", 26)] {
    expect shown.contains(" {letter} 2 cuts {picture} ")
  }

  expect not shown.contains("X")
  in_picture = screen_after("{keys}\t" + "l".repeat(23))
  expect in_picture.contains("Y: 2 cuts") and not in_picture.contains("X")
}

test "the selected action can be erased, moved in the list and aimed" {
  expect app_after("{give_and_go}eeee").plan.play == Play {} and app_after("2Kce").selected is none
  expect screen_after("{give_and_go}]e").contains("Not erased: 1 can't cut while she has the ball.")
  expect app_after("2Kc3Kc<<").plan.actions().map(action => action.player) == [3, 2]
  expect app_after("2Kc3Kc<>>").plan.actions().map(action => action.player) == [2, 3]
  expect app_after("KKdkka").plan.actions() == [dribble(1, basket)]
  expect screen_after("p2a").contains("A pass always goes to")
}

test "changes are undone and redone, and refused ones don't count" {
  expect app_after("{give_and_go}2kduuuu").plan.play == Play {}
  expect app_after("{give_and_go}uuuuUUUU").plan.play == app_after(give_and_go).plan.play
  expect screen_after("u").contains("nothing to undo")
    and screen_after("p2u1p3U").contains("nothing to redo")
}

test "a pass is marked while a defender is near it" {
  marked = screen_after("p2HJkkx")
  expect marked.contains("[X]")
    and marked.contains("A! 1 passes to 2")
    and marked.contains("Too near a defender!")
  expect screen_after("p2HJkkx\t").contains("A: 1 passes to 2. Too near")
  expect not screen_after(each("p2HJkkxx", "p2HJx")).contains("!")
}

test "a play is flipped to the other side, and back" {
  play = app_after("{give_and_go}2Hxf").plan.play
  expect play.start.spot(2) == Spot { x: -9, y: 9 } and play.defenders == [Spot { x: -5, y: 10 }]
  expect play.script.actions[2] == dribble(2, Spot { x: -9, y: 10 })
  expect app_after("2f").cursor == Spot { x: -9, y: 9 }
  expect screen_after("{give_and_go}\tlf").contains("Picture 2 of 3")
  expect screen_after("{give_and_go}ff") == screen_after(give_and_go)
}

test "a sheet is shown for the chosen player, and a long one scrolls" {
  expect screen_after("{give_and_go}\t\t2").contains("#1 Catch the pass from 1.")
  long = "kdjd".repeat(8) + "\t\t"
  expect not screen_after(long).contains("whole part")
  expect screen_after(long + down.repeat(40)).contains("whole part")
}

test "an arrow's number doesn't run into the player's own" {
  expect sheet.printed(app_after("2hhhcllllllc").plan, 2).contains("#2━2━")

  // This shorter cut has no room for one.
  expect sheet.printed(app_after("2hhcllllc").plan, 2).contains("₂━◄━2━► ₂")
}

test "two passes along one line each keep their number" {
  paper = sheet.printed(app_after("p2p1p2").plan, 2)
  expect paper.count("#2") == 2 and paper.count("#3") == 2

  // The legend has a #1 too.
  expect paper.count("#1") == 3
}

test "a defender in the middle of a pass doesn't hide its mark" {
  expect screen_after("p2Hhjjx\t").contains("A!")
}

fn is_within_a_square(court: Str, symbol: Char, spot: Spot) -> Bool {
  column = diagram.column_of(spot)
  court.lines()[spot.y - 1..=spot.y + 1]
    .any(row => row.char_list()[column - 2..=column + 2].has(symbol))
}

test "a cut past a defender has its arrowhead on every page and paper" {
  keys = "2kx2kkc"
  with_stops = [drawing_after(keys), diagram_after(keys, 2)]
  expect with_stops.all(court => court.contains("₂"))
  for court in with_stops + first_courts_after(keys) {
    expect is_within_a_square(court, '▲', Spot { x: 9, y: 7 })
    expect court.contains("2") and court.contains("X")
  }
}

test "so does a dribble past a defender" {
  for court in first_courts_after("kxkd") {
    expect is_within_a_square(court, '▲', Spot { x: 0, y: 11 })
    expect court.contains("(1)") and court.contains("X")
  }
}

test "a screen and a cut that end just past a defender can be told apart" {
  (keys, tip) = each(("5LLx5LLls2", "┫"), ("5LLx5LLlc", "►"))
  for court in first_courts_after(keys) { expect court.contains(tip) and court.contains("X") }
}

test "a screen on the ball has its bar, on either side" {
  for court in first_courts_after("5LLLJJjjhhmjs1" + each("", "f")) {
    expect court.contains("┻") and court.contains("5") and court.contains("(1)")
  }
}

test "a hand-off on one square, and a dribble of one square sideways, have arrowheads" {
  (keys, shown) = each(("2HHhJmp2", "(1)2"), ("ld", "(1)"), ("hd", "(1)"))
  for court in first_courts_after(keys) {
    expect court.contains(shown) and ["◄", "►", "▲", "▼"].any(head => court.contains(head))
  }
}

test "a pass and a run the same way are both drawn, on her sheet and the Draw page" {
  (keys, bars) = each(("2Jmp21LLLc", 0), ("2Jmp21LLs2", 1))
  (paper, drawing) = (diagram_after(keys, 1), drawing_after(keys))
  for court in [paper, drawing] {
    expect court.contains("•━•") and court.contains("━•━")
    expect court.count("►") == 2 - bars and court.count("┫") == bars
  }

  (to_receiver, some(_)) = paper.lines()[13].cut_text("₂") else panic("2 isn't shown")
  expect ["(1)", "•", "━"].all(mark => to_receiver.contains(mark)) and paper.contains("₁")
}

test "a short pass straight ahead keeps a dot, though labels cover most of its line" {
  expect diagram_after("2HHhkmp21KKkkc", 1).contains("•")
}

test "a dribble is still wavy if she cuts back along it" {
  paper = diagram_after("LLLdp21HHHc", 1)
  expect paper.contains("~━~") and paper.contains("━~━")
}

test "players who end on one square, or on a defender's, each have a small number" {
  expect drawing_after("2HHhKkkc3LLlKkkc1").lines()[basket.y].contains("₂₃")
  expect drawing_after("2HHhKkkx2HHhKkkc1").lines()[basket.y].contains(" X₂ ")
}

test "a player who fills a teammate's starting spot has her small number beside her" {
  court = drawing_after("{fill_all}2")
  expect ["(1)₃", "3₅", "5₁"].all(pair => court.contains(pair))
  expect court.char_list().count(char => "◄►▲▼".contains("{char}")) == 5
}

test "a small number stays beside its own square if the next one is taken" {
  expect drawing_after("3LLJcx2").lines()[13].contains("₃X(1)")
}

test "her sheet shows where she ends up, even on a defender's square" {
  expect diagram_after("2HHhKkkx2HHhKkkc", 2).lines()[basket.y].contains(" X₂ ")
}

// The lines of the printed pictures after these keys, with "(court)" in place of each court.
fn outline_after(keys: Str) -> List<Text> {
  paper = printout.text(app_after(keys).plan)
  paper.lines().filter_map(line => {
    if line.starts_with(" ┌") { return Text("(court)") }
    if line.starts_with(" ") { none } else { Text(line) }
  })
}

test "the printed pictures have a legend, and each one's heading, court and captions" {
  (keys, side) = each((fill_all, "left"), ("{fill_all}f", "right"))
  expect outline_after(keys) == [
    legend,
    "",
    "Picture 1 of 3",
    "(court)",
    "A: 1 passes to 2.",
    "",
    "Picture 2 of 3",
    "(court)",
    "B: 1 cuts to the basket.",
    "C: 3 cuts to the top of the key.",
    "D: 5 cuts to the {side} wing.",
    "",
    "\x0cPicture 3 of 3",
    "(court)",
    "E: 1 cuts to the {side} corner.",
    "",
    "Where everyone ends up",
    "(court)",
  ]
}

test "with nothing drawn, just the title, the legend and the finish are printed" {
  finish: List<Text> = [legend, "", "Where everyone ends up", "(court)"]
  expect outline_after("") == finish and outline_after("tFlex\r") == ["Flex"] + finish
}

test "every second heading from the third begins a page" {
  expect outline_after("p2p1p2p1p2p1").filter(line => line.contains("\x0c"))
    == ["\x0cPicture 3 of 6", "\x0cPicture 5 of 6", "\x0cWhere everyone ends up"]
}

test "a printed caption has its warning on the same line, until the play is mended" {
  keys = "2HHhKkkc3LLlKkkc"
  expect outline_after(keys)[2..] == [
    "Picture 1 of 1",
    "(court)",
    "A: 2 cuts to the basket. Too near a teammate!",
    "B: 3 cuts to the basket. Too near a teammate!",
    "",
    "Where everyone ends up",
    "(court)",
  ]
  expect outline_after("{keys}\t\t\t2LLc")[2..] == [
    "Picture 1 of 2",
    "(court)",
    "A: 2 cuts to the basket.",
    "",
    "Picture 2 of 2",
    "(court)",
    "B: 3 cuts to the basket.",
    "C: 2 cuts to the right short corner.",
    "",
    "\x0cWhere everyone ends up",
    "(court)",
  ]
}

test "a circle, and what waits on it, is printed after the pictures and in none of them" {
  expect outline_after("2Kc3Kcw\r[w\rp2HJkkx4Hc")[2..] == [
    "Picture 1 of 1",
    "(court)",
    "D: 4 cuts to the right short corner.",
    "",
    "Where everyone ends up",
    "(court)",
    "",
    "These wait on one another in a circle, so are in no picture:",
    "A: 2 cuts to the right wing.",
    "B: 3 cuts to the left wing.",
    "",
    "These are stuck waiting on a circle, so are in no picture:",
    "C: 1 passes to 2. Too near a defender!",
  ]
}

test "players and the play can be named, and the sheets use the names" {
  screen = screen_after("tQuick cut\r2n Zoë \r1nAva\rp2\t\t1")
  expect screen.contains("Quick cut")
    and screen.contains("Player 1 Ava")
    and screen.contains("Pass to Zoë (2)")
  expect app_after("nAva\rn\x7f\x7fmy\r").plan.play.name_of(1) == "Amy"
  expect app_after("nAva\x1b").plan.play == Play {}
}

test "a pasted tab is refused in a name" {
  (app, frame) = after("n\x1b[200~A\tB\x1b[201~\r")
  expect app.plan.play == Play {} and frame.text().contains("can't have a tab")
}

test "help lists the keys, and the key that closes it does nothing else" {
  expect screen_after("?").contains("flip the play") and not screen_after("?").contains("…")
  expect screen_after("?f") == screen_after("")
}

test "a window that's too small says so, and keys change nothing" {
  (app, frame) = after("p2", each((79, 24), (80, 23)))
  expect frame.text().contains("The court needs 80 columns") and app.plan.play == Play {}
}

test "whatever keys are pressed, the screen is drawn and undo gets back to the start" (
  choices: List<u8>,
) {
  var app = App.new(Play {}), session = ui.Session.new((80, 24))
  _ = render(edit session, edit app, if choices.size % 2 == 0 { circle } else { "" })
  for choice in choices {
    events = session.active_events().filter(event => event is not :key(:char('q'), _))
    session.send_event(events[choice % events.size])
    _ = render(edit session, edit app)
    count = app.plan.actions().size
    expect if app.selected is some(at) { at < count } else { count == 0 }
    expect app.picture <= app.plan.schedule.picture_count() + 1
  }

  for _ in 0..choices.size + 4 { app.undo() }
  expect app.plan.play == Play {}
}

// What the coach's next key would act on.
fn targets(app: App) -> (Play, Page, Player, Spot, Size?) {
  (app.plan.play, app.page, app.player, app.cursor, app.selected)
}

test "whichever question is canceled, all is as it was before it was asked" (choices: List<u8>) {
  var app = App.new(Play {}), session = ui.Session.new((80, 24))
  _ = render(edit session, edit app, "2Kc3Kc")

  var before = targets(app)
  for choice in choices {
    if app.question is none { before = targets(app) }
    events = session.active_events().filter(event => event is not :key(:char('q'), _))
    session.send_event(events[choice % events.size])
    _ = render(edit session, edit app)

    // An odd choice cancels the question, and an even one leaves it to be answered.
    if app.question is not none and choice % 2 == 1 {
      _ = render(edit session, edit app, "\x1b")
      expect app.question is none and targets(app) == before
    }
  }
}
