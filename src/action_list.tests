import ./sessions {
  after, app_after, down, give_and_go, hand_off_and_fill, pictures_after, render, screen_after,
}

test "the selected action says what it waits for" {
  expect screen_after(give_and_go).contains("After B: receiver is busy")
  expect screen_after("{give_and_go}[").contains("After A: 2 is busy")
  expect app_after("{give_and_go}]").selected == 0
}

test "a long list scrolls to the selected action" {
  expect screen_after("kdjd".repeat(14)).contains("AC 1 dribbles")
  expect screen_after("kdjd".repeat(14) + "]").contains(" A  1 dribbles")
}

test "a move with many waits still shows what it follows, and its warning" {
  // 4 waits for all of the other four actions, and 3 gets to the wing before her.
  waits = "w\rw{down}\rw{down}{down}\rw{down}{down}{down}\r"
  screen = screen_after("{hand_off_and_fill}{waits}3LLLLllc[")
  for text in ["Too near a teammate!", "After A: you", "After D: you", "Follows C: 2 leaves"] {
    expect screen.contains(text)
  }
}

test "seven waits are cut short if need be, and what the move follows is still shown" {
  waits = List.filled_by(7, at => "w{down.repeat(2 + at)}\r").join("")
  keys = "p21KKkkc4Hc4Lc4Hc4Lc4Hc4Lc4Hc3LLlJc{waits}"
  expect pictures_after(keys).last() == some(8)

  (small, large) = (screen_after(keys), after(keys, (120, 50)).1.text())
  expect small.contains("Follows B: 1 leaves")
  expect small.lines().any(line => line.contains("After H: you said so") and line.ends_with("…"))
  expect large.contains("Follows B: 1 leaves") and large.contains("After I: you said so")
  expect not large.contains("…")
}

test "a long reason for not saving takes its rows from the waits, and not from the follows" {
  var app = app_after("{hand_off_and_fill}w\rw{down}\rw{down}{down}\r3LLLLllc[")
  var session = ui.Session.new((80, 24))
  app.save_problem = "no such folder ".repeat(45)
  frame = render(edit session, edit app)
  for text in ["Too near a teammate!", "…", "Follows D: 1 leaves", "Follows C: 2 leaves"] {
    expect frame.text().contains(text)
  }
}
