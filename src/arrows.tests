import ./court { Spot }
import ./diagram
import ./sessions { app_after, diagram_after, drawing_after, first_courts_after, screen_after }
import ./sheet

fn is_within_a_square(court: Str, symbol: Char, spot: Spot) -> Bool {
  column = diagram.column_of(spot)
  court.lines()[spot.y - 1..=spot.y + 1]
    .any(row => row.char_list()[column - 2..=column + 2].has(symbol))
}

test "a cut past a defender has its arrowhead on every page and paper" {
  keys = "2kx2kkc"
  with_stops = [drawing_after(keys), diagram_after(keys, 2)]
  expect with_stops.all(court => court.contains("₂"))
  for court in with_stops + first_courts_after(keys) {
    expect is_within_a_square(court, '▲', Spot { x: 9, y: 7 })
    expect court.contains("2") and court.contains("X")
  }
}

test "so does a dribble past a defender" {
  for court in first_courts_after("kxkd") {
    expect is_within_a_square(court, '▲', Spot { x: 0, y: 11 })
    expect court.contains("(1)") and court.contains("X")
  }
}

test "a screen and a cut that end just past a defender can be told apart" {
  (keys, tip) = each(("5LLx5LLls2", "┫"), ("5LLx5LLlc", "►"))
  for court in first_courts_after(keys) { expect court.contains(tip) and court.contains("X") }
}

test "a screen on the ball has its bar, on either side" {
  for court in first_courts_after("5LLLJJjjhhmjs1" + each("", "f")) {
    expect court.contains("┻") and court.contains("5") and court.contains("(1)")
  }
}

test "a hand-off on one square, and a dribble of one square sideways, have arrowheads" {
  (keys, shown) = each(("2HHhJmp2", "(1)2"), ("ld", "(1)"), ("hd", "(1)"))
  for court in first_courts_after(keys) {
    expect court.contains(shown) and ["◄", "►", "▲", "▼"].any(head => court.contains(head))
  }
}

test "a tip keeps clear of the cursor" {
  (beside_cursor, alone) = (drawing_after("2kx2kkc"), drawing_after("2kx2kkc1"))
  expect beside_cursor.contains("▲[₂]") and alone.contains("▲₂")
  for court in [beside_cursor, alone] {
    expect court.lines()[7].char_list()[diagram.column_of(Spot { x: 9, y: 7 })] == '₂'
  }
}

test "a pass and a run the same way are both drawn, on her sheet and the Draw page" {
  (keys, bars) = each(("2Jmp21LLLc", 0), ("2Jmp21LLs2", 1))
  (paper, drawing) = (diagram_after(keys, 1), drawing_after(keys))
  for court in [paper, drawing] {
    expect court.contains("•━•") and court.contains("━•━")
    expect court.count("►") == 2 - bars and court.count("┫") == bars
  }

  (to_receiver, some(_)) = paper.lines()[13].cut_text("₂") else panic("2 isn't shown")
  expect ["(1)", "•", "━"].all(mark => to_receiver.contains(mark)) and paper.contains("₁")
}

test "a short pass straight ahead keeps a dot, though labels cover most of its line" {
  expect diagram_after("2HHhkmp21KKkkc", 1).contains("•")
}

test "a dribble is still wavy if she cuts back along it" {
  paper = diagram_after("LLLdp21HHHc", 1)
  expect paper.contains("~━~") and paper.contains("━~━")
}

test "where two lines only cross, the later is seen" {
  (keys, mark) = each(("2HHHHc1KKkkkd4", '~'), ("KKkkkd2HHHHc4", '━'))
  expect drawing_after(keys).lines()[9].char_list()[diagram.column_of(Spot { x: 0, y: 9 })] == mark
}

test "an arrow's number doesn't run into the player's own" {
  expect sheet.printed(app_after("2hhhcllllllc").plan, 2).contains("#2━2━")

  // This shorter cut has no room for one.
  expect sheet.printed(app_after("2hhcllllc").plan, 2).contains("₂━◄━2━► ₂")
}

test "two passes along one line each keep their number" {
  paper = sheet.printed(app_after("p2p1p2").plan, 2)
  expect paper.count("#2") == 2 and paper.count("#3") == 2

  // The legend has a #1 too.
  expect paper.count("#1") == 3
}

test "a defender in the middle of a pass doesn't hide its mark" {
  expect screen_after("p2Hhjjx\t").contains("A!")
}

test "the letters skip X, so the 24th arrow has no defender on it" {
  keys = "2" + "HcLc".repeat(13)
  shown = screen_after(keys).words().list().join(" ")
  for (letter, picture) in [("W", 23), ("Y", 24), ("Z", 25), ("AA", 26)] {
    expect shown.contains(" {letter} 2 cuts {picture} ")
  }

  expect not shown.contains("X")
  in_picture = screen_after("{keys}\t" + "l".repeat(23))
  expect in_picture.contains("Y: 2 cuts") and not in_picture.contains("X")
}
