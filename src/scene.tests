// Who can be seen on the court when squares are shared.
import ./court { Spot }
import ./diagram
import ./samples { basket }
import ./sessions { diagram_after, drawing_after, fill_all, screen_after, steps_after }

test "players who share a spot can both be seen" { expect screen_after("2HHhJm3").contains("(1)2") }

test "in a hand-off, the picture circles whoever has the ball" {
  hand_off = "LLlKdp2\tl"
  expect screen_after(hand_off).contains("(1)") and screen_after("{hand_off}l").contains("(2)")
}

test "a player beside a crowded square hides nobody" {
  row = screen_after("2HHhJm3LLlJm4HHhhJJjjjm\t").lines()[1 + 13].char_list()
  expect "1234".chars.all(number => row.has(number))
}

test "a defender can be seen on a player's square" {
  expect screen_after("xp2" + each("", "\t", "\t\t1")).contains("X")
}

test "players who end on one square, or on a defender's, each have a small number" {
  expect drawing_after("2HHhKkkc3LLlKkkc1").lines()[basket.y].contains("₂₃")
  expect drawing_after("2HHhKkkx2HHhKkkc1").lines()[basket.y].contains(" X₂ ")
}

test "a player who fills a teammate's starting spot has her small number beside her" {
  court = drawing_after("{fill_all}2")
  expect ["(1)₃", "3₅", "5₁"].all(pair => court.contains(pair))
  expect court.char_list().count(char => "◄►▲▼".contains("{char}")) == 5
}

test "a small number stays beside its own square if the next one is taken" {
  expect drawing_after("3LLJcx2").lines()[13].contains("₃X(1)")
}

test "her sheet shows where she ends up, even on a defender's square" {
  expect diagram_after("2HHhKkkx2HHhKkkc", 2).lines()[basket.y].contains(" X₂ ")
}

test "a defender hides a stop that she only passes through" {
  keys = "2HHhKkkx2HHhKkkc2LLc"
  court = diagram_after(keys, 2)
  row = court.lines()[basket.y].char_list()
  expect row[diagram.column_of(basket)] == 'X' and court.count("₂") == 1
  expect row[diagram.column_of(Spot { x: 8, y: basket.y })] == '₂'
  expect steps_after(keys, 2) == ["#1 Cut to the basket.", "#2 Cut to the right short corner."]
}
