import ./sessions {
  app_after, down, fill, fill_all, hand_off_and_fill, marked_after, pictures_after, rotation,
  screen_after, steps_after,
}

test "a spot is filled in the picture in which it empties" {
  keys = fill_all + each("", "f")
  expect pictures_after(keys) == [1, 2, 2, 2, 3] and marked_after(keys).is_empty()
  expect screen_after("{keys}[[").contains("Follows B: 1 leaves")
}

test "a move follows one that's drawn later, and is then no longer marked" {
  expect pictures_after("3LLJcp21KKkkc") == [2, 1, 2] and marked_after("3LLJcp21KKkkc").is_empty()
  expect pictures_after("3LlllJcp21KKkkc") == [1, 1, 2]
    and marked_after("3LlllJcp21KKkkc").is_empty()

  basket_twice = "2HHhKkkc3LLlKkkc2LLc"
  expect pictures_after(basket_twice) == [1, 2, 2] and marked_after(basket_twice).is_empty()
}

test "players rotate in one picture, and the first listed follows nobody" {
  expect pictures_after(rotation) == [1, 2, 2, 2] and marked_after(rotation).is_empty()
  expect not app_after(rotation).plan.schedule.has_circle()
  expect not screen_after("{rotation}[[").contains("Follows")
}

test "a hand-off is marked, and whoever fills the spot follows both players" {
  expect pictures_after(hand_off_and_fill) == [1, 2, 3, 3, 3]
  expect marked_after(hand_off_and_fill) == ["A"]
  screen = screen_after(hand_off_and_fill)
  expect screen.contains("Follows D: 1 leaves") and screen.contains("Follows C: 2 leaves")
}

test "a move doesn't follow one that waits for it, and is marked instead" {
  keys = "{fill}[w{down}\r"
  expect pictures_after(keys) == [1, 2, 1] and marked_after(keys) == ["C"]
  expect not app_after(keys).plan.schedule.has_circle()
}

test "a move doesn't follow one that's in no picture" {
  // 2's two cuts wait for each other, and 4 goes to the wing that the first would leave.
  keys = "2HcHc[w\r4hhJjjjc"
  expect pictures_after(keys) == [none, none, 1] and marked_after(keys) == ["C"]
  expect not screen_after(keys).contains("Follows")
}

test "a spot that's filled again and again, or after a wait that the coach added, has no mark" {
  rest = each("3HHhKc", "3HHhKc5LLlllJJjjjc", "3HHhKc1JJjjc1KKkkc3LLlJc", "w{down}\r")
  expect marked_after(fill + rest).is_empty()
}

test "a screen where she stands isn't followed, but the cut that takes her away is" {
  keys = "5s23KKjjhc"
  expect pictures_after(keys) == [1, 1] and marked_after(keys).is_empty()
  expect not screen_after(keys).contains("Follows")
  expect steps_after(keys, 3) == ["#1 Cut to the left corner."]

  leaves = "{keys}2Hc5LLc"
  expect pictures_after(leaves) == [1, 3, 2, 3]
  expect screen_after("{leaves}[[").contains("Follows D: 5 leaves")
  expect steps_after(leaves, 3)
    == ["#3 Wait for 5 to leave the left corner. Cut to the left corner."]
}

test "a child who walks down to her screener doesn't wait for her to leave" {
  keys = "3KKjjhc5s3{down}\rLLc5LLkc"
  expect pictures_after(keys) == [1, 1, 2, 3] and marked_after(keys).is_empty()
  expect steps_after(keys, 3) == [
    "#1 Cut to the left corner.",
    "#2 Wait for 5 to set your screen at the left corner. Cut to the left block.",
  ]
  expect steps_after(keys, 5) == [
    "#1 Set a screen for 3 at the left corner, and stand still.",
    "#3 Wait for 3 to use your screen. Cut to the left block.",
  ]
}
