import ./sessions { marked_after, pictures_after, screen_after, steps_after }

test "a cut that ends beside a teammate who stays is marked on every page" {
  expect pictures_after("3LLJc") == [1] and marked_after("3LLJc") == ["A"]
  expect screen_after("3LLJc").count("A!") == 2
    and screen_after("3LLJc").contains("Too near a teammate!")
  picture = screen_after("3LLJc\t")
  expect picture.contains("A!") and picture.contains("key. Too near a teammate!")
  expect steps_after("3LLJc", 3) == ["#1 Cut to the top of the key. Careful: a teammate is near."]
  expect marked_after("3LlllJc").is_empty()
}

test "two cuts to one square are both marked" {
  keys = "2HHhKkkc3LLlKkkc"
  expect pictures_after(keys) == [1, 1] and marked_after(keys) == ["A", "B"]
}

test "a screen is marked on a teammate's square, but not beside it" {
  (beside, on_top) = ("5LLLJJjjjs11Hd", "5LLlllJJjjjs11Hd")
  step = "#1 Set a screen for 1 at the top of the key, and stand still."
  expect marked_after(beside).is_empty() and steps_after(beside, 5) == [step]
  expect marked_after(on_top) == ["A"]
    and steps_after(on_top, 5) == ["{step} Careful: a teammate is near."]

  keys = each(beside, on_top)
  expect pictures_after(keys) == [1, 2]
  expect steps_after(keys, 1)
    == ["#2 Wait for 5 to set your screen at the top of the key. Dribble to the left slot."]
}

test "starting spots, and moves in no picture, are never marked" {
  expect not screen_after("2HHhJm3Kc").contains("!")
  expect marked_after("3LLJcKc[w\r").is_empty()
}
