import ./sessions { app_after, circle, down, pictures_after, screen_after, steps_after }

test "a screen is for the teammate's next run, or for one that the coach chooses" {
  expect pictures_after("5Js2Kc") == [1, 2]
  expect screen_after("5Js2").contains("No run uses it yet.")
  expect screen_after("2KcHc5Js2").contains("Which run uses the screen?")
  expect pictures_after("2KcHc5Js2\r") == [1, 2, 1]
  expect pictures_after("2KcHc5Js2{down}\r") == [2, 3, 1]
  expect app_after("2KcHc5Js2{down}{down}\r").plan.actions()[2].screened_run() is none
  expect app_after("2KcHc5Js2\x1b").plan.actions().size == 2
}

test "a screen and a re-screen that are drawn before their cuts are four pictures" {
  keys = "5LLs25LLJs2HcKc"
  expect pictures_after(keys) == [1, 3, 2, 4]
  expect not screen_after(keys).contains("CIRCLE")
  expect steps_after(keys, 2) == [
    "#2 Wait for 5 to set your screen at the left block. Cut to the right elbow.",
    "#4 Wait for 5 to set your screen at the right side of the lane. Cut to the right side of the lane.",
  ]
  expect steps_after(keys, 5).last()
    == "#3 Wait for 2 to use your screen. Set a screen for 2 at the right side of the lane, and stand still."
}

test "a cut takes the first screen of each teammate, and leaves a re-screen for the next" {
  keys = "5LLs25LLJs24HHs2Hc"
  first = app_after(keys).plan
  expect first.actions().map(action => action.screened_run()) == [3, none, 3, none]
  expect first.schedule.pictures == [1, 3, 1, 2]

  second = app_after("{keys}Kc").plan
  expect second.actions().map(action => action.screened_run()) == [3, 4, 3, none, none]
  expect second.schedule.pictures == [1, 3, 1, 2, 4]
}

test "the coach can still choose one run for two screens by one player" {
  plan = app_after("2Kc5Js2\r5JJs2\r2Hc").plan
  expect plan.actions().map(action => action.screened_run()) == [none, 0, 0, none]
}

test "after a screen's run is erased, the cut that's left doesn't wait for it, but a new one does" {
  erased = "4Ks22KcHc[e"
  expect pictures_after(erased) == [1, 1]
  expect screen_after("{erased}[").contains("No run uses it yet.")
  expect steps_after(erased, 2) == ["#1 Cut to the right side of the lane."]

  expect pictures_after("{erased}Jc") == [1, 1, 2]
  expect screen_after("{erased}Jc]").contains("It's for C.")
  expect steps_after("{erased}Jc", 2) == [
    "#1 Cut to the right side of the lane.",
    "#2 Wait for 4 to set your screen at the right corner. Cut to the right elbow.",
  ]
}

test "a slipped screen is taken by its player's next run, which can be a spare one" {
  slip = "5LLLJJjjhhs15KKkkcp5"
  expect app_after("{slip}1Lc").plan.schedule.has_circle()

  // The spare cut is drawn before the real one, and erased last.
  mended = "{slip}1kc1Lc[e"
  expect pictures_after(mended) == [1, 2, 3, 4]
  expect not steps_after(mended, 1).any(step => step.contains("screen"))
}

test "the coach can make an action wait for another, and take that back" {
  expect pictures_after("2Kc3Kcw\r") == [1, 2]
  expect screen_after("2Kc3Kcw\r").contains("After A: you said so")
  expect screen_after("2Kc3Kcw\rw").contains("[x] A 2 cuts")
  expect pictures_after("2Kc3Kcw\rw\r") == [1, 1]
  expect app_after("2Kc3Kcw\r[w\r").plan.schedule.is_in_circle == [true, true]
  expect screen_after(each("w", "2Kcw")).contains("Draw two actions")
}

test "erasing one action of a circle frees the rest" {
  expect pictures_after("{circle}e") == [3, 1, 2]
}
