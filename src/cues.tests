import ./sessions {
  app_after, down, fill, fill_all, hand_off_and_fill, rotation, screen_after, steps_after,
}
import ./sheet
import ./team { players }

test "nobody is told to wait as the ball is swung round" {
  expect steps_after("p2p3p1p2p3", 3) == [
    "#2 Catch the pass from 2.",
    "#3 Pass to 1 at the top of the key.",
    "#5 Catch the pass from 2.",
  ]
  plan = app_after("p2p3p1p2p3").plan
  expect not players.any(player => sheet.printed(plan, player).contains("Wait"))
  expect screen_after("p2p3p1\t\t3").contains("#3 Pass to 1")
}

test "a cue stays if its action is only in an earlier picture" {
  expect steps_after("p21KKkkcp4p1", 4).last() == "#3 Wait for 1 to cut. Pass to 1 at the basket."
}

test "nobody is told to wait for a screen that has been used" {
  keys = "5LLLJJjjs1LLdp5KKd"
  expect steps_after(keys, 1) == [
    "#2 Wait for 5 to set your screen at the top of the key. Dribble to the right wing.",
    "#3 Pass to 5 at the top of the key.",
  ]
  expect steps_after(keys, 5)[1..] == ["#3 Catch the pass from 1.", "#4 Dribble to the basket."]
}

test "a run always says where its screen is" {
  expect steps_after("5LLLJJjjs1p51KKkkc", 1) == [
    "#2 Wait for 5 to screen. Pass to 5 at the top of the key.",
    "#3 Wait for 5 to set your screen at the top of the key. Cut to the basket.",
  ]
}

test "a wait that the coach added has no cue if it's already over" {
  expect steps_after("p2p3p13LLKkkcw\r", 3).last() == "#4 Cut to the basket."
}

test "a wait that the coach added says which cut or pass it's for" {
  second_cut = "p21KKkkcHHHc3LLKkkcw{down}{down}\r"
  expect steps_after(second_cut, 3)
    == ["#4 Wait for 1 to cut to the left corner. Cut to the basket."]
  expect steps_after("{second_cut}f", 3)
    == ["#4 Wait for 1 to cut to the right corner. Cut to the basket."]
  expect steps_after("p2p1p34HHHcw{down}{down}\r", 4)
    == ["#4 Wait for 1 to pass to 3. Cut to the basket."]
}

test "a wait that the coach added doesn't repeat a cue that she has anyway" {
  expect steps_after("p21KKkkcp1w{down}\r", 2).last()
    == "#3 Wait for 1 to cut. Pass to 1 at the basket."
}

test "a passer is told which of her receiver's cuts to wait for" {
  keys = "p21KKkkcHHHcLLLcp1"
  step = "#5 Wait for 1 to cut for the 3rd time. Pass to 1 at the basket."
  expect steps_after(keys, 2).last() == step
  expect sheet.printed(app_after(keys).plan, 2).contains(step)
  expect screen_after("{keys}\t\t2").contains("3rd")
  expect steps_after(keys, 1) == [
    "#1 Pass to 2 at the right wing.",
    "#2 Cut to the basket.",
    "#3 Cut to the left corner. Careful: a teammate is near.",
    "#4 Cut to the basket.",
    "#5 Catch the pass from 2.",
  ]
}

test "a cue has no count if the earlier actions that it fits are over" {
  expect steps_after("p21KKkkcp1p21HHHcp1", 2) == [
    "#1 Catch the pass from 1.",
    "#3 Wait for 1 to cut. Pass to 1 at the basket.",
    "#4 Catch the pass from 1.",
    "#6 Wait for 1 to cut. Pass to 1 at the left corner.",
  ]
}

test "a count includes the actions that are over" {
  expect steps_after("p21KKkkcp1p21HHHcJJcp1", 2) == [
    "#1 Catch the pass from 1.",
    "#3 Wait for 1 to cut. Pass to 1 at the basket.",
    "#4 Catch the pass from 1.",
    "#7 Wait for 1 to cut for the 3rd time. Pass to 1 at the left wing.",
  ]
}

test "a wait that the coach added counts just the cuts to that spot, or the passes to that player" {
  expect steps_after("p21KKkkcHHHcLLLc3Lcw{down}\rw{down}{down}{down}\r", 3) == [
    "#5 Wait for 1 to cut to the basket. Wait for 1 to cut to the basket for the 2nd time. Cut to the left elbow.",
  ]
  expect steps_after("p2p1p2p1p24Hcw{down}{down}\r", 4)
    == ["#4 Wait for 1 to pass to 2 for the 2nd time. Cut to the right short corner."]
}

test "a child who fills a spot is told to wait for it to empty" {
  keys = each(fill_all, rotation)
  expect steps_after(keys, 3)
    == ["#2 Wait for 1 to leave the top of the key. Cut to the top of the key."]
  expect steps_after(keys, 5) == ["#2 Wait for 3 to leave the left wing. Cut to the left wing."]
  expect steps_after("{keys}f", 5)
    == ["#2 Wait for 3 to leave the right wing. Cut to the right wing."]
  expect steps_after(fill_all, 1).last()
    == "#3 Wait for 5 to leave the left corner. Cut to the left corner."
  expect steps_after(rotation, 1).last() == "#2 Cut to the left corner."
}

test "the cue names the place that's left, and there's none from two squares away" {
  expect steps_after("2HHhKkkc3LLlKkkc2LLc", 3)
    == ["#2 Wait for 2 to leave the basket. Cut to the basket."]
  expect steps_after("4hhhcHc2Kkkc", 2)
    == ["#2 Wait for 4 to leave the right short corner. Cut to the right corner."]
  expect steps_after("3LlllJcp21KKkkc", 3) == ["#1 Cut to the top of the key."]
}

test "cues for following are in the order of the teammates' numbers" {
  expect steps_after(hand_off_and_fill, 4) == [
    "#3 Wait for 1 to leave the right wing. Wait for 2 to leave the right wing. Cut to the right wing.",
  ]
}

test "a follow has no cue if her other waits and follows already keep her from starting first" {
  keys = "{fill}3HHhKc5LLlllJJjjjc"
  expect screen_after(keys).contains("Follows B: 1 leaves")
    and screen_after(keys).contains("Follows D: 3 leaves")
  expect steps_after(keys, 5)
    == ["#3 Wait for 3 to leave the top of the key. Cut to the top of the key."]
  expect steps_after("{fill}w{down}\r", 3)
    == ["#3 Wait for 1 to cut to the basket. Cut to the top of the key."]
}

test "a move that she has only followed isn't over, so the next from that spot is counted" {
  expect steps_after("{fill}3HHhKc1JJjjc1KKkkc3LLlJc", 3).last()
    == "#4 Wait for 1 to leave the top of the key for the 2nd time. Cut to the top of the key."
}

test "a move within the wing changes spots, and isn't counted as leaving it" {
  expect steps_after("2jjjjc3LLLLllc", 3)
    == ["#1 Wait for 2 to change spots at the right wing. Cut to the right wing."]
  expect steps_after("2kkc2kkc3LLLLllkkc", 3)
    == ["#2 Wait for 2 to change spots at the right wing for the 2nd time. Cut to the right wing."]
  expect steps_after("2kkc2KKHHc3LLLLllkkc", 3)
    == ["#2 Wait for 2 to leave the right wing. Cut to the right wing."]
}
