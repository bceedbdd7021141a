import ./samples { legend }
import ./sessions { app_after, fill_all }

// The lines of the printed pictures after these keys, with "(court)" in place of each court.
fn outline_after(keys: Str) -> List<Text> {
  paper = text(app_after(keys).plan)
  paper.lines().filter_map(line => {
    if line.starts_with(" ┌") { return Text("(court)") }
    if line.starts_with(" ") { none } else { Text(line) }
  })
}

test "the printed pictures have a legend, and each one's heading, court and captions" {
  (keys, side) = each((fill_all, "left"), ("{fill_all}f", "right"))
  expect outline_after(keys) == [
    legend,
    "",
    "Picture 1 of 3",
    "(court)",
    "A: 1 passes to 2.",
    "",
    "Picture 2 of 3",
    "(court)",
    "B: 1 cuts to the basket.",
    "C: 3 cuts to the top of the key.",
    "D: 5 cuts to the {side} wing.",
    "",
    "\x0cPicture 3 of 3",
    "(court)",
    "E: 1 cuts to the {side} corner.",
    "",
    "Where everyone ends up",
    "(court)",
  ]
}

test "with nothing drawn, just the title, the legend and the finish are printed" {
  finish: List<Text> = [legend, "", "Where everyone ends up", "(court)"]
  expect outline_after("") == finish and outline_after("tFlex\r") == ["Flex"] + finish
}

test "every second heading from the third begins a page" {
  expect outline_after("p2p1p2p1p2p1").filter(line => line.contains("\x0c"))
    == ["\x0cPicture 3 of 6", "\x0cPicture 5 of 6", "\x0cWhere everyone ends up"]
}

test "a printed caption has its warning on the same line, until the play is mended" {
  keys = "2HHhKkkc3LLlKkkc"
  expect outline_after(keys)[2..] == [
    "Picture 1 of 1",
    "(court)",
    "A: 2 cuts to the basket. Too near a teammate!",
    "B: 3 cuts to the basket. Too near a teammate!",
    "",
    "Where everyone ends up",
    "(court)",
  ]
  expect outline_after("{keys}\t\t\t2LLc")[2..] == [
    "Picture 1 of 2",
    "(court)",
    "A: 2 cuts to the basket.",
    "",
    "Picture 2 of 2",
    "(court)",
    "B: 3 cuts to the basket.",
    "C: 2 cuts to the right short corner.",
    "",
    "\x0cWhere everyone ends up",
    "(court)",
  ]
}

test "a circle, and what waits on it, is printed after the pictures and in none of them" {
  expect outline_after("2Kc3Kcw\r[w\rp2HJkkx4Hc")[2..] == [
    "Picture 1 of 1",
    "(court)",
    "D: 4 cuts to the right short corner.",
    "",
    "Where everyone ends up",
    "(court)",
    "",
    "These wait on one another in a circle, so are in no picture:",
    "A: 2 cuts to the right wing.",
    "B: 3 cuts to the left wing.",
    "",
    "These are stuck waiting on a circle, so are in no picture:",
    "C: 1 passes to 2. Too near a defender!",
  ]
}
