# Reviews

## 2027-01-09, again, at 38cc9dc
The code is as it was for the review below, whose findings are still open. This one looked mostly at
the children's sheets, read as a child would. Everything was tried on the built program, through a
terminal. Keys are in backquotes, and begin on a new board.

### Bugs, worst first
**1. A child is told to wait for a teammate to leave, when that teammate is told to stand still.**
It happens when a player screens where she's standing, and a teammate's run ends beside her. A cue
should be something that will happen, and rule 12 says that following never leaves children waiting
on one another in a circle. NOTES.md does say that a player's "next move leaves a place", but this
screener goes nowhere, and the board lets a teammate stand beside a screen. So the runner needs no
cue, or one that's true. The board shows no circle or warning, and writes the sheets.
- `5s23KKjjhc`, Tab, Tab, `w`. 3's sheet has "#1 Wait for 5 to leave the left corner." All that 5
  does is "#1 Set a screen for 2 at the left corner, and stand still." So 3 never goes. The Draw
  page says "Follows A: 5 leaves".
- `3KKjjhc5s3`, Down, Enter, `LLc5LLkc`, Tab, Tab, `w`. 3 walks down to 5, and cuts off her screen.
  3's first step is "Wait for 5 to leave the left corner." 5 leaves only at "#3 Wait for 3 to use
  your screen." Each waits for the other, though the pictures show the play running to its end.

**2. On a sheet's diagram, a pass can be drawn as a cut.** It happens when she passes and then runs
the same way. By the legend under it, the pass should be dotted. The steps' words are right. The
review below found arrows hidden by a defender or the ball, but here it's by her own later arrow.
- `2Jmp21LLLc`, Tab, Tab, `w`. 1's sheet has `(1)━━━━━#1━#2━━━━►━₂━━━► ₁`. There's no dot, so #1
  reads as a cut to 2.
- `2Jmp21LLs2`, a pass and then a screen on the ball, has `(1)━━━━#2━#1━━━┫•₁ ₂`. The pass is one
  dot with no arrowhead, and its number is on the screen's line.

### For the owner to decide
README.md or NOTES.md allows each of these, but each could hurt a coach or a child.
- **"Leave the right wing" also means a move within that wing.** After `2jjjjc3LLLLllc`, 3 is told
  "Wait for 2 to leave the right wing.", and 2's only step is "Cut to the right wing." After
  `2kkc2KKHHc3LLLLllkkc`, 3 waits for 2 to leave it "for the 2nd time", and 2 leaves it once. A
  child who takes the words as they're written never goes. Should such a cue have other words?
- **A screen can't be left unused on purpose, as in a slip.** In `5LLLJJjjhhs15KKkkcp5`, 5 screens,
  slips to the basket and gets the ball, and all is well. But 1's next cut, `1Lc`, takes that screen
  without asking, which makes a circle, and the sheets are refused. No key unties a screen. What
  worked was to draw a spare dribble to take the screen, and erase it last.
- **On a cut out and back, the numbers can seem swapped.** After `4HHHc4LLLc`, 4's sheet has
  `₄━◄━━━━━━━#2━#1━━━━━━━►━4`, where each number is on the side of the other cut's arrowhead.
- **An edit can leave a cut that goes nowhere,** though drawing one is refused. After `2Hc2Lc[e`,
  the picture has `2▲`, as if she set off for the baseline, and her sheet says "Start at the right
  wing." and then "#1 Cut to the right wing."

### What was tried, and held
- 600 random, crowded plays of up to 16 actions, of which 572 had no circle. Five simulated children
  acted on their printed sheets, in random orders. They always finished if any move counted as
  leaving. If a screen on the spot didn't count, they stalled in 38 plays (bug 1). If a move to a
  spot of the same name didn't either, they stalled in 130.
- In those plays, a flip swapped just "left" and "right" in the steps, and undo gave them back.
- 40 runs of 150 random keys on the example, each undone to the start and redone to the end.
- Tab, readline's keys and pastes while typing a name, a paste on the Draw page, function keys, a
  long list in the `w` question, scrolling a long sheet, and names of 500 wide characters.
- Files with a byte order mark, CRLF, UTF-16, deep nesting, numbers out of range, a repeated wait or
  an action that waits for itself. Each was opened or plainly refused, and kept its permissions.
- Odd arguments, a play whose folder is made only after a save has failed, and `LANG=C`, `NO_COLOR`
  and `TERM=dumb`, which left the printed pictures the same.

## 2027-01-09, at 5de9bb0
Everything was tried on the built program, through a terminal. Keys are in backquotes, and begin on
a new board.

### Bugs, worst first
**1. A picture can lose an arrow, or the tip that tells a screen from a cut.** A picture should show
each of its actions. NOTES.md lets off only a hand-off on one square and a dribble of one square
sideways, and the legend says that a cut ends in ► and a screen in ┫. All of these are the same on
the Pictures page and in the printed file, and the captions are right.
- `2kx2kkc`, Tab, `w`: 2 cuts two squares, past her defender. Picture 1 has no line, tip or letter,
  so its court shows nobody moving. Nor is there an arrow on the Draw page or on her sheet. The
  caption, "A: 2 cuts to the right wing.", can't make up for it, since she's on that wing already.
  `kxkd` does the same for a dribble.
- `5LLLJJjjhhmjs1`, Tab, `w`: 5 steps up to screen on the ball's left, and nothing is drawn for it.
  After `f`, the same screen is drawn, as ┻.
- `5LLx5LLls2`, Tab, `w`: 5 runs nine squares, and screens just past a defender. Her arrow is
  `5━━━━━━━A━━━━━━━X`, with no bar. The cut `5LLx5LLlc` has the very same court, with no arrowhead,
  so the paper, which has no colors, draws the two alike.

**2. The Draw page can leave out what a move follows.** Type `p21KKkkc4Hc4Lc4Hc4Lc4Hc4Lc4Hc3LLlJc`,
and with `w` make J wait for each of C to I. The details should have "Follows B: 1 leaves", as
README.md says, and NOTES.md gives them an extra row for it. They end with "After I: you said so …"
instead, even in a window of 120 by 50 whose list is mostly empty. With six waits the line is there.
Her sheet has the cue either way.

### For the owner to decide
NOTES.md allows each of these, but each could hurt a coach.
- **Work can be lost unseen if the window is closed.** Type `p2p3`, let it save, and copy another
  play over play.json. The board says nothing until the next change or the end. If she then closes
  the terminal, the play is printed where nobody can see it, and no file has it. Rule 7 says that
  she's always told. Should the board warn her sooner, or keep a copy in a file?
- **A play with a circle is printed with no warning on the screen.** After
  `5LLs25LLJs2HcKc[eJc`, Tab, `w`, "Wrote the pictures in …" takes the place of the circle's warning.
  The paper has "Picture 1 of 1" and a "Where everyone ends up" that leave out three of the four
  actions. Only the list at its end says so. This is the open question in NOTES.md. That circle
  comes just from redrawing a re-screen's first cut.
- **Two plays with one file name share their pictures' file.** Writing those of b/flex.json
  replaces those of a/flex.json without asking. That was settled for the sheets, before there were
  printed pictures.
- **Sheets and pictures can be from different versions of a play.** Each `w` leaves the other's
  files alone, and a refusal leaves the old sheets. Nothing on the paper shows that a sheet's "#2"
  is no longer picture 2.

### What was tried, and held
- 300 random plays of up to 30 actions, with circles, shared squares, and titles that look like
  headings or captions. Each printed picture matched its page at 80 by 24, each action was printed
  once, the form feeds were in place, and two flips gave the same file.
- 120 runs of 1,500 random keys. None panicked, and each saved play opened again.
- Files that were empty, cut short, doubled, or had an unknown or repeated field were refused and
  left alone. Also a file replaced or removed while open, two boards on one file, links to the play
  and to the folder, a link from the pictures' file to the play, and odd names of files and folders.
- Signals, a closed terminal and Ctrl-Z just after a change, Ctrl-C in a question, a resize while
  typing a name, odd and pasted names, and no terminal at all.
- test/large.py took 0.15 s for 1,000 actions, 1.5 s for 10,000 and 25 s for 50,000.
