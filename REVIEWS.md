# Reviews

## 2027-01-09, at 5de9bb0
Everything was tried on the built program, through a terminal. Keys are in backquotes, and begin on
a new board.

### Bugs, worst first
**1. A picture can lose an arrow, or the tip that tells a screen from a cut.** A picture should show
each of its actions. NOTES.md lets off only a hand-off on one square and a dribble of one square
sideways, and the legend says that a cut ends in ► and a screen in ┫. All of these are the same on
the Pictures page and in the printed file, and the captions are right.
- `2kx2kkc`, Tab, `w`: 2 cuts two squares, past her defender. Picture 1 has no line, tip or letter,
  so its court shows nobody moving. Nor is there an arrow on the Draw page or on her sheet. The
  caption, "A: 2 cuts to the right wing.", can't make up for it, since she's on that wing already.
  `kxkd` does the same for a dribble.
- `5LLLJJjjhhmjs1`, Tab, `w`: 5 steps up to screen on the ball's left, and nothing is drawn for it.
  After `f`, the same screen is drawn, as ┻.
- `5LLx5LLls2`, Tab, `w`: 5 runs nine squares, and screens just past a defender. Her arrow is
  `5━━━━━━━A━━━━━━━X`, with no bar. The cut `5LLx5LLlc` has the very same court, with no arrowhead,
  so the paper, which has no colors, draws the two alike.

**2. The Draw page can leave out what a move follows.** Type `p21KKkkc4Hc4Lc4Hc4Lc4Hc4Lc4Hc3LLlJc`,
and with `w` make J wait for each of C to I. The details should have "Follows B: 1 leaves", as
README.md says, and NOTES.md gives them an extra row for it. They end with "After I: you said so …"
instead, even in a window of 120 by 50 whose list is mostly empty. With six waits the line is there.
Her sheet has the cue either way.

### For the owner to decide
NOTES.md allows each of these, but each could hurt a coach.
- **Work can be lost unseen if the window is closed.** Type `p2p3`, let it save, and copy another
  play over play.json. The board says nothing until the next change or the end. If she then closes
  the terminal, the play is printed where nobody can see it, and no file has it. Rule 7 says that
  she's always told. Should the board warn her sooner, or keep a copy in a file?
- **A play with a circle is printed with no warning on the screen.** After
  `5LLs25LLJs2HcKc[eJc`, Tab, `w`, "Wrote the pictures in …" takes the place of the circle's warning.
  The paper has "Picture 1 of 1" and a "Where everyone ends up" that leave out three of the four
  actions. Only the list at its end says so. This is the open question in NOTES.md. That circle
  comes just from redrawing a re-screen's first cut.
- **Two plays with one file name share their pictures' file.** Writing those of b/flex.json
  replaces those of a/flex.json without asking. That was settled for the sheets, before there were
  printed pictures.
- **Sheets and pictures can be from different versions of a play.** Each `w` leaves the other's
  files alone, and a refusal leaves the old sheets. Nothing on the paper shows that a sheet's "#2"
  is no longer picture 2.

### What was tried, and held
- 300 random plays of up to 30 actions, with circles, shared squares, and titles that look like
  headings or captions. Each printed picture matched its page at 80 by 24, each action was printed
  once, the form feeds were in place, and two flips gave the same file.
- 120 runs of 1,500 random keys. None panicked, and each saved play opened again.
- Files that were empty, cut short, doubled, or had an unknown or repeated field were refused and
  left alone. Also a file replaced or removed while open, two boards on one file, links to the play
  and to the folder, a link from the pictures' file to the play, and odd names of files and folders.
- Signals, a closed terminal and Ctrl-Z just after a change, Ctrl-C in a question, a resize while
  typing a name, odd and pasted names, and no terminal at all.
- test/large.py took 0.15 s for 1,000 actions, 1.5 s for 10,000 and 25 s for 50,000.
