# Basketball Play Board

Draw cuts, dribbles, passes and screens on a half court in your terminal. The board works out who
must wait for whom, splits the play into numbered pictures, marks passes that go too near a
defender and moves that end too near a teammate, and writes each child a sheet with only her own
part.

```
 Pick and roll                                      Draw  Pictures  Sheets
 ┌─────────────────┬───────────┬─────────────────┐ Picture 4 of 4
 │   .             │   _____   │             .   │
 │   .             │     O     │             .   │ F: 1 passes to 5. Too near a
 │   .             4           │             . 2 │ defender!
 │   .             │       5   │             .   │
 │    .            │        ▲  │            .    │
 │     .           │          •│           .     │
 │      .          │           • X        .      │
 │       .         │           │F!       .       │
 │     3   .       └───────────┘  •    .         │
 │           .                      •.           │
 │              .        X        .  •           │
 │                 .  .  .  .  .      (1)        │
 │                                               │
 │                                               │
```

## Running it
It needs a terminal of at least 80 by 24.

    stet build
    tmp/main examples/pick-and-roll.json    # or any file name, for a new play

The play is saved as you draw, in play.json if you name no file. Tab goes through three pages:
**Draw**, **Pictures** and **Sheets**. On the last, `w` writes five text files to print, in sheets/
or the folder that `--sheets` names. On the Pictures page, `w` writes all of the pictures to one
text file in that folder, with two courts to a printed page. `?` lists the other keys, and `q`
quits.

| On the Draw page | Keys |
|-|-|
| Pick a player, and move the cursor | `1`-`5`, and the arrows or `hjkl` (further with Shift) |
| Start her at the cursor, or with the ball | `m`, `b` |
| Cut, dribble or screen to the cursor | `c`, `d`, `s` |
| Pass | `p`, and the receiver's number |
| Place or remove a defender | `x` |
| Select an action, and make it wait for another | `[` `]`, `w` |
| Aim it at the cursor, erase it or move it in the list | `a`, `e`, `<` `>` |
| Name the player or the play | `n`, `t` |
| Flip, undo, redo | `f`, `u`, `U` |

For a give and go on a new board, type `p2` to pass, `1KKkkc` to cut to the basket, and `p1`.

## Who waits for whom
- A player does her own actions and catches in the order that they're listed. So a pass waits until
  its receiver has got there.
- A run waits for its screen, whichever you drew first, and the screener stays until it's used.
- If you draw a screen and a re-screen first, the next two runs that you draw take one each.
- An action waits for any other that you choose with `w`.

Actions that wait on one another in a circle are shown on red and marked CIRCLE. Those that only
wait on a circle are marked stuck. Neither kind is in any picture, so the printed pictures list them
at the end.

A screen can't be marked as unused. If the screener slips it, as in `5LLLJJjjhhs15KKkkcp5`, the next
run that you draw for her teammate still takes it, and here `1Lc` would make a circle. To get round
that, first draw the teammate a spare run to take the screen, and erase it once all of her real runs
are drawn: `1kc`, `1Lc`, `[e`. A run that's already drawn never takes a screen, but one that you add
later will.

## Filling a spot
A cut, dribble or screen that ends on or beside a teammate's place *follows* the move that takes
her off that square. It may be in the same picture as that move, but never an earlier one, and the
Draw page says "Follows B: 1 leaves". When players rotate, the first listed leads. NOTES.md has the
exact rule.

A move that's still on or beside a teammate when its picture ends, as in a hand-off, gets a "!" and
a warning in its caption and on her sheet. A screen is meant to be beside a teammate, so for both
rules only its own square counts.

## Cues on a sheet
A step begins with a "Wait for" sentence for what she has to watch for. There's none for an action
that one of her earlier jobs, a catch included, already had to wait for, directly or through other
actions. But a run that uses a screen always says "Wait for 5 to set your screen at ...", since
that's how she learns where it is.

The cue for a wait that you added says which action it is, as in "Wait for 1 to cut to the left
corner." or "Wait for Ava (1) to pass to 3." If that action is already her cue at that step, as her
screen, the run that she screens for or her receiver getting there, she gets that sentence alone.

After those comes "Wait for 1 to leave the top of the key." for each move that the step follows,
unless its other waits and follows already keep it from starting first. Those words fit each of 1's
moves from a spot of that name to a spot of another name. If both spots have one name, the cue is
"Wait for 1 to change spots at the top of the key.", which fits each of her moves between two
different squares of that name. A move that she has only followed isn't over.

A cue's words fit each action that they're true of. "Wait for 1 to cut." fits all of 1's cuts, and
"Wait for 5 to set your screen at the left block." fits 5's screens for this child at any spot of
that name. If they fit an earlier action that isn't over for her, the cue says which it means, as in
"Wait for 1 to cut for the 3rd time." That counts every action that fits from the start of the play,
over or not. "Wait for 2 to use your screen." fits just the one run, so it never has a count.

## What's proved
These hold for every play, whether it was drawn or read from a file. The numbers are those of the
rules in NOTES.md. Most are stated in the files of src/proofs/ that end in `promises` or `rules`.

The proofs are about what the board works out. How it's shown, on the screen or on paper, is only
tested: the courts, arrows, highlights and "!" marks, the words of a caption, and the layout. So is
what each key does.

**The ball (1).** In each picture, whoever dribbles or passes is the one player who has the ball,
and nobody who cuts or screens has it. Each new list of actions is checked against that rule as the
program runs, and the check is proved to accept just those that keep it and that name real
teammates, runs and actions.

**Waits and screens (2, 10).**
- An action is in a picture only if all that it waits for is in an earlier one. So a screen is set
  before its run, and nobody has two jobs at once. Each is in the earliest picture that its waits
  and follows allow.
- From each teammate, a new cut or dribble takes just the first screen in the list that's for its
  player and has no run, and so never two by one player.
- Erasing or moving an action leaves every screen and wait tied to the action that it was tied to,
  or to none if that's the one erased. That an edit which keeps the rules is accepted is only
  tested.

**Following (12).**
- A move follows just the moves that NOTES.md says, and is never in an earlier picture than those.
  Each of those ends on another square than it began on.
- Following leaves no action out of the pictures, and is never part of a circle. The actions in the
  pictures can be done one at a time, each after all that it waits for or follows.

**Circles (3).**
- An action counts as in a circle just if it must wait for itself, directly or through others.
- An action is in no picture just if it's in a circle or waits on one.
- Sheets are refused, and none is written, just if some action is in no picture.

**Pictures (3).** The actions that are chosen for a picture are just those scheduled in it, and no
picture is empty. Players begin on their starting spots, each action begins where its player is, and
she moves from one picture to the next only by her own cut, dribble or screen.

**Tips (15).** Each arrow's tip is given a cell that isn't among those listed as occupied, and where
tips may not overlap, a cell of its own. The rest of rule 15 is only tested: listing the cells of
the players, defenders, ball and small numbers, that there's always room, and drawing the tip there.

**Printed pictures (13).**
- The lines that are made for printing have a caption for every action, even one that's in no
  picture. Each picture gets the captions of just its own actions, in order. Putting the pictures in
  order, and joining the lines into the file's text, are only tested.
- Writing the pictures saves just one file, and succeeds only if that was saved. That it isn't the
  play's file or a sheet's is only tested.

**Sheets (4, 8, 9, 14).**
- A child's instructions are her start, one step for each of her scheduled actions and catches, in
  order, and a last line, which says that there may be more just if an action is in no picture.
- A step is, word for word, its picture's number and then either her catch, or else her cues, what
  she does and where, and a warning just if it's a marked pass or move. What a spot is called is
  only tested, and so are the endings of "2nd" and "11th", the order of the cues, and which kind of
  "Wait for" sentence a wait gets.
- Apart from her screen, a cue is chosen for just those of a step's waits that aren't over. A wait
  is over if it's for one of her earlier jobs, or for something that one of those had to wait for.
- A move that a step follows has a cue just if the step's other waits and follows, directly or
  through others, don't keep it from starting first.
- A cue says "Wait for 2 to leave" only if its action takes 2 from the spot that it names to one of
  another name.
- A cue has a count just if its words fit an earlier action that isn't over. The count is its
  action's place among all those that fit.
- No cue is chosen that makes the child with the ball wait for a pass or a dribble.
- A cue points to the action that it counts, or else to the first that fits its words and isn't
  over. That's always the action that it was chosen for, except for a screen that's already over.
- Say that each child does her jobs in order, and waits until the action that each cue points to has
  finished, or for a move that she follows, until it has started. Then nobody starts too soon for a
  wait or a follow, however early or late the others are.
- When writing succeeds, each player's sheet has been saved. That the five go to different files is
  only tested.

**Marked passes (5).** A pass counts as too near just if some point of the ball's straight path is
within 3 feet of a defender. That path runs between the spots that its picture has for the passer
and the receiver. Nothing else counts as too near a defender.

**Marked moves (11).** A move counts as crowded just if it's in a picture, and its player's place
clashes with a teammate's as that picture ends. Those places are on the spots that the next picture
shows. Nothing else counts as crowded.

**Flipping (6).** A flip puts every starting spot, arrow and defender as far to the other side, and
changes nothing else in the play. The pictures, the circles, who follows whom and the marked passes
and moves stay the same, and flipping twice gives back the same play.

**Saving (7).** A change counts as saved only once writing it has succeeded. If a change still isn't
saved at the end, the program prints to the terminal and exits with 1. That holds after a signal
too, but not after a kill or a panic. The rest of rule 7 is only tested: that it's her latest play
that is written to her file or printed, and that the board notices at the end if the file was
replaced or removed. If the terminal has been closed, nobody sees what's printed.

The proofs don't say that the program can't hang or panic. Indexes and arithmetic that the compiler
can't prove safe are checked as the program runs.

## What's only tested
- On generated plays: that the pages show the circles, marks, captions and paragraphs that were
  worked out, and that the paper has her paragraphs word for word. Also that the players, defenders
  and ball can be seen on shared squares, and so can where each player ends up, that no arrow's
  label is partly covered or has an X in it, and that putting moves off to follow others comes to an
  end.
- On generated plays: that a picture has just one tip of the right kind for each action, near its
  end, and that only another tip hides one on the Draw page or a sheet. Also that lines of different
  kinds take turns where they run along one another.
- On generated plays: that each printed picture has the same heading, court and captions as the
  Pictures page (13), that the form feeds are in their places, and that no action is printed twice.
- That the Draw page shows the selected move's follows and warning, however many waits it has.
- Against plain models: that the ball shown moves only by a pass, that each cue is on its step once
  and for the right reason, and that a run always says where its screen is.
- That a flip swaps "left" and "right" in the names of spots, and so on the sheets.
- That the search for circles ends, on every way for four actions to wait and on a very long circle.
- The drawing of arrows and of a sheet's diagram, the sheets' file names, the keys and undo, and
  that canceling a question changes nothing.
- That a play reads back as it was saved, and that another program's change isn't written over.
  Saving is also tested with crashes, a full disk, failed syncs and two boards on one file.

There's no limit on a play's length. One of 1,000 actions opens, flips and prints in a fifth of a
second, one of 10,000 in two or three seconds, and one of 50,000 in about a minute. Writing the
pictures takes another half a second for 10,000 actions, and about eight seconds for 50,000.
