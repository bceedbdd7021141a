# Basketball Play Board

This is a play board for a youth basketball coach, and it runs in a terminal. You draw cuts,
dribbles, passes and screens on a half court. The board works out who must wait for whom, and splits
the play into numbered pictures. It marks passes that go too near a defender and moves that end too
near a teammate, and it writes each child a sheet with only her own part.

```
 Pick and roll                                      Draw  Pictures  Sheets
 ┌─────────────────┬───────────┬─────────────────┐ Picture 4 of 4
 │   .             │   _____   │             .   │
 │   .             │     O     │             .   │ F: 1 passes to 5. Too near a
 │   .             4           │             . 2 │ defender!
 │   .             │       5   │             .   │
 │    .            │        ▲  │            .    │
 │     .           │          •│           .     │
 │      .          │           • X        .      │
 │       .         │           │F!       .       │
 │     3   .       └───────────┘  •    .         │
 │           .                      •.           │
 │              .        X        .  •           │
 │                 .  .  .  .  .      (1)        │
 │                                               │
 │                                               │
```

That's the last picture of examples/pick-and-roll.json.

## From an empty board to paper
In a terminal of at least 80 columns by 24 rows, build the program and open a new play:

    stet build
    tmp/main give-and-go.json

The board opens on the **Draw** page, with five players spread out and the ball with player 1. Type
these keys to draw a give and go. A capital letter moves the cursor four squares, and a small one
moves it one.

1. Type `p2`, and 1 passes to 2.
2. Type `1KKkkc` to pick player 1, move the cursor up to the basket and draw her cut.
3. Type `3LLlJc`, and 3 cuts to the spot that 1 has left.
4. Type `p1`, and 2 passes the ball back.
5. Press Tab to see the **Pictures** page. The left and right arrows step through its three
   pictures. Press `w` to write them to sheets/give-and-go-pictures.txt, with two courts to a
   printed page.
6. Press Tab again to see the **Sheets** page, where `1` to `5` choose the player. Press `w` to
   write all five sheets, from sheets/give-and-go-player-1.txt to sheets/give-and-go-player-5.txt.
7. Press `q` to quit.

The six files are plain text, and are ready to print. Each sheet has a court with the child's own
arrows, and then her steps, which are numbered by their pictures. Player 2's says:

    Start at the right wing.

    #1 Catch the pass from 1.

    #3 Wait for 1 to cut. Pass to 1 at the basket.

    That's your whole part.

The play is saved as you draw, in play.json if you name no file. To write the pictures and sheets to
another folder, add `--sheets FOLDER`. Press `?` for a list of the keys.

| On the Draw page | Keys |
|-|-|
| Pick a player, and move the cursor | `1`-`5`, and the arrows or `hjkl` (further with Shift) |
| Start her at the cursor, or with the ball | `m`, `b` |
| Cut, dribble or screen to the cursor | `c`, `d`, `s` |
| Pass | `p`, and the receiver's number |
| Place or remove a defender | `x` |
| Select an action, and make it wait for another | `[` `]`, `w` |
| Aim it at the cursor, erase it or move it in the list | `a`, `e`, `<` `>` |
| Name the player or the play | `n`, `t` |
| Flip, undo, redo | `f`, `u`, `U` |

## Who waits for whom
- A player does her own actions and catches in the order that they're listed. So a pass waits until
  its receiver has got there.
- A run, which is a cut or a dribble, waits for its screen, whichever you drew first. The screener
  stays until it's used.
- An action waits for any other that you choose with `w`.
- A player who goes to a teammate's spot *follows* the move that takes that teammate away. She may
  go in the same picture as that move, but never in an earlier one.

A pass that goes too near a defender gets a "!" and a warning. So does a move that ends its picture
too near a teammate, even in a hand-off.

Actions that wait on one another in a circle are shown on red and marked CIRCLE, and those that only
wait on a circle are marked stuck. Neither kind is in any picture, so the pictures' file lists them
at its end. The sheets aren't written until you break the circle.

NOTES.md has the exact rules, including those for the "Wait for" sentences, which are called cues.

## Limits
A screen can't be marked as unused. If the screener slips it, as in `5LLLJJjjhhs15KKkkcp5`, the next
run that you draw for her teammate still takes it, and here `1Lc` would make a circle. To get round
that, first draw the teammate a spare run to take the screen, and erase it once all of her real runs
are drawn: `1kc`, `1Lc`, `[e`. A run that's already drawn never takes a screen by itself, but one
that you add later will.

If the play can't be saved when you quit, it's printed in the terminal. Nobody sees that if the
terminal has been closed, and it doesn't happen if the program is killed or panics.

There's no limit on a play's length. Opening a play, flipping it and writing its pictures and sheets
takes about a fifth of a second for 1,000 actions, two seconds for 10,000 and half a minute for
50,000, as measured with test/large.py.

## What's proved, and what's only tested
`stet prove` checks the claims, which are in the code and in src/proofs/. They hold for every play,
whether it was drawn or read from a file.

- **The ball.** Whoever dribbles or passes is the one player who has the ball, and nobody who cuts
  or screens has it. Each new list of actions is checked against that rule as the program runs, and
  the check is proved right.
- **The pictures.** An action comes after all that it waits for, so a screen is set before its run.
  It's never ahead of a move that it follows, and otherwise it's as early as it can be. A player
  moves from one picture to the next only by her own cut, dribble or screen.
- **Circles.** An action counts as in a circle just if it must wait for itself. It's left out of the
  pictures just if it's in a circle or waits on one, and following never makes a circle.
- **Warnings.** A pass or a move counts as too near just when NOTES.md says that it is.
- **Edits.** A new run never takes two screens by one player. Erasing or moving an action never ties
  a screen or a wait to a different action. A flip mirrors the play, and changes nothing else.
- **The sheets.** A child has one step for each of her scheduled actions and catches, in order. If
  the children do those in order and go by their cues, nobody starts too soon. The child with the
  ball is never told to wait for a pass or a dribble, and nobody is told to wait for a teammate to
  leave a spot unless she does. The names of spots, the order of cues and which kind of cue a wait
  gets are only tested.
- **Printing.** The lines that are made for the pictures' file have a caption for every action.
  Writing the pictures or the sheets succeeds only if each file was saved. The files' names, and
  joining those lines into one text, are only tested.
- **Arrowheads.** Each arrowhead or screen's bar is given a cell that isn't listed as occupied.
  Making that list, and there always being room, are only tested.
- **Saving.** A change counts as saved only once writing it has succeeded. If one isn't saved at the
  end, the program prints to the terminal and exits with 1. That it's your latest play that is
  written or printed is only tested.

The proofs are about what the board works out. How that's shown on the screen and on paper is only
tested, and so are the keys, undo, reading a play back and not writing over another program's
change. `stet test --scripts` runs the tests. Many of them use generated plays and compare the
answers with slow, plain models, and saving is tested with crashes, a full disk and two boards on
one file.

The proofs don't say that the program can't hang or panic. Indexes and arithmetic that the compiler
can't prove safe are checked as the program runs.
