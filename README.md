# Basketball Play Board

Draw cuts, dribbles, passes and screens on a half court in your terminal. The board works out who
must wait for whom, splits the play into numbered pictures, marks passes that go too near a
defender, and writes each child a sheet with only her own part.

```
 Pick and roll                                      Draw  Pictures  Sheets
 ┌─────────────────┬───────────┬─────────────────┐ Picture 4 of 4
 │   .             │   _____   │             .   │
 │   .             │     O     │             .   │ F: 1 passes to 5. Too near a
 │   .             4           │             . 2 │ defender!
 │   .             │       5   │             .   │
 │    .            │        ▲  │            .    │
 │     .           │          •│           .     │
 │      .          │           • X        .      │
 │       .         │           │F!       .       │
 │     3   .       └───────────┘  •    .         │
 │           .                      •.           │
 │              .        X        .  •           │
 │                 .  .  .  .  .      (1)        │
 │                                               │
 │                                               │
```

## Running it
It needs a terminal of at least 80 by 24.

    stet build
    tmp/main examples/pick-and-roll.json    # or any file name, for a new play

The play is saved as you draw, in play.json if you name no file. Tab goes through three pages:
**Draw**, **Pictures** and **Sheets**. On the last, `w` writes five text files to print, in sheets/
or the folder that `--sheets` names. `?` lists every key, and `q` quits.

| On the Draw page | Keys |
|-|-|
| Pick a player, and move the cursor | `1`-`5`, and the arrows or `hjkl` (further with Shift) |
| Start her at the cursor, or with the ball | `m`, `b` |
| Cut, dribble or screen to the cursor | `c`, `d`, `s` |
| Pass | `p`, and the receiver's number |
| Place or remove a defender | `x` |
| Select an action, and make it wait for another | `[` `]`, `w` |
| Aim it at the cursor, erase it or move it in the list | `a`, `e`, `<` `>` |
| Name the player or the play | `n`, `t` |
| Flip, undo, redo | `f`, `u`, `U` |

For a give and go on a new board, type `p2` to pass, `1KKkkc` to cut to the basket, and `p1`.

## Who waits for whom
- A player does her own actions and catches in the order that they're listed. So a pass waits until
  its receiver has got there.
- A run waits for its screen, whichever you drew first, and the screener stays until it's used.
- An action waits for any other that you choose with `w`.

Actions that wait on one another in a circle are shown on red and marked CIRCLE. Those that only
wait on a circle are marked stuck. Neither kind is in any picture.

## Cues on a sheet
A step begins with a "Wait for" sentence for what she has to watch for. There's none for an action
that one of her earlier jobs, a catch included, already had to wait for, directly or through other
actions. But a run that uses a screen always says "Wait for 5 to set your screen at ...", since
that's how she learns where it is.

The cue for a wait that you added says which action it is, as in "Wait for 1 to cut to the left
corner." or "Wait for Ava (1) to pass to 3." If that action is already her cue at that step, as her
screen, the run that she screens for or her receiver getting there, she gets that sentence alone.

Two actions of one teammate may still read alike, such as two cuts to the basket, and the sheet
doesn't say which is meant. Nor does a passer's own cue, "Wait for 1 to cut.", though her next
sentence says where her receiver will be.

## What's proved
These hold for every play, whether it was drawn or read from a file. src/promises.stet,
src/sheet_promises.stet and src/rules.stet state most of them.

- In each picture, whoever dribbles or passes is the one player who has the ball, and nobody who
  cuts or screens has it. Each new list of actions is checked against that rule, and the check is
  proved to accept just those that keep it and that name real teammates, runs and actions.
- An action is in a picture only if all that it waits for is in an earlier one. So a screen is set
  before its run, nobody has two jobs at once, and a circle is never scheduled.
- Each action is in the earliest picture that its waits allow, and is left out only if something
  that it waits for is left out too.
- The jobs that are chosen for a child's sheet are all of her scheduled actions and catches, in
  order, and no others.
- Apart from her screen, a cue is chosen for just those of a step's waits that aren't over. A wait
  is over if it's for one of her earlier jobs, or for something that one of those had to wait for.
- No cue is chosen that makes the child with the ball wait for a pass or a dribble.
- If every child does her jobs in order and waits for the actions that were chosen as her cues,
  nobody starts before something that she has to wait for, however early or late the others are.
  This assumes that she can tell which action a cue means. A cue's words are only tested.
- Flipping twice gives back the same play, and a defender reaches as far on one side as the other.

## What's only tested
- Against plain models, on generated input: which actions are highlighted as a circle, where arrows
  and players are, that the ball shown moves only by a pass, and which passes a defender can reach.
- That one flip mirrors the arrows and the sheets, and keeps the pictures and the marked passes.
- That a screen or a wait stays tied to the right action as others are drawn, erased or moved.
- Against a model too: that each cue is on its step once and in the right words, and that a run
  always says where its screen is.
- The other words on the sheets, the drawing, the keys and undo.
- Saving, with crashes, a full disk and two boards on one file.

There's no limit on a play's length. One of 10,000 actions opens, flips and prints in under a
second, and one of 100,000 in about 40 seconds.
