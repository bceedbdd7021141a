# Notes

## Open questions
None.

## Rules that must always hold
1. Exactly one player has the ball between passes, and only she dribbles or passes.
2. A screen is set in an earlier picture than the run that uses it.
3. Actions that wait on one another in a circle are highlighted, and are never in a picture.
   Everything that can be done is in one.
4. A child's sheet has all of her own part, in order, and nobody else's.
5. A pass is marked exactly when it goes too near a defender.
6. Flipping a play swaps left and right, and changes nothing else.
7. The coach's work is never lost without her being told.
8. A child who has the ball is never told to wait for a teammate to pass or dribble.
9. A child who goes by her sheet never starts before something that she has to wait for is finished,
   or before a move that she follows has started, whichever cues are left out. She goes at the
   action that a cue counts, or else at the first that fits it and isn't over.
10. Drawing a cut or dribble never ties two screens by one player to it.
11. A move is marked exactly when its picture ends with its player's place clashing with a
    teammate's.
12. Following never keeps an action out of the pictures, and never leaves children waiting on one
    another in a circle.
13. The pictures' file has every action that the coach has drawn, and each of its pictures shows
    just what the Pictures page shows for that number.
14. A child is told to wait for a teammate to leave a spot only if that teammate's move goes from
    there to a spot of another name.
15. Every action in a picture has a tip of its own kind that can be seen, on the page and on paper.

## Other rules

### The court and the ball
- The court is a grid of two-foot squares. Players and a defender may share one, and may stand on
  the lines. Left and right are those of a player who faces the basket.
- The player with the ball may not cut or screen, since that would be traveling. An edit that would
  break rule 1 is refused, such as erasing a pass that a later dribble needs.
- A pass is too near a defender who is within 3 feet of the ball's straight path, including its two
  ends. Defenders stand still for the whole play.

### Screens
- A screen has no run if it's drawn before its run, or if its run is erased. Until it has one, it's
  scheduled, and holds nobody. A screener may catch and pass while she holds her screen.
- From each screener, a new cut or dribble takes the first screen in the list that's for its player
  and has no run. A run that's already drawn takes a screen only if the coach chooses it, and she
  may choose one run for two screens by one player. So a re-screen for "Her next run, which isn't
  drawn yet" goes to the run after that, if the earlier screen has no run either. And redrawing the
  first of a re-screen's two cuts makes a circle, as in `5LLs25LLJs2HcKc[eJc`, since the new cut
  takes the first screen but is listed last. Moving it up with `<` mends the play.

### Following and crowding
- A move is a cut, dribble or screen. A player's places are her starting spot and the end of each of
  her moves. A place is left by her next move that ends on another square. Two teammates' places
  clash if they're on one square, or if their squares touch, even at a corner, and neither is a
  screen.
- Of each teammate's starting spot and the ends of her moves that are listed earlier, take the last
  that clashes with a move's end. The move follows the one that leaves that place, wherever it's
  listed, unless that one is in no picture, or already waits for it or follows it, directly or
  through others. Moves are settled from the bottom of the list up, so the first listed leads a
  rotation. A move that's in no picture may still follow one that's in a picture.
- A marked move has its warning in its caption and on her sheet, which is still written. Starting
  spots, and moves in no picture, are never marked.

### Sheets
- A sheet names a teammate only as the other end of her pass or screen, or in her cue to go. A cue
  that says where a teammate goes, or whom she passes to, isn't someone else's part.
- An action is over for a child if it's one of her earlier jobs, a catch included, or if one of
  those had to wait for it, directly or through others. A move that she has only followed isn't
  over. A step has a cue for each of its waits that isn't over. But a run always says "Wait for 5 to
  set your screen at ...", since that's how she learns where it is.
- The cue for a wait that the coach added says which action it is, as in "Wait for 1 to cut to the
  left corner." or "Wait for Ava (1) to pass to 3." If that action is already her cue at that step,
  as her screen, the run that she screens for or her receiver getting there, she gets that alone.
- After those comes a cue for each move that the step follows, in the order of the teammates'
  numbers, unless its other waits and follows already keep it from starting first. "Wait for 1 to
  leave the top of the key." fits each of 1's moves from a spot of that name to a spot of another
  name. If both spots have one name, the cue is "Wait for 1 to change spots at the top of the key.",
  which fits each of her moves between two different squares of that name.
- A cue's words fit each action that they're true of. "Wait for 1 to cut." fits all of 1's cuts, and
  "Wait for 5 to set your screen at the left block." fits 5's screens for this child at any spot of
  that name. If they fit an earlier action that isn't over, the cue says which it means, as in "Wait
  for 1 to cut for the 3rd time." That counts every action that fits from the start of the play,
  over or not. A screen that's over has no count, and nor has "Wait for 2 to use your screen.",
  which fits just the one run.

### Drawing
- Players and a defender who share a square are drawn side by side, toward the middle of the court,
  as in `(1)2X`.
- On the Draw page, each player who ends away from her starting spot has her small number there. It
  moves nobody, and goes side by side with whatever is on that square: toward the middle, or the
  other way if less from other squares is in between. On her sheet, so does the one where she ends
  up, but the other small numbers there may be hidden.
- A tip is an arrowhead or a screen's bar. It's at the end of its line, or if there's no line or no
  room there, as near the action's end as there's room. It never hides a player, a defender, the
  ball, a small number or the cursor, and none of those hides it. Tips may cover one another on the
  Draw page and the sheets, but not in a picture. An action that begins and ends on one square, such
  as a hand-off, has a tip that points up.
- Where a pass and a move share a stretch of line, dots and the move's own marks take turns along
  it. So do a dribble's waves and a solid line, in the cells that the dots leave. Where lines only
  cross, the later one is seen.
- Actions are lettered without X, which is a defender: W, Y, Z, then AA to AW, AY, AZ, BA and so on.
- An arrow's letter or number is as near its middle as it can be without touching another, a player
  or a defender. A very short arrow has none, and nor has one with no room left. Such a move may be
  marked as crowded in the list, the caption and the step, but the court doesn't show it.
- The selected action's details have seven rows, and any that the list doesn't need. They take more
  from the list only for a move's follows and its warning, which are always shown. If room is short,
  the waits are cut short with "…".

### Files
- The sheets and the pictures' file are named after the play's file, and replace the earlier ones.
  So a/flex.json and b/flex.json share those names.
- The pictures' file has the title, if any, and the legend of arrows. Then each picture, and "Where
  everyone ends up", has a blank line, its heading, its court and its captions, which are never
  wrapped. The third heading begins with a form feed, and so does every second one after it. Last
  come the captions of any actions in a circle, and then of those that only wait on one. Each of
  those lists has a line that says which it is, and no form feed.
- A new play's file isn't made until something is drawn. A file that isn't a legal play is refused
  and left alone. Undo goes back to when the file was opened.
- If another program changes the file, the board doesn't write over it, and says so at the coach's
  next change, or at the end if it had saved one. A file that's removed is made again then.
- In a window of 24 rows, the "Not saved" line takes the place of the half-court line. A play that
  still isn't saved at the end is printed as JSON, and the exit code is 1, even after a signal.
