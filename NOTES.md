# Notes

## Open questions
- **Should a run still say "Wait for" a screen that's already over?** Here it does, with no count,
  since that's how she learns where it is. She can see the screener standing there. But if she went
  only by the words, and that teammate later sets her another screen at a spot of that name, she
  would wait for that one, which can't be set until she runs.
- **Should a re-screen's question still offer "Her next run, which isn't drawn yet"?** Here it
  does, though the next run takes the screener's earlier screen if that has no run either. The
  re-screen then goes to the run after it, by rule 10.
- **Should redrawing the first of a re-screen's two cuts make a circle?** Here it does, as in
  `5LLs25LLJs2HcKc[eJc`. The new cut takes the first screen, but is listed after the cut that uses
  the second. Moving it up with `<` mends the play.

## Rules that must always hold
1. Exactly one player has the ball between passes, and only she dribbles or passes.
2. A screen is set in an earlier picture than the run that uses it.
3. Actions that wait on one another in a circle are highlighted, and are never in a picture.
   Everything that can be done is in one.
4. A child's sheet has all of her own part, in order, and nobody else's.
5. A pass is marked exactly when it goes too near a defender.
6. Flipping a play swaps left and right, and changes nothing else.
7. The coach's work is never lost without her being told.
8. A child who has the ball is never told to wait for a teammate to pass or dribble.
9. A child who goes at the first action that fits her cue and isn't over, or at the one that it
   counts, never starts before something that she has to wait for. Nor does leaving out a cue let
   her.
10. Drawing a cut or dribble never ties two screens by one player to it.

## Other rules
- A pass is too near a defender who is within 3 feet of the ball's straight path, including its two
  ends. Defenders stand still for the whole play.
- The player with the ball may not cut or screen, since that would be traveling.
- A sheet names a teammate only as the other end of her pass or screen, or in her cue to go. A cue
  that says where a teammate goes, or whom she passes to, isn't someone else's part.
- An edit that would break rule 1 is refused, such as erasing a pass that a later dribble needs.
- A screen has no run if it's drawn before its run, or if its run is erased. From each screener, a
  new cut or dribble takes the first such screen in the list that's for its player. A run that's
  already drawn never takes one, wherever it is or is moved in the list. Until it's taken, the
  screen is scheduled, and holds nobody.
- The coach may choose one run for two screens by one player, and a saved play keeps its ties, even
  where they make a circle.
- A screener may catch and pass while she holds her screen.
- The court is a grid of two-foot squares. Players and a defender may share one, and may stand on
  the lines. Those who share are drawn side by side, toward the middle of the court, as in `(1)2X`.
- Actions are lettered without X, which is a defender: W, Y, Z, then AA to AW, AY, AZ, BA and so on.
- A hand-off on one square, or a dribble of one square sideways, has no arrow that can be seen. It's
  in the list, the picture's caption and the sheet's steps.
- An arrow's letter or number is as near its middle as it can be without touching another, a player
  or a defender. A very short arrow has none, and nor has one with no room left.
- Left and right are those of a player who faces the basket.
- Sheets aren't written while the play has a circle. They're named after the play's file, as in
  flex-player-2.txt, and replace the earlier ones. So a/flex.json and b/flex.json share their
  sheets' names.
- A new play's file isn't made until something is drawn. A file that isn't a legal play is refused
  and left alone.
- If another program changes the file, the board doesn't write over it, and says so at the coach's
  next change, or at the end if it had saved one. A file that's removed is made again then.
- A play that still isn't saved at the end is printed as JSON, and the exit code is 1, even after a
  signal.
- In a window of 24 rows, the "Not saved" line takes the place of the half-court line.
- Undo goes back to when the file was opened.
