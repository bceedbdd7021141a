// The state of the interface, and what the coach can do to it. It knows nothing about the screen.
import unicode
import ./action { Action, Kind, Screen }
import ./court { Spot }
import ./plan { Plan }
import ./play { Play }
import ./schedule { Picture }
import ./script { Fault }
import ./team { Name, Player }
import ./words

pub table Page | title: Str {
  draw         | "Draw"
  pictures     | "Pictures"
  sheets       | "Sheets"
}

// What the coach can have written to files, for printing.
pub type Paper = sheets | pictures

// What the coach has to say to finish a command.
pub type Question =
  | pass_to
  | screen_for
  | which_run(teammate: Player)
  | wait_for(at: Size)
  | name
  | title

pub type App {
  pub readonly plan: Plan,
  pub readonly page: Page = :draw,
  pub readonly cursor: Spot,
  // The player whose next action is being drawn.
  pub readonly player: Player,
  // The action that's highlighted in the list. It's none only if there are no actions.
  pub readonly selected: Size?,
  pub readonly picture: Picture = 1,
  pub is_showing_help: Bool = false,
  pub question: Question? = none,
  // The highlighted answer, if the question has a list of them.
  pub choice: Size = 0,
  // The answer so far, if it has to be typed.
  pub typed: Text = "",
  // Earlier versions of the play, and those that were undone, with the nearest last.
  past: List<Frozen<Play>> = [],
  future: List<Frozen<Play>> = [],
  // A message about the last key.
  pub notice: Text = "",
  // Why the file is out of date, if a save has failed.
  pub save_problem: Text = "",
  // Main writes this paper when it sees it, and clears it.
  pub to_write: Paper? = none,
}

pub fn App.new(play: Play) -> App {
  player = play.script.last_holder()
  App {
    plan: Plan.of(play),
    cursor: play.last_spot(player),
    player,
    selected: play.script.positions().last(),
  }
}

// Every change to the play goes through here. Returns false, and says why, if it's refused.
fn App.change(edit self, refused: Str, apply: fn(edit Play) fails Fault) -> Bool {
  var changed = copy @plan.play
  apply(edit changed) catch fault {
    @notice = "{refused}: {words.refusal(fault)}."
    return false
  }

  if changed != @plan.play {
    @past.push(Frozen.of(@plan.play))
    @future.clear()
    @show(changed)
  }

  true
}

fn App.show(edit self, play: Play) {
  @plan = Plan.of(play)
  @picture = min(@picture, @plan.schedule.picture_count() + 1)
  @selected = play.script.positions().last().map(last => min(@selected else last, last))
}

pub fn App.undo(edit self) {
  earlier = @past.pop() else return @notice.add("There's nothing to undo.")
  @future.push(Frozen.of(@plan.play))
  @show(earlier)
}

pub fn App.redo(edit self) {
  later = @future.pop() else return @notice.add("There's nothing to redo.")
  @past.push(Frozen.of(@plan.play))
  @show(later)
}

pub fn App.turn_page(edit self, by: i8) {
  @page = Page.all[(Int(@page) + by).floor_mod(Page.all.size)]
  @picture = 1
}

pub fn App.turn_picture(edit self, by: i8) {
  @picture = (@picture + by).clamp(1, @plan.schedule.picture_count() + 1)
}

pub fn App.move_cursor(edit self, right: i8, down: i8) { @cursor = @cursor.shifted(right, down) }

pub fn App.select_player(edit self, player: Player) {
  @player = player
  @cursor = @plan.play.last_spot(player)
}

pub fn App.select_action(edit self, by: i8) {
  @selected = @selected.map(at => (at + by).floor_mod(@plan.actions().size))
}

pub fn App.ask(edit self, question: Question) { (@question, @choice) = (question, 0) }

pub fn App.place_player(edit self) {
  (player, spot) = (@player, @cursor)
  _ = @change("Not moved", (edit play) => play.start.place(player, spot))
}

pub fn App.toggle_defender(edit self) {
  spot = @cursor
  _ = @change("Not placed", (edit play) => play.toggle_defender(spot))
}

pub fn App.flip(edit self) {
  _ = @change("Not flipped", (edit play) => play = play.flipped())
  @cursor = @cursor.flipped()
}

pub fn App.give_ball(edit self) {
  player = @player
  _ = @change("The ball stays", (edit play) => play.script.start_ball_with(player))
}

fn App.draw(edit self, player: Player, kind: Kind) -> Bool {
  action = Action { player, kind }
  is_drawn = @change("Not drawn", (edit play) => play.script.add(action))
  if is_drawn { @selected = @plan.actions().size - 1 }
  is_drawn
}

// Draws a cut or a dribble.
pub fn App.draw_run(edit self, kind: Kind) {
  if @cursor == @plan.play.last_spot(@player) {
    @notice = "First move the cursor to where {@player} should go."
    return
  }

  _ = @draw(@player, kind)
}

// Only the player with the ball can pass, so the coach doesn't have to pick her first. The receiver
// is then selected, since she usually acts next.
pub fn App.draw_pass(edit self, to: Player) {
  @question = none
  if @draw(@plan.play.script.last_holder(), :pass(to)) { @select_player(to) }
}

// If the teammate has runs already, the coach has to say which one the screen is for.
pub fn App.screen_for(edit self, teammate: Player) {
  if teammate == @player or @plan.play.script.runs_by(teammate).is_empty() {
    return @draw_screen(teammate, none)
  }

  @ask(:which_run(teammate))
}

pub fn App.draw_screen(edit self, teammate: Player, run: Size?) {
  @question = none
  if @draw(@player, :screen(Screen { spot: @cursor, teammate, run })) and run is none {
    @select_player(teammate)
    @notice = "Now draw the run that {teammate} makes off the screen."
  }
}

pub fn App.ask_wait(edit self) {
  if @selected is some(at) and @plan.actions().size > 1 { return @ask(:wait_for(at)) }
  @notice = "Draw two actions, and then one can wait for the other."
}

pub fn App.toggle_wait(edit self, at: Size, other: Size) {
  @question = none
  _ = @change("Not changed", (edit play) => play.script.toggle_wait(at, other))
}

pub fn App.erase_action(edit self) {
  at = @selected else return
  _ = @change("Not erased", (edit play) => play.script.erase(at))
}

// Moves the selected action up or down the list.
pub fn App.reorder_action(edit self, by: i8) {
  at = @selected else return
  to = at + by
  if not (0 <= to < @plan.actions().size) { return }
  if @change("Not moved", (edit play) => play.script.swap(at, to)) { @selected = to }
}

// Ends the selected action's arrow at the cursor.
pub fn App.aim_action(edit self) {
  at = @selected else return
  if @plan.actions()[at].destination() is none {
    return @notice.add("A pass always goes to where its receiver is.")
  }

  spot = @cursor
  _ = @change("Not changed", (edit play) => play.script.aim(at, spot))
}

pub fn App.ask_name(edit self) { (@question, @typed) = (:name, @plan.play.name_of(@player)) }

pub fn App.ask_title(edit self) { (@question, @typed) = (:title, @plan.play.title) }

pub fn App.accept_name(edit self) {
  player = @player
  @accept_typed((edit play, name) => play.names[player - 1] = name)
}

pub fn App.accept_title(edit self) { @accept_typed((edit play, title) => play.title = title) }

fn App.accept_typed(edit self, store: fn(edit Play, Name)) {
  name = Name.of(Text(unicode.trim(@typed)))
    else return @notice.add("A name can't have a tab or another control character.")
  @question = none
  _ = @change("Not named", (edit play) => store(edit play, name))
}
