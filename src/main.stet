// playboard [FILE] [--sheets FOLDER]
//
// Shows the board on the terminal until the coach quits, and saves the play as it changes.
import cli
import io
import screen_io { ScreenIo }
import system
import terminal
import unix { SignalKind }
import extra/term_ui as ui
import ./app { App, Paper }
import ./plan { Plan }
import ./play { Play }
import ./play_file { NotAPlay }
import ./print_folder { HasCircle, PrintFolder }
import ./storage { Storage }
import ./view

// What these four claim about files therefore holds for the whole program.
claim never uses files except [
  Storage.open,
  Storage.save,
  PrintFolder.write_sheets,
  PrintFolder.write_pictures,
]

// Draws a basketball play, and works out each player's job.
data Options {
  file: cli.File?,    // where the play is kept (play.json by default)
  sheets: cli.File?,  // the folder for the players' sheets and the pictures (sheets by default)
}

Options is cli.Cli { file as "FILE", sheets as "--sheets FOLDER" }

// How long the screen has to close after a signal such as SIGTERM.
const time_to_stop = 5s
const save_delay = 250ms

// Without Alt keys, Esc and a quick second key are read as two keys.
const screen_options = ui.Options { uses_mouse: false, uses_alt: false }

type State { app: App, storage: Storage, print_folder: PrintFolder }

// After a failure the coach can go on drawing, and the save is tried again.
fn autosave(edit state: State) {
  play = state.app.plan.play
  if state.storage.is_behind(play) and ui.every("save", save_delay) {
    state.storage.save(play) catch e { state.app.save_problem = "{e}" }
  }

  if not state.storage.is_behind(play) { state.app.save_problem.clear() }
}

fn write_if_asked(edit state: State) {
  paper = state.app.to_write.take() else return
  state.app.notice = write(state.print_folder, paper, state.app.plan) catch e {
    match e {
      HasCircle(_) => "Not written: first break the circle of actions that wait on one another."
      io.Error(problem) => "{not_written(paper)}: {problem}"
    }
  }
}

// Returns what to tell the coach.
fn write(folder: PrintFolder, paper: Paper, plan: Plan) -> Text {
  match paper {
    :sheets => {
      folder.write_sheets(plan)
      "Wrote five sheets in {folder.path.display()}."
    }
    :pictures => {
      folder.write_pictures(plan)
      "Wrote the pictures in {folder.pictures_name()}."
    }
  }
}

table not_written(paper: Paper) -> Str {
  :sheets   => "The sheets weren't all written"
  :pictures => "The pictures weren't written"
}

// Takes over the terminal, runs the view until it ends and puts the terminal back. Returns an exit
// code, and the signal that stopped it, if one did.
fn run_on_screen(edit state: State) -> (u8, SignalKind?) {
  (ending, received) = terminal.full_screen(time_to_stop, screen => with ScreenIo = screen.io() {
    ui.run(edit state, screen_options, (edit draft, edit provider) => with ui.View = edit provider {
      autosave(edit draft)
      view.show(edit draft.app)
      write_if_asked(edit draft)
    })
  })

  match ending {
    :quit => (0, received)
    :interrupted => (130, received)  // as a shell reports Ctrl-C
  }
}

// Returns whether the play was saved.
fn save_or_print(edit storage: Storage, play: Play) -> Bool {
  claim result == not storage.is_behind(play)
  claim result or Console.print called

  storage.save(play) catch e {
    Console.print(play_file.encode(play).utf8_lossy())
    _ = io.report(1, "playboard: the play wasn't saved, so it's printed above: {e}")
    return false
  }

  true
}

fn main() -> u8 {
  // The last changes are saved however the screen ended.
  claim after run_on_screen(_) returned _ { save_or_print called }
  claim after run_on_screen(_) failed _ { save_or_print called }
  claim if save_or_print returned false { result == 1 }

  // Exiting by a signal would take the place of that exit code.
  claim before Signals.exit_with_signal(_) { save_or_print returned true }

  options = cli.read<Options>("playboard") catch e { return cli.report(e) }
  path: Path = if options.file is some(file) { file.path() } else { "play.json" }
  storage = Storage.open(path) catch e {
    return match e {
      io.Error(problem) => io.report(1, "playboard: can't read the play: {problem}")
      NotAPlay(problem) =>
        io.report(1, "playboard: that file isn't a play: {system.unquoted_line(problem.reason)}")
    }
  }

  folder: Path = if options.sheets is some(named) { named.path() } else { "sheets" }
  print_folder = PrintFolder.new(folder, path.display())
  var state = State { app: App.new(storage.saved), storage, print_folder }
  (exit_code, received) = run_on_screen(edit state) catch e {
    (io.report(1, "playboard: can't use the terminal: {e}"), none)
  }

  if not save_or_print(edit state.storage, state.app.plan.play) { return 1 }

  // If a signal stopped the program, it exits by that signal once main has returned.
  if received is some(signal) { Signals.exit_with_signal(signal) }
  exit_code
}
