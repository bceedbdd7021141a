// These tests run the real main on a simulated machine, where waiting takes no time.
import tasks
import extra/tui
import server/scenarios {
  HostProcess, becomes_true, main_host, read_file, run_command, start_command, write_file,
}
import sockets { FakeSignals }
import system { FakeDisk, FakeEnv, FakeLog, FakeStdin, FakeStdout }
import unix { FakeTerminal }
import ./action { Action }
import ./samples { example, legend, pass }

fn screen(board: HostProcess) -> Text {
  var pane = tui.Pane.new(80, 24, 0)
  _ = pane.push(board.terminal_output().bytes)
  pane.frame(0).text()
}

// Types the keys, and waits for the screen to show the text.
fn press(board: HostProcess, keys: Str, expected: Str) {
  board.type_text(keys)
  expect becomes_true(2s, () => screen(board).contains(expected))
}

fn open_board(arguments: Str = "") -> HostProcess {
  board = start_command(arguments, has_terminal: true)
  press(board, "", "Pictures")
  board
}

fn quit(board: HostProcess) -> Int? {
  board.type_text("q")
  board.wait_for_exit(2s)
}

fn saved_actions(path: Str = "play.json") -> List<Action> {
  contents = read_file(path) else return []
  play_file.decode(contents).script.actions
}

test "a play is saved, and is there the next time" with scenarios {
  scenarios.run(main, autostart: false, () => {
    first = open_board("flex.json")
    first.type_text("p2")
    expect quit(first) == 0 and saved_actions("flex.json") == [pass(1, 2)]

    second = open_board("flex.json")
    press(second, "p3", "B  2 passes to 3")
    expect quit(second) == 0
  })
}

test "looking at an empty board makes no file" with scenarios {
  scenarios.run(main, autostart: false, () => {
    expect quit(open_board()) == 0 and read_file("play.json") is none
  })
}

test "a change is saved within a second, without quitting" with scenarios {
  scenarios.run(main, autostart: false, () => {
    board = open_board()
    board.type_text("p2")
    expect becomes_true(1s, () => saved_actions() == [pass(1, 2)])
    board.signal(:kill)
  })
}

test "the last change is saved after Ctrl-C or a signal" with scenarios {
  scenarios.run(main, autostart: false, () => {
    first = open_board()
    first.type_text("p2\x03")
    expect first.wait_for_exit(2s) == 130 and saved_actions() == [pass(1, 2)]

    second = open_board()
    press(second, "p3", "2 passes to 3")
    second.signal(each(:term, :hup))
    _ = second.wait_for_exit(2s)
    expect saved_actions() == [pass(1, 2), pass(2, 3)]
  })
}

test "of two boards on one file, the one that can't save says so and prints its play"
    with scenarios {
  scenarios.run(main, autostart: false, () => {
    boards = [open_board(), open_board()]
    boards[0].type_text("p2")
    boards[1].type_text("p3")
    expect becomes_true(
      2s,
      () => boards.any(board => screen(board).contains("another program has changed")),
    )

    winner = if saved_actions() == [pass(1, 2)] { 0 } else { 1 }
    expect quit(boards[1 - winner]) == 1 and quit(boards[winner]) == 0
    expect saved_actions() == [pass(1, 2 + winner)]
    expect boards[1 - winner].terminal_output().contains("\"pass\": {3 - winner}")
  })
}

test "a play that can't be saved after a signal is printed, and the exit code is 1" with scenarios {
  scenarios.run(main, autostart: false, () => {
    board = open_board()
    write_file("play.json", "theirs")
    press(board, "p2", "Not saved")
    board.signal(each(:term, :int, :hup))
    expect board.wait_for_exit(2s) == 1 and board.terminal_output().contains("\"pass\": 2")
  })
}

test "a play that was saved and then written over is printed at the end" with scenarios {
  scenarios.run(main, autostart: false, () => {
    board = open_board()
    board.type_text("p2")
    expect becomes_true(1s, () => saved_actions() == [pass(1, 2)])
    write_file("play.json", "theirs")
    expect quit(board) == 1 and board.terminal_output().contains("\"pass\": 2")
    expect read_file("play.json") == "theirs"
  })
}

type Step = draw | undo | pause | replace_file | remove_file

test "whatever happens to the file, what she drew ends up in it or printed" with scenarios {
  steps = [each(Step.all), each(Step.all), each(Step.all), each(Step.all)]
  scenarios.run(main, autostart: false, () => {
    board = open_board()
    board.type_text("p2")
    var actions: List<Action> = [pass(1, 2)], is_theirs = false
    for step in steps {
      match step {
        :draw => {
          holder = 1 + actions.size % 2
          board.type_text("p{3 - holder}")
          actions.push(pass(holder, 3 - holder))
        }
        :undo => if actions.size > 1 {
          board.type_text("u")
          _ = actions.pop()
        }
        :pause => _ = tasks.sleep(1s)
        :replace_file => {
          write_file("play.json", "theirs")
          is_theirs = true
        }
        :remove_file => {
          main_host().edit_disk(disk => _ = disk.files.swap_remove("play.json"))
          is_theirs = false
        }
      }
    }

    if is_theirs {
      expect quit(board) == 1 and read_file("play.json") == "theirs"
      expect board.terminal_output().count("\"pass\"") == actions.size
    } else {
      expect quit(board) == 0 and saved_actions() == actions
    }
  })
}

test "a board that was only looked at leaves a changed file alone, and doesn't complain"
    with scenarios {
  scenarios.run(main, autostart: false, () => {
    write_file("play.json", play_file.encode(Play { title: "Flex" }))
    board = open_board()
    write_file("play.json", "theirs")
    expect quit(board) == 0 and read_file("play.json") == "theirs"
  })
}

test "a full disk is reported, and the play is saved once there's room" with scenarios {
  scenarios.run(main, autostart: false, () => {
    board = open_board()
    main_host().edit_disk(disk => disk.free_bytes = 0)
    press(board, "p2", "Not saved")
    main_host().edit_disk(disk => disk.free_bytes = 1_000_000)
    expect becomes_true(2s, () => not screen(board).contains("Not saved"))
    expect saved_actions() == [pass(1, 2)] and quit(board) == 0
  })
}

test "a file that isn't a play is left alone" with scenarios {
  scenarios.run(main, autostart: false, () => {
    write_file("list.txt", "milk")
    result = run_command("list.txt")
    expect result.exit_code == 1 and result.stderr.contains("that file isn't a play")
    expect read_file("list.txt") == "milk"
  })
}

test "it says so if there's no terminal" with scenarios {
  scenarios.run(main, autostart: false, () => {
    result = run_command("")
    expect result.exit_code == 1 and result.stderr.contains("can't use the terminal")
  })
}

test "each player's sheet is written to a file that's named after the play" with scenarios {
  scenarios.run(main, autostart: false, () => {
    board = open_board("./flex.json --sheets out")
    press(board, "tFlex\r2nBea\rp2\t\tw", "Wrote five sheets in out.")
    sheets = [1, 2, 3, 4, 5].map(player => read_file("out/flex-player-{player}.txt") else "")
    expect sheets[0].contains("#1 Pass to Bea (2) at the right wing.")
    expect sheets[1].starts_with("Flex\nPlayer 2 Bea\n")
      and sheets[1].contains("#1 Catch the pass from 1.")
    expect sheets[2..].all(sheet => sheet.contains("Stay there") and not sheet.contains("Bea"))
    expect quit(board) == 0
  })
}

test "README.md's give and go runs as shown" with scenarios {
  scenarios.run(main, autostart: false, () => {
    board = open_board("give-and-go.json")
    press(board, "p21KKkkc3LLlJcp1\t", "Picture 1 of 3")
    press(board, "w", "Wrote the pictures in sheets/give-and-go-pictures.txt.")
    press(board, "\tw", "Wrote five sheets in sheets.")
    expect quit(board) == 0 and files_in("sheets").size == 6

    paper = read_file("sheets/give-and-go-player-2.txt") else ""
    expect paper.split_text("\n\n")[2..] == [
      "Start at the right wing.",
      "#1 Catch the pass from 1.",
      "#3 Wait for 1 to cut. Pass to 1 at the basket.",
      "That's your whole part.\n",
    ]
  })
}

test "a written sheet names what she waits for, and leaves out what's over" with scenarios {
  scenarios.run(main, autostart: false, () => {
    board = open_board()
    press(board, "p2p3p14HHHcw\r\t\tw", "Wrote five sheets")
    sheets = [3, 4].map(player => read_file("sheets/play-player-{player}.txt") else "")
    expect sheets[0].contains("\n#3 Pass to 1 at the top of the key.\n")
    expect sheets[1].contains("\n#2 Wait for 1 to pass to 2. Cut to the basket.\n")
    expect quit(board) == 0
  })
}

test "sheets aren't written for a play with a circle, and a failure is reported" with scenarios {
  scenarios.run(main, autostart: false, () => {
    board = open_board()
    press(board, "2Kc3Kcw\r[w\r\t\tw", "first break the circle")
    expect read_file("sheets/play-player-1.txt") is none
    write_file("sheets", "a file is in the way")
    press(board, "uw", "The sheets weren't all written")
    expect quit(board) == 0
  })
}

// Types the keys, which have a `w` on the Pictures page, and returns what the board says it wrote.
fn print_pictures(board: HostProcess, keys: Str, path: Str = "sheets/play-pictures.txt") -> Text {
  board.type_text(keys)

  // The message may still be there from the last time.
  _ = tasks.sleep(1s)
  expect screen(board).contains("Wrote the pictures in {path}.")
  read_file(path) else panic("the pictures aren't there")
}

fn files_in(folder: Str) -> List<Text> {
  var paths = List<Text>()
  main_host().edit_disk(disk => paths = disk.files.keys())
  paths.filter(path => path.starts_with("{folder}/")).sorted()
}

// The headings that begin with a form feed.
fn page_tops(paper: Str) -> List<Text> {
  paper.split_text("\x0c")[1..].map(page => Text(page.cut('\n').0))
}

test "the pictures are written to one file, which each later write replaces" with scenarios {
  scenarios.run(main, autostart: false, () => {
    board = open_board()
    paper = print_pictures(board, "p21KKkkc3LLlJc5llJjjjc1HHhhhkc\tw")
    expect files_in("sheets") == ["sheets/play-pictures.txt"]
    expect paper.starts_with("{legend}\n\nPicture 1 of 3\n")
    expect page_tops(paper) == ["Picture 3 of 3"]

    flipped = print_pictures(board, "fw")
    expect flipped.count("┌") == 4 and not flipped.contains("left")
    expect flipped.contains("\nD: 5 cuts to the right wing.\n")
      and flipped.contains("\nE: 1 cuts to the right corner.\n")
    expect print_pictures(board, "fw") == paper and quit(board) == 0
  })
}

test "the same pictures are written whichever is showing, and the play is left alone"
    with scenarios {
  scenarios.run(main, autostart: false, () => {
    write_file("pick-and-roll.json", example)
    (board, path) = (open_board("pick-and-roll.json"), "sheets/pick-and-roll-pictures.txt")
    paper = print_pictures(board, "\tw", path)
    expect paper.starts_with("Pick and roll\n{legend}\n\n")
    expect page_tops(paper) == ["Picture 3 of 4", "Where everyone ends up"]

    parts = paper.split_text("\n\n")[1..]
    expect parts.map(part => part.count("X")) == [2, 2, 2, 2, 2]
    expect parts[3].contains("F!")
      and parts[3].ends_with("┘\nF: 1 passes to 5. Too near a defender!")

    write_file(path, "an older copy")
    expect print_pictures(board, "llw", path) == paper and screen(board).contains("Picture 3 of 4")
    expect quit(board) == 0 and read_file("pick-and-roll.json") == example.utf8_lossy()
  })
}

const empty_play_paper: [u8] = embed "golden/empty-pictures.txt"

test "an empty board's pictures are written just before quitting, and its play isn't"
    with scenarios {
  scenarios.run(main, autostart: false, () => {
    board = open_board()
    board.type_text("\tw")
    expect quit(board) == 0 and read_file("play.json") is none
    expect read_file("sheets/play-pictures.txt") == empty_play_paper.utf8_lossy()
  })
}

test "the sheets and the pictures are written apart" with scenarios {
  scenarios.run(main, autostart: false, () => {
    board = open_board()
    press(board, "p2\t\tw", "Wrote five sheets")
    paths = files_in("sheets")
    expect paths == [1, 2, 3, 4, 5].map(player => "sheets/play-player-{player}.txt")
    sheets = paths.map(path => read_file(path))

    paper = print_pictures(board, "\tp3\tw")
    expect paper.contains("\nA: 1 passes to 2.\n") and paper.contains("\nB: 2 passes to 3.\n")
    expect paths.map(path => read_file(path)) == sheets and quit(board) == 0
  })
}

test "the pictures are named after the play, in a folder that's made for them" with scenarios {
  folder = each("out", "out/")
  scenarios.run(main, autostart: false, () => {
    write_file("plays/other.json", "")
    board = open_board("plays/flex.json --sheets {folder}")
    expect print_pictures(board, "p2\tw", "out/flex-pictures.txt").contains("A: 1 passes to 2.")
    expect quit(board) == 0
  })
}

test "the sheets and the pictures go in one folder, which may be named with a slash"
    with scenarios {
  scenarios.run(main, autostart: false, () => {
    board = open_board("flex.json --sheets out/")
    press(board, "p2\t\tw", "Wrote five sheets in out/.")
    press(board, "\t\tw", "Wrote the pictures in out/flex-pictures.txt.")
    expect files_in("out")
      == ["out/flex-pictures.txt"] + [1, 2, 3, 4, 5].map(player => "out/flex-player-{player}.txt")
    expect quit(board) == 0
  })
}

test "if the pictures can't be written, the board says why, and she can go on" with scenarios {
  scenarios.run(main, autostart: false, () => {
    write_file("plays/other.json", "")
    write_file("out", "a file is in the way")
    board = open_board("plays/flex.json --sheets out")
    press(board, "p2\tw", "The pictures weren't written: \"out\": ")
    press(board, "\t\tp3", "B  2 passes to 3")
    expect quit(board) == 0 and saved_actions("plays/flex.json") == [pass(1, 2), pass(2, 3)]
    expect read_file("out") == "a file is in the way"
  })
}

test "a full disk leaves the earlier pictures whole" with scenarios {
  scenarios.run(main, autostart: false, () => {
    board = open_board()
    paper = print_pictures(board, "p2\tw")
    main_host().edit_disk(disk => disk.free_bytes = 0)
    press(board, "fw", "The pictures weren't written: ")
    expect read_file("sheets/play-pictures.txt") == paper
    board.signal(:kill)
  })
}

test "the pictures are written even for a play with a circle" with scenarios {
  scenarios.run(main, autostart: false, () => {
    board = open_board()
    expect print_pictures(board, "2Kc3Kcw\r[w\r\tw")
      .ends_with("in no picture:\nA: 2 cuts to the right wing.\nB: 3 cuts to the left wing.\n")
    expect quit(board) == 0
  })
}

test "the terminal is put back after a quit or SIGTERM"
    with Env = FakeEnv.new(),
      Fs, Disk = FakeDisk.new(),
      Log = FakeLog.new(),
      Signals = FakeSignals.new(),
      Stdin = FakeStdin { input: [], stays_open: true },
      Stdout, Console = FakeStdout.new(),
      Terminal = FakeTerminal.new() {
  run_as_written()  // If the key or the signal were lost, the program would rightly keep running.
  is_signaled = each(false, true)
  if is_signaled { Signals.after(1s, :term) } else { Stdin.after(1s, "q") }
  _ = main()
  expect Terminal.mode is :normal and (Signals.exit_signal == :term) == is_signaled
}

test "whatever fails, the file holds the old play or the new one" with scenarios {
  scenarios.run(main, autostart: false, () => {
    first = open_board()
    first.type_text("p2")
    expect quit(first) == 0

    second = open_board()
    exit_code = simulate(() => {
      second.type_text("p3")
      _ = tasks.sleep(600ms)
      second.type_text("q")
      second.wait_for_exit(1h)
    })

    is_saved = saved_actions() == [pass(1, 2), pass(2, 3)]
    expect is_saved or (exit_code != 0 and saved_actions() == [pass(1, 2)])
  })
}
