// These tests run the real main on a simulated machine, where waiting takes no time.
import tasks
import extra/tui
import server/scenarios {
  HostProcess, becomes_true, main_host, read_file, run_command, start_command, write_file,
}
import sockets { FakeSignals }
import system { FakeDisk, FakeEnv, FakeLog, FakeStdin, FakeStdout }
import unix { FakeTerminal }
import ./action { Action }
import ./samples { pass }

fn screen(board: HostProcess) -> Text {
  var pane = tui.Pane.new(80, 24, 0)
  _ = pane.push(board.terminal_output().bytes)
  pane.frame(0).text()
}

// Types the keys, and waits for the screen to show the text.
fn press(board: HostProcess, keys: Str, expected: Str) {
  board.type_text(keys)
  expect becomes_true(2s, () => screen(board).contains(expected))
}

fn open_board(arguments: Str = "") -> HostProcess {
  board = start_command(arguments, has_terminal: true)
  press(board, "", "Pictures")
  board
}

fn quit(board: HostProcess) -> Int? {
  board.type_text("q")
  board.wait_for_exit(2s)
}

fn saved_actions(path: Str = "play.json") -> List<Action> {
  contents = read_file(path) else return []
  play_file.decode(contents).script.actions
}

test "a play is saved, and is there the next time" with scenarios {
  scenarios.run(main, autostart: false, () => {
    first = open_board("flex.json")
    first.type_text("p2")
    expect quit(first) == 0 and saved_actions("flex.json") == [pass(1, 2)]

    second = open_board("flex.json")
    press(second, "p3", "B  2 passes to 3")
    expect quit(second) == 0
  })
}

test "looking at an empty board makes no file" with scenarios {
  scenarios.run(main, autostart: false, () => {
    expect quit(open_board()) == 0 and read_file("play.json") is none
  })
}

test "a change is saved within a second, without quitting" with scenarios {
  scenarios.run(main, autostart: false, () => {
    board = open_board()
    board.type_text("p2")
    expect becomes_true(1s, () => saved_actions() == [pass(1, 2)])
    board.signal(:kill)
  })
}

test "the last change is saved after Ctrl-C or a signal" with scenarios {
  scenarios.run(main, autostart: false, () => {
    first = open_board()
    first.type_text("p2\x03")
    expect first.wait_for_exit(2s) == 130 and saved_actions() == [pass(1, 2)]

    second = open_board()
    press(second, "p3", "2 passes to 3")
    second.signal(each(:term, :hup))
    _ = second.wait_for_exit(2s)
    expect saved_actions() == [pass(1, 2), pass(2, 3)]
  })
}

test "of two boards on one file, the one that can't save says so and prints its play"
    with scenarios {
  scenarios.run(main, autostart: false, () => {
    boards = [open_board(), open_board()]
    boards[0].type_text("p2")
    boards[1].type_text("p3")
    expect becomes_true(
      2s,
      () => boards.any(board => screen(board).contains("another program has changed")),
    )

    winner = if saved_actions() == [pass(1, 2)] { 0 } else { 1 }
    expect quit(boards[1 - winner]) == 1 and quit(boards[winner]) == 0
    expect saved_actions() == [pass(1, 2 + winner)]
    expect boards[1 - winner].terminal_output().contains("\"pass\": {3 - winner}")
  })
}

test "a play that can't be saved after a signal is printed, and the exit code is 1" with scenarios {
  scenarios.run(main, autostart: false, () => {
    board = open_board()
    write_file("play.json", "theirs")
    press(board, "p2", "Not saved")
    board.signal(each(:term, :int, :hup))
    expect board.wait_for_exit(2s) == 1 and board.terminal_output().contains("\"pass\": 2")
  })
}

test "a play that was saved and then written over is printed at the end" with scenarios {
  scenarios.run(main, autostart: false, () => {
    board = open_board()
    board.type_text("p2")
    expect becomes_true(1s, () => saved_actions() == [pass(1, 2)])
    write_file("play.json", "theirs")
    expect quit(board) == 1 and board.terminal_output().contains("\"pass\": 2")
    expect read_file("play.json") == "theirs"
  })
}

type Step = draw | undo | pause | replace_file | remove_file

test "whatever happens to the file, what she drew ends up in it or printed" with scenarios {
  steps = [each(Step.all), each(Step.all), each(Step.all), each(Step.all)]
  scenarios.run(main, autostart: false, () => {
    board = open_board()
    board.type_text("p2")
    var actions: List<Action> = [pass(1, 2)], is_theirs = false
    for step in steps {
      match step {
        :draw => {
          holder = 1 + actions.size % 2
          board.type_text("p{3 - holder}")
          actions.push(pass(holder, 3 - holder))
        }
        :undo => if actions.size > 1 {
          board.type_text("u")
          _ = actions.pop()
        }
        :pause => _ = tasks.sleep(1s)
        :replace_file => {
          write_file("play.json", "theirs")
          is_theirs = true
        }
        :remove_file => {
          main_host().edit_disk(disk => _ = disk.files.swap_remove("play.json"))
          is_theirs = false
        }
      }
    }

    if is_theirs {
      expect quit(board) == 1 and read_file("play.json") == "theirs"
      expect board.terminal_output().count("\"pass\"") == actions.size
    } else {
      expect quit(board) == 0 and saved_actions() == actions
    }
  })
}

test "a board that was only looked at leaves a changed file alone, and doesn't complain"
    with scenarios {
  scenarios.run(main, autostart: false, () => {
    write_file("play.json", play_file.encode(Play { title: "Flex" }))
    board = open_board()
    write_file("play.json", "theirs")
    expect quit(board) == 0 and read_file("play.json") == "theirs"
  })
}

test "a full disk is reported, and the play is saved once there's room" with scenarios {
  scenarios.run(main, autostart: false, () => {
    board = open_board()
    main_host().edit_disk(disk => disk.free_bytes = 0)
    press(board, "p2", "Not saved")
    main_host().edit_disk(disk => disk.free_bytes = 1_000_000)
    expect becomes_true(2s, () => not screen(board).contains("Not saved"))
    expect saved_actions() == [pass(1, 2)] and quit(board) == 0
  })
}

test "a file that isn't a play is left alone" with scenarios {
  scenarios.run(main, autostart: false, () => {
    write_file("list.txt", "milk")
    result = run_command("list.txt")
    expect result.exit_code == 1 and result.stderr.contains("that file isn't a play")
    expect read_file("list.txt") == "milk"
  })
}

test "it says so if there's no terminal" with scenarios {
  scenarios.run(main, autostart: false, () => {
    result = run_command("")
    expect result.exit_code == 1 and result.stderr.contains("can't use the terminal")
  })
}

test "each player's sheet is written to a file that's named after the play" with scenarios {
  scenarios.run(main, autostart: false, () => {
    board = open_board("./flex.json --sheets out")
    press(board, "tFlex\r2nBea\rp2\t\tw", "Wrote five sheets in out.")
    sheets = [1, 2, 3, 4, 5].map(player => read_file("out/flex-player-{player}.txt") else "")
    expect sheets[0].contains("#1 Pass to Bea (2) at the right wing.")
    expect sheets[1].starts_with("Flex\nPlayer 2 Bea\n")
      and sheets[1].contains("#1 Catch the pass from 1.")
    expect sheets[2..].all(sheet => sheet.contains("Stay there") and not sheet.contains("Bea"))
    expect quit(board) == 0
  })
}

test "a written sheet names what she waits for, and leaves out what's over" with scenarios {
  scenarios.run(main, autostart: false, () => {
    board = open_board()
    press(board, "p2p3p14HHHcw\r\t\tw", "Wrote five sheets")
    sheets = [3, 4].map(player => read_file("sheets/play-player-{player}.txt") else "")
    expect sheets[0].contains("\n#3 Pass to 1 at the top of the key.\n")
    expect sheets[1].contains("\n#2 Wait for 1 to pass to 2. Cut to the basket.\n")
    expect quit(board) == 0
  })
}

test "sheets aren't written for a play with a circle, and a failure is reported" with scenarios {
  scenarios.run(main, autostart: false, () => {
    board = open_board()
    press(board, "2Kc3Kcw\r[w\r\t\tw", "first break the circle")
    expect read_file("sheets/play-player-1.txt") is none
    write_file("sheets", "a file is in the way")
    press(board, "uw", "The sheets weren't all written")
    expect quit(board) == 0
  })
}

test "the terminal is put back after a quit or SIGTERM"
    with Env = FakeEnv.new(),
      Fs, Disk = FakeDisk.new(),
      Log = FakeLog.new(),
      Signals = FakeSignals.new(),
      Stdin = FakeStdin { input: [], stays_open: true },
      Stdout, Console = FakeStdout.new(),
      Terminal = FakeTerminal.new() {
  run_as_written()  // If the key or the signal were lost, the program would rightly keep running.
  is_signaled = each(false, true)
  if is_signaled { Signals.after(1s, :term) } else { Stdin.after(1s, "q") }
  _ = main()
  expect Terminal.mode is :normal and (Signals.exit_signal == :term) == is_signaled
}

test "whatever fails, the file holds the old play or the new one" with scenarios {
  scenarios.run(main, autostart: false, () => {
    first = open_board()
    first.type_text("p2")
    expect quit(first) == 0

    second = open_board()
    exit_code = simulate(() => {
      second.type_text("p3")
      _ = tasks.sleep(600ms)
      second.type_text("q")
      second.wait_for_exit(1h)
    })

    is_saved = saved_actions() == [pass(1, 2), pass(2, 3)]
    expect is_saved or (exit_code != 0 and saved_actions() == [pass(1, 2)])
  })
}
