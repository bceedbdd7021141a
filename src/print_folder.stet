// Writes the players' sheets, and the coach's pictures, to files.
import io
import ./plan { Plan }
import ./printout
import ./sheet
import ./team { Player, players }
import ./proofs/circle_promises { a_play_has_a_circle_just_if_an_action_is_left_out }

// The files are named after the play's own, so that several plays can share a folder.
pub type PrintFolder { pub readonly path: Path, prefix: Text }

pub fn PrintFolder.new(path: Path, play_file: Str) -> PrintFolder {
  (whole, last_part) = play_file.cut_last('/')
  PrintFolder { path, prefix: (last_part else whole).trim_suffix(".json") }
}

// A circle would leave some of a child's jobs off her sheet.
pub data HasCircle {}

pub fn PrintFolder.write_sheets(self, plan: Plan) {
  claim (fails HasCircle) == plan.schedule.pictures.has(none)
  claim if plan.schedule.pictures.has(none) { io.save never called }
  claim never uses files except [io.make_folders, io.save]

  // The sheets are saved in turn, each under its own player's number, and none is skipped.
  claim before io.save(path, contents, _) {
    any player in players {
      player == io.save.calls.size + 1
        and path == @sheet_file(player)
        and contents == sheet.printed(plan, player)
    }
  }

  claim if succeeds { io.save.calls.size == 5 and io.save never failed }

  proof a_play_has_a_circle_just_if_an_action_is_left_out(plan)
  if plan.schedule.has_circle() { fail HasCircle {} }

  io.make_folders(@path)
  for player in players { io.save(@sheet_file(player), sheet.printed(plan, player)) }
}

pub fn PrintFolder.write_pictures(self, plan: Plan) {
  claim never uses files except [io.make_folders, io.save]
  claim before io.save(path, contents, _) {
    path == @pictures_file() and contents == printout.text(plan)
  }

  claim if succeeds { io.save.calls.size == 1 and io.save never failed }

  io.make_folders(@path)
  io.save(@pictures_file(), printout.text(plan))
}

// The pictures' file, as the coach is told of it. A Path keeps the slash that she may have typed at
// the end of the folder's name, so it would otherwise read as out//flex-pictures.txt.
pub fn PrintFolder.pictures_name(self) -> Text { @pictures_file().display().replace("//", "/") }

fn PrintFolder.pictures_file(self) -> Path { @file("pictures") }

fn PrintFolder.sheet_file(self, player: Player) -> Path { @file("player-{player}") }

fn PrintFolder.file(self, what: Str) -> Path {
  name = "{@prefix}-{what}.txt"
  "{@path}/{name}"
}
