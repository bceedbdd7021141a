// Writes the players' sheets to files.
import io
import ./plan { Plan }
import ./sheet
import ./team { players }

// The files are named after the play's own, so that several plays can share a folder.
pub type SheetFolder { pub readonly path: Path, prefix: Text }

pub fn SheetFolder.new(path: Path, play_file: Str) -> SheetFolder {
  (whole, last_part) = play_file.cut_last('/')
  SheetFolder { path, prefix: (last_part else whole).trim_suffix(".json") }
}

pub fn SheetFolder.write(self, plan: Plan) {
  io.make_folders(@path)
  for player in players {
    name = "{@prefix}-player-{player}.txt"
    io.save("{@path}/{name}", sheet.printed(plan, player))
  }
}
