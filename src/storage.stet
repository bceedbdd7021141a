// Keeps the play's file up to date.
import io
import ./play { Play }
import ./play_file

// What's known of the changes that this board has saved. They're in doubt if a later save failed.
type OwnWork = not_any | written | in_doubt

pub type Storage {
  path: Path,
  pub readonly saved: Play,
  // What the file held when it was last read or written, or none if it wasn't there.
  contents: List<u8>?,
  // A save that fails may still have replaced the file, which mustn't look like someone else's
  // work.
  attempted: List<u8>? = none,
  own_work: OwnWork = :not_any,
}

pub data ChangedElsewhere {}

ChangedElsewhere is Shown {
  fn text(self) -> LogLine { "another program has changed the file" }
}

// A missing file is a new play, which isn't written until it changes.
pub fn Storage.open(path: Path) -> Storage {
  claim never uses files except [io.read]

  contents = io.read(path) catch io.Error { reason: :missing, .. } {
    return Storage { path, saved: Play {}, contents: none }
  }

  Storage { path, saved: play_file.decode(contents), contents }
}

pub fn Storage.is_behind(self, play: Play) -> Bool {
  play != @saved or @attempted is not none or @own_work is :in_doubt
}

// Once the board has saved a change, this looks at the file even if there's no new one, since it
// may have been replaced or removed.
pub fn Storage.save(edit self, play: Play) {
  // A play counts as saved only once its file has been written.
  claim if succeeds { not @is_behind(play) }
  claim if succeeds and ((old self).is_behind(play) or old @own_work is :written) {
    io.update returned _ and @own_work is :written
  }

  claim if fails { @saved == old @saved and @is_behind(play) }
  claim never uses files except [io.update]

  if not @is_behind(play) and @own_work is :not_any { return }
  if @own_work is :written { @own_work = :in_doubt }

  contents = play_file.encode(play)
  path = @path
  io.update(path, found => {
    if found is some(bytes) {
      if @contents != bytes and @attempted != bytes { fail ChangedElsewhere {} }
      @contents = copy bytes
    }

    @attempted = contents
    contents
  })

  (@saved, @contents, @attempted, @own_work) = (play, contents, none, :written)
}
