import system { FakeDisk }
import ./team { Name }

with Fs, Disk, FileInfo, FileControl = FakeDisk.new()

fn titled(title: Name) -> Play { Play { title } }

fn in_file() -> Play { play_file.decode(io.read("play.json")) }

fn write_elsewhere(title: Name) { io.save("play.json", play_file.encode(titled(title))) }

// Tries a save on a disk that fails after this many syncs, and returns whether it worked.
fn save_on_failing_disk(edit storage: Storage, play: Play, syncs: Size) -> Bool {
  Disk.syncs_before_failure = syncs
  var is_saved = true
  storage.save(play) catch io.Error(_) { is_saved = false }
  Disk.syncs_before_failure = none
  is_saved
}

test "another program's change is never written over, whether or not the board has saved before" {
  if each(false, true) { write_elsewhere("old") }
  var storage = Storage.open("play.json")
  if each(false, true) { storage.save(titled("first")) }
  if each(false, true) {
    _ = save_on_failing_disk(edit storage, titled("second"), each(0, 1))
  }

  write_elsewhere("theirs")
  for _ in 0..2 {
    expect storage.save(titled("mine")) fails ChangedElsewhere {}
    expect in_file() == titled("theirs") and storage.is_behind(titled("mine"))
  }
}

test "a save that fails after it replaced the file isn't taken for someone else's work" {
  write_elsewhere("old")
  var storage = Storage.open("play.json")
  expect not save_on_failing_disk(edit storage, titled("first"), 1)
  expect in_file() == titled("first")
  if each(false, true) {
    expect not save_on_failing_disk(edit storage, titled("second"), 0)
  }

  // The coach may go on, or undo her change.
  last = each(titled("third"), titled("first"), titled("old"))
  storage.save(last)
  expect in_file() == last and not storage.is_behind(last)
}

test "a file that can't be read isn't taken for a new play" {
  write_elsewhere("old")
  Disk.denied.push("play.json")
  expect Storage.open("play.json") fails io.Error { reason: :denied, .. }
}
