// The file that --again names. Somebody may change it during the search, and it's then left alone.
import file_changes { Snapshot }
import io

// A Snapshot has the file's bytes, or none if it's missing.
pub type State = seen(Snapshot) | not_a_file | unreadable(io.Error)

// A failure is kept for `save`, so that the list is still searched and reported.
pub fn look_at(file: Path) -> State {
  claim if result is :seen(snapshot) {
    if snapshot.bytes is some(bytes) {
      io.read(file) returned (bytes)
    } else {
      io.stat(file) returned none
    }
  }

  stat = io.stat(file) catch e { return :unreadable(e) }
  found = stat else return :seen(Snapshot { bytes: none })
  if found.kind is not :file or names_a_device(file) { return :not_a_file }

  bytes = io.read(file) catch e { return :unreadable(e) }
  :seen(Snapshot { bytes })
}

// /dev/stdout and the like look like files when the shell has sent them to one.
fn names_a_device(file: Path) -> Bool {
  path = file.display()
  names = path.split('/').filter(name => not name.is_empty())
  path.starts_with("/") and names is ["dev", _] | ["dev", "fd", _]
}

// Fails with the reason `:changed` unless the file is still as it was `before`.
pub fn save(file: Path, before: State, contents: [u8]) {
  claim never uses files except [files.read, io.save, replace_or_restore]
  claim if succeeds {
    io.save(file, contents) returned _ or replace_or_restore(file, _, contents) returned _
  }

  // The harm: no line that was added is erased. Only a pipe or a device is written unchecked.
  claim if before is :unreadable(_) { fails }
  claim before io.save(path, saved, _) {
    before is :not_a_file and path == file and saved == contents
  }

  claim before replace_or_restore(path, previous, saved) {
    path == file and before == :seen(previous) and saved == contents
  }

  now = look_at(file)
  match (before, now) {
    (:unreadable(e), _) | (_, :unreadable(e)) => fail e
    _ if now != before => fail io.error(file, :changed)
    (:not_a_file, _) => io.save(file, contents)
    (:seen(previous), _) => replace_or_restore(file, previous, contents)
  }
}

// A save can fail at its last sync, when it has already replaced the file.
fn replace_or_restore(file: Path, previous: Snapshot, contents: [u8]) {
  claim never uses files except [
    files.read,
    Snapshot.replace_if_unchanged,
    Snapshot.remove_if_unchanged,
  ]
  claim if succeeds {
    Snapshot.replace_if_unchanged(_, file, contents) returned _
      and Snapshot.replace_if_unchanged.calls.size == 1
      and Snapshot.remove_if_unchanged never called
  }

  // The harm: it only ever replaces what was there, or puts that back in place of its own lines.
  claim before Snapshot.remove_if_unchanged(expected, path) {
    path == file and expected.bytes == contents and previous.bytes is none
  }

  claim before Snapshot.replace_if_unchanged(expected, path, saved, _) {
    path == file
      and ((expected == previous and saved == contents)
        or (expected.bytes == contents and previous.bytes == saved))
  }

  previous.replace_if_unchanged(file, contents) catch e {
    if e.reason is :changed { fail e }

    restore(file, previous, contents) catch _ {
      fail io.Error { ..e, path: "{e.path} (which may have been replaced)" }
    }

    fail e
  }
}

// Undoes a failed save of `contents`, if that replaced the file.
fn restore(file: Path, previous: Snapshot, contents: [u8]) {
  // If the file doesn't hold them, the save stopped before it was replaced, or somebody has changed
  // it since. Either way, it isn't ours to touch.
  holds_contents = io.exists(file) and io.read(file) == contents
  if not holds_contents { return }

  // If it held them before too, there's nothing to undo.
  if previous.bytes == contents { return }

  saved = Snapshot { bytes: contents }
  if previous.bytes is some(held) {
    saved.replace_if_unchanged(file, held)
  } else {
    saved.remove_if_unchanged(file)
  }
}
