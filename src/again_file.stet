// The file that --again names. Somebody may change it during the search, and it's then left alone.
import file_changes { Snapshot }
import io

pub type State = missing | holds(List<u8>) | not_a_file | unreadable(io.Error)

// A failure is kept for `save`, so that the list is still searched and reported.
pub fn look_at(file: Path) -> State {
  claim if result is :holds(bytes) { io.read(file) returned (bytes) }
  claim if result is :missing { io.stat(file) returned none }

  stat = io.stat(file) catch e { return :unreadable(e) }
  found = stat else return :missing
  if found.kind is not :file or names_a_device(file) { return :not_a_file }

  bytes = io.read(file) catch e { return :unreadable(e) }
  :holds(bytes)
}

// /dev/stdout and the like look like files when the shell has sent them to one.
fn names_a_device(file: Path) -> Bool {
  path = file.display()
  names = path.split('/').filter(name => not name.is_empty())
  path.starts_with("/") and names is ["dev", _] | ["dev", "fd", _]
}

// Fails with the reason `:changed` unless the file is still as it was `before`.
pub fn save(file: Path, before: State, contents: [u8]) {
  claim never uses files except [files.read, io.save, replace_or_restore]
  claim if succeeds {
    io.save(file, contents) returned _ or replace_or_restore(file, _, contents) returned _
  }

  // The harm: no line that was added is erased. Only a pipe or a device is written unchecked.
  claim if before is :unreadable(_) { fails }
  claim before io.save(path, saved, _) {
    before is :not_a_file and path == file and saved == contents
  }

  claim before replace_or_restore(path, previous, saved) {
    path == file
      and saved == contents
      and if previous is some(bytes) {
        before is :holds(held) and held == bytes
      } else {
        before is :missing
      }
  }

  now = look_at(file)
  match (before, now) {
    (:unreadable(e), _) | (_, :unreadable(e)) => fail e
    _ if now != before => fail io.error(file, :changed)
    (:not_a_file, _) => io.save(file, contents)
    (:missing, _) => replace_or_restore(file, none, contents)
    (:holds(previous), _) => replace_or_restore(file, previous, contents)
  }
}

// A save can fail at its last sync, when it has already replaced the file.
fn replace_or_restore(file: Path, previous: List<u8>?, contents: [u8]) {
  claim never uses files except [
    files.read,
    Snapshot.replace_if_unchanged,
    Snapshot.remove_if_unchanged,
  ]
  claim if succeeds {
    Snapshot.replace_if_unchanged(_, file, contents) returned _
      and Snapshot.replace_if_unchanged.calls.size == 1
      and Snapshot.remove_if_unchanged never called
  }

  // The harm: it only ever replaces what was there, or puts that back in place of its own lines.
  claim before Snapshot.remove_if_unchanged(expected, path) {
    path == file and expected.bytes == contents and previous is none
  }

  claim before Snapshot.replace_if_unchanged(expected, path, saved, _) {
    path == file
      and ((expected.bytes == previous and saved == contents)
        or (expected.bytes == contents and previous == saved))
  }

  Snapshot { bytes: previous }.replace_if_unchanged(file, contents) catch e {
    if e.reason is :changed { fail e }

    restore(file, contents, previous) catch _ {
      fail io.Error { ..e, path: "{e.path} (which may have been replaced)" }
    }

    fail e
  }
}

fn restore(file: Path, unwanted: [u8], previous: List<u8>?) {
  if not io.exists(file) or io.read(file) != unwanted or previous == unwanted { return }

  saved = Snapshot { bytes: unwanted }
  if previous is some(held) {
    saved.replace_if_unchanged(file, held)
  } else {
    saved.remove_if_unchanged(file)
  }
}
