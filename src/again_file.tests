// Tests --again, by running the whole program.
import sim
import tasks
import server/scenarios {
  CommandResult, Peers, check_all_or_nothing, main_host, read_file, read_file_bytes, remove_file,
  run_command, start_command, write_file,
}
import ./fake_registries { Registries, calls, listed, script, set_usual, silence }
import ./reports { entry_for, unreachable }
import ./scenes { all_files, list_of, number_of, refuse_connections, top_two, with_list }

with scenarios
with Peers = Registries.new()

// ## What's saved

test "today's unsettled lines are tomorrow's list" {
  list = "985 112 345 678 901, Kennel 4 \n\n  \n 98511234567890 ,Kennel 5\n012*345*678\n"
  ranking: List<Text> = ["National", "City"]
  with_list([], list, () => {
    refuse_connections(ranking)
    for (again, bad_line, last_line) in [("--again hold.txt", 4, 5), ("", 2, 3)] {
      expect run_command("--deadline 45ms --list hold.txt {again}") == CommandResult {
        exit_code: 6,
        stdout: "Line 1: Kennel 4\n{unreachable("985112345678901", ranking)}\n"
          + "Line {bad_line}: Kennel 5\nBAD NUMBER: \"98511234567890\" wasn't searched.\n\n"
          + "Line {last_line}\n{unreachable("012345678", ranking)}\n"
          + "Total 3: 0 match, 0 provisional, 0 unregistered, 2 inconclusive, 1 bad.\n",
      }

      expect read_file("hold.txt")
        == "985 112 345 678 901, Kennel 4 \n 98511234567890 ,Kennel 5\n012*345*678\n"
    }
  })
}

test "an empty list leaves nothing to ask about again" {
  with_list(top_two, "\n", () => {
    write_file("again.txt", "985112345678901,Kennel 4\n")
    stdout = "Total 0: 0 match, 0 provisional, 0 unregistered, 0 inconclusive, 0 bad.\n"
    expect run_command("--list hold.txt --again again.txt") == CommandResult { stdout }
    expect read_file("again.txt") == ""
  })
}

test "a saved line keeps its bytes, but not its ending or a byte-order mark" {
  with_list(top_two, "", () => {
    written = concat([" 12,\tZo", [0xeb]])
    input = concat(["\u{feff}", written, "\r\n{number_of(1)}\r\n34"])
    expect run_command("--list - --again again.txt", input).exit_code == 6
    expect read_file_bytes("again.txt") == concat([written, "\n34\n"])
  })
}

// ## A save that can't be made

test "if the lines can't be saved, the report stands and the exit code is 1" {
  with_list(top_two, list_of(1), () => {
    write_file("folder/other.txt", "")
    ended = run_command("--list hold.txt --again {each("absent/again.txt", "folder")}")
    expect ended.exit_code == 1
      and ended.stdout.starts_with("{entry_for(1, :unregistered)}Total 1: ")
  })
}

test "a folder isn't made for the --again file" {
  with_list(["first"], "12,K1\n\n", () => {
    before = all_files()
    expect run_command("--list hold.txt --again absent/again.txt") == CommandResult {
      exit_code: 1,
      stdout: "Line 1: K1\nBAD NUMBER: \"12\" wasn't searched.\n\n"
        + "Total 1: 0 match, 0 provisional, 0 unregistered, 0 inconclusive, 1 bad.\n",
      stderr: "chipsearch: the unsettled lines couldn't be saved: "
        + "\"absent/again.txt\": no such file or folder\n",
    }

    expect all_files() == before
    main_host().edit_disk(disk => { expect not disk.folders.has("absent") })
  })
}

test "the list of registries can't be saved over" {
  with_list(top_two, list_of(1), () => {
    before = all_files()
    ended = run_command("--list hold.txt --again {each("registries.json", ".")}")
    expect ended.exit_code == 2 and ended.stdout == "" and calls().is_empty()
    expect ended.stderr.contains("registries.json") and all_files() == before
  })
}

test "whatever fails, the list is replaced whole or not at all" {
  with_list(["first"], list_of(1), () => {
    check_all_or_nothing("--list hold.txt --again hold.txt --deadline 10m")
  })
}

test "whichever read, write or sync fails, the file changes only if the run finishes" {
  (again, before): (Text, Text?) = each(("hold.txt", "12\n\n"), ("new.txt", none))
  with_list(top_two, "12\n\n", () => {
    // A program that's killed has no exit code to check.
    ended =
      simulate(except: [:crash, :power_loss], () => run_command("--list hold.txt --again {again}"))
    if ended.exit_code == 6 {
      expect read_file(again) == "12\n" and ended.stdout.ends_with(" 1 bad.\n")
    } else if ended.stderr.contains("may have been replaced")
        or (ended.exit_code == 1 and ended.stderr == "") {
      // The save failed, and so did putting the old file back, or else the message was lost.
      expect ended.exit_code == 1 and (read_file(again) == before or read_file(again) == "12\n")
    } else {
      expect read_file(again) == before
      expect ended.exit_code
        == if ended.stderr.contains(" be read: ") or ended.stderr == "" { 2 } else { 1 }
    }
  })
}

test "if just the last sync fails, the old file is put back" {
  (again, before): (Text, Text?) = each(("hold.txt", "12\n\n"), ("new.txt", none))
  with_list(top_two, "12\n\n", () => {
    ended = simulate(
      replay: "error(Disk.sync_yielding, 2, failed(other))",
      () => run_command("--list hold.txt --again {again}"),
    )
    expect ended.exit_code == 1 and read_file(again) == before
  })
}

// ## A file that changes during the run

const file_changed =
  "chipsearch: the unsettled lines weren't saved, because the --again file has changed\n"

test "an animal that's added during a run stays on the list" {
  script("first", number_of(1), [listed])
  script("first", number_of(2), [silence])
  list = "{number_of(1)},K1\n{number_of(2)},K2\n"
  added: Text = each("012345678,K3\n", "")
  with_list(["first"], list, () => {
    process = start_command("--deadline 1s --list hold.txt --again hold.txt")
    _ = tasks.sleep(300ms)
    write_file("hold.txt", list + added)
    ended = (process.wait_for_exit(1s), process.stderr(), read_file("hold.txt"))
    if added.is_empty() {
      expect ended == (6, "", "{number_of(2)},K2\n")
    } else {
      expect ended == (1, file_changed, list + added)
    }

    total = "Total 2: 1 match, 0 provisional, 0 unregistered, 1 inconclusive, 0 bad.\n"
    expect process.stdout().ends_with(total)
    expect all_files().keys().sorted() == ["hold.txt", "registries.json"]
  })
}

fn set_file(path: Str, contents: Text?) {
  if contents is some(text) { write_file(path, text) } else { remove_file(path) }
}

test "the --again file is replaced just if it holds what it held, whether or not it's the list" {
  states: List<Text?> = [none, "", list_of(1), "{number_of(2)}\n", list_of(2)]
  (before, after) = (each(states), each(states))
  again: Text = if before == list_of(1) { each("hold.txt", "other.txt") } else { "other.txt" }
  set_usual("first", silence)
  with_list(["first"], list_of(1), () => {
    set_file(again, before)
    process = start_command("--deadline 1s --list {each("hold.txt", "-")} --again {again}")
    _ = tasks.sleep(300ms)
    set_file(again, after)
    found = all_files()
    process.type_text(list_of(1))
    process.close_input()

    exit_code = process.wait_for_exit(2s)
    expect process.stdout()
      .starts_with("{entry_for(1, :inconclusive("  first: time ran out\n"))}Total 1: ")
    if after == before {
      expect exit_code == 6 and read_file(again) == list_of(1)
    } else {
      expect exit_code == 1 and process.stderr() == file_changed and all_files() == found
    }
  })
}

test "of several runs that save to one file at once, one does and the others say so" {
  set_usual("first", silence)
  with_list(["first"], "", () => {
    runs = tasks.map_index(3, pet => run_command("-d 1s --list - --again hold.txt", number_of(pet)))
    expect runs.map(ended => ended.exit_code).sorted() == [1, 1, 6]
    for pet, ended in runs {
      expect (read_file("hold.txt") == "{number_of(pet)}\n") == (ended.exit_code == 6)
      expect (ended.stderr == file_changed) == (ended.exit_code == 1)
    }
  })
}

test "a line that's added at any step is kept, but for the instant before the file is replaced" {
  with_list(["first"], "", () => {
    var lost_at = List<Int>(), operation = 1, rename_at = 0
    loop {
      write_file("hold.txt", list_of(1))
      (_, found) = sim.pause_at_file_operation(
        operation,
        1m,
        () => run_command("--list hold.txt --again hold.txt"),
        _ => {
          held = read_file("hold.txt") else panic("it's never gone")
          write_file("hold.txt", "{held}12\n")
          held
        },
      )
      if found is none { break }
      if found == list_of(1) { rename_at = operation }
      if read_file("hold.txt")?.ends_with("12\n") != true { lost_at.push(operation) }
      operation += 1
    }

    // The library's last look at the file is five operations before its rename.
    expect rename_at > 5 and lost_at.all(at => rename_at - 5 < at <= rename_at)
  })
}
