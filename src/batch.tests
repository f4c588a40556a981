// These tests run the real main on lists.
import sim
import unix
import server/scenarios {
  CommandResult, Peers, check_all_or_nothing, read_file, read_file_bytes, remove_file, run_command,
  set_peer, start_command, write_file,
}
import ./fake_registries {
  Call, Registries, Reply, calls, calls_to, come_back_in, forbidden, forget_calls, listed, names,
  not_listed, script, set_usual, silence, slack, unavailable,
}
import ./reports { alone, entries_for, entry_for, interrupted, match_lines, skipped, unreachable }
import ./scenes {
  all_files, list_of, number_of, refuse_connections, search_taking, top_two, with_list,
}

with scenarios
with Peers = Registries.new()

// ## The report

// Pet 1 is a match, pet 2 is unregistered, and pet 3 is a provisional match at the deadline.
fn with_three_pets(scene: fn()) {
  script("first", number_of(1), [listed])
  script("first", number_of(3), [silence])
  script("second", number_of(3), [listed])
  with_list(top_two, list_of(3), scene)
}

test "each entry is printed as soon as it and those above it are certain" {
  with_three_pets(() => {
    process = start_command("--deadline 1s --list hold.txt --again hold.txt")
    expect process.wait_for_exit(50ms) is none
    first_two = entry_for(1, :confirmed("first")) + entry_for(2, :unregistered)
    expect process.stdout() == first_two
    expect process.wait_for_exit(900ms) is none and process.stdout() == first_two

    expect process.wait_for_exit(100ms) == 6
    expect process.stdout()
      == first_two
        + entry_for(3, :provisional("second", "  first: time ran out\n"))
        + "Total 3: 1 match, 1 provisional, 1 unregistered, 0 inconclusive, 0 bad.\n"
    expect read_file("hold.txt") == "{number_of(3)}\n"
  })
}

test "after an interrupt, the entries printed stand and no more follow" {
  (signal, exit_code) =
    each((unix.SignalKind.int, 130), (unix.SignalKind.term, 143), (unix.SignalKind.hup, 129))
  with_three_pets(() => {
    write_file("hold.txt", list_of(4) + "12\n")
    process = start_command("--deadline 1s --list hold.txt --again hold.txt")
    _ = tasks.sleep(500ms)
    process.signal(signal)
    expect process.wait_for_exit(10ms) == exit_code
    expect process.stdout() == entry_for(1, :confirmed("first")) + entry_for(2, :unregistered)
    expect read_file("hold.txt") == list_of(4) + "12\n"
    expect process.stderr() == interrupted
  })
}

test "a report that can't be written ends the search at once" {
  with_three_pets(() => {
    process = start_command("--list hold.txt --again hold.txt")
    process.close_output()
    expect process.wait_for_exit(100ms) == 1
    expect read_file("hold.txt") == list_of(3)
  })
}

test "the deadline starts once the list is read, and an interrupt is heard before then" {
  set_usual("first", listed.after(900ms))
  with_list(top_two, "", () => {
    process = start_command("--deadline 1s --list -")
    process.type_text(list_of(1))
    expect process.wait_for_exit(5s) is none and calls().is_empty()
    if each(true, false) {
      process.close_input()
      expect process.wait_for_exit(1s) == 0
    } else {
      process.signal(:int)
      expect process.wait_for_exit(10ms) == 130 and process.stdout() == ""
      expect process.stderr() == interrupted
    }
  })
}

test "repeated chips and bad numbers each get an entry" {
  with_list([], "", () => {
    refuse_connections(["National"])
    input = "\u{feff}0a1b-2c3d-4e,Tabby, grey\r\n,No\u{1b}chip\r\n0A1B2C3D4E,\r\n12\r\n12\r\n"
      + "0a1b2c3d4e,Cage 2"
    tabby = unreachable("0A1B2C3D4E", ["National"])
    expect run_command("--deadline 45ms --list -", input) == CommandResult {
      exit_code: 6,
      stdout: "Line 1: Tabby, grey\n{tabby}\n"
        + "Line 2: No�chip\nBAD NUMBER: \"\" wasn't searched.\n\n"
        + "Line 3 (same chip as line 1)\n{tabby}\n"
        + "Line 4\nBAD NUMBER: \"12\" wasn't searched.\n\n"
        + "Line 5\nBAD NUMBER: \"12\" wasn't searched.\n\n"
        + "Line 6: Cage 2 (same chip as line 1)\n{tabby}\n"
        + "Total 6: 0 match, 0 provisional, 0 unregistered, 3 inconclusive, 3 bad.\n",
    }
  })
}

test "a column beside a number isn't joined to it, and any space in a number is dropped" {
  list = "012*345*678\t4\n\t012345678\t,Kennel 5\n"
    + "985\u{a0}112\u{a0}345\u{a0}678\u{202f}901,Kennel 6\n985112345678901\n012345678 \t B,Tom\n"
  with_list([], list, () => {
    refuse_connections(["National"])
    expect run_command("--deadline 45ms --list hold.txt") == CommandResult {
      exit_code: 6,
      stdout: "Line 1\nBAD NUMBER: \"012*345*678�4\" wasn't searched.\n\n"
        + "Line 2: Kennel 5\n{unreachable("012345678", ["National"])}\n"
        + "Line 3: Kennel 6\n{unreachable("985112345678901", ["National"])}\n"
        + "Line 4 (same chip as line 3)\n{unreachable("985112345678901", ["National"])}\n"
        + "Line 5: Tom\nBAD NUMBER: \"012345678 � B\" wasn't searched.\n\n"
        + "Total 5: 0 match, 0 provisional, 0 unregistered, 3 inconclusive, 2 bad.\n",
    }
  })
}

// ## Asking again

test "today's unsettled lines are tomorrow's list" {
  list = "985 112 345 678 901, Kennel 4 \n\n  \n 98511234567890 ,Kennel 5\n012*345*678\n"
  ranking: List<Text> = ["National", "City"]
  with_list([], list, () => {
    refuse_connections(ranking)
    for (again, bad_line, last_line) in [("--again hold.txt", 4, 5), ("", 2, 3)] {
      expect run_command("--deadline 45ms --list hold.txt {again}") == CommandResult {
        exit_code: 6,
        stdout: "Line 1: Kennel 4\n{unreachable("985112345678901", ranking)}\n"
          + "Line {bad_line}: Kennel 5\nBAD NUMBER: \"98511234567890\" wasn't searched.\n\n"
          + "Line {last_line}\n{unreachable("012345678", ranking)}\n"
          + "Total 3: 0 match, 0 provisional, 0 unregistered, 2 inconclusive, 1 bad.\n",
      }

      expect read_file("hold.txt")
        == "985 112 345 678 901, Kennel 4 \n 98511234567890 ,Kennel 5\n012*345*678\n"
    }
  })
}

test "an empty list leaves nothing to ask about again" {
  with_list(top_two, "\n", () => {
    write_file("again.txt", "985112345678901,Kennel 4\n")
    stdout = "Total 0: 0 match, 0 provisional, 0 unregistered, 0 inconclusive, 0 bad.\n"
    expect run_command("--list hold.txt --again again.txt") == CommandResult { stdout }
    expect read_file("again.txt") == ""
  })
}

test "a saved line keeps its bytes, but not its ending or a byte-order mark" {
  with_list(top_two, "", () => {
    written = concat([" 12,\tZo", [0xeb]])
    input = concat(["\u{feff}", written, "\r\n{number_of(1)}\r\n34"])
    expect run_command("--list - --again again.txt", input).exit_code == 6
    expect read_file_bytes("again.txt") == concat([written, "\n34\n"])
  })
}

test "an animal after a carriage return is searched" {
  script("first", number_of(1), [listed])
  with_list(["first"], "{number_of(2)},K1\r{number_of(1)},K2\r", () => {
    ended = run_command("--list hold.txt --again hold.txt")
    expect ended.stdout.contains(
      "Line 2: K2\nMATCH: {match_lines("first", number_of(1))}\nTotal 2: "
    )
    expect ended.exit_code == 0 and read_file("hold.txt") == ""
  })
}

test "a carriage return counts in line numbers, and is saved as a line feed" {
  with_list([], "985112345678902,K1\r985112345678901,K2\r\r12,K4\r\r\n012345678,K5\r", () => {
    refuse_connections(["National"])
    expect run_command("--deadline 45ms --list hold.txt --again hold.txt") == CommandResult {
      exit_code: 6,
      stdout: "Line 1: K1\n{unreachable("985112345678902", ["National"])}\n"
        + "Line 2: K2\n{unreachable("985112345678901", ["National"])}\n"
        + "Line 4: K4\nBAD NUMBER: \"12\" wasn't searched.\n\n"
        + "Line 5: K5\n{unreachable("012345678", ["National"])}\n"
        + "Total 4: 0 match, 0 provisional, 0 unregistered, 3 inconclusive, 1 bad.\n",
    }

    expect read_file("hold.txt") == "985112345678902,K1\n985112345678901,K2\n12,K4\n012345678,K5\n"
  })
}

test "if the lines can't be saved, the report stands and the exit code is 1" {
  with_list(top_two, list_of(1), () => {
    write_file("folder/other.txt", "")
    ended = run_command("--list hold.txt --again {each("absent/again.txt", "folder")}")
    expect ended.exit_code == 1
      and ended.stdout.starts_with("{entry_for(1, :unregistered)}Total 1: ")
  })
}

test "the list of registries can't be saved over" {
  with_list(top_two, list_of(1), () => {
    ended = run_command("--list hold.txt --again {each("registries.json", ".")}")
    expect ended.exit_code == 2 and ended.stdout == "" and calls().is_empty()
  })
}

test "whatever fails, the list is replaced whole or not at all" {
  with_list(["first"], list_of(1), () => {
    check_all_or_nothing("--list hold.txt --again hold.txt --deadline 10m")
  })
}

test "whichever read, write or sync fails, the file changes only if the run finishes" {
  (again, before): (Text, Text?) = each(("hold.txt", "12\n\n"), ("new.txt", none))
  with_list(top_two, "12\n\n", () => {
    // A program that's killed has no exit code to check.
    ended =
      simulate(except: [:crash, :power_loss], () => run_command("--list hold.txt --again {again}"))
    if ended.exit_code == 6 {
      expect read_file(again) == "12\n" and ended.stdout.ends_with(" 1 bad.\n")
    } else if ended.stderr.contains("may have been replaced")
        or (ended.exit_code == 1 and ended.stderr == "") {
      // The save failed, and so did putting the old file back, or else the message was lost.
      expect ended.exit_code == 1 and (read_file(again) == before or read_file(again) == "12\n")
    } else {
      expect read_file(again) == before
      expect ended.exit_code
        == if ended.stderr.contains(" be read: ") or ended.stderr == "" { 2 } else { 1 }
    }
  })
}

test "if just the last sync fails, the old file is put back" {
  (again, before): (Text, Text?) = each(("hold.txt", "12\n\n"), ("new.txt", none))
  with_list(top_two, "12\n\n", () => {
    ended = simulate(
      replay: "error(Disk.sync_yielding, 2, failed(other))",
      () => run_command("--list hold.txt --again {again}"),
    )
    expect ended.exit_code == 1 and read_file(again) == before
  })
}

// ## A file that changes during the run

const file_changed =
  "chipsearch: the unsettled lines weren't saved, because the --again file has changed\n"

test "an animal that's added during a run stays on the list" {
  script("first", number_of(1), [listed])
  script("first", number_of(2), [silence])
  list = "{number_of(1)},K1\n{number_of(2)},K2\n"
  added: Text = each("012345678,K3\n", "")
  with_list(["first"], list, () => {
    process = start_command("--deadline 1s --list hold.txt --again hold.txt")
    _ = tasks.sleep(300ms)
    write_file("hold.txt", list + added)
    ended = (process.wait_for_exit(1s), process.stderr(), read_file("hold.txt"))
    if added.is_empty() {
      expect ended == (6, "", "{number_of(2)},K2\n")
    } else {
      expect ended == (1, file_changed, list + added)
    }

    total = "Total 2: 1 match, 0 provisional, 0 unregistered, 1 inconclusive, 0 bad.\n"
    expect process.stdout().ends_with(total)
    expect all_files().keys().sorted() == ["hold.txt", "registries.json"]
  })
}

fn set_file(path: Str, contents: Text?) {
  if contents is some(text) { write_file(path, text) } else { remove_file(path) }
}

test "the --again file is replaced just if it holds what it held, whether or not it's the list" {
  states: List<Text?> = [none, "", list_of(1), "{number_of(2)}\n", list_of(2)]
  (before, after) = (each(states), each(states))
  again: Text = if before == list_of(1) { each("hold.txt", "other.txt") } else { "other.txt" }
  set_usual("first", silence)
  with_list(["first"], list_of(1), () => {
    set_file(again, before)
    process = start_command("--deadline 1s --list {each("hold.txt", "-")} --again {again}")
    _ = tasks.sleep(300ms)
    set_file(again, after)
    found = all_files()
    process.type_text(list_of(1))
    process.close_input()

    exit_code = process.wait_for_exit(2s)
    expect process.stdout()
      .starts_with("{entry_for(1, :inconclusive("  first: time ran out\n"))}Total 1: ")
    if after == before {
      expect exit_code == 6 and read_file(again) == list_of(1)
    } else {
      expect exit_code == 1 and process.stderr() == file_changed and all_files() == found
    }
  })
}

test "of several runs that save to one file at once, one does and the others say so" {
  set_usual("first", silence)
  with_list(["first"], "", () => {
    runs = tasks.map_index(3, pet => run_command("-d 1s --list - --again hold.txt", number_of(pet)))
    expect runs.map(ended => ended.exit_code).sorted() == [1, 1, 6]
    for pet, ended in runs {
      expect (read_file("hold.txt") == "{number_of(pet)}\n") == (ended.exit_code == 6)
      expect (ended.stderr == file_changed) == (ended.exit_code == 1)
    }
  })
}

test "a line that's added at any step is kept, but for the instant before the file is replaced" {
  with_list(["first"], "", () => {
    var lost_at = List<Int>(), operation = 1, rename_at = 0
    loop {
      write_file("hold.txt", list_of(1))
      (_, found) = sim.pause_at_file_operation(
        operation,
        1m,
        () => run_command("--list hold.txt --again hold.txt"),
        _ => {
          held = read_file("hold.txt") else panic("it's never gone")
          write_file("hold.txt", "{held}12\n")
          held
        },
      )
      if found is none { break }
      if found == list_of(1) { rename_at = operation }
      if read_file("hold.txt")?.ends_with("12\n") != true { lost_at.push(operation) }
      operation += 1
    }

    // The library's last look at the file is five operations before its rename.
    expect rename_at > 5 and lost_at.all(at => rename_at - 5 < at <= rename_at)
  })
}

// ## Sharing a registry

const not_asked = "  first: it couldn't be asked in time\n"

fn pets_asked(registry: Str) -> List<Int> {
  calls_to(registry).map(call => call.chip.to_int() else panic("these chips are all digits"))
}

fn most_open_at_once(made: [Call]) -> Int? {
  made.map(latest => made.count(call => call.at <= latest.at < call.at + call.delay - slack)).max()
}

test "a silent registry gets eight calls, and doesn't delay the other" {
  set_usual("first", silence)
  set_usual("second", listed.after(50ms))
  with_list(top_two, list_of(100), () => {
    expect search_taking(1500ms, "--list hold.txt --deadline 1500ms") == CommandResult {
      exit_code: 6,
      stdout: entries_for(1, 8, :provisional("second", "  first: time ran out\n"))
        + entries_for(9, 100, :provisional("second", not_asked))
        + "Total 100: 0 match, 100 provisional, 0 unregistered, 0 inconclusive, 0 bad.\n",
    }

    expect pets_asked("first").sorted() == [1, 2, 3, 4, 5, 6, 7, 8]
    expect pets_asked("second").map(pet => (pet - 1) / 8) == List.filled_by(100, call => call / 8)
    expect most_open_at_once(calls_to("second")) == 8
  })
}

test "matches at the top don't wait for a silent registry" {
  set_usual("second", silence)
  set_usual("first", listed.after(50ms))
  with_list(top_two, list_of(100), () => {
    expect search_taking(650ms, "--list hold.txt --deadline 1500ms") == CommandResult {
      stdout: entries_for(1, 100, :confirmed("first"))
        + "Total 100: 100 match, 0 provisional, 0 unregistered, 0 inconclusive, 0 bad.\n",
    }
  })
}

test "a chip that's certain gives up its place, or its turn" {
  for pet in 1..=8 { script("first", number_of(pet), [listed.after(1s)]) }
  for pet in 9..=19 { script("first", number_of(pet), [listed]) }
  script("first", number_of(8), [not_listed])
  script("second", number_of(8), [listed.after(1s)])
  script("second", number_of(20), [listed])
  set_usual("second", silence)
  with_list(top_two, list_of(20), () => {
    expect search_taking(1s, "--list hold.txt").exit_code == 0
    expect pets_asked("second").sorted() == [1, 2, 3, 4, 5, 6, 7, 8, 20]
  })
}

test "a chip on several lines is searched once" {
  with_list(top_two, "{number_of(1)},Rex\n000-000-000-000-001\n{number_of(1)}", () => {
    expect search_taking(0s, "--list hold.txt").exit_code == 0 and calls().size == 2
  })
}

test "chips that keep failing don't hold up the others" {
  for pet in 1..=8 { script("first", number_of(pet), List.filled(6, unavailable)) }

  with_list(["first"], list_of(20), () => {
    expect run_command("--list hold.txt").exit_code == 0
    expect calls().size == 20 + 8 * 6
    expect calls().all(call => call.chip <= number_of(8) or call.at < calls()[0].at + 50ms)
  })
}

test "a backup needs no place, and is timed from its own chip's call" {
  for pet in 1..=16 { script("first", number_of(pet), [silence, listed]) }
  with_list(["first"], list_of(16), () => {
    expect search_taking(4s, "--list hold.txt").exit_code == 0 and calls().size == 32
  })
}

test "a Retry-After holds back the calls for every chip" {
  script("first", number_of(1), [come_back_in(1s)])
  set_usual("first", not_listed.after(100ms))
  with_list(["first"], list_of(20), () => {
    expect search_taking(1200ms, "--list hold.txt") == CommandResult {
      stdout: entries_for(1, 20, :unregistered)
        + "Total 20: 0 match, 0 provisional, 20 unregistered, 0 inconclusive, 0 bad.\n",
    }

    expect calls().count(call => call.at < calls()[0].at + 1s) == 8
    expect calls().size == 21
  })
}

test "nothing waits for a Retry-After that passes the deadline" {
  script("first", number_of(1), [come_back_in(60s)])
  set_usual("first", not_listed.after(100ms))
  with_list(["first"], list_of(20), () => {
    expect search_taking(100ms, "--list hold.txt") == CommandResult {
      exit_code: 6,
      stdout: entry_for(1, :inconclusive("  first: it replied with HTTP status 429\n"))
        + entries_for(2, 8, :unregistered)
        + entries_for(9, 20, :inconclusive(not_asked))
        + "Total 20: 0 match, 0 provisional, 7 unregistered, 13 inconclusive, 0 bad.\n",
    }

    expect calls().size == 8
  })
}

test "a Retry-After on any reply holds back other chips' backups, but not another registry" {
  reply = each(listed, forbidden, Reply { says: :status(429) })
  script("second", number_of(1), [reply.with_header("retry-after", "3")])
  script("second", number_of(2), [silence])
  set_usual("second", not_listed.after(20ms))  // No place is freed before the Retry-After.
  with_list(top_two, list_of(20), () => {
    _ = search_taking(3s, "--list hold.txt")
    expect calls().count(call => call.at < calls()[0].at + 3s) == 20 + 8
  })
}

// ## Skipping a registry

test "matches above the skipped registries are settled" {
  set_usual("first", listed)
  with_list(names, list_of(20), () => {
    expect search_taking(0s, "--list hold.txt --skip third --skip second --again again.txt")
      == CommandResult {
        stdout: entries_for(1, 20, :confirmed("first"))
          + "Total 20: 20 match, 0 provisional, 0 unregistered, 0 inconclusive, 0 bad.\n",
      }

    expect calls_to("first").size == 20 and calls().size == 20
    expect read_file("again.txt") == ""
  })
}

test "no chip waits for a skipped registry, and those that needed its answer are saved" {
  set_usual("first", silence)
  set_usual("second", not_listed.after(100ms))
  for pet in 1..=10 { script("second", number_of(pet), [listed.after(100ms)]) }
  with_list(top_two, list_of(40), () => {
    registries = read_file("registries.json")
    expect search_taking(500ms, "--list hold.txt --skip first --again again.txt") == CommandResult {
      exit_code: 6,
      stdout: entries_for(1, 10, :provisional("second", skipped("first")))
        + entries_for(11, 40, :inconclusive(skipped("first")))
        + "Total 40: 0 match, 10 provisional, 0 unregistered, 30 inconclusive, 0 bad.\n",
    }

    expect calls_to("second").size == 40 and calls().size == 40
    expect most_open_at_once(calls()) == 8
    expect read_file("again.txt") == list_of(40) and read_file("registries.json") == registries
  })
}

test "an empty list is settled, whichever registries are skipped" {
  with_list(names, "", () => {
    stdout = "Total 0: 0 match, 0 provisional, 0 unregistered, 0 inconclusive, 0 bad.\n"
    expect run_command("--skip first --skip third --list -") == CommandResult { stdout }
  })
}

// ## Any mix of answers, delays and faults

type Habit = listed | not_listed | forbidden | flaky | stalls_once
data Conduct { habit: Habit, tenths: Tenths }
type Tenths = Int where 0 <= it <= 3

table first_replies(habit: Habit) -> List<Reply> {
  :listed      => [listed]
  :not_listed  => [not_listed]
  :forbidden   => [forbidden]
  :flaky       => [come_back_in(1s), unavailable, listed]
  :stalls_once => [silence, not_listed]
}

type Pet = Int where 1 <= it <= 12

test "each chip in a list gets the report that it would get alone" (
  conducts: [[Conduct; 2]; 12],
  repeats: [Pet; 3],
) {
  for index, by_rank in conducts {
    for rank, conduct in by_rank {
      replies = first_replies(conduct.habit)
      script(
        top_two[rank],
        number_of(index + 1),
        replies.map(reply => reply.after(reply.delay + 100ms * conduct.tenths)),
      )
    }
  }

  pets = repeats.map(pet => Int(pet)) + List.filled_by(12, index => index + 1)
  with_list(top_two, pets.map(number_of).join("\n"), () => {
    alone = tasks.map_index(12, index => run_command(number_of(index + 1)))
    var expected = ""
    for index, pet in pets {
      first = pets.find(pet) else panic("it's in the list")
      note = if first < index { " (same chip as line {first + 1})" } else { "" }
      expected += "Line {index + 1}{note}\n{alone[pet - 1].stdout}\n"
    }

    forget_calls()
    together = run_command("--list hold.txt --deadline 1m")
    expect together.stdout.cut_last_text("Total 15: ").0 == expected
    expect together.exit_code == if alone.all(ended => ended.exit_code is 0 | 4) { 0 } else { 6 }
  })
}

test "whatever the network does, no pet gets another's answer or is wrongly cleared" {
  set_usual("second", listed)
  with_list(top_two, list_of(10), () => {
    for name in top_two { set_peer(name, :flaky(40), optional: true) }
    ended = simulate(only: [], () => run_command("--list hold.txt --deadline 2s"))
    entries = ended.stdout.split_text("\n\n")
    expect entries.size == 11 and entries[10].starts_with("Total 10: ")
    for pet in 1..=10 {
      expect "{entries[pet - 1]}\n\n" == entry_for(pet, :confirmed("second"))
        or entries[pet - 1].starts_with(
          entry_for(pet, :provisional("second", "  first: \n")).trim_end()
        )
        or entries[pet - 1].starts_with("Line {pet}\nINCONCLUSIVE: chip {number_of(pet)} ")
    }

    expect ended.exit_code == if entries[10].contains(" 10 match") { 0 } else { 6 }
  })
}
