// Tests a list's report, by running the whole program.
import tasks
import unix
import server/scenarios { CommandResult, Peers, read_file, run_command, start_command, write_file }
import ./fake_registries { Registries, calls, listed, script, set_usual, silence }
import ./reports { entry_for, interrupted, match_lines, unreachable }
import ./scenes { list_of, number_of, refuse_connections, top_two, with_list }

with scenarios
with Peers = Registries.new()

// ## When entries are printed

// Pet 1 is a match, pet 2 is unregistered, and pet 3 is a provisional match at the deadline.
fn with_three_pets(scene: fn()) {
  script("first", number_of(1), [listed])
  script("first", number_of(3), [silence])
  script("second", number_of(3), [listed])
  with_list(top_two, list_of(3), scene)
}

test "each entry is printed as soon as it and those above it are certain" {
  with_three_pets(() => {
    process = start_command("--deadline 1s --list hold.txt --again hold.txt")
    expect process.wait_for_exit(50ms) is none
    first_two = entry_for(1, :confirmed("first")) + entry_for(2, :unregistered)
    expect process.stdout() == first_two
    expect process.wait_for_exit(900ms) is none and process.stdout() == first_two

    expect process.wait_for_exit(100ms) == 6
    expect process.stdout()
      == first_two
        + entry_for(3, :provisional("second", "  first: time ran out\n"))
        + "Total 3: 1 match, 1 provisional, 1 unregistered, 0 inconclusive, 0 bad.\n"
    expect read_file("hold.txt") == "{number_of(3)}\n"
  })
}

test "after an interrupt, the entries printed stand and no more follow" {
  (signal, exit_code) =
    each((unix.SignalKind.int, 130), (unix.SignalKind.term, 143), (unix.SignalKind.hup, 129))
  with_three_pets(() => {
    write_file("hold.txt", list_of(4) + "12\n")
    process = start_command("--deadline 1s --list hold.txt --again hold.txt")
    _ = tasks.sleep(500ms)
    process.signal(signal)
    expect process.wait_for_exit(10ms) == exit_code
    expect process.stdout() == entry_for(1, :confirmed("first")) + entry_for(2, :unregistered)
    expect read_file("hold.txt") == list_of(4) + "12\n"
    expect process.stderr() == interrupted
  })
}

test "a report that can't be written ends the search at once" {
  with_three_pets(() => {
    process = start_command("--list hold.txt --again hold.txt")
    process.close_output()
    expect process.wait_for_exit(100ms) == 1
    expect read_file("hold.txt") == list_of(3)
  })
}

test "the deadline starts once the list is read, and an interrupt is heard before then" {
  set_usual("first", listed.after(900ms))
  with_list(top_two, "", () => {
    process = start_command("--deadline 1s --list -")
    process.type_text(list_of(1))
    expect process.wait_for_exit(5s) is none and calls().is_empty()
    if each(true, false) {
      process.close_input()
      expect process.wait_for_exit(1s) == 0
    } else {
      process.signal(:int)
      expect process.wait_for_exit(10ms) == 130 and process.stdout() == ""
      expect process.stderr() == interrupted
    }
  })
}

// ## Lines and their numbers

test "repeated chips and bad numbers each get an entry" {
  with_list([], "", () => {
    refuse_connections(["National"])
    input = "\u{feff}0a1b-2c3d-4e,Tabby, grey\r\n,No\u{1b}chip\r\n0A1B2C3D4E,\r\n12\r\n12\r\n"
      + "0a1b2c3d4e,Cage 2"
    tabby = unreachable("0A1B2C3D4E", ["National"])
    expect run_command("--deadline 45ms --list -", input) == CommandResult {
      exit_code: 6,
      stdout: "Line 1: Tabby, grey\n{tabby}\n"
        + "Line 2: No�chip\nBAD NUMBER: \"\" wasn't searched.\n\n"
        + "Line 3 (same chip as line 1)\n{tabby}\n"
        + "Line 4\nBAD NUMBER: \"12\" wasn't searched.\n\n"
        + "Line 5\nBAD NUMBER: \"12\" wasn't searched.\n\n"
        + "Line 6: Cage 2 (same chip as line 1)\n{tabby}\n"
        + "Total 6: 0 match, 0 provisional, 0 unregistered, 3 inconclusive, 3 bad.\n",
    }
  })
}

test "a column beside a number isn't joined to it, and any space in a number is dropped" {
  list = "012*345*678\t4\n\t012345678\t,Kennel 5\n"
    + "985\u{a0}112\u{a0}345\u{a0}678\u{202f}901,Kennel 6\n985112345678901\n012345678 \t B,Tom\n"
  with_list([], list, () => {
    refuse_connections(["National"])
    expect run_command("--deadline 45ms --list hold.txt") == CommandResult {
      exit_code: 6,
      stdout: "Line 1\nBAD NUMBER: \"012*345*678�4\" wasn't searched.\n\n"
        + "Line 2: Kennel 5\n{unreachable("012345678", ["National"])}\n"
        + "Line 3: Kennel 6\n{unreachable("985112345678901", ["National"])}\n"
        + "Line 4 (same chip as line 3)\n{unreachable("985112345678901", ["National"])}\n"
        + "Line 5: Tom\nBAD NUMBER: \"012345678 � B\" wasn't searched.\n\n"
        + "Total 5: 0 match, 0 provisional, 0 unregistered, 3 inconclusive, 2 bad.\n",
    }
  })
}

test "an animal after a carriage return is searched" {
  script("first", number_of(1), [listed])
  with_list(["first"], "{number_of(2)},K1\r{number_of(1)},K2\r", () => {
    ended = run_command("--list hold.txt --again hold.txt")
    expect ended.stdout.contains(
      "Line 2: K2\nMATCH: {match_lines("first", number_of(1))}\nTotal 2: "
    )
    expect ended.exit_code == 0 and read_file("hold.txt") == ""
  })
}

test "a carriage return counts in line numbers, and is saved as a line feed" {
  with_list([], "985112345678902,K1\r985112345678901,K2\r\r12,K4\r\r\n012345678,K5\r", () => {
    refuse_connections(["National"])
    expect run_command("--deadline 45ms --list hold.txt --again hold.txt") == CommandResult {
      exit_code: 6,
      stdout: "Line 1: K1\n{unreachable("985112345678902", ["National"])}\n"
        + "Line 2: K2\n{unreachable("985112345678901", ["National"])}\n"
        + "Line 4: K4\nBAD NUMBER: \"12\" wasn't searched.\n\n"
        + "Line 5: K5\n{unreachable("012345678", ["National"])}\n"
        + "Total 4: 0 match, 0 provisional, 0 unregistered, 3 inconclusive, 1 bad.\n",
    }

    expect read_file("hold.txt") == "985112345678902,K1\n985112345678901,K2\n12,K4\n012345678,K5\n"
  })
}

test "a form feed or U+2028 doesn't end a line" {
  form_feed_line = "985112345678902,K1\u{c}985112345678901,K2"
  with_list([], "{form_feed_line}\r\n\t\n012345678,K3\u{2028}K4\r012*345*678,\tK5", () => {
    refuse_connections(["National"])
    expect run_command("-d 45ms --list hold.txt --again hold.txt") == CommandResult {
      exit_code: 6,
      stdout: "Line 1: K1�985112345678901,K2\n{unreachable("985112345678902", ["National"])}\n"
        + "Line 2\nBAD NUMBER: \"�\" wasn't searched.\n\n"
        + "Line 3: K3�K4\n{unreachable("012345678", ["National"])}\n"
        + "Line 4: �K5 (same chip as line 3)\n{unreachable("012345678", ["National"])}\n"
        + "Total 4: 0 match, 0 provisional, 0 unregistered, 3 inconclusive, 1 bad.\n",
    }

    expect read_file("hold.txt")
      == "{form_feed_line}\n\t\n012345678,K3\u{2028}K4\n012*345*678,\tK5\n"
  })
}
