// Tests how a list's chips are searched together, by running the whole program.
import server/scenarios { CommandResult, Peers, read_file, run_command, set_peer }
import ./fake_registries {
  Call, Registries, Reply, calls, calls_to, come_back_in, forbidden, forget_calls, listed, names,
  not_listed, script, set_usual, silence, slack, unavailable,
}
import ./reports { entries_for, entry_for, skipped }
import ./scenes { list_of, number_of, search_taking, top_two, with_list }

with scenarios
with Peers = Registries.new()

// ## Sharing a registry

const not_asked = "  first: it couldn't be asked in time\n"

fn pets_asked(registry: Str) -> List<Int> {
  calls_to(registry).map(call => call.chip.to_int() else panic("these chips are all digits"))
}

fn most_open_at_once(made: [Call]) -> Int? {
  made.map(latest => made.count(call => call.at <= latest.at < call.at + call.delay - slack)).max()
}

test "a silent registry gets eight calls, and doesn't delay the other" {
  set_usual("first", silence)
  set_usual("second", listed.after(50ms))
  with_list(top_two, list_of(100), () => {
    expect search_taking(1500ms, "--list hold.txt --deadline 1500ms") == CommandResult {
      exit_code: 6,
      stdout: entries_for(1, 8, :provisional("second", "  first: time ran out\n"))
        + entries_for(9, 100, :provisional("second", not_asked))
        + "Total 100: 0 match, 100 provisional, 0 unregistered, 0 inconclusive, 0 bad.\n",
    }

    expect pets_asked("first").sorted() == [1, 2, 3, 4, 5, 6, 7, 8]
    expect pets_asked("second").map(pet => (pet - 1) / 8) == List.filled_by(100, call => call / 8)
    expect most_open_at_once(calls_to("second")) == 8
  })
}

test "matches at the top don't wait for a silent registry" {
  set_usual("second", silence)
  set_usual("first", listed.after(50ms))
  with_list(top_two, list_of(100), () => {
    expect search_taking(650ms, "--list hold.txt --deadline 1500ms") == CommandResult {
      stdout: entries_for(1, 100, :confirmed("first"))
        + "Total 100: 100 match, 0 provisional, 0 unregistered, 0 inconclusive, 0 bad.\n",
    }
  })
}

test "a chip that's certain gives up its place, or its turn" {
  for pet in 1..=8 { script("first", number_of(pet), [listed.after(1s)]) }
  for pet in 9..=19 { script("first", number_of(pet), [listed]) }
  script("first", number_of(8), [not_listed])
  script("second", number_of(8), [listed.after(1s)])
  script("second", number_of(20), [listed])
  set_usual("second", silence)
  with_list(top_two, list_of(20), () => {
    expect search_taking(1s, "--list hold.txt").exit_code == 0
    expect pets_asked("second").sorted() == [1, 2, 3, 4, 5, 6, 7, 8, 20]
  })
}

test "a chip on several lines is searched once" {
  with_list(top_two, "{number_of(1)},Rex\n000-000-000-000-001\n{number_of(1)}", () => {
    expect search_taking(0s, "--list hold.txt").exit_code == 0 and calls().size == 2
  })
}

test "chips that keep failing don't hold up the others" {
  for pet in 1..=8 { script("first", number_of(pet), List.filled(6, unavailable)) }

  with_list(["first"], list_of(20), () => {
    expect run_command("--list hold.txt").exit_code == 0
    expect calls().size == 20 + 8 * 6
    expect calls().all(call => call.chip <= number_of(8) or call.at < calls()[0].at + 50ms)
  })
}

test "a backup needs no place, and is timed from its own chip's call" {
  for pet in 1..=16 { script("first", number_of(pet), [silence, listed]) }
  with_list(["first"], list_of(16), () => {
    expect search_taking(4s, "--list hold.txt").exit_code == 0 and calls().size == 32
  })
}

test "a Retry-After holds back the calls for every chip" {
  script("first", number_of(1), [come_back_in(1s)])
  set_usual("first", not_listed.after(100ms))
  with_list(["first"], list_of(20), () => {
    expect search_taking(1200ms, "--list hold.txt") == CommandResult {
      stdout: entries_for(1, 20, :unregistered)
        + "Total 20: 0 match, 0 provisional, 20 unregistered, 0 inconclusive, 0 bad.\n",
    }

    expect calls().count(call => call.at < calls()[0].at + 1s) == 8
    expect calls().size == 21
  })
}

test "nothing waits for a Retry-After that passes the deadline" {
  script("first", number_of(1), [come_back_in(60s)])
  set_usual("first", not_listed.after(100ms))
  with_list(["first"], list_of(20), () => {
    expect search_taking(100ms, "--list hold.txt") == CommandResult {
      exit_code: 6,
      stdout: entry_for(1, :inconclusive("  first: it replied with HTTP status 429\n"))
        + entries_for(2, 8, :unregistered)
        + entries_for(9, 20, :inconclusive(not_asked))
        + "Total 20: 0 match, 0 provisional, 7 unregistered, 13 inconclusive, 0 bad.\n",
    }

    expect calls().size == 8
  })
}

test "a Retry-After on any reply holds back other chips' backups, but not another registry" {
  reply = each(listed, forbidden, Reply { says: :status(429) })
  script("second", number_of(1), [reply.with_header("retry-after", "3")])
  script("second", number_of(2), [silence])
  set_usual("second", not_listed.after(20ms))  // No place is freed before the Retry-After.
  with_list(top_two, list_of(20), () => {
    _ = search_taking(3s, "--list hold.txt")
    expect calls().count(call => call.at < calls()[0].at + 3s) == 20 + 8
  })
}

// ## Skipping a registry

test "matches above the skipped registries are settled" {
  set_usual("first", listed)
  with_list(names, list_of(20), () => {
    expect search_taking(0s, "--list hold.txt --skip third --skip second --again again.txt")
      == CommandResult {
        stdout: entries_for(1, 20, :confirmed("first"))
          + "Total 20: 20 match, 0 provisional, 0 unregistered, 0 inconclusive, 0 bad.\n",
      }

    expect calls_to("first").size == 20 and calls().size == 20
    expect read_file("again.txt") == ""
  })
}

test "no chip waits for a skipped registry, and those that needed its answer are saved" {
  set_usual("first", silence)
  set_usual("second", not_listed.after(100ms))
  for pet in 1..=10 { script("second", number_of(pet), [listed.after(100ms)]) }
  with_list(top_two, list_of(40), () => {
    registries = read_file("registries.json")
    expect search_taking(500ms, "--list hold.txt --skip first --again again.txt") == CommandResult {
      exit_code: 6,
      stdout: entries_for(1, 10, :provisional("second", skipped("first")))
        + entries_for(11, 40, :inconclusive(skipped("first")))
        + "Total 40: 0 match, 10 provisional, 0 unregistered, 30 inconclusive, 0 bad.\n",
    }

    expect calls_to("second").size == 40 and calls().size == 40
    expect most_open_at_once(calls()) == 8
    expect read_file("again.txt") == list_of(40) and read_file("registries.json") == registries
  })
}

test "an empty list is settled, whichever registries are skipped" {
  with_list(names, "", () => {
    stdout = "Total 0: 0 match, 0 provisional, 0 unregistered, 0 inconclusive, 0 bad.\n"
    expect run_command("--skip first --skip third --list -") == CommandResult { stdout }
  })
}

// ## Any mix of answers, delays and faults

type Habit = listed | not_listed | forbidden | flaky | stalls_once
data Conduct { habit: Habit, tenths: Tenths }
type Tenths = Int where 0 <= it <= 3

table first_replies(habit: Habit) -> List<Reply> {
  :listed      => [listed]
  :not_listed  => [not_listed]
  :forbidden   => [forbidden]
  :flaky       => [come_back_in(1s), unavailable, listed]
  :stalls_once => [silence, not_listed]
}

type Pet = Int where 1 <= it <= 12

test "each chip in a list gets the report that it would get alone" (
  conducts: [[Conduct; 2]; 12],
  repeats: [Pet; 3],
) {
  for index, by_rank in conducts {
    for rank, conduct in by_rank {
      replies = first_replies(conduct.habit)
      script(
        top_two[rank],
        number_of(index + 1),
        replies.map(reply => reply.after(reply.delay + 100ms * conduct.tenths)),
      )
    }
  }

  pets = repeats.map(pet => Int(pet)) + List.filled_by(12, index => index + 1)
  with_list(top_two, pets.map(number_of).join("\n"), () => {
    alone = tasks.map_index(12, index => run_command(number_of(index + 1)))
    var expected = ""
    for index, pet in pets {
      first = pets.find(pet) else panic("it's in the list")
      note = if first < index { " (same chip as line {first + 1})" } else { "" }
      expected += "Line {index + 1}{note}\n{alone[pet - 1].stdout}\n"
    }

    forget_calls()
    together = run_command("--list hold.txt --deadline 1m")
    expect together.stdout.cut_last_text("Total 15: ").0 == expected
    expect together.exit_code == if alone.all(ended => ended.exit_code is 0 | 4) { 0 } else { 6 }
  })
}

test "whatever the network does, no pet gets another's answer or is wrongly cleared" {
  set_usual("second", listed)
  with_list(top_two, list_of(10), () => {
    for name in top_two { set_peer(name, :flaky(40), optional: true) }
    ended = simulate(only: [], () => run_command("--list hold.txt --deadline 2s"))
    entries = ended.stdout.split_text("\n\n")
    expect entries.size == 11 and entries[10].starts_with("Total 10: ")
    for pet in 1..=10 {
      expect "{entries[pet - 1]}\n\n" == entry_for(pet, :confirmed("second"))
        or entries[pet - 1].starts_with(
          entry_for(pet, :provisional("second", "  first: \n")).trim_end()
        )
        or entries[pet - 1].starts_with("Line {pet}\nINCONCLUSIVE: chip {number_of(pet)} ")
    }

    expect ended.exit_code == if entries[10].contains(" 10 match") { 0 } else { 6 }
  })
}
