// These tests run the real main on lists, against two fake registries.
import json
import sim
import unix
import server/scenarios {
  CommandResult, FakeResponse, PeerRequest, Peers, check_all_or_nothing, main_host, peer_address,
  read_file, read_file_bytes, remove_file, run_command, set_peer, start_command, write_file,
}
import ./main

with scenarios

// ## The fake registries

data Call { registry: Text, pet: Int, at: Moment, delay: Duration }

// A registry gives a pet's scripted replies in turn, and then its usual one, or else "no record".
shared type Registries {
  usual: Map<Text, Reply> = Map(),
  scripts: Map<(Text, Int), List<Reply>> = Map(),
  calls: List<Call> = [],
}

type Says = listed | not_listed | status(Int)
data Reply { says: Says, delay: Duration = 0s, retry_after: Int? = none }

const listed = Reply { says: :listed }
const not_listed = Reply { says: :not_listed }
const silence = Reply { says: :status(0), delay: 1h }

fn Reply.after(self, delay: Duration) -> Reply { Reply { ..self, delay } }

Registries is Peers {
  fn respond(edit self, request: PeerRequest) -> FakeResponse {
    ["GET", "chips", asked] = request.route else panic("only chips are asked about")
    pet = asked.to_int() else panic("these tests' chips are all digits")
    turn = @calls.count(call => call.registry == request.peer and call.pet == pet)
    reply =
      @scripts.get((request.peer, pet))?.get(turn) else @usual.get(request.peer) else not_listed
    @calls.push(Call { registry: request.peer, pet, at: request.at, delay: reply.delay })

    about = json.object().put("chip", asked)
    (status, body): (Int, Text) = match reply.says {
      :listed => (200, about.put("status", "registered").put("pet", "Pet {pet}").finish())
      :not_listed => (200, about.put("status", "no_record").finish())
      :status(code) => (code, "")
    }

    var headers = List<(Text, Text)>()
    if reply.retry_after is some(seconds) { headers.push(("retry-after", "{seconds}")) }
    FakeResponse { status, headers, body, delay_ms: reply.delay.ms() }
  }
}

with Peers = Registries {}

fn script(registry: Str, pet: Int, replies: [Reply]) { Peers.scripts[(registry, pet)] = replies }
fn calls_to(registry: Str) -> List<Call> { Peers.calls.filter(call => call.registry == registry) }

// ## Running the tool

const both: List<Text> = ["National", "City"]

fn number(pet: Int) -> Text { pet.zero_pad(15) }

// Pet 1 is on line 1, and so on.
fn list_of(pet_count: Size) -> Text { joined(1, pet_count, pet => "{number(pet)}\n") }

fn joined(first: Int, last: Int, text: fn(Int) -> Text) -> Text {
  List.filled_by(last - first + 1, index => text(first + index)).join("")
}

fn ranking_file(ranking: [Text], url: fn(Str) -> Text) -> Text {
  entries = ranking.map(name => json.object().put("name", name).put("url", url(name)).finish())
  "[{entries.join(",")}]"
}

fn with_list(ranking: [Text], list: Str, scene: fn()) {
  sim.set_max_delay(0ms)
  config = ranking_file(ranking, name => peer_address(name))
  scenarios.run(
    main.main,
    autostart: false,
    files: [("registries.json", config), ("hold.txt", list)],
    scene,
  )
}

fn match_lines(pet: Int, registry: Str) -> Text {
  "chip {number(pet)} is registered with {registry}.\n"
    + "  Pet: Pet {pet}\n  Owner: not given\n  Contact: not given\n"
}

fn confirmed(pet: Int, registry: Str) -> Text {
  "Line {pet}\nMATCH: {match_lines(pet, registry)}\n"
}

// In these two, it's National that didn't answer.
fn provisional(pet: Int, reason: Str) -> Text {
  "Line {pet}\nPROVISIONAL MATCH: {match_lines(pet, "City")}"
    + "A higher-ranked registry may have a different record. No answer from:\n"
    + "  National: {reason}\n\n"
}

fn inconclusive(pet: Int, reason: Str) -> Text {
  "Line {pet}\nINCONCLUSIVE: chip {number(pet)} may still be registered. No answer from:\n"
    + "  National: {reason}\n\n"
}

fn unregistered(pet: Int) -> Text {
  "Line {pet}\nUNREGISTERED: every registry says it has no record of chip {number(pet)}.\n\n"
}

// ## The report

// Pet 1 is a match, pet 2 is unregistered, and pet 3 is a provisional match at the deadline.
fn with_three_pets(scene: fn()) {
  script("National", 1, [listed])
  script("National", 3, [silence])
  script("City", 3, [listed])
  with_list(both, list_of(3), scene)
}

test "each entry is printed as soon as it and those above it are certain" {
  with_three_pets(() => {
    process = start_command("--deadline 1s --list hold.txt --again hold.txt")
    expect process.wait_for_exit(50ms) is none
    first_two = confirmed(1, "National") + unregistered(2)
    expect process.stdout() == first_two
    expect process.wait_for_exit(900ms) is none and process.stdout() == first_two

    expect process.wait_for_exit(100ms) == 6
    expect process.stdout()
      == first_two
        + provisional(3, "time ran out")
        + "Total 3: 1 match, 1 provisional, 1 unregistered, 0 inconclusive, 0 bad.\n"
    expect read_file("hold.txt") == "{number(3)}\n"
  })
}

test "after an interrupt, the entries printed stand and no more follow" {
  (signal, exit_code) =
    each((unix.SignalKind.int, 130), (unix.SignalKind.term, 143), (unix.SignalKind.hup, 129))
  with_three_pets(() => {
    write_file("hold.txt", list_of(4) + "12\n")
    process = start_command("--deadline 1s --list hold.txt --again hold.txt")
    _ = tasks.sleep(500ms)
    process.signal(signal)
    expect process.wait_for_exit(10ms) == exit_code
    expect process.stdout() == confirmed(1, "National") + unregistered(2)
    expect read_file("hold.txt") == list_of(4) + "12\n"
    expect process.stderr() == "chipsearch: interrupted, so there's no result\n"
  })
}

test "a report that can't be written ends the search at once" {
  with_three_pets(() => {
    process = start_command("--list hold.txt --again hold.txt")
    process.close_output()
    expect process.wait_for_exit(100ms) == 1
    expect read_file("hold.txt") == list_of(3)
  })
}

test "the deadline starts once the list is read, and an interrupt is heard before then" {
  Peers.usual["National"] = listed.after(900ms)
  with_list(both, "", () => {
    process = start_command("--deadline 1s --list -")
    process.type_text(list_of(1))
    expect process.wait_for_exit(5s) is none and Peers.calls.is_empty()
    if each(true, false) {
      process.close_input()
      expect process.wait_for_exit(1s) == 0
    } else {
      process.signal(:int)
      expect process.wait_for_exit(10ms) == 130 and process.stdout() == ""
      expect process.stderr() == "chipsearch: interrupted, so there's no result\n"
    }
  })
}

test "nobody is asked unless there's just one chip or one list that can be read" {
  arguments = each(
    "",
    "--list hold.txt 985112345678901",
    "--list absent.txt",
    "--list .",
    "--again hold.txt",
    "--again hold.txt 985112345678901",
  )
  with_list(both, list_of(1), () => {
    ended = run_command(arguments)
    expect ended.exit_code == 2 and ended.stdout == "" and Peers.calls.is_empty()
  })
}

fn refuse_connections(ranking: [Text]) {
  file = ranking_file(ranking, name => "http://127.0.0.1:1/{name.percent_encode()}")
  write_file("registries.json", file)
}

fn unreachable(chip: Str, ranking: [Text]) -> Text {
  refusal = "not sent, because the connection failed: connection refused"
  "INCONCLUSIVE: chip {chip} may still be registered. No answer from:\n"
    + ranking.map(name => "  {name}: {refusal}\n").join("")
}

test "repeated chips and bad numbers each get an entry" {
  with_list([], "", () => {
    refuse_connections(["National"])
    input = "\u{feff}0a1b-2c3d-4e,Tabby, grey\r\n,No\u{1b}chip\r\n0A1B2C3D4E,\r\n12\r\n12\r\n"
      + "0a1b2c3d4e,Cage 2"
    tabby = unreachable("0A1B2C3D4E", ["National"])
    expect run_command("--deadline 45ms --list -", input) == CommandResult {
      exit_code: 6,
      stdout: "Line 1: Tabby, grey\n{tabby}\n"
        + "Line 2: No�chip\nBAD NUMBER: \"\" wasn't searched.\n\n"
        + "Line 3 (same chip as line 1)\n{tabby}\n"
        + "Line 4\nBAD NUMBER: \"12\" wasn't searched.\n\n"
        + "Line 5\nBAD NUMBER: \"12\" wasn't searched.\n\n"
        + "Line 6: Cage 2 (same chip as line 1)\n{tabby}\n"
        + "Total 6: 0 match, 0 provisional, 0 unregistered, 3 inconclusive, 3 bad.\n",
    }
  })
}

test "a column beside a number isn't joined to it, and any space in a number is dropped" {
  list = "012*345*678\t4\n\t012345678\t,Kennel 5\n"
    + "985\u{a0}112\u{a0}345\u{a0}678\u{202f}901,Kennel 6\n985112345678901\n012345678 \t B,Tom\n"
  with_list([], list, () => {
    refuse_connections(["National"])
    expect run_command("--deadline 45ms --list hold.txt") == CommandResult {
      exit_code: 6,
      stdout: "Line 1\nBAD NUMBER: \"012*345*678�4\" wasn't searched.\n\n"
        + "Line 2: Kennel 5\n{unreachable("012345678", ["National"])}\n"
        + "Line 3: Kennel 6\n{unreachable("985112345678901", ["National"])}\n"
        + "Line 4 (same chip as line 3)\n{unreachable("985112345678901", ["National"])}\n"
        + "Line 5: Tom\nBAD NUMBER: \"012345678 � B\" wasn't searched.\n\n"
        + "Total 5: 0 match, 0 provisional, 0 unregistered, 3 inconclusive, 2 bad.\n",
    }
  })
}

// ## Repeated options

test "a second list, --again file or file of registries is refused" {
  (arguments, option) = each(
    ("--deadline 45ms --list hold.txt --list new.txt --again hold.txt", "--list"),
    ("--deadline 45ms -r registries.json --registries=local.json 985112345678901", "--registries"),
    ("--list - --again hold.txt --again hold.txt", "--again"),
  )
  with_list(["National"], "985112345678901,Kennel 4\n", () => {
    write_file("new.txt", "985112345678902,Kennel 5\n")
    write_file("local.json", ranking_file(["City"], name => peer_address(name)))
    ended = run_command(arguments)
    expect ended.exit_code == 2 and ended.stdout == "" and ended.stderr.contains(option)
    expect read_file("hold.txt") == "985112345678901,Kennel 4\n" and Peers.calls.is_empty()
  })
}

table Option | letter: Str? | values: List<Text> {
  list       | none         | ["hold.txt", "-"]
  again      | none         | ["hold.txt", "new.txt"]
  registries | "r"          | ["registries.json", "./registries.json"]
  skip       | none         | ["City", "County"]
  deadline   | "d"          | ["1s", "2s"]
}

data Given { option: Option, is_short: Bool, is_joined: Bool, has_other_value: Bool }

fn Given.argument(self) -> Text {
  value = @option.values[if @has_other_value { 1 } else { 0 }]
  if @is_short and @option.letter is some(letter) {
    if @is_joined { "-{letter}{value}" } else { "-{letter} {value}" }
  } else {
    if @is_joined { "--{@option.name}={value}" } else { "--{@option.name} {value}" }
  }
}

fn all_files() -> Map<Text, List<u8>> {
  var files = Map<Text, List<u8>>()
  main_host().edit_disk(disk => { files = disk.files })
  files
}

test "however two more options are spelled, no file that's named is ignored" (extras: [Given; 2]) {
  options = [Option.list] + extras.map(given => given.option)
  repeated = options.first_where(option => options.count(other => other == option) > 1)
  Peers.usual["National"] = listed
  with_list(all_three, list_of(1), () => {
    before = all_files()
    ended = run_command("{extras[0].argument()} --list hold.txt {extras[1].argument()}")
    if repeated is some(option) and option is not :skip | :deadline {
      expect ended.exit_code == 2 and ended.stdout == ""
      expect ended.stderr.lines()[0].contains("--{option.name} ")
      expect Peers.calls.is_empty() and all_files() == before
    } else {
      expect ended.exit_code == 0 and ended.stdout.starts_with(confirmed(1, "National"))
    }
  })
}

test "the last of several deadlines counts" {
  Peers.usual["National"] = silence
  with_list(both, list_of(1), () => {
    expect search_taking(2s, "--deadline 1s -d {each("3s", "0s", "soon")} --deadline=2s").exit_code
      == 6
    expect search_taking(0s, "--deadline 1s -d {each("0s", "soon")}").exit_code == 2
  })
}

// ## Asking again

test "today's unsettled lines are tomorrow's list" {
  list = "985 112 345 678 901, Kennel 4 \n\n  \n 98511234567890 ,Kennel 5\n012*345*678\n"
  with_list([], list, () => {
    refuse_connections(both)
    for (again, bad_line, last_line) in [("--again hold.txt", 4, 5), ("", 2, 3)] {
      expect run_command("--deadline 45ms --list hold.txt {again}") == CommandResult {
        exit_code: 6,
        stdout: "Line 1: Kennel 4\n{unreachable("985112345678901", both)}\n"
          + "Line {bad_line}: Kennel 5\nBAD NUMBER: \"98511234567890\" wasn't searched.\n\n"
          + "Line {last_line}\n{unreachable("012345678", both)}\n"
          + "Total 3: 0 match, 0 provisional, 0 unregistered, 2 inconclusive, 1 bad.\n",
      }

      expect read_file("hold.txt")
        == "985 112 345 678 901, Kennel 4 \n 98511234567890 ,Kennel 5\n012*345*678\n"
    }
  })
}

test "an empty list leaves nothing to ask about again" {
  with_list(both, "\n", () => {
    write_file("again.txt", "985112345678901,Kennel 4\n")
    stdout = "Total 0: 0 match, 0 provisional, 0 unregistered, 0 inconclusive, 0 bad.\n"
    expect run_command("--list hold.txt --again again.txt") == CommandResult { stdout }
    expect read_file("again.txt") == ""
  })
}

test "a saved line keeps its bytes, but not its ending or a byte-order mark" {
  with_list(both, "", () => {
    written = concat([" 12,\tZo", [0xeb]])
    input = concat(["\u{feff}", written, "\r\n{number(1)}\r\n34"])
    expect run_command("--list - --again again.txt", input).exit_code == 6
    expect read_file_bytes("again.txt") == concat([written, "\n34\n"])
  })
}

test "an animal after a carriage return is searched" {
  script("National", 1, [listed])
  with_list(["National"], "{number(2)},K1\r{number(1)},K2\r", () => {
    ended = run_command("--list hold.txt --again hold.txt")
    expect ended.stdout.contains("Line 2: K2\nMATCH: {match_lines(1, "National")}\nTotal 2: ")
    expect ended.exit_code == 0 and read_file("hold.txt") == ""
  })
}

test "a carriage return counts in line numbers, and is saved as a line feed" {
  with_list([], "985112345678902,K1\r985112345678901,K2\r\r12,K4\r\r\n012345678,K5\r", () => {
    refuse_connections(["National"])
    expect run_command("--deadline 45ms --list hold.txt --again hold.txt") == CommandResult {
      exit_code: 6,
      stdout: "Line 1: K1\n{unreachable("985112345678902", ["National"])}\n"
        + "Line 2: K2\n{unreachable("985112345678901", ["National"])}\n"
        + "Line 4: K4\nBAD NUMBER: \"12\" wasn't searched.\n\n"
        + "Line 5: K5\n{unreachable("012345678", ["National"])}\n"
        + "Total 4: 0 match, 0 provisional, 0 unregistered, 3 inconclusive, 1 bad.\n",
    }

    expect read_file("hold.txt") == "985112345678902,K1\n985112345678901,K2\n12,K4\n012345678,K5\n"
  })
}

test "if the lines can't be saved, the report stands and the exit code is 1" {
  with_list(both, list_of(1), () => {
    write_file("folder/other.txt", "")
    ended = run_command("--list hold.txt --again {each("absent/again.txt", "folder")}")
    expect ended.exit_code == 1 and ended.stdout.starts_with("{unregistered(1)}Total 1: ")
  })
}

test "the list of registries can't be saved over" {
  with_list(both, list_of(1), () => {
    ended = run_command("--list hold.txt --again {each("registries.json", ".")}")
    expect ended.exit_code == 2 and ended.stdout == "" and Peers.calls.is_empty()
  })
}

test "whatever fails, the list is replaced whole or not at all" {
  with_list(["National"], list_of(1), () => {
    check_all_or_nothing("--list hold.txt --again hold.txt --deadline 10m")
  })
}

test "whichever read, write or sync fails, the file changes only if the run finishes" {
  (again, before): (Text, Text?) = each(("hold.txt", "12\n\n"), ("new.txt", none))
  with_list(both, "12\n\n", () => {
    // A program that's killed has no exit code to check.
    ended =
      simulate(except: [:crash, :power_loss], () => run_command("--list hold.txt --again {again}"))
    if ended.exit_code == 6 {
      expect read_file(again) == "12\n" and ended.stdout.ends_with(" 1 bad.\n")
    } else if ended.stderr.contains("may have been replaced")
        or (ended.exit_code == 1 and ended.stderr == "") {
      // The save failed, and so did putting the old file back, or else the message was lost.
      expect ended.exit_code == 1 and (read_file(again) == before or read_file(again) == "12\n")
    } else {
      expect read_file(again) == before
      expect ended.exit_code
        == if ended.stderr.contains(" be read: ") or ended.stderr == "" { 2 } else { 1 }
    }
  })
}

test "if just the last sync fails, the old file is put back" {
  (again, before): (Text, Text?) = each(("hold.txt", "12\n\n"), ("new.txt", none))
  with_list(both, "12\n\n", () => {
    ended = simulate(
      replay: "error(Disk.sync_yielding, 2, failed(other))",
      () => run_command("--list hold.txt --again {again}"),
    )
    expect ended.exit_code == 1 and read_file(again) == before
  })
}

// ## A file that changes during the run

const file_changed =
  "chipsearch: the unsettled lines weren't saved, because the --again file has changed\n"

test "an animal that's added during a run stays on the list" {
  script("National", 1, [listed])
  script("National", 2, [silence])
  list = "{number(1)},K1\n{number(2)},K2\n"
  added: Text = each("012345678,K3\n", "")
  with_list(["National"], list, () => {
    process = start_command("--deadline 1s --list hold.txt --again hold.txt")
    _ = tasks.sleep(300ms)
    write_file("hold.txt", list + added)
    ended = (process.wait_for_exit(1s), process.stderr(), read_file("hold.txt"))
    if added.is_empty() {
      expect ended == (6, "", "{number(2)},K2\n")
    } else {
      expect ended == (1, file_changed, list + added)
    }

    total = "Total 2: 1 match, 0 provisional, 0 unregistered, 1 inconclusive, 0 bad.\n"
    expect process.stdout().ends_with(total)
    expect all_files().keys().sorted() == ["hold.txt", "registries.json"]
  })
}

fn set_file(path: Str, contents: Text?) {
  if contents is some(text) { write_file(path, text) } else { remove_file(path) }
}

test "the --again file is replaced just if it holds what it held, whether or not it's the list" {
  states: List<Text?> = [none, "", list_of(1), "{number(2)}\n", list_of(2)]
  (before, after) = (each(states), each(states))
  again: Text = if before == list_of(1) { each("hold.txt", "other.txt") } else { "other.txt" }
  Peers.usual["National"] = silence
  with_list(["National"], list_of(1), () => {
    set_file(again, before)
    process = start_command("--deadline 1s --list {each("hold.txt", "-")} --again {again}")
    _ = tasks.sleep(300ms)
    set_file(again, after)
    found = all_files()
    process.type_text(list_of(1))
    process.close_input()

    exit_code = process.wait_for_exit(2s)
    expect process.stdout().starts_with("{inconclusive(1, "time ran out")}Total 1: ")
    if after == before {
      expect exit_code == 6 and read_file(again) == list_of(1)
    } else {
      expect exit_code == 1 and process.stderr() == file_changed and all_files() == found
    }
  })
}

test "of several runs that save to one file at once, one does and the others say so" {
  Peers.usual["National"] = silence
  with_list(["National"], "", () => {
    runs = tasks.map_index(3, pet => run_command("-d 1s --list - --again hold.txt", number(pet)))
    expect runs.map(ended => ended.exit_code).sorted() == [1, 1, 6]
    for pet, ended in runs {
      expect (read_file("hold.txt") == "{number(pet)}\n") == (ended.exit_code == 6)
      expect (ended.stderr == file_changed) == (ended.exit_code == 1)
    }
  })
}

test "a line that's added at any step is kept, but for the instant before the file is replaced" {
  with_list(["National"], "", () => {
    var lost_at = List<Int>(), operation = 1, rename_at = 0
    loop {
      write_file("hold.txt", list_of(1))
      (_, found) = sim.pause_at_file_operation(
        operation,
        1m,
        () => run_command("--list hold.txt --again hold.txt"),
        _ => {
          held = read_file("hold.txt") else panic("it's never gone")
          write_file("hold.txt", "{held}12\n")
          held
        },
      )
      if found is none { break }
      if found == list_of(1) { rename_at = operation }
      if read_file("hold.txt")?.ends_with("12\n") != true { lost_at.push(operation) }
      operation += 1
    }

    // The library's last look at the file is five operations before its rename.
    expect rename_at > 5 and lost_at.all(at => rename_at - 5 < at <= rename_at)
  })
}

// ## Sharing a registry

const not_asked = "it couldn't be asked in time"

// Searches the list, and checks how long that takes, to within a tenth of a second.
fn search_taking(time: Duration, options: Str = "") -> CommandResult {
  started = Clock.monotonic()
  ended = run_command("--list hold.txt {options}")
  expect time <= Clock.monotonic() - started < time + 100ms
  ended
}

fn pets_asked(registry: Str) -> List<Int> { calls_to(registry).map(call => call.pet) }

// A fake's timer, and each trip to or from it, may be off by 1 ms.
const slack = 5ms

fn most_open_at_once(calls: [Call]) -> Int? {
  calls.map(made => calls.count(call => call.at <= made.at < call.at + call.delay - slack)).max()
}

test "a silent registry gets eight calls, and doesn't delay the other" {
  Peers.usual["National"] = silence
  Peers.usual["City"] = listed.after(50ms)
  with_list(both, list_of(100), () => {
    expect search_taking(1500ms, "--deadline 1500ms") == CommandResult {
      exit_code: 6,
      stdout: joined(1, 8, pet => provisional(pet, "time ran out"))
        + joined(9, 100, pet => provisional(pet, not_asked))
        + "Total 100: 0 match, 100 provisional, 0 unregistered, 0 inconclusive, 0 bad.\n",
    }

    expect pets_asked("National").sorted() == [1, 2, 3, 4, 5, 6, 7, 8]
    expect pets_asked("City").map(pet => (pet - 1) / 8) == List.filled_by(100, call => call / 8)
    expect most_open_at_once(calls_to("City")) == 8
  })
}

test "matches at the top don't wait for a silent registry" {
  Peers.usual["National"] = silence
  Peers.usual["City"] = listed.after(50ms)
  with_list(both.reversed(), list_of(100), () => {
    expect search_taking(650ms, "--deadline 1500ms") == CommandResult {
      stdout: joined(1, 100, pet => confirmed(pet, "City"))
        + "Total 100: 100 match, 0 provisional, 0 unregistered, 0 inconclusive, 0 bad.\n",
    }
  })
}

test "a chip that's certain gives up its place, or its turn" {
  for pet in 1..=8 { script("National", pet, [listed.after(1s)]) }
  for pet in 9..=19 { script("National", pet, [listed]) }
  script("National", 8, [not_listed])
  script("City", 8, [listed.after(1s)])
  script("City", 20, [listed])
  Peers.usual["City"] = silence
  with_list(both, list_of(20), () => {
    expect search_taking(1s).exit_code == 0
    expect pets_asked("City").sorted() == [1, 2, 3, 4, 5, 6, 7, 8, 20]
  })
}

test "a chip on several lines is searched once" {
  with_list(both, "{number(1)},Rex\n000-000-000-000-001\n{number(1)}", () => {
    expect search_taking(0s).exit_code == 0 and Peers.calls.size == 2
  })
}

test "chips that keep failing don't hold up the others" {
  for pet in 1..=8 {
    script("National", pet, List.filled(6, Reply { says: :status(503) }))
  }

  with_list(["National"], list_of(20), () => {
    expect run_command("--list hold.txt").exit_code == 0
    expect Peers.calls.size == 20 + 8 * 6
    expect Peers.calls.all(call => call.pet <= 8 or call.at < Peers.calls[0].at + 50ms)
  })
}

test "a backup needs no place, and is timed from its own chip's call" {
  for pet in 1..=16 { script("National", pet, [silence, listed]) }
  with_list(["National"], list_of(16), () => {
    expect search_taking(4s).exit_code == 0 and Peers.calls.size == 32
  })
}

fn come_back_in(seconds: Int) -> Reply { Reply { says: :status(429), retry_after: seconds } }

test "a Retry-After holds back the calls for every chip" {
  script("National", 1, [come_back_in(1)])
  Peers.usual["National"] = not_listed.after(100ms)
  with_list(["National"], list_of(20), () => {
    expect search_taking(1200ms) == CommandResult {
      stdout: joined(1, 20, unregistered)
        + "Total 20: 0 match, 0 provisional, 20 unregistered, 0 inconclusive, 0 bad.\n",
    }

    expect Peers.calls.count(call => call.at < Peers.calls[0].at + 1s) == 8
    expect Peers.calls.size == 21
  })
}

test "nothing waits for a Retry-After that passes the deadline" {
  script("National", 1, [come_back_in(60)])
  Peers.usual["National"] = not_listed.after(100ms)
  with_list(["National"], list_of(20), () => {
    expect search_taking(100ms) == CommandResult {
      exit_code: 6,
      stdout: inconclusive(1, "it replied with HTTP status 429")
        + joined(2, 8, unregistered)
        + joined(9, 20, pet => inconclusive(pet, not_asked))
        + "Total 20: 0 match, 0 provisional, 7 unregistered, 13 inconclusive, 0 bad.\n",
    }

    expect Peers.calls.size == 8
  })
}

test "a Retry-After on any reply holds back other chips' backups, but not another registry" {
  says: Says = each(:listed, :status(403), :status(429))
  script("City", 1, [Reply { says, retry_after: 3 }])
  script("City", 2, [silence])
  Peers.usual["City"] = not_listed.after(20ms)  // No place is freed before the Retry-After.
  with_list(both, list_of(20), () => {
    _ = search_taking(3s)
    expect Peers.calls.count(call => call.at < Peers.calls[0].at + 3s) == 20 + 8
  })
}

// ## Skipping a registry

const all_three: List<Text> = ["National", "City", "County"]

test "matches above the skipped registries are settled" {
  Peers.usual["National"] = listed
  with_list(all_three, list_of(20), () => {
    expect search_taking(0s, "--skip County --skip City --again again.txt") == CommandResult {
      stdout: joined(1, 20, pet => confirmed(pet, "National"))
        + "Total 20: 20 match, 0 provisional, 0 unregistered, 0 inconclusive, 0 bad.\n",
    }

    expect calls_to("National").size == 20 and Peers.calls.size == 20
    expect read_file("again.txt") == ""
  })
}

test "no chip waits for a skipped registry, and those that needed its answer are saved" {
  Peers.usual["National"] = silence
  Peers.usual["City"] = not_listed.after(100ms)
  for pet in 1..=10 { script("City", pet, [listed.after(100ms)]) }
  with_list(both, list_of(40), () => {
    registries = read_file("registries.json")
    expect search_taking(500ms, "--skip National --again again.txt") == CommandResult {
      exit_code: 6,
      stdout: joined(1, 10, pet => provisional(pet, "it was skipped"))
        + joined(11, 40, pet => inconclusive(pet, "it was skipped"))
        + "Total 40: 0 match, 10 provisional, 0 unregistered, 30 inconclusive, 0 bad.\n",
    }

    expect calls_to("City").size == 40 and Peers.calls.size == 40
    expect most_open_at_once(Peers.calls) == 8
    expect read_file("again.txt") == list_of(40) and read_file("registries.json") == registries
  })
}

const one_bad_line = "\n98511234567890,Kennel 5\n"

test "a --skip that's refused leaves the --again file as it was" {
  (options, message) = each(
    ("--skip Pets", `--skip: no registry is named "Pets"`),
    ("--skip National --skip 'Pets, Inc.'", "--skip leaves no registry to ask"),
  )
  list: Text = each(one_bad_line, list_of(1), "")
  (again, before): (Text, Text?) = each(("hold.txt", list), ("new.txt", none))
  with_list([], list, () => {
    refuse_connections(["National", "Pets, Inc."])
    expect run_command("{options} --list hold.txt --again {again}")
      == CommandResult { exit_code: 2, stderr: "chipsearch: {message}\n" }
    expect read_file(again) == before
  })
}

test "naming one of two registries twice doesn't skip them all" {
  with_list([], one_bad_line, () => {
    refuse_connections(["National", "Pets, Inc."])
    expect run_command("--skip 'Pets, Inc.' --skip 'Pets, Inc.' --list hold.txt") == CommandResult {
      exit_code: 6,
      stdout: "Line 2: Kennel 5\nBAD NUMBER: \"98511234567890\" wasn't searched.\n\n"
        + "Total 1: 0 match, 0 provisional, 0 unregistered, 0 inconclusive, 1 bad.\n",
    }
  })
}

test "an empty list is settled, whichever registries are skipped" {
  with_list(all_three, "", () => {
    stdout = "Total 0: 0 match, 0 provisional, 0 unregistered, 0 inconclusive, 0 bad.\n"
    expect run_command("--skip National --skip County --list -") == CommandResult { stdout }
  })
}

// ## Any mix of answers, delays and faults

type Habit = listed | not_listed | forbidden | flaky | stalls_once
data Behavior { habit: Habit, tenths: Tenths }
type Tenths = Int where 0 <= it <= 3

table first_replies(habit: Habit) -> List<Reply> {
  :listed      => [listed]
  :not_listed  => [not_listed]
  :forbidden   => [Reply { says: :status(403) }]
  :flaky       => [come_back_in(1), Reply { says: :status(503) }, listed]
  :stalls_once => [silence, not_listed]
}

type Pet = Int where 1 <= it <= 12

test "each chip in a list gets the report that it would get alone" (
  behaviors: [[Behavior; 2]; 12],
  repeats: [Pet; 3],
) {
  for index, by_rank in behaviors {
    for rank, behavior in by_rank {
      replies = first_replies(behavior.habit)
      script(
        both[rank],
        index + 1,
        replies.map(reply => reply.after(reply.delay + 100ms * behavior.tenths)),
      )
    }
  }

  pets = repeats.map(pet => Int(pet)) + List.filled_by(12, index => index + 1)
  with_list(both, pets.map(number).join("\n"), () => {
    alone = tasks.map_index(12, index => run_command(number(index + 1)))
    var expected = ""
    for index, pet in pets {
      first = pets.find(pet) else panic("it's in the list")
      note = if first < index { " (same chip as line {first + 1})" } else { "" }
      expected += "Line {index + 1}{note}\n{alone[pet - 1].stdout}\n"
    }

    Peers.calls.clear()
    together = run_command("--list hold.txt --deadline 1m")
    expect together.stdout.cut_last_text("Total 15: ").0 == expected
    expect together.exit_code == if alone.all(ended => ended.exit_code is 0 | 4) { 0 } else { 6 }
  })
}

test "whatever the network does, no pet gets another's answer or is wrongly cleared" {
  Peers.usual["City"] = listed
  with_list(both, list_of(10), () => {
    for name in both { set_peer(name, :flaky(40), optional: true) }
    ended = simulate(only: [], () => run_command("--list hold.txt --deadline 2s"))
    entries = ended.stdout.split_text("\n\n")
    expect entries.size == 11 and entries[10].starts_with("Total 10: ")
    for pet in 1..=10 {
      expect "{entries[pet - 1]}\n\n" == confirmed(pet, "City")
        or entries[pet - 1].starts_with(provisional(pet, "").trim_end())
        or entries[pet - 1].starts_with("Line {pet}\nINCONCLUSIVE: chip {number(pet)} ")
    }

    expect ended.exit_code == if entries[10].contains(" 10 match") { 0 } else { 6 }
  })
}
