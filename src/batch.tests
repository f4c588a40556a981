// These tests run the real main on lists, against two fake registries.
import json
import sim
import unix
import server/scenarios {
  CommandResult, FakeResponse, PeerRequest, Peers, peer_address, run_command, start_command,
  write_file,
}
import ./main

with scenarios

// ## The fake registries

data Call { registry: Text, pet: Int, at: Moment, delay: Duration }

// A registry gives a pet's scripted replies in turn, and then its usual one, or else "no record".
shared type Registries {
  usual: Map<Text, Reply> = Map(),
  scripts: Map<(Text, Int), List<Reply>> = Map(),
  calls: List<Call> = [],
}

type Says = listed | not_listed | status(Int)
data Reply { says: Says, delay: Duration = 0s, retry_after: Int? = none }

const listed = Reply { says: :listed }
const not_listed = Reply { says: :not_listed }
const silence = Reply { says: :status(0), delay: 1h }

fn Reply.after(self, delay: Duration) -> Reply { Reply { ..self, delay } }

Registries is Peers {
  fn respond(edit self, request: PeerRequest) -> FakeResponse {
    ["GET", "chips", asked] = request.route else panic("only chips are asked about")
    pet = asked.to_int() else panic("these tests' chips are all digits")
    turn = @calls.count(call => call.registry == request.peer and call.pet == pet)
    reply =
      @scripts.get((request.peer, pet))?.get(turn) else @usual.get(request.peer) else not_listed
    @calls.push(Call { registry: request.peer, pet, at: request.at, delay: reply.delay })

    about = json.object().put("chip", asked)
    (status, body): (Int, Text) = match reply.says {
      :listed => (200, about.put("status", "registered").put("pet", "Pet {pet}").finish())
      :not_listed => (200, about.put("status", "no_record").finish())
      :status(code) => (code, "")
    }

    var headers = List<(Text, Text)>()
    if reply.retry_after is some(seconds) { headers.push(("retry-after", "{seconds}")) }
    FakeResponse { status, headers, body, delay_ms: reply.delay.ms() }
  }
}

with Peers = Registries {}

fn script(registry: Str, pet: Int, replies: [Reply]) { Peers.scripts[(registry, pet)] = replies }
fn calls_to(registry: Str) -> List<Call> { Peers.calls.filter(call => call.registry == registry) }

// ## Running the tool

const both: List<Text> = ["National", "City"]

fn number(pet: Int) -> Text { pet.zero_pad(15) }

// Pet 1 is on line 1, and so on.
fn list_of(pet_count: Size) -> Text { joined(1, pet_count, pet => "{number(pet)}\n") }

fn joined(first: Int, last: Int, text: fn(Int) -> Text) -> Text {
  List.filled_by(last - first + 1, index => text(first + index)).join("")
}

fn ranking_file(ranking: [Text], url: fn(Str) -> Text) -> Text {
  entries = ranking.map(name => json.object().put("name", name).put("url", url(name)).finish())
  "[{entries.join(",")}]"
}

fn with_list(ranking: [Text], list: Str, scene: fn()) {
  sim.set_max_delay(0ms)
  config = ranking_file(ranking, name => peer_address(name))
  scenarios.run(
    main.main,
    autostart: false,
    files: [("registries.json", config), ("hold.txt", list)],
    scene,
  )
}

fn match_lines(pet: Int, registry: Str) -> Text {
  "chip {number(pet)} is registered with {registry}.\n"
    + "  Pet: Pet {pet}\n  Owner: not given\n  Contact: not given\n"
}

fn confirmed(pet: Int, registry: Str) -> Text {
  "Line {pet}\nMATCH: {match_lines(pet, registry)}\n"
}

// In these two, it's National that didn't answer.
fn provisional(pet: Int, reason: Str) -> Text {
  "Line {pet}\nPROVISIONAL MATCH: {match_lines(pet, "City")}"
    + "A higher-ranked registry may have a different record. No answer from:\n"
    + "  National: {reason}\n\n"
}

fn inconclusive(pet: Int, reason: Str) -> Text {
  "Line {pet}\nINCONCLUSIVE: chip {number(pet)} may still be registered. No answer from:\n"
    + "  National: {reason}\n\n"
}

fn unregistered(pet: Int) -> Text {
  "Line {pet}\nUNREGISTERED: every registry says it has no record of chip {number(pet)}.\n\n"
}

// ## The report

// Pet 1 is a match, pet 2 is unregistered, and pet 3 is a provisional match at the deadline.
fn with_three_pets(scene: fn()) {
  script("National", 1, [listed])
  script("National", 3, [silence])
  script("City", 3, [listed])
  with_list(both, list_of(3), scene)
}

test "each entry is printed as soon as it and those above it are certain" {
  with_three_pets(() => {
    process = start_command("--deadline 1s --list hold.txt")
    expect process.wait_for_exit(50ms) is none
    first_two = confirmed(1, "National") + unregistered(2)
    expect process.stdout() == first_two
    expect process.wait_for_exit(900ms) is none and process.stdout() == first_two

    expect process.wait_for_exit(100ms) == 6
    expect process.stdout()
      == first_two
        + provisional(3, "time ran out")
        + "Total 3: 1 match, 1 provisional, 1 unregistered, 0 inconclusive, 0 bad.\n"
  })
}

test "after an interrupt, the entries printed stand and no more follow" {
  (signal, exit_code) =
    each((unix.SignalKind.int, 130), (unix.SignalKind.term, 143), (unix.SignalKind.hup, 129))
  with_three_pets(() => {
    write_file("hold.txt", list_of(4) + "12\n")
    process = start_command("--deadline 1s --list hold.txt")
    _ = tasks.sleep(500ms)
    process.signal(signal)
    expect process.wait_for_exit(10ms) == exit_code
    expect process.stdout() == confirmed(1, "National") + unregistered(2)
    expect process.stderr() == "chipsearch: interrupted, so there's no result\n"
  })
}

test "a report that can't be written ends the search at once" {
  with_three_pets(() => {
    process = start_command("--list hold.txt")
    process.close_output()
    expect process.wait_for_exit(100ms) == 1
  })
}

test "the deadline starts once the list is read, and an interrupt is heard before then" {
  Peers.usual["National"] = listed.after(900ms)
  with_list(both, "", () => {
    process = start_command("--deadline 1s --list -")
    process.type_text(list_of(1))
    expect process.wait_for_exit(5s) is none and Peers.calls.is_empty()
    if each(true, false) {
      process.close_input()
      expect process.wait_for_exit(1s) == 0
    } else {
      process.signal(:int)
      expect process.wait_for_exit(10ms) == 130 and process.stdout() == ""
      expect process.stderr() == "chipsearch: interrupted, so there's no result\n"
    }
  })
}

test "nobody is asked unless there's just one chip or one list that can be read" {
  arguments = each("", "--list hold.txt 985112345678901", "--list absent.txt", "--list .")
  with_list(both, list_of(1), () => {
    ended = run_command(arguments)
    expect ended.exit_code == 2 and ended.stdout == "" and Peers.calls.is_empty()
  })
}

fn refuse_connections(ranking: [Text]) {
  write_file("registries.json", ranking_file(ranking, name => "http://127.0.0.1:1/{name}"))
}

fn unreachable(chip: Str, ranking: [Text]) -> Text {
  refusal = "not sent, because the connection failed: connection refused"
  "INCONCLUSIVE: chip {chip} may still be registered. No answer from:\n"
    + ranking.map(name => "  {name}: {refusal}\n").join("")
}

test "repeated chips and bad numbers each get an entry" {
  with_list([], "", () => {
    refuse_connections(["National"])
    input = "\u{feff}0a1b-2c3d-4e,Tabby, grey\r\n,No\u{1b}chip\r\n0A1B2C3D4E,\r\n12\r\n12\r\n"
      + "0a1b2c3d4e,Cage 2"
    tabby = unreachable("0A1B2C3D4E", ["National"])
    expect run_command("--deadline 45ms --list -", input) == CommandResult {
      exit_code: 6,
      stdout: "Line 1: Tabby, grey\n{tabby}\n"
        + "Line 2: No�chip\nBAD NUMBER: \"\" wasn't searched.\n\n"
        + "Line 3 (same chip as line 1)\n{tabby}\n"
        + "Line 4\nBAD NUMBER: \"12\" wasn't searched.\n\n"
        + "Line 5\nBAD NUMBER: \"12\" wasn't searched.\n\n"
        + "Line 6: Cage 2 (same chip as line 1)\n{tabby}\n"
        + "Total 6: 0 match, 0 provisional, 0 unregistered, 3 inconclusive, 3 bad.\n",
    }
  })
}
