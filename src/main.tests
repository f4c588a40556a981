// These tests run the real main against three fake registries, on a simulated network and clock.
import json
import sim
import tasks
import time
import unix
import server/scenarios {
  Behavior, CommandResult, FakeResponse, PeerRequest, PeerResponse, Peers, checkpoint, peer_address,
  run_command, set_peer, set_peer_behavior, start_command, write_file,
}

with scenarios

// ## The fake registries

const names: List<Text> = ["first", "second", "third"]
const number = "985112345678901"

shared type Registries {
  holders: List<Text> = [],          // the registries that list the chip
  replies: List<FakeResponse> = [],  // if there are any, what "first" says to each call in turn
  call_times: List<Moment> = [],     // when those calls came
}

Registries is Peers {
  fn respond(edit self, request: PeerRequest) -> FakeResponse {
    ["GET", "chips", asked] = request.route else return FakeResponse { status: 404 }
    expect request.header("cache-control") == "no-cache"

    if request.peer == "first" and not @replies.is_empty() {
      @call_times.push(request.at)
      return @replies.get(@call_times.size - 1) else silence()
    }

    if asked == number and @holders.has(request.peer) {
      listing(request.peer)
    } else {
      denial(asked)
    }
  }
}

fn listing(name: Str) -> FakeResponse {
  FakeResponse {
    body: json.object()
      .put("chip", number)
      .put("status", "registered")
      .put("pet", "Rex")
      .put("owner", "Owner at {name}")
      .put("contact", "555-0100")
      .finish(),
  }
}

fn denial(asked: Str = number) -> FakeResponse {
  FakeResponse { body: json.object().put("chip", asked).put("status", "no_record").finish() }
}

fn come_back_in(wait: Duration) -> FakeResponse {
  FakeResponse { status: 429, headers: [("retry-after", "{wait.seconds()}")] }
}

// The same, as a time on the registry's own clock, which now shows `date`.
fn come_back_at(date: Moment, wait: Duration) -> FakeResponse {
  headers: List<(Text, Text)> = [
    ("date", time.format_http(date)),
    ("retry-after", time.format_http(date + wait)),
  ]
  FakeResponse { status: 503, headers }
}

fn delayed(delay: Duration, reply: FakeResponse) -> FakeResponse {
  FakeResponse { ..reply, delay_ms: delay.ms() }
}

// The reply as a cache passes it on, with an Age header for each of `ages`.
fn aged(ages: [Text], reply: FakeResponse) -> FakeResponse {
  FakeResponse { ..reply, headers: ages.map(age => ("Age", age)) }
}

fn silence() -> FakeResponse { delayed(1h, FakeResponse { status: 0 }) }

with Peers = Registries {}

// ## Running the tool

fn entry(name: Str, url: Str) -> Text { json.object().put("name", name).put("url", url).finish() }

fn with_chip_listed_at(holders: [Text], scene: fn()) {
  sim.set_max_delay(0ms)
  Peers.holders = copy holders
  config = "[{names.map(name => entry(name, peer_address(name))).join(",")}]"
  scenarios.run(main, autostart: false, files: [("registries.json", config)], scene)
}

// Searches for the chip, and checks how long that takes, to within a tenth of a second.
fn search_taking(time: Duration, options: Str = "") -> CommandResult {
  started = Clock.monotonic()
  run = run_command("{number} {options}")
  expect time <= Clock.monotonic() - started < time + 100ms
  run
}

fn match_lines(name: Str) -> Text {
  "chip {number} is registered with {name}.\n"
    + "  Pet: Rex\n  Owner: Owner at {name}\n  Contact: 555-0100\n"
}

fn confirmed(name: Str) -> CommandResult { CommandResult { stdout: "MATCH: " + match_lines(name) } }

fn provisional(name: Str, gaps: Str) -> CommandResult {
  warning = "A higher-ranked registry may have a different record. No answer from:\n"
  CommandResult { exit_code: 3, stdout: "PROVISIONAL MATCH: {match_lines(name)}{warning}{gaps}" }
}

fn unregistered() -> CommandResult {
  stdout = "UNREGISTERED: every registry says it has no record of chip {number}.\n"
  CommandResult { exit_code: 4, stdout }
}

fn inconclusive(gaps: Str) -> CommandResult {
  stdout = "INCONCLUSIVE: chip {number} may still be registered. No answer from:\n{gaps}"
  CommandResult { exit_code: 5, stdout }
}

fn refused(message: Str) -> CommandResult {
  CommandResult { exit_code: 2, stderr: "chipsearch: {message}\n" }
}

// ## Results

test "the higher-ranked match wins, though it comes later" {
  with_chip_listed_at(["second", "third"], () => {
    set_peer("second", :slow(2s))
    expect search_taking(2s) == confirmed("second")
  })
}

test "the registries are asked at once, and all have to deny the chip" {
  with_chip_listed_at([], () => {
    for name in names { set_peer(name, :slow(3s)) }
    expect search_taking(3s) == unregistered()
  })
}

test "a match below a silent registry is provisional at the deadline" {
  with_chip_listed_at(["first", "third"], () => {
    set_peer("first", :stall)
    expect search_taking(10s) == provisional("third", "  first: time ran out\n")
  })
}

test "with no match, each registry that didn't answer is named" {
  with_chip_listed_at([], () => {
    set_peer("first", :status(404))
    set_peer("third", :stall)
    expect search_taking(2s, "--deadline 2s")
      == inconclusive("  first: it replied with HTTP status 404\n  third: time ran out\n")
  })
}

test "a reply that trickles in is cut off at the deadline" {
  with_chip_listed_at([], () => {
    set_peer_behavior("second", Behavior { send_duration: 1m })
    expect search_taking(10s) == inconclusive("  second: time ran out\n")
  })
}

test "a slow registry may use the whole deadline" {
  with_chip_listed_at(["first"], () => {
    set_peer("first", :slow(89s))
    expect search_taking(89s, "--deadline 90s") == confirmed("first")
  })
}

// ## Stopping early

test "a match at the top doesn't wait for anybody" {
  with_chip_listed_at(["first"], () => {
    set_peer("first", :slow(1s))
    set_peer("second", :stall)
    set_peer("third", :stall)
    expect search_taking(1s) == confirmed("first")
  })
}

test "a match waits for those above it, and not for those below" {
  with_chip_listed_at(["second"], () => {
    set_peer("first", :slow(2s))
    set_peer("third", :stall)
    expect search_taking(2s) == confirmed("second")
  })
}

test "a provisional match is given once nothing can improve on it" {
  with_chip_listed_at(["second"], () => {
    set_peer("first", :status(403))
    set_peer("second", :slow(1s))
    set_peer("third", :stall)
    expect search_taking(1s) == provisional("second", "  first: it replied with HTTP status 403\n")
  })
}

test "one registry's failure doesn't stop the wait for a better match" {
  with_chip_listed_at(["second", "third"], () => {
    set_peer("first", :status(403))
    set_peer("second", :slow(4s))
    expect search_taking(4s) == provisional("second", "  first: it replied with HTTP status 403\n")
  })
}

// ## Retries

test "a registry that recovers late in the deadline is still heard" {
  failure: PeerResponse = each(:status(500), :status(503), :status(429), :status(408), :drop, :down)
  with_chip_listed_at(["first", "second"], () => {
    set_peer("first", failure)
    process = start_command("{number} --deadline 60s")
    _ = tasks.sleep(58s)
    set_peer("first", :ok)
    expect process.wait_for_exit(1100ms) == 0
    expect process.stdout() == confirmed("first").stdout
  })
}

test "a registry that keeps failing is retried at a gentle pace, but not past the deadline" {
  with_chip_listed_at([], () => {
    set_peer("second", :status(503))
    since = checkpoint()
    started = Clock.monotonic()
    expect run_command(number) == inconclusive("  second: it replied with HTTP status 503\n")
    expect 9s <= Clock.monotonic() - started <= 10s

    // The waits are 100, 200, 400 and 800 ms and then 1 s, each shortened by up to half.
    expect 13 <= since.outgoing_calls("GET").count(call => call.peer == "second") <= 23
    expect since.outgoing_calls("GET").count(call => call.peer != "second") == 2
  })
}

test "a failure that won't pass isn't retried" {
  behavior = each(
    Behavior { response: :status(404) },
    Behavior { response: :status(401) },
    Behavior { response: :status(302), headers: [("location", "/chips/{number}")] },
    Behavior { body: "<html>" },
    Behavior { response: :status(503), headers: [("retry-after", "3600")] },
  )
  with_chip_listed_at([], () => {
    set_peer_behavior("first", behavior)
    since = checkpoint()
    expect search_taking(0s).exit_code == 5
    expect since.outgoing_calls("GET").size == 3
  })
}

test "a registry that asks for a wait gets it" {
  with_chip_listed_at([], () => {
    set_peer_behavior("first", Behavior { response: :status(429), headers: [("retry-after", "4")] })
    since = checkpoint()
    expect search_taking(8s) == inconclusive("  first: it replied with HTTP status 429\n")
    expect since.outgoing_calls("GET").count(call => call.peer == "first") == 3
  })
}

test "a registry whose clock is ahead of ours is retried when it asks to be" {
  with_first_replying([come_back_at(Clock.now() + 5m, 1s), listing("first")], () => {
    expect search_taking(1s) == confirmed("first")
  })
}

test "a Retry-After date is read on our clock if the registry doesn't show its own" {
  var headers: List<(Text, Text)> = [("retry-after", time.format_http(Clock.now() + 4s))]
  if each(false, true) { headers.push(("date", "today")) }
  with_first_replying([FakeResponse { status: 503, headers }, listing("first")], () => {
    expect run_command(number) == confirmed("first")
    expect call_seconds() == [0, 4]
  })
}

type SecondsAhead = Int where -86_400 <= it <= 86_400
type WaitSeconds = Int where 1 <= it <= 12

test "a wait is the same on any clock, in either form" (ahead: SecondsAhead, seconds: WaitSeconds) {
  wait = 1s * seconds
  busy = each(come_back_in(wait), come_back_at(Clock.now() + 1s * ahead, wait))
  with_first_replying([busy, listing("first")], () => {
    run = run_command("{number} --deadline 9500ms")
    expect (run.exit_code, call_seconds())
      == if seconds <= 9 { (0, [0, seconds]) } else { (5, [0]) }
  })
}

test "a retry that runs out of time still says what went wrong before" {
  with_chip_listed_at([], () => {
    set_peer_behavior("first", Behavior { response: :status(503), delay: 6s })
    expect search_taking(10s) == inconclusive(
      "  first: time ran out on a retry (before that, it replied with HTTP status 503)\n"
    )
  })
}

test "a call that stalls is made again" {
  with_chip_listed_at(["first"], () => {
    set_peer("first", :stall)
    process = start_command(number)

    // The first backup, at 2 s, stalls too. It's given up at 4 s, and the next one is made at 5 s.
    _ = tasks.sleep(each(1s, 3s))
    set_peer("first", :ok)
    expect process.wait_for_exit(2100ms) == 0
    expect process.stdout() == confirmed("first").stdout
  })
}

test "a backup call that fails doesn't end the slow call, and is paced like any retry" {
  (failure, call_count) = each(
    (Behavior { response: :status(503) }, 6),
    (Behavior { response: :status(429), headers: [("retry-after", "3")] }, 3),
    (Behavior { response: :status(403) }, 2),
  )
  with_chip_listed_at(["first"], () => {
    set_peer("first", :slow(6500ms))
    since = checkpoint()
    process = start_command(number)
    _ = tasks.sleep(1s)
    set_peer_behavior("first", failure)
    expect process.wait_for_exit(5600ms) == 0
    expect process.stdout() == confirmed("first").stdout
    expect since.outgoing_calls("GET").count(call => call.peer == "first") == call_count
  })
}

test "retries stop when the verdict is settled" {
  with_chip_listed_at(["first"], () => {
    set_peer("first", :slow(2s))
    set_peer("second", :status(503))
    set_peer_behavior("third", Behavior { response: :status(429), headers: [("retry-after", "8")] })
    expect search_taking(2s) == confirmed("first")
  })
}

// ## A call and its backup

// The first backup is made at 2 s, and may stay open until 4 s. The other registries have no
// record.
fn with_first_replying(replies: [FakeResponse], scene: fn()) {
  Peers.replies = copy replies
  with_chip_listed_at([], scene)
}

// When each call to "first" came, in whole seconds.
fn call_seconds() -> List<Int> {
  Peers.call_times.map(at => (at - Peers.call_times[0] + 10ms).seconds())
}

const unavailable = FakeResponse { status: 503 }
const forbidden = FakeResponse { status: 403 }

test "an open backup call is still heard after the first call fails" {
  failure = each(unavailable, FakeResponse { status: 0 }, forbidden, come_back_in(1h))
  (answer, expected) = each((listing("first"), confirmed("first")), (denial(), unregistered()))
  with_first_replying([delayed(3s, failure), delayed(1500ms, answer)], () => {
    expect search_taking(3500ms) == expected
  })
}

test "a retry doesn't wait for a backup call that has stalled" {
  with_first_replying([delayed(2950ms, unavailable), silence(), listing("first")], () => {
    expect search_taking(3s) == confirmed("first")
  })
}

test "a registry that's given up on is missing as soon as its backup call ends" {
  (backup, time) = each((unavailable, 2500ms), (delayed(1s, unavailable), 3s), (silence(), 4s))
  with_first_replying([delayed(2500ms, forbidden), backup], () => {
    expect search_taking(time) == inconclusive("  first: it replied with HTTP status 403\n")
    expect call_seconds() == [0, 2]
  })
}

test "a wait that either call is told of holds back both retries and backups" {
  (first, backup) = each(
    (delayed(3s, unavailable), come_back_in(5s)),
    (delayed(3s, come_back_in(1s)), come_back_in(5s)),
    (delayed(3s, come_back_in(4s)), silence()),
    (delayed(3s, come_back_in(4s)), delayed(1500ms, come_back_in(1s))),
    // The backup is told while the retry is already waiting.
    (delayed(2990ms, unavailable), delayed(1s, come_back_in(4s))),
  )
  with_first_replying([first, backup, listing("first")], () => {
    expect search_taking(7s) == confirmed("first")
    expect call_seconds() == [0, 2, 7]
  })
}

test "there's no retry if a backup call was told to wait until after the deadline" {
  with_first_replying([delayed(3s, unavailable), come_back_in(1m), listing("first")], () => {
    expect search_taking(3s) == inconclusive("  first: it replied with HTTP status 503\n")
    expect call_seconds() == [0, 2]
  })
}

test "each backup call gets twice as long, and a retry's backups start afresh" {
  replies = [delayed(21s, unavailable), silence(), silence(), silence(), forbidden]
  with_first_replying(replies, () => {
    expect search_taking(30s, "--deadline 30s").exit_code == 5
    expect call_seconds() == [0, 2, 5, 10, 19, 21, 23, 26]
  })
}

test "a retry gets its 2 s, though an earlier backup call fails meanwhile" {
  with_first_replying([delayed(3s, unavailable), delayed(1500ms, unavailable)], () => {
    expect search_taking(6s, "--deadline 6s").exit_code == 5
    expect call_seconds() == [0, 2, 3, 5]
  })
}

// ## Replies from a cache

test "a day-old no record is asked for again, and a day-old match counts" {
  with_first_replying([aged(["86400"], denial()), aged(["86400"], listing("first"))], () => {
    expect run_command(number) == confirmed("first")
  })
}

const old_copy = "its reply was an old copy from a cache"

test "an old no record neither clears the chip nor confirms a lower match" {
  ages: List<Text> = each(["61"], ["-1"], ["soon"], ["99999999999999999999"], ["0", "61"])
  (holders, expected): (List<Text>, CommandResult) = each(
    ([], inconclusive("  first: {old_copy}\n")),
    (["second"], provisional("second", "  first: {old_copy}\n")),
  )
  Peers.replies = List.filled(20, aged(ages, denial()))
  with_chip_listed_at(holders, () => { expect run_command("{number} --deadline 2s") == expected })
}

test "a no record that's up to a minute old counts at once" {
  age = each("0", "60")
  (holders, expected): (List<Text>, CommandResult) =
    each(([], unregistered()), (["second"], confirmed("second")))
  Peers.replies = [aged([age], denial())]
  with_chip_listed_at(holders, () => {
    expect search_taking(0s, "--deadline 2s") == expected
    expect Peers.call_times.size == 1
  })
}

test "an old no record is a brief failure, whichever call gets it" {
  cached = aged(["61"], denial())
  (replies, seconds): (List<FakeResponse>, List<Int>) = each(
    ([cached, listing("first")], [0, 0]),
    ([unavailable, cached, listing("first")], [0, 0, 0]),
    ([silence(), cached, listing("first")], [0, 2, 3]),
  )
  with_first_replying(replies, () => {
    expect run_command(number) == confirmed("first")
    expect call_seconds() == seconds
  })
}

test "an old no record is given as a reason, whichever call gets it" {
  cached = aged(["61"], denial())
  on_backup = "on a backup call, {old_copy}"
  (replies, reason): (List<FakeResponse>, Text) = each(
    ([cached], "time ran out on a retry (before that, {old_copy})"),
    ([unavailable, cached], "time ran out on a retry (before that, {old_copy})"),
    ([cached, silence(), cached], "time ran out on a retry (before that, {old_copy})"),
    ([silence(), cached], "time ran out ({on_backup})"),
    (
      [delayed(3s, forbidden), delayed(1500ms, cached)],
      "it replied with HTTP status 403 ({on_backup})",
    ),
  )
  with_first_replying(replies, () => {
    expect run_command(number) == inconclusive("  first: {reason}\n")
  })
}

// ## Replies that are nearly right

// A reply about the chip, with these further members in its JSON.
fn saying(status: Str, members: Str) -> FakeResponse {
  FakeResponse { body: `{"chip": "` + number + `", "status": "` + status + `", ` + members + "}" }
}

test "a match counts though its phone number isn't text" {
  with_first_replying([saying("registered", `"owner": "Ann", "contact": 5550100`)], () => {
    expect run_command(number) == CommandResult {
      stdout: "MATCH: chip {number} is registered with first.\n"
        + "  Pet: not given\n  Owner: Ann\n  Contact: 5550100\n",
    }
  })
}

test "a match counts though it has the chip in small letters" {
  with_first_replying(
    [FakeResponse { body: `{"chip": "0a1b2c3d4e", "status": "registered"}` }],
    () => {
      expect run_command("0A1B2C3D4E") == CommandResult {
        stdout: "MATCH: chip 0A1B2C3D4E is registered with first.\n"
          + "  Pet: not given\n  Owner: not given\n  Contact: not given\n",
      }
    },
  )
}

test "a no record with blank details is clear, but one with a 0 isn't" {
  (contact, expected) = each(
    ("null", unregistered()),
    ("0", inconclusive("  first: its reply denied having a record, but gave details from one\n")),
  )
  with_first_replying(
    [saying("no_record", `"pet": "", "owner": "  ", "contact": ` + contact)],
    () => { expect run_command(number) == expected },
  )
}

test "a match's blank detail is shown as not given" {
  body = `{"chip": "0a1b2c3d4e", "status": "registered", "pet": `
    + each(`" "`, `""`)
    + `, "owner": ["Ann"], "contact": 5550100}`
  with_first_replying([FakeResponse { body }], () => {
    expect run_command("0A1B2C3D4E") == CommandResult {
      stdout: "MATCH: chip 0A1B2C3D4E is registered with first.\n"
        + "  Pet: not given\n  Owner: [\"Ann\"]\n  Contact: 5550100\n",
    }
  })
}

// ## Skipping a registry

fn skipped(name: Str) -> Text { "  {name}: it was skipped\n" }

test "a registry that's skipped below a match gets no call, and the others get theirs" {
  with_chip_listed_at(["first"], () => {
    set_peer("first", :slow(100ms))
    since = checkpoint()
    expect search_taking(100ms, "--skip second") == confirmed("first")
    expect since.outgoing_calls("GET").map(call => call.peer).sorted() == ["first", "third"]
  })
}

test "a skipped registry isn't waited for, and never clears a chip or confirms a lower match" {
  (holders, expected): (List<Text>, CommandResult) = each(
    (["first"], inconclusive(skipped("first"))),
    (["first", "second", "third"], provisional("second", skipped("first"))),
  )
  with_chip_listed_at(holders, () => {
    set_peer("first", :stall, optional: true)
    since = checkpoint()
    expect search_taking(0s, each("--skip first", "--skip first --skip first")) == expected
    expect not since.outgoing_calls("GET").any(call => call.peer == "first")
  })
}

test "the others are retried and backed up as usual" {
  with_first_replying([unavailable, silence(), listing("first")], () => {
    since = checkpoint()
    expect run_command("{number} --skip third --skip second") == confirmed("first")
    expect call_seconds() == [0, 0, 2] and since.outgoing_calls("GET").size == 3
  })
}

test "a name to skip is matched just as it's written" {
  (name, lookalike, option) = each(
    ("City", "city", "--skip City"),
    ("Pets, Inc.", "Pets", "--skip 'Pets, Inc.'"),
    (" Zoë ", "Zoë", "--skip ' Zoë '"),
    ("-x", "x", "--skip=-x"),
  )
  with_chip_listed_at([], () => {
    entries = [entry(lookalike, peer_address("first")), entry(name, peer_address("second"))]
    expect search_with(entries, option) == inconclusive(skipped(name))
  })
}

test "nobody is asked if a name to skip is unknown, or if all are skipped" {
  (options, message) = each(
    ("--skip Second", `--skip: no registry is named "Second"`),
    ("--skip first --skip sec", `--skip: no registry is named "sec"`),
    ("--skip first,second", `--skip: no registry is named "first,second"`),
    ("--skip 'first '", `--skip: no registry is named "first "`),
    ("--skip ''", `--skip: no registry is named ""`),
    ("--skip third --skip first --skip second", "--skip leaves no registry to ask"),
  )
  with_chip_listed_at([], () => {
    since = checkpoint()
    expect run_command("{options} {number}") == refused(message)
    expect since.outgoing_calls("GET").is_empty()
  })
}

test "a skipped registry's entry is still checked" {
  with_chip_listed_at([], () => {
    good = entry("National", peer_address("first"))
    since = checkpoint()
    expect search_with([good, entry("City", "ftp://127.0.0.1:1/b")], "--skip City")
      == refused("the url of City isn't a usable http or https address")
    expect search_with([good, entry("City", peer_address("first"))], "--skip City")
      == refused("National and City have the same url")
    expect since.outgoing_calls("GET").is_empty()
  })
}

test "the help describes --skip" {
  with_chip_listed_at([], () => { expect run_command("--help").stdout.contains("--skip NAME") })
}

// ## Interrupts

test "an interrupt stops calls and retries at once, and gives no result" {
  (signal, exit_code) =
    each((unix.SignalKind.int, 130), (unix.SignalKind.term, 143), (unix.SignalKind.hup, 129))
  holders: List<Text> = each([], ["third"])
  with_chip_listed_at(holders, () => {
    set_peer("first", :stall)
    set_peer("second", :status(503))
    process = start_command(number)
    _ = tasks.sleep(3s)

    since = checkpoint()
    process.signal(signal)
    expect process.wait_for_exit(10ms) == exit_code
    expect process.stdout() == ""
    expect process.stderr() == "chipsearch: interrupted, so there's no result\n"
    expect since.outgoing_calls("GET").is_empty()
  })
}

// ## Any mix of answers, delays and faults

type Says = listed | not_listed | forbidden

// With a deadline of 4.5 s, a reply after 5 s is too late. So few values make ties common.
data Script { says: Says, seconds: Delay }
type Delay = Int where 0 <= it <= 5

// What the spec asks for, and when: it goes down the ranking, waiting for each registry in turn.
fn model(scripts: [Script], skips: [Text] = []) -> (CommandResult, Duration) {
  var waited = 0s, gaps = ""
  for rank, script in scripts {
    name = names[rank]
    if skips.has(name) {
      gaps += skipped(name)
      continue
    }

    waited = max(waited, min(1s * script.seconds, 4.5s))
    if script.seconds == 5 {
      gaps += "  {name}: time ran out\n"
    } else if script.says is :forbidden {
      gaps += "  {name}: it replied with HTTP status 403\n"

      // A backup call was made at 2 s, and could still bring an answer until 4 s.
      if script.seconds >= 2 { waited = max(waited, 4s) }
    } else if script.says is :listed {
      return (if gaps == "" { confirmed(name) } else { provisional(name, gaps) }, waited)
    }
  }

  (if gaps == "" { unregistered() } else { inconclusive(gaps) }, waited)
}

fn follow(scripts: [Script]) {
  for rank, script in scripts {
    if script.says is :listed { Peers.holders.push(names[rank]) }
    response: PeerResponse = if script.says is :forbidden { :status(403) } else { :ok }
    behavior = Behavior { response, delay: 1s * script.seconds }
    set_peer_behavior(names[rank], behavior, optional: true)
  }
}

test "the result and its timing match a plain model" (scripts: [Script; 3]) {
  with_chip_listed_at([], () => {
    follow(scripts)
    (expected, time) = model(scripts)
    expect search_taking(time, "--deadline 4500ms") == expected
  })
}

type Rank = Int where 0 <= it <= 2

test "they still match it with one or two registries skipped" (
  scripts: [Script; 3],
  ranks: [Rank; 2],
) {
  skips = ranks.map(rank => names[rank])
  with_chip_listed_at([], () => {
    follow(scripts)
    (expected, time) = model(scripts, skips)
    since = checkpoint()
    expect search_taking(time, "--deadline 4500ms --skip {skips[0]} --skip {skips[1]}") == expected
    expect not since.outgoing_calls("GET").any(call => skips.has(call.peer))
  })
}

type Reply = listed | not_listed | cached | unavailable | dropped | forbidden | busy_for_3s | silent

// The part of a second keeps a reply from coming just as its own call times out.
data Turn { reply: Reply, seconds: Delay }
fn Turn.delay(self) -> Duration { 1s * @seconds + 330ms }

table response_for(reply: Reply) -> FakeResponse {
  :listed      => listing("first")
  :not_listed  => denial()
  :cached      => aged(["61"], denial())
  :unavailable => unavailable
  :dropped     => FakeResponse { status: 0 }
  :forbidden   => forbidden
  :busy_for_3s => come_back_in(3s)
  :silent      => silence()
}

// A fake's timer, and each trip to or from it, may be off by 1 ms. So a call can cross a reply.
const slack = 5ms

test "however a registry's calls overlap, it's heard and isn't hurried" (turns: [Turn; 6]) {
  replies = turns.map(turn => {
    if turn.reply is :silent { silence() } else { delayed(turn.delay(), response_for(turn.reply)) }
  })

  with_first_replying(replies, () => {
    started = Clock.now()
    run = run_command("{number} --deadline 12s")
    ended = Clock.now()
    expect ended - started < 12100ms

    var last_words = List<Reply>()
    for call, made in Peers.call_times.first_items(turns.size) {
      turn = turns[call]
      replied = made + turn.delay()
      if replied <= ended + slack and ended < replied + slack { last_words.push(turn.reply) }

      // The first call has no time limit, and every other has at least 2 s.
      if call > 0 and turn.delay() > 2s { continue }
      if turn.reply is :listed | :not_listed {
        expect ended < replied + slack

        // Only the deadline can keep it from being heard.
        if run.exit_code == 5 { expect replied > started + 12s - slack }
      } else if turn.reply is :busy_for_3s {
        expect not Peers.call_times.any(later => replied + slack < later < replied + 3s - slack)
      }
    }

    expect match run.exit_code {
      0 => last_words.has(:listed) and run == confirmed("first")
      4 => last_words.has(:not_listed) and run == unregistered()
      // It gives up only on a refusal, or when a wait would pass the deadline.
      5 => turns.any(turn => turn.reply is :forbidden) or ended - started >= 9s
      else => false
    }
  })
}

test "whatever fails, a listed chip is never unregistered, nor a lesser match confirmed" {
  with_chip_listed_at(["second", "third"], () => {
    for name in names { set_peer(name, :flaky(50), optional: true) }

    // Only the network's faults and the order of tasks vary here, so every run gives a verdict.
    run = simulate(only: [], () => run_command("{number} --deadline 2s"))
    names_second = run.stdout.contains("\n  second: ")
    expect match run.exit_code {
      0 => run == confirmed("second")
      3 => run.stdout.contains(match_lines("second")) and run.stdout.contains("\n  first: ")
        or run.stdout.contains(match_lines("third")) and names_second
      5 => names_second and run.stdout.contains("\n  third: ")
      else => false
    }
  })
}

test "one lost call or reply doesn't change the result" {
  with_chip_listed_at(["third"], () => {
    // A program that's killed has no result to check, and signals have a test of their own.
    run = simulate(except: [:crash, :power_loss], () => run_command("{number} --deadline 10m"))

    // The simulation also breaks the disk and standard output.
    if run.stderr.starts_with(`chipsearch: "registries.json" can't be read: `) {
      expect run.exit_code == 2 and run.stdout == ""
    } else if run.stderr.starts_with("chipsearch: the result couldn't be written: ") {
      expect run.exit_code == 1
    } else {
      expect run == confirmed("third")
    }
  })
}

// ## Input and output

test "the chip is looked up in its plain spelling" {
  with_chip_listed_at(["first"], () => {
    expect run_command("985-112-345-678-901") == confirmed("first")
  })
}

test "CHIP may have any space between its digits, but not a tab or a line break" {
  with_chip_listed_at(["first"], () => {
    expect run_command("--deadline 45ms '012345678{each("\n", "\t")}4'")
      == refused("a chip number has 15 digits, 9 digits or 10 hexadecimal characters")
    expect run_command("'\u{a0}\t985\u{a0}112\u{202f}345678901\r\n'") == confirmed("first")
  })
}

test "nobody is asked about a mistyped chip, or with no time to answer" {
  with_chip_listed_at([], () => {
    since = checkpoint()
    expect run_command(each("98511234567890", "3D9.1BF1234567"))
      == refused("a chip number has 15 digits, 9 digits or 10 hexadecimal characters")
    expect run_command("{number} --deadline 0s").exit_code == 2
    expect since.outgoing_calls("GET").is_empty()
  })
}

fn search_with(entries: [Text], options: Str = "") -> CommandResult {
  write_file("other.json", "[{entries.join(",")}]")
  run_command("{number} --registries other.json {options}")
}

test "the file's order is the ranking" {
  with_chip_listed_at(names, () => {
    expect search_with(names.reversed().map(name => entry(name, peer_address(name))))
      == confirmed("third")
  })
}

test "a faulty list of registries is refused whole" {
  with_chip_listed_at([], () => {
    url = peer_address("first")
    good = entry("a", url)
    since = checkpoint()
    expect search_with([]) == refused("no registries are listed")
    expect search_with([good, entry("a", peer_address("second"))])
      == refused("two registries are named a")
    expect search_with([good, entry("b", url)]) == refused("a and b have the same url")
    expect search_with([good, entry("b", "{url}/")]) == refused("a and b have the same url")
    for bad in [
      "ftp://b.example", "b.example", "https://b.example/a/../b", "https://b.example/#a",
    ] {
      expect search_with([good, entry("b", bad)])
        == refused("the url of b isn't a usable http or https address")
    }

    expect search_with([good, entry(" ", peer_address("second"))]).exit_code == 2
    expect search_with([good, `{"name":"b"}`]).exit_code == 2
    expect run_command("{number} --registries absent.json").exit_code == 2
    expect since.outgoing_calls("GET").is_empty()
  })
}

test "names may differ by case alone, and a refused connection is named as the reason" {
  refusal = "not sent, because the connection failed: connection refused"
  (scanned, plain, entries, gaps): (Text, Text, List<Text>, Text) = each(
    (
      "0a1b-2c3d-4e",
      "0A1B2C3D4E",
      [entry("National", "http://127.0.0.1:1")],
      "  National: {refusal}\n",
    ),
    (
      "012*345*678",
      "012345678",
      [entry("City", "http://127.0.0.1:1/a"), entry("city", "http://127.0.0.1:1/b")],
      "  City: {refusal}\n  city: {refusal}\n",
    ),
  )
  with_chip_listed_at([], () => {
    write_file("registries.json", "[{entries.join(",")}]")
    stdout = "INCONCLUSIVE: chip {plain} may still be registered. No answer from:\n{gaps}"
    expect run_command("--deadline 45ms {scanned}") == CommandResult { exit_code: 5, stdout }
  })
}

test "one address can't stand for two registries by being spelled in two ways" {
  respelled = each("https://A.Example/api", "https://a.example:443/api", "https://a.example/api/")
  with_chip_listed_at([], () => {
    expect search_with([entry("a", "https://a.example/api"), entry("b", respelled)])
      == refused("a and b have the same url")
  })
}

test "registries may share a host, and each is asked at its own address" {
  with_chip_listed_at([], () => {
    url = peer_address("first")
    since = checkpoint()
    _ = search_with([entry("a", "{url}/a"), entry("b", "{url}/A/"), entry("c", "{url}/a?key=1")])
    expect since.outgoing_calls("GET").size == 3
    for path in ["/a/chips/{number} ", "/A/chips/{number} ", "/a/chips/{number}?key=1 "] {
      expect since.outgoing_calls("GET").count(call => call.contains(path)) == 1
    }
  })
}

// Here, a lenient reader would drop a registry.
test "two entries or lists that have run together are refused" {
  with_chip_listed_at([], () => {
    glue = each(",", "}][\{")
    first = entry("a", peer_address("first")).trim_suffix("}")
    second = entry("b", peer_address("second")).trim_prefix("\{")
    expect search_with([first + glue + second]).exit_code == 2
  })
}

test "a result that couldn't be written doesn't get a verdict's exit code" {
  with_chip_listed_at([], () => {
    process = start_command(number)
    process.close_output()
    expect process.wait_for_exit(1m) == 1
  })
}
