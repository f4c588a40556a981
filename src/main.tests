// These tests run the real main against three fake registries, on a simulated network and clock.
import server/scenarios {
  Behavior, CommandResult, PeerResponse, Peers, checkpoint, run_command, set_peer,
  set_peer_behavior, start_command,
}
import ./fake_registries {
  Registries, Reply, call_seconds, calls_to, come_back_at, come_back_in, dropped, forbidden, listed,
  names, not_listed, script, set_usual, silence, slack, unavailable,
}
import ./reports { Report, alone, interrupted, match_lines, refused, skipped }
import ./scenes { number, search_taking, with_chip_listed_at, with_first_replying }

with scenarios
with Peers = Registries.new()

// ## Results

test "the higher-ranked match wins, though it comes later" {
  with_chip_listed_at(["second", "third"], () => {
    set_peer("second", :slow(2s))
    expect search_taking(2s, number) == alone(:confirmed("second"))
  })
}

test "the registries are asked at once, and all have to deny the chip" {
  with_chip_listed_at([], () => {
    for name in names { set_peer(name, :slow(3s)) }
    expect search_taking(3s, number) == alone(:unregistered)
  })
}

test "a match below a silent registry is provisional at the deadline" {
  with_chip_listed_at(["first", "third"], () => {
    set_peer("first", :stall)
    expect search_taking(10s, number) == alone(:provisional("third", "  first: time ran out\n"))
  })
}

test "with no match, each registry that didn't answer is named" {
  with_chip_listed_at([], () => {
    set_peer("first", :status(404))
    set_peer("third", :stall)
    expect search_taking(2s, "{number} --deadline 2s")
      == alone(:inconclusive("  first: it replied with HTTP status 404\n  third: time ran out\n"))
  })
}

test "a reply that trickles in is cut off at the deadline" {
  with_chip_listed_at([], () => {
    set_peer_behavior("second", Behavior { send_duration: 1m })
    expect search_taking(10s, number) == alone(:inconclusive("  second: time ran out\n"))
  })
}

test "a slow registry may use the whole deadline" {
  with_chip_listed_at(["first"], () => {
    set_peer("first", :slow(89s))
    expect search_taking(89s, "{number} --deadline 90s") == alone(:confirmed("first"))
  })
}

// ## Stopping early

test "a match at the top doesn't wait for anybody" {
  with_chip_listed_at(["first"], () => {
    set_peer("first", :slow(1s))
    set_peer("second", :stall)
    set_peer("third", :stall)
    expect search_taking(1s, number) == alone(:confirmed("first"))
  })
}

test "a match waits for those above it, and not for those below" {
  with_chip_listed_at(["second"], () => {
    set_peer("first", :slow(2s))
    set_peer("third", :stall)
    expect search_taking(2s, number) == alone(:confirmed("second"))
  })
}

test "a provisional match is given once nothing can improve on it" {
  with_chip_listed_at(["second"], () => {
    set_peer("first", :status(403))
    set_peer("second", :slow(1s))
    set_peer("third", :stall)
    expect search_taking(1s, number)
      == alone(:provisional("second", "  first: it replied with HTTP status 403\n"))
  })
}

test "one registry's failure doesn't stop the wait for a better match" {
  with_chip_listed_at(["second", "third"], () => {
    set_peer("first", :status(403))
    set_peer("second", :slow(4s))
    expect search_taking(4s, number)
      == alone(:provisional("second", "  first: it replied with HTTP status 403\n"))
  })
}

// ## Retries

test "a registry that recovers late in the deadline is still heard" {
  failure: PeerResponse = each(:status(500), :status(503), :status(429), :status(408), :drop, :down)
  with_chip_listed_at(["first", "second"], () => {
    set_peer("first", failure)
    process = start_command("{number} --deadline 60s")
    _ = tasks.sleep(58s)
    set_peer("first", :ok)
    expect process.wait_for_exit(1100ms) == 0
    expect process.stdout() == alone(:confirmed("first")).stdout
  })
}

test "a registry that keeps failing is retried at a gentle pace, but not past the deadline" {
  with_chip_listed_at([], () => {
    set_peer("second", :status(503))
    since = checkpoint()
    started = Clock.monotonic()
    expect run_command(number)
      == alone(:inconclusive("  second: it replied with HTTP status 503\n"))
    expect 9s <= Clock.monotonic() - started <= 10s

    // The waits are 100, 200, 400 and 800 ms and then 1 s, each shortened by up to half.
    expect 13 <= since.outgoing_calls("GET").count(call => call.peer == "second") <= 23
    expect since.outgoing_calls("GET").count(call => call.peer != "second") == 2
  })
}

test "a failure that won't pass isn't retried" {
  behavior = each(
    Behavior { response: :status(404) },
    Behavior { response: :status(401) },
    Behavior { response: :status(302), headers: [("location", "/chips/{number}")] },
    Behavior { body: "<html>" },
    Behavior { response: :status(503), headers: [("retry-after", "3600")] },
  )
  with_chip_listed_at([], () => {
    set_peer_behavior("first", behavior)
    since = checkpoint()
    expect search_taking(0s, number).exit_code == 5
    expect since.outgoing_calls("GET").size == 3
  })
}

test "a registry that asks for a wait gets it" {
  with_chip_listed_at([], () => {
    set_peer_behavior("first", Behavior { response: :status(429), headers: [("retry-after", "4")] })
    since = checkpoint()
    expect search_taking(8s, number)
      == alone(:inconclusive("  first: it replied with HTTP status 429\n"))
    expect since.outgoing_calls("GET").count(call => call.peer == "first") == 3
  })
}

test "a registry whose clock is ahead of ours is retried when it asks to be" {
  with_first_replying([come_back_at(Clock.now() + 5m, 1s), listed], () => {
    expect search_taking(1s, number) == alone(:confirmed("first"))
  })
}

test "a Retry-After date is read on our clock if the registry doesn't show its own" {
  var headers: List<(Text, Text)> = [("retry-after", time.format_http(Clock.now() + 4s))]
  if each(false, true) { headers.push(("date", "today")) }
  with_first_replying([Reply { ..unavailable, headers }, listed], () => {
    expect run_command(number) == alone(:confirmed("first"))
    expect call_seconds("first") == [0, 4]
  })
}

type SecondsAhead = Int where -86_400 <= it <= 86_400
type WaitSeconds = Int where 1 <= it <= 12

test "a wait is the same on any clock, in either form" (ahead: SecondsAhead, seconds: WaitSeconds) {
  wait = 1s * seconds
  busy = each(come_back_in(wait), come_back_at(Clock.now() + 1s * ahead, wait))
  with_first_replying([busy, listed], () => {
    run = run_command("{number} --deadline 9500ms")
    expect (run.exit_code, call_seconds("first"))
      == if seconds <= 9 { (0, [0, seconds]) } else { (5, [0]) }
  })
}

test "a retry that runs out of time still says what went wrong before" {
  with_chip_listed_at([], () => {
    set_peer_behavior("first", Behavior { response: :status(503), delay: 6s })
    expect search_taking(10s, number) == alone(
      :inconclusive(
        "  first: time ran out on a retry (before that, it replied with HTTP status 503)\n"
      )
    )
  })
}

test "a call that stalls is made again" {
  with_chip_listed_at(["first"], () => {
    set_peer("first", :stall)
    process = start_command(number)

    // The first backup, at 2 s, stalls too. It's given up at 4 s, and the next one is made at 5 s.
    _ = tasks.sleep(each(1s, 3s))
    set_peer("first", :ok)
    expect process.wait_for_exit(2100ms) == 0
    expect process.stdout() == alone(:confirmed("first")).stdout
  })
}

test "a backup call that fails doesn't end the slow call, and is paced like any retry" {
  (failure, call_count) = each(
    (Behavior { response: :status(503) }, 6),
    (Behavior { response: :status(429), headers: [("retry-after", "3")] }, 3),
    (Behavior { response: :status(403) }, 2),
  )
  with_chip_listed_at(["first"], () => {
    set_peer("first", :slow(6500ms))
    since = checkpoint()
    process = start_command(number)
    _ = tasks.sleep(1s)
    set_peer_behavior("first", failure)
    expect process.wait_for_exit(5600ms) == 0
    expect process.stdout() == alone(:confirmed("first")).stdout
    expect since.outgoing_calls("GET").count(call => call.peer == "first") == call_count
  })
}

test "retries stop when the verdict is settled" {
  with_chip_listed_at(["first"], () => {
    set_peer("first", :slow(2s))
    set_peer("second", :status(503))
    set_peer_behavior("third", Behavior { response: :status(429), headers: [("retry-after", "8")] })
    expect search_taking(2s, number) == alone(:confirmed("first"))
  })
}

// ## A call and its backup

// The first backup is made at 2 s, and may stay open until 4 s.

test "an open backup call is still heard after the first call fails" {
  failure = each(unavailable, dropped, forbidden, come_back_in(1h))
  (answer, expected) =
    each((listed, alone(:confirmed("first"))), (not_listed, alone(:unregistered)))
  with_first_replying([failure.after(3s), answer.after(1500ms)], () => {
    expect search_taking(3500ms, number) == expected
  })
}

test "a retry doesn't wait for a backup call that has stalled" {
  with_first_replying([unavailable.after(2950ms), silence, listed], () => {
    expect search_taking(3s, number) == alone(:confirmed("first"))
  })
}

test "a registry that's given up on is missing as soon as its backup call ends" {
  (backup, time) = each((unavailable, 2500ms), (unavailable.after(1s), 3s), (silence, 4s))
  with_first_replying([forbidden.after(2500ms), backup], () => {
    expect search_taking(time, number)
      == alone(:inconclusive("  first: it replied with HTTP status 403\n"))
    expect call_seconds("first") == [0, 2]
  })
}

test "a wait that either call is told of holds back both retries and backups" {
  (first, backup) = each(
    (unavailable.after(3s), come_back_in(5s)),
    (come_back_in(1s).after(3s), come_back_in(5s)),
    (come_back_in(4s).after(3s), silence),
    (come_back_in(4s).after(3s), come_back_in(1s).after(1500ms)),
    // The backup is told while the retry is already waiting.
    (unavailable.after(2990ms), come_back_in(4s).after(1s)),
  )
  with_first_replying([first, backup, listed], () => {
    expect search_taking(7s, number) == alone(:confirmed("first"))
    expect call_seconds("first") == [0, 2, 7]
  })
}

test "there's no retry if a backup call was told to wait until after the deadline" {
  with_first_replying([unavailable.after(3s), come_back_in(1m), listed], () => {
    expect search_taking(3s, number)
      == alone(:inconclusive("  first: it replied with HTTP status 503\n"))
    expect call_seconds("first") == [0, 2]
  })
}

test "each backup call gets twice as long, and a retry's backups start afresh" {
  replies = [unavailable.after(21s), silence, silence, silence, forbidden]
  with_first_replying(replies, () => {
    expect search_taking(30s, "{number} --deadline 30s").exit_code == 5
    expect call_seconds("first") == [0, 2, 5, 10, 19, 21, 23, 26]
  })
}

test "a retry gets its 2 s, though an earlier backup call fails meanwhile" {
  with_first_replying([unavailable.after(3s), unavailable.after(1500ms)], () => {
    expect search_taking(6s, "{number} --deadline 6s").exit_code == 5
    expect call_seconds("first") == [0, 2, 3, 5]
  })
}

// ## Replies from a cache

test "a day-old no record is asked for again, and a day-old match counts" {
  with_first_replying([not_listed.aged(["86400"]), listed.aged(["86400"])], () => {
    expect run_command(number) == alone(:confirmed("first"))
  })
}

const old_copy = "its reply was an old copy from a cache"

test "an old no record neither clears the chip nor confirms a lower match" {
  ages: List<Text> = each(["61"], ["-1"], ["soon"], ["99999999999999999999"], ["0", "61"])
  (holders, expected): (List<Text>, CommandResult) = each(
    ([], alone(:inconclusive("  first: {old_copy}\n"))),
    (["second"], alone(:provisional("second", "  first: {old_copy}\n"))),
  )
  set_usual("first", not_listed.aged(ages))
  with_chip_listed_at(holders, () => { expect run_command("{number} --deadline 2s") == expected })
}

test "a no record that's up to a minute old counts at once" {
  age = each("0", "60")
  (holders, expected): (List<Text>, CommandResult) =
    each(([], alone(:unregistered)), (["second"], alone(:confirmed("second"))))
  set_usual("first", not_listed.aged([age]))
  with_chip_listed_at(holders, () => {
    expect search_taking(0s, "{number} --deadline 2s") == expected
    expect calls_to("first").size == 1
  })
}

test "an old no record is a brief failure, whichever call gets it" {
  cached = not_listed.aged(["61"])
  (replies, seconds): (List<Reply>, List<Int>) = each(
    ([cached, listed], [0, 0]),
    ([unavailable, cached, listed], [0, 0, 0]),
    ([silence, cached, listed], [0, 2, 3]),
  )
  with_first_replying(replies, () => {
    expect run_command(number) == alone(:confirmed("first"))
    expect call_seconds("first") == seconds
  })
}

test "an old no record is given as a reason, whichever call gets it" {
  cached = not_listed.aged(["61"])
  on_backup = "on a backup call, {old_copy}"
  (replies, reason): (List<Reply>, Text) = each(
    ([cached], "time ran out on a retry (before that, {old_copy})"),
    ([unavailable, cached], "time ran out on a retry (before that, {old_copy})"),
    ([cached, silence, cached], "time ran out on a retry (before that, {old_copy})"),
    ([silence, cached], "time ran out ({on_backup})"),
    ([forbidden.after(3s), cached.after(1500ms)], "it replied with HTTP status 403 ({on_backup})"),
  )
  with_first_replying(replies, () => {
    expect run_command(number) == alone(:inconclusive("  first: {reason}\n"))
  })
}

// ## Replies that are nearly right

// A reply about the chip, with these further members in its JSON.
fn saying(status: Str, members: Str) -> Reply {
  body = `{"chip": "` + number + `", "status": "` + status + `", ` + members + "}"
  Reply { says: :body(body) }
}

test "a match counts though its phone number isn't text" {
  with_first_replying([saying("registered", `"owner": "Ann", "contact": 5550100`)], () => {
    expect run_command(number) == CommandResult {
      stdout: "MATCH: chip {number} is registered with first.\n"
        + "  Pet: not given\n  Owner: Ann\n  Contact: 5550100\n",
    }
  })
}

test "a match counts though it has the chip in small letters" {
  body = `{"chip": "0a1b2c3d4e", "status": "registered"}`
  script("first", "0A1B2C3D4E", [Reply { says: :body(body) }])
  with_chip_listed_at([], () => {
    expect run_command("0A1B2C3D4E") == CommandResult {
      stdout: "MATCH: chip 0A1B2C3D4E is registered with first.\n"
        + "  Pet: not given\n  Owner: not given\n  Contact: not given\n",
    }
  })
}

test "a no record with blank details is clear, but one with a 0 isn't" {
  (contact, expected) = each(
    ("null", alone(:unregistered)),
    (
      "0",
      alone(
        :inconclusive("  first: its reply denied having a record, but gave details from one\n")
      ),
    ),
  )
  with_first_replying(
    [saying("no_record", `"pet": "", "owner": "  ", "contact": ` + contact)],
    () => { expect run_command(number) == expected },
  )
}

test "a match's blank detail is shown as not given" {
  body = `{"chip": "0a1b2c3d4e", "status": "registered", "pet": `
    + each(`" "`, `""`)
    + `, "owner": ["Ann"], "contact": 5550100}`
  script("first", "0A1B2C3D4E", [Reply { says: :body(body) }])
  with_chip_listed_at([], () => {
    expect run_command("0A1B2C3D4E") == CommandResult {
      stdout: "MATCH: chip 0A1B2C3D4E is registered with first.\n"
        + "  Pet: not given\n  Owner: [\"Ann\"]\n  Contact: 5550100\n",
    }
  })
}

// ## Skipping a registry

test "a registry that's skipped below a match gets no call, and the others get theirs" {
  with_chip_listed_at(["first"], () => {
    set_peer("first", :slow(100ms))
    since = checkpoint()
    expect search_taking(100ms, "{number} --skip second") == alone(:confirmed("first"))
    expect since.outgoing_calls("GET").map(call => call.peer).sorted() == ["first", "third"]
  })
}

test "a skipped registry isn't waited for, and never clears a chip or confirms a lower match" {
  (holders, expected): (List<Text>, CommandResult) = each(
    (["first"], alone(:inconclusive(skipped("first")))),
    (["first", "second", "third"], alone(:provisional("second", skipped("first")))),
  )
  with_chip_listed_at(holders, () => {
    set_peer("first", :stall, optional: true)
    since = checkpoint()
    expect search_taking(0s, "{number} {each("--skip first", "--skip first --skip first")}")
      == expected
    expect not since.outgoing_calls("GET").any(call => call.peer == "first")
  })
}

test "the others are retried and backed up as usual" {
  with_first_replying([unavailable, silence, listed], () => {
    since = checkpoint()
    expect run_command("{number} --skip third --skip second") == alone(:confirmed("first"))
    expect call_seconds("first") == [0, 0, 2] and since.outgoing_calls("GET").size == 3
  })
}

// ## Interrupts

test "an interrupt stops calls and retries at once, and gives no result" {
  (signal, exit_code) =
    each((unix.SignalKind.int, 130), (unix.SignalKind.term, 143), (unix.SignalKind.hup, 129))
  holders: List<Text> = each([], ["third"])
  with_chip_listed_at(holders, () => {
    set_peer("first", :stall)
    set_peer("second", :status(503))
    process = start_command(number)
    _ = tasks.sleep(3s)

    since = checkpoint()
    process.signal(signal)
    expect process.wait_for_exit(10ms) == exit_code
    expect process.stdout() == ""
    expect process.stderr() == interrupted
    expect since.outgoing_calls("GET").is_empty()
  })
}

// ## Any mix of answers, delays and faults

type Stance = listed | not_listed | forbidden

// With a deadline of 4.5 s, a reply after 5 s is too late. So few values make ties common.
data Plan { stance: Stance, seconds: Delay }
type Delay = Int where 0 <= it <= 5

// What the spec asks for, and when: it goes down the ranking, waiting for each registry in turn.
fn model(plans: [Plan], skips: [Text] = []) -> (Report, Duration) {
  var waited = 0s, gaps = ""
  for rank, plan in plans {
    name = names[rank]
    if skips.has(name) {
      gaps += skipped(name)
      continue
    }

    waited = max(waited, min(1s * plan.seconds, 4.5s))
    if plan.seconds == 5 {
      gaps += "  {name}: time ran out\n"
    } else if plan.stance is :forbidden {
      gaps += "  {name}: it replied with HTTP status 403\n"

      // A backup call was made at 2 s, and could still bring an answer until 4 s.
      if plan.seconds >= 2 { waited = max(waited, 4s) }
    } else if plan.stance is :listed {
      return (if gaps == "" { :confirmed(name) } else { :provisional(name, gaps) }, waited)
    }
  }

  (if gaps == "" { :unregistered } else { :inconclusive(gaps) }, waited)
}

fn follow(plans: [Plan]) {
  for rank, plan in plans {
    if plan.stance is :listed { set_usual(names[rank], listed) }
    response: PeerResponse = if plan.stance is :forbidden { :status(403) } else { :ok }
    behavior = Behavior { response, delay: 1s * plan.seconds }
    set_peer_behavior(names[rank], behavior, optional: true)
  }
}

test "the result and its timing match a plain model" (plans: [Plan; 3]) {
  with_chip_listed_at([], () => {
    follow(plans)
    (expected, time) = model(plans)
    expect search_taking(time, "{number} --deadline 4500ms") == alone(expected)
  })
}

type Rank = Int where 0 <= it <= 2

test "they still match it with one or two registries skipped" (plans: [Plan; 3], ranks: [Rank; 2]) {
  skips = ranks.map(rank => names[rank])
  with_chip_listed_at([], () => {
    follow(plans)
    (expected, time) = model(plans, skips)
    since = checkpoint()
    expect search_taking(time, "{number} --deadline 4500ms --skip {skips[0]} --skip {skips[1]}")
      == alone(expected)
    expect not since.outgoing_calls("GET").any(call => skips.has(call.peer))
  })
}

type Outcome =
  | listed
  | not_listed
  | cached
  | unavailable
  | dropped
  | forbidden
  | busy_for_3s
  | silent

// The part of a second keeps a reply from coming just as its own call times out.
data Turn { outcome: Outcome, seconds: Delay }
fn Turn.delay(self) -> Duration { 1s * @seconds + 330ms }

table reply_for(outcome: Outcome) -> Reply {
  :listed      => listed
  :not_listed  => not_listed
  :cached      => not_listed.aged(["61"])
  :unavailable => unavailable
  :dropped     => dropped
  :forbidden   => forbidden
  :busy_for_3s => come_back_in(3s)
  :silent      => silence
}

test "however a registry's calls overlap, it's heard and isn't hurried" (turns: [Turn; 6]) {
  replies = turns.map(turn => {
    if turn.outcome is :silent { silence } else { reply_for(turn.outcome).after(turn.delay()) }
  })

  with_first_replying(replies, () => {
    started = Clock.now()
    run = run_command("{number} --deadline 12s")
    ended = Clock.now()
    expect ended - started < 12100ms

    call_times = calls_to("first").map(call => call.at)
    var last_words = List<Outcome>()
    for call, made in call_times.first_items(turns.size) {
      turn = turns[call]
      replied = made + turn.delay()
      if replied <= ended + slack and ended < replied + slack { last_words.push(turn.outcome) }

      // The first call has no time limit, and every other has at least 2 s.
      if call > 0 and turn.delay() > 2s { continue }
      if turn.outcome is :listed | :not_listed {
        expect ended < replied + slack

        // Only the deadline can keep it from being heard.
        if run.exit_code == 5 { expect replied > started + 12s - slack }
      } else if turn.outcome is :busy_for_3s {
        expect not call_times.any(later => replied + slack < later < replied + 3s - slack)
      }
    }

    expect match run.exit_code {
      0 => last_words.has(:listed) and run == alone(:confirmed("first"))
      4 => last_words.has(:not_listed) and run == alone(:unregistered)
      // It gives up only on a refusal, or when a wait would pass the deadline.
      5 => turns.any(turn => turn.outcome is :forbidden) or ended - started >= 9s
      else => false
    }
  })
}

test "whatever fails, a listed chip is never unregistered, nor a lesser match confirmed" {
  with_chip_listed_at(["second", "third"], () => {
    for name in names { set_peer(name, :flaky(50), optional: true) }

    // Only the network's faults and the order of tasks vary here, so every run gives a verdict.
    run = simulate(only: [], () => run_command("{number} --deadline 2s"))
    names_second = run.stdout.contains("\n  second: ")
    expect match run.exit_code {
      0 => run == alone(:confirmed("second"))
      3 => run.stdout.contains(match_lines("second")) and run.stdout.contains("\n  first: ")
        or run.stdout.contains(match_lines("third")) and names_second
      5 => names_second and run.stdout.contains("\n  third: ")
      else => false
    }
  })
}

test "one lost call or reply doesn't change the result" {
  with_chip_listed_at(["third"], () => {
    // A program that's killed has no result to check, and signals have a test of their own.
    run = simulate(except: [:crash, :power_loss], () => run_command("{number} --deadline 10m"))

    // The simulation also breaks the disk and standard output.
    if run.stderr.starts_with(`chipsearch: "registries.json" can't be read: `) {
      expect run.exit_code == 2 and run.stdout == ""
    } else if run.stderr.starts_with("chipsearch: the result couldn't be written: ") {
      expect run.exit_code == 1
    } else {
      expect run == alone(:confirmed("third"))
    }
  })
}

// ## Input and output

test "the chip is looked up in its plain spelling" {
  with_chip_listed_at(["first"], () => {
    expect run_command("985-112-345-678-901") == alone(:confirmed("first"))
  })
}

test "CHIP may have any space between its digits, but not a tab or a line break" {
  with_chip_listed_at(["first"], () => {
    expect run_command("--deadline 45ms '012345678{each("\n", "\t")}4'")
      == refused("a chip number has 15 digits, 9 digits or 10 hexadecimal characters")
    expect run_command("'\u{a0}\t985\u{a0}112\u{202f}345678901\r\n'") == alone(:confirmed("first"))
  })
}

test "nobody is asked about a mistyped chip, or with no time to answer" {
  with_chip_listed_at([], () => {
    since = checkpoint()
    expect run_command(each("98511234567890", "3D9.1BF1234567"))
      == refused("a chip number has 15 digits, 9 digits or 10 hexadecimal characters")
    expect run_command("{number} --deadline 0s").exit_code == 2
    expect since.outgoing_calls("GET").is_empty()
  })
}

test "a result that couldn't be written doesn't get a verdict's exit code" {
  with_chip_listed_at([], () => {
    process = start_command(number)
    process.close_output()
    expect process.wait_for_exit(1m) == 1
  })
}
