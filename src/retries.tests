// Tests when a registry is called again, by running the whole program.
import tasks
import time
import server/scenarios {
  Behavior, CommandResult, PeerResponse, Peers, checkpoint, run_command, set_peer,
  set_peer_behavior, start_command,
}
import ./fake_registries {
  Registries, Reply, call_seconds, calls_to, come_back_at, come_back_in, dropped, forbidden, listed,
  not_listed, set_usual, silence, slack, unavailable,
}
import ./reports { alone }
import ./scenes { number, search_taking, with_chip_listed_at, with_first_replying }

with scenarios
with Peers = Registries.new()

// ## Retries

test "a registry that recovers late in the deadline is still heard" {
  failure: PeerResponse = each(:status(500), :status(503), :status(429), :status(408), :drop, :down)
  with_chip_listed_at(["first", "second"], () => {
    set_peer("first", failure)
    process = start_command("{number} --deadline 60s")
    _ = tasks.sleep(58s)
    set_peer("first", :ok)
    expect process.wait_for_exit(1100ms) == 0
    expect process.stdout() == alone(:confirmed("first")).stdout
  })
}

test "a registry that keeps failing is retried at a gentle pace, but not past the deadline" {
  with_chip_listed_at([], () => {
    set_peer("second", :status(503))
    since = checkpoint()
    started = Clock.monotonic()
    expect run_command(number)
      == alone(:inconclusive("  second: it replied with HTTP status 503\n"))
    expect 9s <= Clock.monotonic() - started <= 10s

    // The waits are 100, 200, 400 and 800 ms and then 1 s, each shortened by up to half.
    expect 13 <= since.outgoing_calls("GET").count(call => call.peer == "second") <= 23
    expect since.outgoing_calls("GET").count(call => call.peer != "second") == 2
  })
}

test "a failure that won't pass isn't retried" {
  behavior = each(
    Behavior { response: :status(404) },
    Behavior { response: :status(401) },
    Behavior { response: :status(302), headers: [("location", "/chips/{number}")] },
    Behavior { body: "<html>" },
    Behavior { response: :status(503), headers: [("retry-after", "3600")] },
  )
  with_chip_listed_at([], () => {
    set_peer_behavior("first", behavior)
    since = checkpoint()
    expect search_taking(0s, number).exit_code == 5
    expect since.outgoing_calls("GET").size == 3
  })
}

test "a registry that asks for a wait gets it" {
  with_chip_listed_at([], () => {
    set_peer_behavior("first", Behavior { response: :status(429), headers: [("retry-after", "4")] })
    since = checkpoint()
    expect search_taking(8s, number)
      == alone(:inconclusive("  first: it replied with HTTP status 429\n"))
    expect since.outgoing_calls("GET").count(call => call.peer == "first") == 3
  })
}

test "a registry whose clock is ahead of ours is retried when it asks to be" {
  with_first_replying([come_back_at(Clock.now() + 5m, 1s), listed], () => {
    expect search_taking(1s, number) == alone(:confirmed("first"))
  })
}

test "a Retry-After date is read on our clock if the registry doesn't show its own" {
  var headers: List<(Text, Text)> = [("retry-after", time.format_http(Clock.now() + 4s))]
  if each(false, true) { headers.push(("date", "today")) }
  with_first_replying([Reply { ..unavailable, headers }, listed], () => {
    expect run_command(number) == alone(:confirmed("first"))
    expect call_seconds("first") == [0, 4]
  })
}

type SecondsAhead = Int where -86_400 <= it <= 86_400
type WaitSeconds = Int where 1 <= it <= 12

test "a wait is the same on any clock, in either form" (ahead: SecondsAhead, seconds: WaitSeconds) {
  wait = 1s * seconds
  busy = each(come_back_in(wait), come_back_at(Clock.now() + 1s * ahead, wait))
  with_first_replying([busy, listed], () => {
    run = run_command("{number} --deadline 9500ms")
    expect (run.exit_code, call_seconds("first"))
      == if seconds <= 9 { (0, [0, seconds]) } else { (5, [0]) }
  })
}

test "a retry that runs out of time still says what went wrong before" {
  with_chip_listed_at([], () => {
    set_peer_behavior("first", Behavior { response: :status(503), delay: 6s })
    expect search_taking(10s, number) == alone(
      :inconclusive(
        "  first: time ran out on a retry (before that, it replied with HTTP status 503)\n"
      )
    )
  })
}

test "a call that stalls is made again" {
  with_chip_listed_at(["first"], () => {
    set_peer("first", :stall)
    process = start_command(number)

    // The first backup, at 2 s, stalls too. It's given up at 4 s, and the next one is made at 5 s.
    _ = tasks.sleep(each(1s, 3s))
    set_peer("first", :ok)
    expect process.wait_for_exit(2100ms) == 0
    expect process.stdout() == alone(:confirmed("first")).stdout
  })
}

test "a backup call that fails doesn't end the slow call, and is paced like any retry" {
  (failure, call_count) = each(
    (Behavior { response: :status(503) }, 6),
    (Behavior { response: :status(429), headers: [("retry-after", "3")] }, 3),
    (Behavior { response: :status(403) }, 2),
  )
  with_chip_listed_at(["first"], () => {
    set_peer("first", :slow(6500ms))
    since = checkpoint()
    process = start_command(number)
    _ = tasks.sleep(1s)
    set_peer_behavior("first", failure)
    expect process.wait_for_exit(5600ms) == 0
    expect process.stdout() == alone(:confirmed("first")).stdout
    expect since.outgoing_calls("GET").count(call => call.peer == "first") == call_count
  })
}

test "retries stop when the verdict is settled" {
  with_chip_listed_at(["first"], () => {
    set_peer("first", :slow(2s))
    set_peer("second", :status(503))
    set_peer_behavior("third", Behavior { response: :status(429), headers: [("retry-after", "8")] })
    expect search_taking(2s, number) == alone(:confirmed("first"))
  })
}

// ## A call and its backup

// The first backup is made at 2 s, and may stay open until 4 s.

test "an open backup call is still heard after the first call fails" {
  failure = each(unavailable, dropped, forbidden, come_back_in(1h))
  (answer, expected) =
    each((listed, alone(:confirmed("first"))), (not_listed, alone(:unregistered)))
  with_first_replying([failure.after(3s), answer.after(1500ms)], () => {
    expect search_taking(3500ms, number) == expected
  })
}

test "a retry doesn't wait for a backup call that has stalled" {
  with_first_replying([unavailable.after(2950ms), silence, listed], () => {
    expect search_taking(3s, number) == alone(:confirmed("first"))
  })
}

test "a registry that's given up on is missing as soon as its backup call ends" {
  (backup, time) = each((unavailable, 2500ms), (unavailable.after(1s), 3s), (silence, 4s))
  with_first_replying([forbidden.after(2500ms), backup], () => {
    expect search_taking(time, number)
      == alone(:inconclusive("  first: it replied with HTTP status 403\n"))
    expect call_seconds("first") == [0, 2]
  })
}

test "a wait that either call is told of holds back both retries and backups" {
  (first, backup) = each(
    (unavailable.after(3s), come_back_in(5s)),
    (come_back_in(1s).after(3s), come_back_in(5s)),
    (come_back_in(4s).after(3s), silence),
    (come_back_in(4s).after(3s), come_back_in(1s).after(1500ms)),
    // The backup is told while the retry is already waiting.
    (unavailable.after(2990ms), come_back_in(4s).after(1s)),
  )
  with_first_replying([first, backup, listed], () => {
    expect search_taking(7s, number) == alone(:confirmed("first"))
    expect call_seconds("first") == [0, 2, 7]
  })
}

test "there's no retry if a backup call was told to wait until after the deadline" {
  with_first_replying([unavailable.after(3s), come_back_in(1m), listed], () => {
    expect search_taking(3s, number)
      == alone(:inconclusive("  first: it replied with HTTP status 503\n"))
    expect call_seconds("first") == [0, 2]
  })
}

test "each backup call gets twice as long, and a retry's backups start afresh" {
  replies = [unavailable.after(21s), silence, silence, silence, forbidden]
  with_first_replying(replies, () => {
    expect search_taking(30s, "{number} --deadline 30s").exit_code == 5
    expect call_seconds("first") == [0, 2, 5, 10, 19, 21, 23, 26]
  })
}

test "a retry gets its 2 s, though an earlier backup call fails meanwhile" {
  with_first_replying([unavailable.after(3s), unavailable.after(1500ms)], () => {
    expect search_taking(6s, "{number} --deadline 6s").exit_code == 5
    expect call_seconds("first") == [0, 2, 3, 5]
  })
}

// ## Replies from a cache

test "a day-old no record is asked for again, and a day-old match counts" {
  with_first_replying([not_listed.aged(["86400"]), listed.aged(["86400"])], () => {
    expect run_command(number) == alone(:confirmed("first"))
  })
}

const old_copy = "its reply was an old copy from a cache"

test "an old no record neither clears the chip nor confirms a lower match" {
  ages: List<Text> = each(["61"], ["-1"], ["soon"], ["99999999999999999999"], ["0", "61"])
  (holders, expected): (List<Text>, CommandResult) = each(
    ([], alone(:inconclusive("  first: {old_copy}\n"))),
    (["second"], alone(:provisional("second", "  first: {old_copy}\n"))),
  )
  set_usual("first", not_listed.aged(ages))
  with_chip_listed_at(holders, () => { expect run_command("{number} --deadline 2s") == expected })
}

test "a no record that's up to a minute old counts at once" {
  age = each("0", "60")
  (holders, expected): (List<Text>, CommandResult) =
    each(([], alone(:unregistered)), (["second"], alone(:confirmed("second"))))
  set_usual("first", not_listed.aged([age]))
  with_chip_listed_at(holders, () => {
    expect search_taking(0s, "{number} --deadline 2s") == expected
    expect calls_to("first").size == 1
  })
}

test "an old no record is a brief failure, whichever call gets it" {
  cached = not_listed.aged(["61"])
  (replies, seconds): (List<Reply>, List<Int>) = each(
    ([cached, listed], [0, 0]),
    ([unavailable, cached, listed], [0, 0, 0]),
    ([silence, cached, listed], [0, 2, 3]),
  )
  with_first_replying(replies, () => {
    expect run_command(number) == alone(:confirmed("first"))
    expect call_seconds("first") == seconds
  })
}

test "an old no record is given as a reason, whichever call gets it" {
  cached = not_listed.aged(["61"])
  on_backup = "on a backup call, {old_copy}"
  (replies, reason): (List<Reply>, Text) = each(
    ([cached], "time ran out on a retry (before that, {old_copy})"),
    ([unavailable, cached], "time ran out on a retry (before that, {old_copy})"),
    ([cached, silence, cached], "time ran out on a retry (before that, {old_copy})"),
    ([silence, cached], "time ran out ({on_backup})"),
    ([forbidden.after(3s), cached.after(1500ms)], "it replied with HTTP status 403 ({on_backup})"),
  )
  with_first_replying(replies, () => {
    expect run_command(number) == alone(:inconclusive("  first: {reason}\n"))
  })
}

// ## Any mix of replies

type Outcome =
  | listed
  | not_listed
  | cached
  | unavailable
  | dropped
  | forbidden
  | busy_for_3s
  | silent

data Turn { outcome: Outcome, seconds: Delay }
type Delay = Int where 0 <= it <= 5

// The part of a second keeps a reply from coming just as its own call times out.
fn Turn.delay(self) -> Duration { 1s * @seconds + 330ms }

table reply_for(outcome: Outcome) -> Reply {
  :listed      => listed
  :not_listed  => not_listed
  :cached      => not_listed.aged(["61"])
  :unavailable => unavailable
  :dropped     => dropped
  :forbidden   => forbidden
  :busy_for_3s => come_back_in(3s)
  :silent      => silence
}

test "however a registry's calls overlap, it's heard and isn't hurried" (turns: [Turn; 6]) {
  replies = turns.map(turn => {
    if turn.outcome is :silent { silence } else { reply_for(turn.outcome).after(turn.delay()) }
  })

  with_first_replying(replies, () => {
    started = Clock.now()
    run = run_command("{number} --deadline 12s")
    ended = Clock.now()
    expect ended - started < 12100ms

    call_times = calls_to("first").map(call => call.at)
    var last_words = List<Outcome>()
    for call, made in call_times.first_items(turns.size) {
      turn = turns[call]
      replied = made + turn.delay()
      if replied <= ended + slack and ended < replied + slack { last_words.push(turn.outcome) }

      // The first call has no time limit, and every other has at least 2 s.
      if call > 0 and turn.delay() > 2s { continue }
      if turn.outcome is :listed | :not_listed {
        expect ended < replied + slack

        // Only the deadline can keep it from being heard.
        if run.exit_code == 5 { expect replied > started + 12s - slack }
      } else if turn.outcome is :busy_for_3s {
        expect not call_times.any(later => replied + slack < later < replied + 3s - slack)
      }
    }

    expect match run.exit_code {
      0 => last_words.has(:listed) and run == alone(:confirmed("first"))
      4 => last_words.has(:not_listed) and run == alone(:unregistered)
      // It gives up only on a refusal, or when a wait would pass the deadline.
      5 => turns.any(turn => turn.outcome is :forbidden) or ended - started >= 9s
      else => false
    }
  })
}
