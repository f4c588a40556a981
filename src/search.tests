// Tests one chip's result, and how soon it comes, by running the whole program.
import server/scenarios {
  Behavior, CommandResult, PeerResponse, Peers, checkpoint, run_command, set_peer,
  set_peer_behavior,
}
import ./fake_registries {
  Registries, call_seconds, listed, names, set_usual, silence, unavailable,
}
import ./reports { Report, alone, match_lines, skipped }
import ./scenes { number, search_taking, with_chip_listed_at, with_first_replying }

with scenarios
with Peers = Registries.new()

// ## Results

test "the higher-ranked match wins, though it comes later" {
  with_chip_listed_at(["second", "third"], () => {
    set_peer("second", :slow(2s))
    expect search_taking(2s, number) == alone(:confirmed("second"))
  })
}

test "the registries are asked at once, and all have to deny the chip" {
  with_chip_listed_at([], () => {
    for name in names { set_peer(name, :slow(3s)) }
    expect search_taking(3s, number) == alone(:unregistered)
  })
}

test "a match below a silent registry is provisional at the deadline" {
  with_chip_listed_at(["first", "third"], () => {
    set_peer("first", :stall)
    expect search_taking(10s, number) == alone(:provisional("third", "  first: time ran out\n"))
  })
}

test "with no match, each registry that didn't answer is named" {
  with_chip_listed_at([], () => {
    set_peer("first", :status(404))
    set_peer("third", :stall)
    expect search_taking(2s, "{number} --deadline 2s")
      == alone(:inconclusive("  first: it replied with HTTP status 404\n  third: time ran out\n"))
  })
}

test "a reply that trickles in is cut off at the deadline" {
  with_chip_listed_at([], () => {
    set_peer_behavior("second", Behavior { send_duration: 1m })
    expect search_taking(10s, number) == alone(:inconclusive("  second: time ran out\n"))
  })
}

test "a slow registry may use the whole deadline" {
  with_chip_listed_at(["first"], () => {
    set_peer("first", :slow(89s))
    expect search_taking(89s, "{number} --deadline 90s") == alone(:confirmed("first"))
  })
}

// ## Stopping early

test "a match at the top doesn't wait for anybody" {
  with_chip_listed_at(["first"], () => {
    set_peer("first", :slow(1s))
    set_peer("second", :stall)
    set_peer("third", :stall)
    expect search_taking(1s, number) == alone(:confirmed("first"))
  })
}

test "a match waits for those above it, and not for those below" {
  with_chip_listed_at(["second"], () => {
    set_peer("first", :slow(2s))
    set_peer("third", :stall)
    expect search_taking(2s, number) == alone(:confirmed("second"))
  })
}

test "a provisional match is given once nothing can improve on it" {
  with_chip_listed_at(["second"], () => {
    set_peer("first", :status(403))
    set_peer("second", :slow(1s))
    set_peer("third", :stall)
    expect search_taking(1s, number)
      == alone(:provisional("second", "  first: it replied with HTTP status 403\n"))
  })
}

test "one registry's failure doesn't stop the wait for a better match" {
  with_chip_listed_at(["second", "third"], () => {
    set_peer("first", :status(403))
    set_peer("second", :slow(4s))
    expect search_taking(4s, number)
      == alone(:provisional("second", "  first: it replied with HTTP status 403\n"))
  })
}

// ## Skipping a registry

test "a registry that's skipped below a match gets no call, and the others get theirs" {
  with_chip_listed_at(["first"], () => {
    set_peer("first", :slow(100ms))
    since = checkpoint()
    expect search_taking(100ms, "{number} --skip second") == alone(:confirmed("first"))
    expect since.outgoing_calls("GET").map(call => call.peer).sorted() == ["first", "third"]
  })
}

test "a skipped registry isn't waited for, and never clears a chip or confirms a lower match" {
  (holders, expected): (List<Text>, CommandResult) = each(
    (["first"], alone(:inconclusive(skipped("first")))),
    (["first", "second", "third"], alone(:provisional("second", skipped("first")))),
  )
  with_chip_listed_at(holders, () => {
    set_peer("first", :stall, optional: true)
    since = checkpoint()
    expect search_taking(0s, "{number} {each("--skip first", "--skip first --skip first")}")
      == expected
    expect not since.outgoing_calls("GET").any(call => call.peer == "first")
  })
}

test "the others are retried and backed up as usual" {
  with_first_replying([unavailable, silence, listed], () => {
    since = checkpoint()
    expect run_command("{number} --skip third --skip second") == alone(:confirmed("first"))
    expect call_seconds("first") == [0, 0, 2] and since.outgoing_calls("GET").size == 3
  })
}

// ## Any mix of answers, delays and faults

type Stance = listed | not_listed | forbidden

// With a deadline of 4.5 s, a reply after 5 s is too late. So few values make ties common.
data Plan { stance: Stance, seconds: Delay }
type Delay = Int where 0 <= it <= 5

// What the spec asks for, and when: it goes down the ranking, waiting for each registry in turn.
fn model(plans: [Plan], skips: [Text] = []) -> (Report, Duration) {
  var waited = 0s, gaps = ""
  for rank, plan in plans {
    name = names[rank]
    if skips.has(name) {
      gaps += skipped(name)
      continue
    }

    waited = max(waited, min(1s * plan.seconds, 4.5s))
    if plan.seconds == 5 {
      gaps += "  {name}: time ran out\n"
    } else if plan.stance is :forbidden {
      gaps += "  {name}: it replied with HTTP status 403\n"

      // A backup call was made at 2 s, and could still bring an answer until 4 s.
      if plan.seconds >= 2 { waited = max(waited, 4s) }
    } else if plan.stance is :listed {
      return (if gaps == "" { :confirmed(name) } else { :provisional(name, gaps) }, waited)
    }
  }

  (if gaps == "" { :unregistered } else { :inconclusive(gaps) }, waited)
}

fn follow(plans: [Plan]) {
  for rank, plan in plans {
    if plan.stance is :listed { set_usual(names[rank], listed) }
    response: PeerResponse = if plan.stance is :forbidden { :status(403) } else { :ok }
    behavior = Behavior { response, delay: 1s * plan.seconds }
    set_peer_behavior(names[rank], behavior, optional: true)
  }
}

test "the result and its timing match a plain model" (plans: [Plan; 3]) {
  with_chip_listed_at([], () => {
    follow(plans)
    (expected, time) = model(plans)
    expect search_taking(time, "{number} --deadline 4500ms") == alone(expected)
  })
}

type Rank = Int where 0 <= it <= 2

test "they still match it with one or two registries skipped" (plans: [Plan; 3], ranks: [Rank; 2]) {
  skips = ranks.map(rank => names[rank])
  with_chip_listed_at([], () => {
    follow(plans)
    (expected, time) = model(plans, skips)
    since = checkpoint()
    expect search_taking(time, "{number} --deadline 4500ms --skip {skips[0]} --skip {skips[1]}")
      == alone(expected)
    expect not since.outgoing_calls("GET").any(call => skips.has(call.peer))
  })
}

test "whatever fails, a listed chip is never unregistered, nor a lesser match confirmed" {
  with_chip_listed_at(["second", "third"], () => {
    for name in names { set_peer(name, :flaky(50), optional: true) }

    // Only the network's faults and the order of tasks vary here, so every run gives a verdict.
    run = simulate(only: [], () => run_command("{number} --deadline 2s"))
    names_second = run.stdout.contains("\n  second: ")
    expect match run.exit_code {
      0 => run == alone(:confirmed("second"))
      3 => run.stdout.contains(match_lines("second")) and run.stdout.contains("\n  first: ")
        or run.stdout.contains(match_lines("third")) and names_second
      5 => names_second and run.stdout.contains("\n  third: ")
      else => false
    }
  })
}

test "one lost call or reply doesn't change the result" {
  with_chip_listed_at(["third"], () => {
    // A program that's killed has no result to check, and signals have a test of their own.
    run = simulate(except: [:crash, :power_loss], () => run_command("{number} --deadline 10m"))

    // The simulation also breaks the disk and standard output.
    if run.stderr.starts_with(`chipsearch: "registries.json" can't be read: `) {
      expect run.exit_code == 2 and run.stdout == ""
    } else if run.stderr.starts_with("chipsearch: the result couldn't be written: ") {
      expect run.exit_code == 1
    } else {
      expect run == alone(:confirmed("third"))
    }
  })
}
