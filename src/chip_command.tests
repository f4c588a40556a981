// Tests what is read and printed for one chip, by running the whole program.
import tasks
import unix
import server/scenarios { CommandResult, Peers, checkpoint, run_command, set_peer, start_command }
import ./fake_registries { Registries, Reply, script }
import ./reports { alone, interrupted, refused }
import ./scenes { number, with_chip_listed_at, with_first_replying }

with scenarios
with Peers = Registries.new()

// ## The number

test "the chip is looked up in its plain spelling" {
  with_chip_listed_at(["first"], () => {
    expect run_command("985-112-345-678-901") == alone(:confirmed("first"))
  })
}

test "CHIP may have any space between its digits, but not a tab or a line break" {
  with_chip_listed_at(["first"], () => {
    expect run_command("--deadline 45ms '012345678{each("\n", "\t")}4'")
      == refused("a chip number has 15 digits, 9 digits or 10 hexadecimal characters")
    expect run_command("'\u{a0}\t985\u{a0}112\u{202f}345678901\r\n'") == alone(:confirmed("first"))
  })
}

test "nobody is asked about a mistyped chip, or with no time to answer" {
  with_chip_listed_at([], () => {
    since = checkpoint()
    expect run_command(each("98511234567890", "3D9.1BF1234567"))
      == refused("a chip number has 15 digits, 9 digits or 10 hexadecimal characters")
    expect run_command("{number} --deadline 0s").exit_code == 2
    expect since.outgoing_calls("GET").is_empty()
  })
}

// ## Replies that are nearly right

// A reply about the chip, with these further members in its JSON.
fn saying(status: Str, members: Str) -> Reply {
  body = `{"chip": "` + number + `", "status": "` + status + `", ` + members + "}"
  Reply { says: :body(body) }
}

test "a match counts though its phone number isn't text" {
  with_first_replying([saying("registered", `"owner": "Ann", "contact": 5550100`)], () => {
    expect run_command(number) == CommandResult {
      stdout: "MATCH: chip {number} is registered with first.\n"
        + "  Pet: not given\n  Owner: Ann\n  Contact: 5550100\n",
    }
  })
}

test "a match counts though it has the chip in small letters" {
  body = `{"chip": "0a1b2c3d4e", "status": "registered"}`
  script("first", "0A1B2C3D4E", [Reply { says: :body(body) }])
  with_chip_listed_at([], () => {
    expect run_command("0A1B2C3D4E") == CommandResult {
      stdout: "MATCH: chip 0A1B2C3D4E is registered with first.\n"
        + "  Pet: not given\n  Owner: not given\n  Contact: not given\n",
    }
  })
}

test "a no record with blank details is clear, but one with a 0 isn't" {
  (contact, expected) = each(
    ("null", alone(:unregistered)),
    (
      "0",
      alone(
        :inconclusive("  first: its reply denied having a record, but gave details from one\n")
      ),
    ),
  )
  with_first_replying(
    [saying("no_record", `"pet": "", "owner": "  ", "contact": ` + contact)],
    () => { expect run_command(number) == expected },
  )
}

test "a match's blank detail is shown as not given" {
  body = `{"chip": "0a1b2c3d4e", "status": "registered", "pet": `
    + each(`" "`, `""`)
    + `, "owner": ["Ann"], "contact": 5550100}`
  script("first", "0A1B2C3D4E", [Reply { says: :body(body) }])
  with_chip_listed_at([], () => {
    expect run_command("0A1B2C3D4E") == CommandResult {
      stdout: "MATCH: chip 0A1B2C3D4E is registered with first.\n"
        + "  Pet: not given\n  Owner: [\"Ann\"]\n  Contact: 5550100\n",
    }
  })
}

// ## Ending with no result

test "an interrupt stops calls and retries at once, and gives no result" {
  (signal, exit_code) =
    each((unix.SignalKind.int, 130), (unix.SignalKind.term, 143), (unix.SignalKind.hup, 129))
  holders: List<Text> = each([], ["third"])
  with_chip_listed_at(holders, () => {
    set_peer("first", :stall)
    set_peer("second", :status(503))
    process = start_command(number)
    _ = tasks.sleep(3s)

    since = checkpoint()
    process.signal(signal)
    expect process.wait_for_exit(10ms) == exit_code
    expect process.stdout() == ""
    expect process.stderr() == interrupted
    expect since.outgoing_calls("GET").is_empty()
  })
}

test "a result that couldn't be written doesn't get a verdict's exit code" {
  with_chip_listed_at([], () => {
    process = start_command(number)
    process.close_output()
    expect process.wait_for_exit(1m) == 1
  })
}
