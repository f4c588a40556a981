// Asks one registry about a chip.
import backoff
import tasks
import time
import web
import ./chip { Chip }
import ./gate { Ticket }
import ./pace { Pace }
import ./reply { Fault, Outcome }
import ./verdict { Answer }

pub data Registry { name: Text, site: web.Site, is_skipped: Bool = false }

const first_retry_delay = 100ms
const max_retry_delay = 1s

shared port Pacing = Pace { begin_main_call, end_main_call, give_up, next_backup_step, end_backup }

// Retries brief failures for as long as it's allowed to wait, so call it under a deadline.
pub fn Registry.ask(self, chip: Chip, ticket: Ticket) -> Answer {
  claim before Registry.call(called, asked, _) { called == self and asked == chip }
  claim never uses network except [Registry.call]

  // A skipped registry is never called, and its answer is missing. Any other has its calls begun.
  claim if @is_skipped { Registry.call never called }
  claim if @is_skipped { result is :missing(_) }
  claim if not @is_skipped { Registry.call_with_retries(self, chip, ticket) called }

  // A clear answer is one that a reply gave.
  claim if result is not :missing(_) {
    any Registry.call(_, _, _) returned sent { reply.gives(sent, chip, result) }
  }

  // The harm: no other reply can hide an owner, and a registry that answered is never blamed.
  claim every Registry.call(_, _, _) returned sent {
    (if reply.lists(sent, chip) { result is :found(_) })
      and (if reply.gives(sent, chip, :no_record) { result is not :missing(_) })
  }

  // It may still list the chip, so it keeps its rank and leaves a gap.
  if @is_skipped { return :missing("it was skipped") }

  // A stalled connection looks just like a slow registry. Hanging up would lose the slow registry's
  // answer, and waiting would never retry the stall, so the call stays open while others are made.
  (outcome, backup) = with Pacing = Pace.new() {
    tasks.all(
      () => {
        heard = @call_with_retries(chip, ticket)
        if heard is not :failed(_) or not Pacing.give_up() { tasks.cancel_siblings() }
        heard
      },
      () => {
        heard = @call_as_backup(chip, ticket)
        if heard is some(:found(_) | :no_record) { tasks.cancel_siblings() }
        heard
      },
    )
  }

  combine(outcome, backup)
}

// Both calls can be answered at the same moment. If they disagree, the pet has an owner.
table combine(outcome: Outcome, backup: Outcome?) -> Answer {
  :found(record) | _                        => :found(record)
  _              | some(:found(record))     => :found(record)
  :no_record     | _                        => :no_record
  _              | some(:no_record)         => :no_record
  :failed(fault) | some(:failed(on_backup)) => :missing(both_reasons(fault, on_backup))
  :failed(fault) | none                     => :missing(fault.reason)
}

// If both got an old copy, that's said once.
fn both_reasons(fault: Fault, on_backup: Fault) -> Text {
  if fault.kind == on_backup.kind {
    fault.reason
  } else {
    "{fault.reason} (on a backup call, {on_backup.reason})"
  }
}

fn Registry.call_with_retries(self, chip: Chip, ticket: Ticket) -> Outcome {
  claim every Registry.call(_, _, _) returned sent {
    (if reply.lists(sent, chip) { result is :found(_) })
      and (if reply.gives(sent, chip, :no_record) { result is not :failed(_) })
  }

  if not ticket.wait_for_first_call() {
    return :failed(Fault { kind: :brief, reason: "it couldn't be asked in time" })
  }

  var retries = backoff.Backoff.new(Int.max_value(), first_retry_delay, max_retry_delay)
  var if_time_runs_out = Fault { kind: :brief, reason: "time ran out" }
  loop {
    Pacing.begin_main_call(Clock.monotonic())
    sent = @call(chip, forever)
    Pacing.end_main_call()

    // The chip that gets this place next has to know of a Retry-After.
    note_requested_wait(sent, ticket)
    ticket.end_call()

    outcome = reply.read(sent, chip)
    :failed(fault) = outcome else return outcome
    if tasks.is_canceled() { return :failed(if_time_runs_out) }
    if not fault.kind.is_worth_retrying { return outcome }
    if not ticket.wait_for_retry(retries.next_delay()) { return outcome }
    if_time_runs_out = Fault {
      ..fault,
      reason: "time ran out on a retry (before that, {fault.reason})",
    }
  }
}

// Goes on until there's a clear answer, it's canceled or the registry has been given up on. The
// only fault that it reports is an old copy.
fn Registry.call_as_backup(self, chip: Chip, ticket: Ticket) -> Outcome? {
  claim every Registry.call(_, _, _) returned sent {
    (if reply.lists(sent, chip) { result is some(:found(_)) })
      and (if reply.gives(sent, chip, :no_record) { result is some(:found(_) | :no_record) })
  }

  var old_copy: Outcome? = none
  while not tasks.is_canceled() {
    match Pacing.next_backup_step(Clock.monotonic(), ticket.hold_left()) {
      :stop => break
      :wait(delay) => _ = tasks.sleep(delay)
      :call(timeout) => {
        sent = @call(chip, timeout)
        note_requested_wait(sent, ticket)
        outcome = reply.read(sent, chip)
        :failed(fault) = outcome else return outcome
        if fault.kind is :old_copy { old_copy = outcome }
        Pacing.end_backup(Clock.monotonic(), fault.kind.is_worth_retrying)
      }
    }
  }

  old_copy
}

fn note_requested_wait(sent: web.SendResult, ticket: Ticket) {
  :response(response) = sent else return

  // A Retry-After date is on the registry's clock, which may not agree with ours.
  now = Clock.now()
  their_now = time.parse_http(response.header("date") else "", now) else now
  if response.retry_after(their_now) is some(wait) { ticket.hold_for(wait) }
}

fn Registry.call(self, chip: Chip, timeout: Duration) -> web.SendResult {
  // It's this registry that's asked, and its reply is passed on untouched.
  claim before web.Client.send(client, _, _) { client.site == @site }
  claim web.Client.send returned (result)

  // There's no other reply, which might have listed the chip.
  claim web.Client.send.calls.size == 1
  claim never uses network except [web.Client.send]

  request = web.Request {
    // A cache's "no record" may be older than the registration.
    headers: [("accept", "application/json"), ("cache-control", "no-cache")],
    timeout,
    truncate_body: true,          // This keeps the Retry-After of an error whose body breaks off.
    allow_close_delimited: true,  // A reply is one JSON object, so a part of it can't be read.
  }

  web.Client { site: @site }.send("/chips/{chip.number}", request)
}
