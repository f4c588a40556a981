// Asks one registry about a chip.
import backoff
import tasks
import time
import web
import ./chip { Chip }
import ./gate { Ticket }
import ./pace { Pace }
import ./reply
import ./verdict { Answer }

pub data Registry { name: Text, site: web.Site, is_skipped: Bool = false }

const first_retry_delay = 100ms
const max_retry_delay = 1s

shared port Pacing = Pace { begin_main_call, end_main_call, give_up, next_backup_step, end_backup }

// Retries brief failures for as long as it's allowed to wait, so call it under a deadline.
pub fn Registry.ask(self, chip: Chip, ticket: Ticket) -> Answer {
  claim before Registry.call(called, asked, _) { called == self and asked == chip }
  claim never uses network except [Registry.call]

  // A skipped registry is never called, and its answer is missing. Any other has its calls begun.
  claim if @is_skipped { Registry.call never called }
  claim if @is_skipped { result is :missing(_) }
  claim if not @is_skipped { Registry.call_with_retries(self, chip, ticket) called }

  // A clear answer is one that a reply gave.
  claim if result is not :missing(_) {
    any Registry.call(_, _, _) returned sent { reply.gives(sent, chip, result) }
  }

  // The harm: no other reply can hide an owner, and a registry that answered is never blamed.
  claim every Registry.call(_, _, _) returned sent {
    (if reply.lists(sent, chip) { result is :found(_) })
      and (if reply.gives(sent, chip, :no_record) { result is not :missing(_) })
  }

  // It may still list the chip, so it keeps its rank and leaves a gap.
  if @is_skipped { return :missing("it was skipped") }

  // A stalled connection looks just like a slow registry. Hanging up would lose the slow registry's
  // answer, and waiting would never retry the stall, so the call stays open while others are made.
  (answer, backup) = with Pacing = Pace.new() {
    tasks.all(
      () => {
        heard = @call_with_retries(chip, ticket)
        if heard is not :missing(_) or not Pacing.give_up() { tasks.cancel_siblings() }
        heard
      },
      () => {
        heard = @call_as_backup(chip, ticket)
        if heard is some(:found(_) | :no_record) { tasks.cancel_siblings() }
        heard
      },
    )
  }

  combine(answer, backup)
}

// Both calls can be answered at the same moment. If they disagree, the pet has an owner.
table combine(answer: Answer, backup: Answer?) -> Answer {
  :found(_)        | _                             => answer
  :missing(reason) | some(:missing(backup_reason)) => :missing(both_reasons(reason, backup_reason))
  _                | none or some(:missing(_))     => answer
  _                | some(other)                   => other
}

fn both_reasons(reason: Str, backup_reason: Str) -> Text {
  if reason.contains(backup_reason) {
    reason
  } else {
    "{reason} (on a backup call, {backup_reason})"
  }
}

fn Registry.call_with_retries(self, chip: Chip, ticket: Ticket) -> Answer {
  claim every Registry.call(_, _, _) returned sent {
    (if reply.lists(sent, chip) { result is :found(_) })
      and (if reply.gives(sent, chip, :no_record) { result is not :missing(_) })
  }

  if not ticket.wait_for_first_call() { return :missing("it couldn't be asked in time") }

  var retries = backoff.Backoff.new(Int.max_value(), first_retry_delay, max_retry_delay)
  var if_time_runs_out = "time ran out"
  loop {
    Pacing.begin_main_call(Clock.monotonic())
    sent = @call(chip, forever)
    Pacing.end_main_call()

    // The chip that gets this place next has to know of a Retry-After.
    note_requested_wait(sent, ticket)
    ticket.end_call()

    answer = reply.read(sent, chip)
    :missing(reason) = answer else return answer
    if tasks.is_canceled() { return :missing(if_time_runs_out) }
    if not may_be_brief(sent, answer) { return answer }
    if not ticket.wait_for_retry(retries.next_delay()) { return answer }
    if_time_runs_out = "time ran out on a retry (before that, {reason})"
  }
}

// Goes on until there's a clear answer, it's canceled or the registry has been given up on. The
// only failure that it reports is an old copy.
fn Registry.call_as_backup(self, chip: Chip, ticket: Ticket) -> Answer? {
  claim every Registry.call(_, _, _) returned sent {
    (if reply.lists(sent, chip) { result is some(:found(_)) })
      and (if reply.gives(sent, chip, :no_record) { result is some(:found(_) | :no_record) })
  }

  var failure: Answer? = none
  while not tasks.is_canceled() {
    match Pacing.next_backup_step(Clock.monotonic(), ticket.hold_left()) {
      :stop => break
      :wait(delay) => _ = tasks.sleep(delay)
      :call(timeout) => {
        sent = @call(chip, timeout)
        note_requested_wait(sent, ticket)
        answer = reply.read(sent, chip)
        if answer is not :missing(_) { return answer }
        if answer == reply.old_copy { failure = answer }
        Pacing.end_backup(Clock.monotonic(), may_be_brief(sent, answer))
      }
    }
  }

  failure
}

// Whether a call that gave no answer could give one if it were made again.
fn may_be_brief(sent: web.SendResult, answer: Answer) -> Bool {
  if answer == reply.old_copy { return true }

  match sent {
    // A reply with no stated length may be unreadable only because the connection dropped.
    :response(response) if response.status == 200 => response.maybe_truncated
    :response(response) => is_brief_status(response.status)
    :truncated(status, _) => status == 200 or is_brief_status(status)
    :too_large(status, _) => is_brief_status(status)
    :not_sent(:tls_unavailable) => true  // A handshake that's short of open files ends so too.
    :not_sent(cause) => not cause.is_lasting()
    :lost(_) | :timed_out => true
    :invalid(_) | :canceled(_) => false
  }
}

fn is_brief_status(status: u16) -> Bool { status is 408 | 429 | 500..=599 }

fn note_requested_wait(sent: web.SendResult, ticket: Ticket) {
  :response(response) = sent else return

  // A Retry-After date is on the registry's clock, which may not agree with ours.
  now = Clock.now()
  their_now = time.parse_http(response.header("date") else "", now) else now
  if response.retry_after(their_now) is some(wait) { ticket.hold_for(wait) }
}

fn Registry.call(self, chip: Chip, timeout: Duration) -> web.SendResult {
  // It's this registry that's asked, and its reply is passed on untouched.
  claim before web.Client.send(client, _, _) { client.site == @site }
  claim web.Client.send returned (result)

  // There's no other reply, which might have listed the chip.
  claim web.Client.send.calls.size == 1
  claim never uses network except [web.Client.send]

  request = web.Request {
    // A cache's "no record" may be older than the registration.
    headers: [("accept", "application/json"), ("cache-control", "no-cache")],
    timeout,
    truncate_body: true,          // This keeps the Retry-After of an error whose body breaks off.
    allow_close_delimited: true,  // A reply is one JSON object, so a part of it can't be read.
  }

  web.Client { site: @site }.send("/chips/{chip.number}", request)
}
