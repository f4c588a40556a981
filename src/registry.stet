// Asks one registry about a chip.
import backoff
import tasks
import web
import ./chip { Chip }
import ./reply
import ./verdict { Answer }

pub data Registry { name: Text, site: web.Site }

const first_retry_delay = 100ms
const max_retry_delay = 1s

// How long a call may go unanswered before another is made beside it.
const patience = 2s

// Retries brief failures for as long as it's allowed to wait, so call it under a deadline.
pub fn Registry.ask(self, chip: Chip) -> Answer {
  claim if result is :no_record {
    any Registry.call(called, asked, _) returned sent {
      called == self and asked == chip and reply.states(sent, chip, :no_record)
    }
  }

  claim if result is :found(_) {
    any Registry.call(called, asked, _) returned sent {
      called == self and asked == chip and reply.states(sent, chip, :registered)
    }
  }

  var retries = backoff.Backoff.new(Int.max_value(), first_retry_delay, max_retry_delay)
  var if_time_runs_out = "time ran out"
  loop {
    sent = @attempt(chip)
    answer = reply.read(sent, chip)
    :missing(reason) = answer else return answer
    if tasks.is_canceled() { return :missing(if_time_runs_out) }
    if not may_be_brief(sent) or not retries.wait(at_least: requested_wait(sent)) { return answer }
    if_time_runs_out = "time ran out on a retry (before that, {reason})"
  }
}

// A stalled connection looks just like a slow registry. Hanging up would lose the slow registry's
// answer, and waiting would never retry the stall, so the call stays open while others are made.
fn Registry.attempt(self, chip: Chip) -> web.SendResult {
  (sent, backup) = tasks.race(() => @call(chip, forever), () => @call_as_backup(chip))
  backup else sent
}

// Returns only with a clear answer, or with none once it's canceled, since returning ends the call
// that it backs up.
fn Registry.call_as_backup(self, chip: Chip) -> web.SendResult? {
  var delay = patience, timeout = patience
  while tasks.sleep(delay) is :woke {
    sent = @call(chip, timeout)
    if reply.read(sent, chip) is not :missing(_) { return sent }
    delay = if may_be_brief(sent) { max(max_retry_delay, requested_wait(sent)) } else { forever }
    timeout = timeout * 2
  }

  none
}

// Whether a call that gave no answer could give one if it were made again.
fn may_be_brief(sent: web.SendResult) -> Bool {
  match sent {
    // A reply with no stated length may be unreadable only because the connection dropped.
    :response(response) if response.status == 200 => response.maybe_truncated
    :response(response) => response.status is 408 | 429 | 500..=599
    :not_sent(cause) => not cause.is_lasting()
    :lost(_) | :truncated(_, _) | :timed_out => true
    :too_large(_, _) | :invalid(_) | :canceled(_) => false
  }
}

fn requested_wait(sent: web.SendResult) -> Duration {
  :response(response) = sent else return 0s
  response.retry_after(Clock.now()) else 0s
}

fn Registry.call(self, chip: Chip, timeout: Duration) -> web.SendResult {
  request = web.Request {
    // A cache's "no record" may be older than the registration.
    headers: [("accept", "application/json"), ("cache-control", "no-cache")],
    timeout,
  }

  web.Client { site: @site }.send("/chips/{chip.number}", request)
}
