// Asks one registry about a chip.
import backoff
import tasks
import web
import ./chip { Chip }
import ./reply
import ./verdict { Answer }

pub data Registry { name: Text, site: web.Site }

const first_retry_delay = 100ms
const max_retry_delay = 1s

// Retries brief failures for as long as it's allowed to wait, so call it under a deadline.
pub fn Registry.ask(self, chip: Chip) -> Answer {
  claim if result is :no_record {
    any Registry.call(called, asked) returned sent {
      called == self and asked == chip and reply.states(sent, chip, :no_record)
    }
  }

  var retries = backoff.Backoff.new(Int.max_value(), first_retry_delay, max_retry_delay)
  var if_time_runs_out = "time ran out"
  loop {
    sent = @call(chip)
    answer = reply.read(sent, chip)
    :missing(reason) = answer else return answer
    if tasks.is_canceled() { return :missing(if_time_runs_out) }
    if not may_be_brief(sent) or not retries.wait(at_least: requested_wait(sent)) { return answer }
    if_time_runs_out = "time ran out on a retry (before that, {reason})"
  }
}

// Whether a call that gave no answer could give one if it were made again.
fn may_be_brief(sent: web.SendResult) -> Bool {
  match sent {
    // A reply with no stated length may be unreadable only because the connection dropped.
    :response(response) if response.status == 200 => response.maybe_truncated
    :response(response) => response.status is 408 | 429 | 500..=599
    :not_sent(cause) => not cause.is_lasting()
    :lost(_) | :truncated(_, _) | :timed_out => true
    :too_large(_, _) | :invalid(_) | :canceled(_) => false
  }
}

fn requested_wait(sent: web.SendResult) -> Duration {
  :response(response) = sent else return 0s
  response.retry_after(Clock.now()) else 0s
}

fn Registry.call(self, chip: Chip) -> web.SendResult {
  request = web.Request {
    // A cache's "no record" may be older than the registration.
    headers: [("accept", "application/json"), ("cache-control", "no-cache")],
    // A shorter limit would keep cutting off a slow registry that could have answered in time.
    timeout: forever,
  }

  web.Client { site: @site }.send("/chips/{chip.number}", request)
}
