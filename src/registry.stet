// Asks one registry about a chip.
import tasks
import web
import ./chip { Chip }
import ./reply
import ./verdict { Answer }

pub data Registry { name: Text, site: web.Site }

// Sets no time limit of its own, so call it under a deadline.
pub fn Registry.ask(self, chip: Chip) -> Answer {
  answer = reply.read(@call(chip), chip)
  if answer is :missing(_) and tasks.is_canceled() { return :missing("time ran out") }
  answer
}

fn Registry.call(self, chip: Chip) -> web.SendResult {
  request = web.Request {
    // A cache's "no record" may be older than the registration.
    headers: [("accept", "application/json"), ("cache-control", "no-cache")],
    // A shorter limit would keep cutting off a slow registry that could have answered in time.
    timeout: forever,
  }

  web.Client { site: @site }.send("/chips/{chip.number}", request)
}
