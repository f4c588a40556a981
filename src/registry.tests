import ./chip as chips
import ./gate { Gates, Traffic }
import ./verdict { Record }

const rex = Record { pet: "Rex" }
const down = Outcome.failed(Fault { kind: :brief, reason: "down" })
const cached = Outcome.failed(Fault { kind: :old_copy, reason: "old" })

test "when a call and its backup both end, a match beats no record, which beats no answer" {
  expect combine(:found(rex), Outcome.no_record) == :found(rex)
  expect combine(:no_record, Outcome.found(rex)) == :found(rex)
  expect combine(down, Outcome.no_record) == :no_record
  expect combine(:no_record, cached) == :no_record
  expect combine(down, none) == :missing("down")
}

// Whether a registry that first replies with `sent` is called again.
fn is_retried(sent: web.SendResult) -> Bool {
  registry = Registry { name: "City", site: web.site("https://city.example") }
  scanned = chips.parse("012345678") else panic("it has nine digits")
  var http = web.FakeHttp { replies: [sent] }
  with Http = edit http, Traffic = Gates.new(1, 1) {
    expect registry.ask(scanned, Ticket { rank: 0, position: 0 }) is :missing(_)
  }

  http.sent.size > 1
}

test "what goes wrong after a status doesn't change whether it's retried" {
  status = u16(each(201..600))
  damaged: web.SendResult = each(
    :response(web.Response { status, truncated: true }),
    :response(web.Response { status, maybe_truncated: true }),
    :truncated(status, :ended_early),
    :too_large(status, :headers),
  )
  expect is_retried(damaged) == is_retried(web.reply(status))
}

test "a 200 reply that's of no use is retried if it's old, or may have been cut off" {
  (body, truncated) = each(
    ("<html>", false),
    (`{"chip":"012345679","status":"no_record"}`, false),
    (`{"chip":"012345678","status":"no_record","pet":"Rex"}`, false),
    (`{"chip":"012345678","status":"no_record"}`, true),
  )
  maybe_truncated = each(false, true)
  response = web.Response { status: 200, body: copy body.bytes, truncated, maybe_truncated }
  expect is_retried(:response(response)) == maybe_truncated

  headers = web.Headers { head: copy "Age: 61\r\n".bytes }
  expect is_retried(:response(web.Response { ..response, headers }))
    == (maybe_truncated or body.contains("Rex"))
}

test "a call that isn't sent is retried if a shortage or the network may be why" {
  cause: web.NotSent = each(:too_many, :tls_unavailable, :refused(:other), :peer_closed, :timed_out)
  expect is_retried(:not_sent(cause))
}

test "it isn't retried if a certificate or a rule forbids it" {
  cause: web.NotSent = each(
    :untrusted(:chain),
    :untrusted(:wrong_host),
    :untrusted(:expired_or_not_yet_valid),
    :wrong_fingerprint,
    :needs_client_certificate,
    :tls_mismatch,
    :denied,
  )
  expect not is_retried(:not_sent(cause))
}
