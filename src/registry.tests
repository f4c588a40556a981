import ./chip as chips
import ./gate { Gates, Traffic }
import ./verdict { Record }

const rex = Answer.found(Record { pet: "Rex" })

test "when a call and its backup both end, a match beats no record, which beats no answer" {
  expect combine(rex, Answer.no_record) == rex
  expect combine(:no_record, rex) == rex
  expect combine(:missing("down"), Answer.no_record) == :no_record
  expect combine(:no_record, reply.old_copy) == :no_record
  expect combine(:missing("down"), none) == :missing("down")
}

// Whether a registry that first replies with `sent` is called again.
fn is_retried(sent: web.SendResult) -> Bool {
  registry = Registry { name: "City", site: web.site("https://city.example") }
  scanned = chips.parse("012345678") else panic("it has nine digits")
  var http = web.FakeHttp { replies: [sent] }
  with Http = edit http, Traffic = Gates.new(1, 1) {
    expect registry.ask(scanned, Ticket { rank: 0, position: 0 }) is :missing(_)
  }

  http.sent.size > 1
}

test "what goes wrong after a status doesn't change whether it's retried" {
  status = u16(each(201..600))
  damaged: web.SendResult = each(
    :response(web.Response { status, truncated: true }),
    :response(web.Response { status, maybe_truncated: true }),
    :truncated(status, :ended_early),
    :too_large(status, :headers),
  )
  expect is_retried(damaged) == is_retried(web.reply(status))
}

test "a call that isn't sent is retried if a shortage or the network may be why" {
  cause: web.NotSent = each(:too_many, :tls_unavailable, :refused(:other), :peer_closed, :timed_out)
  expect is_retried(:not_sent(cause))
}

test "it isn't retried if a certificate or a rule forbids it" {
  cause: web.NotSent = each(
    :untrusted(:chain),
    :untrusted(:wrong_host),
    :untrusted(:expired_or_not_yet_valid),
    :wrong_fingerprint,
    :needs_client_certificate,
    :tls_mismatch,
    :denied,
  )
  expect not is_retried(:not_sent(cause))
}
