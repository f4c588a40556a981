import ./chip as chips

fn scanned() -> Chip { chips.parse("012345678") else panic("it has nine digits") }

fn read_reply(status: u16, body: Str) -> Answer {
  read(:response(web.Response { status, body: copy body.bytes }), scanned())
}

const no_record = `{"chip":"012345678","status":"no_record"}`

test "a record is read, with whichever details it has" {
  expect read_reply(
    200,
    `{"chip":"012345678","status":"registered","pet":"Rex","owner":"Ann","contact":"555-0100"}`,
  ) == :found(Record { pet: "Rex", owner: "Ann", contact: "555-0100" })
  expect read_reply(200, `{"chip":"012345678","status":"registered","owner":null,"since":2019}`)
    == :found(Record {})
}

test "no record has to be said with a 200" {
  expect read_reply(200, no_record) == :no_record

  status: u16 = each(202, 204, 206, 301, 401, 404, 410, 500)
  expect read_reply(status, no_record) == :missing("it replied with HTTP status {status}")
}

test "a body that doesn't plainly give one status is no answer" {
  body = each(
    "",
    "null",
    `{}`,
    "<html>Not found</html>",
    `{"status":"no_record"}`,
    `{"chip":"012345678"}`,
    `{"chip":"012345678","status":null}`,
    `{"chip":"012345678","status":"unknown"}`,
    `{"chip":"012345678","status":"registered","status":"no_record"}`,
    `{"chip":"012345678","status":"no_record"}{"chip":"012345678","status":"registered"}`,
  )
  expect read_reply(200, body) == :missing("its reply couldn't be understood")
}

test "a reply that's cut off anywhere is no answer" {
  expect read_reply(200, no_record[..each(0..no_record.size)]) is :missing(_)
}

test "a reply that's too long is no answer, however it begins" {
  response = web.Response { status: 200, body: copy no_record.bytes, truncated: true }
  expect read(:response(response), scanned()) == :missing("its reply was cut short")
}

test "a reply about another chip is no answer" {
  status = each("no_record", "registered")
  expect read_reply(200, `{"chip":"012345679","status":"` + status + `"}`)
    == :missing("its reply was about another chip")
}

test "a reply that contradicts itself is no answer" {
  detail = each("pet", "owner", "contact")
  expect read_reply(200, `{"chip":"012345678","status":"no_record","` + detail + `":"x"}`)
    == :missing("its reply denied having a record, but gave details from one")
}

fn read_with_headers(lines: [u8], body: Str) -> Answer {
  headers = web.Headers { head: concat([lines, "\r\n"]) }
  read(:response(web.Response { status: 200, headers, body: copy body.bytes }), scanned())
}

const from_cache = Answer.missing("its reply was an old copy from a cache")

test "no record is clear only if each Age is from 0 to 60" {
  seconds = each(-2..=70)
  age = "{each("Age", "age", "AGE")}: {seconds}"
  lines = each(age, "Age: 0\r\n{age}", "{age}\r\nX-Age: 99\r\nAge: 060")
  expect read_with_headers(lines, no_record)
    == if 0 <= seconds <= 60 { :no_record } else { from_cache }
}

test "an Age that isn't one whole number spoils a no record, and never a match" {
  age: [u8] = each("", "+1", "-0", "1.5", "1e1", "0x1", "5s", "0, 61", "0, 0", "٣", [u8('6'), 0xff])
  lines = concat(["Age: ", age])
  expect read_with_headers(lines, no_record) == from_cache
  expect read_with_headers(lines, no_record.replace("no_record", "registered")) == :found(Record {})
}

test "an old no record is an old copy, even if it gives details" {
  expect read_with_headers("Age: 61", `{"chip":"012345678","status":"no_record","pet":"Rex"}`)
    == from_cache
}

test "silence is no answer" {
  sent: web.SendResult = each(:timed_out, :canceled(200), :lost(:no_response), :not_sent(:denied))
  expect read(sent, scanned()) is :missing(_)
}
