import ./chip as chips

fn scanned() -> Chip { chips.parse("012345678") else panic("it has nine digits") }

// What a report would be given. registry.tests checks which faults are retried.
fn answer_in(sent: web.SendResult, chip: Chip) -> Answer {
  match read(sent, chip) {
    :found(record) => :found(record)
    :no_record => :no_record
    :failed(fault) => :missing(fault.reason)
  }
}

fn read_reply(status: u16, body: Str) -> Answer {
  answer_in(:response(web.Response { status, body: copy body.bytes }), scanned())
}

const no_record = `{"chip":"012345678","status":"no_record"}`

test "a record is read, with whichever details it has" {
  expect read_reply(
    200,
    `{"chip":"012345678","status":"registered","pet":"Rex","owner":"Ann","contact":"555-0100"}`,
  ) == :found(Record { pet: "Rex", owner: "Ann", contact: "555-0100" })
  expect read_reply(200, `{"chip":"012345678","status":"registered","owner":null,"since":2019}`)
    == :found(Record {})
}

fn read_members(members: [u8]) -> Answer {
  answer_in(:response(web.Response { status: 200, body: concat(["\{", members, "}"]) }), scanned())
}

const listed = `"chip":"012345678","status":"registered"`
const denied = `"chip":"012345678","status":"no_record"`
const contradiction = Answer.missing("its reply denied having a record, but gave details from one")

// Unicode's space characters.
const spaces = " \u{a0}\u{1680}\u{2000}\u{2001}\u{2002}\u{2003}\u{2004}\u{2005}\u{2006}\u{2007}"
  + "\u{2008}\u{2009}\u{200a}\u{202f}\u{205f}\u{3000}"

// How the README says that a detail is shown.
table shown(value: json.Tree) -> Text? {
  :null       => none
  :text(text) => if text.chars.all(char => spaces.char_list().has(char)) { none } else { text }
  else        => value.json()
}

test "a match counts, whatever JSON its details are" (details: [json.Sample; 3]) {
  (pet, owner, contact) = (details[0].tree(), details[1].tree(), details[2].tree())
  body = json.object()
    .put("pet", pet)
    .put("chip", "012345678")
    .put("owner", owner)
    .put("status", "registered")
    .put("contact", contact)
    .finish()
  expected = Record { pet: shown(pet), owner: shown(owner), contact: shown(contact) }
  expect read_reply(200, body) == :found(expected)
  expect read_reply(200, json.pretty(body)) == :found(expected)

  denial = body.replace(`"status":"registered"`, `"status":"no_record"`)
  expect read_reply(200, denial) == if expected == Record {} { :no_record } else { contradiction }
}

// These are forms that a generated value never has, and that a strict JSON reader refuses or
// alters.
test "a detail in an awkward form is still shown, and still spoils a no record" {
  deep = "[".repeat(20_000) + "]".repeat(20_000)
  (written, text): (Text, Text) = each(
    ("0", "0"),
    ("false", "false"),
    ("[ ]", "[]"),
    ("-123456789012345678901234567890", "-123456789012345678901234567890"),
    ("[9007199254740993,\n 1e999, 1.50]", "[9007199254740993,1e999,1.50]"),
    (`{"tel": 1, "tel": " 2 "}`, `{"tel":1,"tel":" 2 "}`),
    (`"Rex \ud83d"`, "Rex \u{fffd}"),
    (`["\ud83d"]`, `["\ud83d"]`),
    (deep, deep),
  )
  (name, record) = each(
    ("pet", Record { pet: text }),
    ("owner", Record { owner: text }),
    ("contact", Record { contact: text }),
  )
  expect read_members("{listed},\"{name}\":{written}") == :found(record)
  expect read_members("{denied},\"{name}\":{written}") == contradiction
}

test "a text is given unless it's only spaces, and is then kept as it is" {
  (text, owner): (Text, Text?) = each(
    ("", none),
    ("   ", none),
    (spaces, none),
    (" Ann ", " Ann "),
    ("\t", "\t"),
    (" \n", " \n"),
    ("null", "null"),
  )
  members = `"owner":` + json.quote(text) + each("", `,"owner":""`)
  expect read_members("{listed},{members}") == :found(Record { owner })
  expect read_members("{denied},{members}")
    == if owner is none { :no_record } else { contradiction }
}

test "a match counts though a detail isn't UTF-8, but a garbled no record doesn't" {
  zoe = concat([`"Zo`, [u8(0xeb)], `"`])
  expect read_members(concat([listed, `,"owner":`, zoe])) == :found(Record { owner: "Zo\u{fffd}" })
  expect read_members(concat([denied, each(`,"owner":`, `,"note":`), zoe]))
    == :missing("its reply couldn't be understood")
}

test "a detail that's named twice loses neither value" {
  (members, contact) = each(
    (`"contact":"555-0100","contact":5550199`, "555-0100; 5550199"),
    (`"contact":"555-0100","contact":null`, "555-0100"),
    (`"contact":null,"\u0063ontact":"555-0100"`, "555-0100"),
  )
  expect read_members("{listed},{members}") == :found(Record { contact })
  expect read_members("{denied},{members}") == contradiction
}

test "a detail that stops a reply from being JSON makes it no answer" {
  contact = each("0555", "NaN", `"Ann "Lee"`, "\"555\n0100\"")
  expect read_members("{each(listed, denied)},\"contact\":{contact}")
    == :missing("its reply couldn't be understood")
}

test "a reply that names the chip or the status twice is no answer, even if they agree" {
  again = each(
    `"chip":"012345678"`,
    `"\u0063hip":"012345679"`,
    `"status":"registered"`,
    `"status":"no_record"`,
    `"status":null`,
  )
  once = each(listed, denied)
  expect read_members(each("{once},{again}", "{again},{once}"))
    == :missing("its reply couldn't be understood")
}

test "no record has to be said with a 200" {
  expect read_reply(200, no_record) == :no_record

  status: u16 = each(202, 204, 206, 301, 401, 404, 410, 500)
  expect read_reply(status, no_record) == :missing("it replied with HTTP status {status}")
}

test "a body that doesn't plainly give one status is no answer" {
  body = each(
    "",
    "null",
    `{}`,
    "<html>Not found</html>",
    `{"status":"no_record"}`,
    `{"chip":"012345678"}`,
    `{"chip":"012345678","status":null}`,
    `{"chip":"012345678","status":"unknown"}`,
    `{"chip":"012345678","status":"registered","status":"no_record"}`,
    `{"chip":"012345678","status":"no_record"}{"chip":"012345678","status":"registered"}`,
  )
  expect read_reply(200, body) == :missing("its reply couldn't be understood")
}

test "a reply that's cut off anywhere is no answer" {
  expect read_reply(200, no_record[..each(0..no_record.size)]) is :missing(_)
}

test "a reply that's too long is no answer, however it begins" {
  response = web.Response { status: 200, body: copy no_record.bytes, truncated: true }
  expect answer_in(:response(response), scanned()) == :missing("its reply was cut short")
}

test "a reply about another chip is no answer" {
  status = each("no_record", "registered")
  expect read_reply(200, `{"chip":"012345679","status":"` + status + `"}`)
    == :missing("its reply was about another chip")
}

test "a reply's chip may differ in the case of a to f, and in nothing else" {
  hex_chip = chips.parse("ABCDEF0189") else panic("it has ten hexadecimal characters")
  (status, answer) = each(("registered", Answer.found(Record {})), ("no_record", Answer.no_record))
  at = each(0..10)
  for code in 0..256 {
    given = "{"aBcDeF0189"[..at]}{Char(u8(code))}{"AbCdEf0189"[at + 1..]}"
    body = json.object().put("chip", given).put("status", status).finish()
    is_same = code == "ABCDEF0189"[at] or code == "abcdef0189"[at]
    expect answer_in(:response(web.Response { status: 200, body: body.into_bytes() }), hex_chip)
      == if is_same { answer } else { :missing("its reply was about another chip") }
  }
}

test "a reply's chip has to be text, and isn't tidied as a scanned one is" {
  status = `"status":"` + each("no_record", "registered") + `"`
  expect read_members(`"chip":` + each("12345678", "null", `["012345678"]`) + ",{status}")
    == :missing("its reply couldn't be understood")
  expect read_members(`"chip":` + each(`"012-345-678"`, `"012345678 "`, `"12345678"`) + ",{status}")
    == :missing("its reply was about another chip")
}

test "a reply that contradicts itself is no answer" {
  detail = each("pet", "owner", "contact")
  expect read_reply(200, `{"chip":"012345678","status":"no_record","` + detail + `":"x"}`)
    == :missing("its reply denied having a record, but gave details from one")
}

fn read_with_headers(lines: [u8], body: Str) -> Answer {
  headers = web.Headers { head: concat([lines, "\r\n"]) }
  answer_in(:response(web.Response { status: 200, headers, body: copy body.bytes }), scanned())
}

const from_cache = Answer.missing("its reply was an old copy from a cache")

test "no record is clear only if each Age is from 0 to 60" {
  seconds = each(-2..=70)
  age = "{each("Age", "age", "AGE")}: {seconds}"
  lines = each(age, "Age: 0\r\n{age}", "{age}\r\nX-Age: 99\r\nAge: 060")
  expect read_with_headers(lines, no_record)
    == if 0 <= seconds <= 60 { :no_record } else { from_cache }
}

test "an Age that isn't one whole number spoils a no record, and never a match" {
  age: [u8] = each("", "+1", "-0", "1.5", "1e1", "0x1", "5s", "0, 61", "0, 0", "٣", [u8('6'), 0xff])
  lines = concat(["Age: ", age])
  expect read_with_headers(lines, no_record) == from_cache
  expect read_with_headers(lines, no_record.replace("no_record", "registered")) == :found(Record {})
}

test "an old no record is an old copy, even if it gives details" {
  expect read_with_headers("Age: 61", `{"chip":"012345678","status":"no_record","pet":"Rex"}`)
    == from_cache
}

test "silence is no answer" {
  sent: web.SendResult = each(:timed_out, :canceled(200), :lost(:no_response), :not_sent(:denied))
  expect answer_in(sent, scanned()) is :missing(_)
}
