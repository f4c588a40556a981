// What a registry's reply to `GET /chips/NUMBER` means. README.md describes the interface.
import json { Json }
import web
import ./chip { Chip }
import ./verdict { Answer, Detail, Record }

const max_age_seconds = 60

// What one call came to.
pub type Outcome = found(Record) | no_record | failed(Fault)

// Why a call gave no answer. The reason is worded for the report.
pub data Fault { kind: FaultKind, reason: Text }

// An old copy is a "no record" from a cache. The pet may have been registered since it was given.
pub table FaultKind | is_worth_retrying: Bool {
  lasting           | false
  brief             | true
  old_copy          | true
}

type Status = registered | no_record

data Heading is Json { chip: Text, status: Status }
data Body { chip: Text, status: Status, record: Record }

// A detail may be any JSON at all, and may be named twice.
const any_details = json.Options { allow_duplicates: true, max_depth: 1, keep_deeper_raw: true }

fn parse_body(bytes: [u8]) -> Body? {
  text = bytes.utf8_lossy()

  // Strict, so that a body with two statuses isn't taken for either of them.
  heading = json.decode_strict<Heading>(text, ignores_unknown_names: true) catch _ { return none }

  // An owner's name in another encoding mustn't lose a match, but a garbled denial never counts.
  if heading.status is :no_record and bytes.utf8() is none { return none }

  record = parse_record(text) catch _ { return none }
  Body { chip: heading.chip, status: heading.status, record }
}

fn parse_record(text: Str) -> Record {
  doc = json.parse_with(text, any_details)
  Record { pet: detail(doc, "pet"), owner: detail(doc, "owner"), contact: detail(doc, "contact") }
}

// Everything that's given under this name, as it's to be shown.
fn detail(doc: json.Doc, name: Str) -> Detail? {
  given = doc.root()
    .entries()
    .filter_map(member => if member.name == name { parse_detail(member.value) } else { none })
  Detail.of(given.join("; "))
}

fn parse_detail(value: json.Node) -> Detail? {
  match value.value() {
    :null => none
    :text(text) => Detail.of(text)
    else => Detail.of(value.json())
  }
}

// Only the case of a to f may differ.
spec fn is_same_number(given: [u8], asked: [u8]) -> Bool {
  given.size == asked.size and every at, byte in asked {
    given[at] == byte or (byte is 'A'..='F' and given[at] == byte - 'A' + 'a')
  }
}

// The body of a whole 200 reply about this very chip.
spec fn body_about(sent: web.SendResult, chip: Chip) -> Body? {
  :response(response) = sent else return none
  body = try parse_body(response.body)
  if response.status == 200
      and not response.truncated
      and is_same_number(body.chip.bytes, chip.number.bytes) {
    body
  } else {
    none
  }
}

pub spec fn lists(sent: web.SendResult, chip: Chip) -> Bool {
  body_about(sent, chip) is some(body) and body.status is :registered
}

// The value of each of the reply's Age headers.
spec fn stated_ages(sent: web.SendResult) -> [[u8]] {
  :response(response) = sent else return []
  response.headers.raw().filter(field => field.0.equals_no_case_ascii("age")).map(field => field.1)
}

spec fn is_recent(sent: web.SendResult) -> Bool {
  every age in stated_ages(sent) { age.parse_digits(10) is some(seconds) and 0 <= seconds <= 60 }
}

// Whether the reply clearly gives this answer, with these very details.
pub spec fn gives(sent: web.SendResult, chip: Chip, answer: Answer) -> Bool {
  body = body_about(sent, chip) else return false
  match answer {
    :found(given) => body.status is :registered and given == body.record
    :no_record => body.status is :no_record and body.record == Record {} and is_recent(sent)
    :missing(_) => false
  }
}

pub fn read(sent: web.SendResult, chip: Chip) -> Outcome {
  claim (result is :no_record) == gives(sent, chip, :no_record)
  claim (result is :found(_)) == lists(sent, chip)
  claim if result is :found(record) { gives(sent, chip, :found(record)) }

  // The harm: a "no record" that says it's over a minute old never counts, however large the age.
  claim if result is :no_record {
    every age in stated_ages(sent) { value_of_digits(age, 10) <= 60 }
  }

  match sent {
    :response(response) if response.status == 200 => read_200(response, chip)
    // A 404 isn't "no record", since a wrong address or a proxy gives one for every chip.
    :response(response) =>
      failed(kind_of_status(response.status), "it replied with HTTP status {response.status}")
    :truncated(200, _) | :lost(_) | :timed_out => failed(:brief, sent.describe())
    :truncated(status, _) | :too_large(status, _) => failed(kind_of_status(status), sent.describe())
    // The client takes this to mean that TLS is turned off, which it never is here. A handshake
    // that's short of open files ends so too.
    :not_sent(:tls_unavailable) =>
      failed(:brief, "not sent, because TLS couldn't start, perhaps for lack of open files")
    :not_sent(cause) if not cause.is_lasting() => failed(:brief, sent.describe())
    :not_sent(_) | :invalid(_) | :canceled(_) => failed(:lasting, sent.describe())
  }
}

fn failed(kind: FaultKind, take reason: Text) -> Outcome { :failed(Fault { kind, reason }) }

table kind_of_status(status: u16) -> FaultKind {
  408 or 429 or 500..=599 => :brief
  else                    => :lasting
}

fn read_200(response: web.Response, chip: Chip) -> Outcome {
  // A reply with no stated length may be of no use only because the connection dropped.
  kind: FaultKind = if response.maybe_truncated { :brief } else { :lasting }

  if response.truncated { return failed(kind, "its reply was cut short") }
  body = parse_body(response.body) else return failed(kind, "its reply couldn't be understood")
  if body.chip.upper_ascii() != chip.number {
    return failed(kind, "its reply was about another chip")
  }

  match body.status {
    :registered => :found(body.record)
    :no_record if may_be_old(response.headers) =>
      failed(:old_copy, "its reply was an old copy from a cache")
    :no_record if body.record == Record {} => :no_record
    :no_record => failed(kind, "its reply denied having a record, but gave details from one")
  }
}

// `Headers.all` would leave out an Age that isn't UTF-8, and the reply would then pass as new.
fn may_be_old(headers: web.Headers) -> Bool {
  headers.raw()
    .any(((name, value)) => name.equals_no_case_ascii("age") and not is_recent_age(value))
}

fn is_recent_age(age: [u8]) -> Bool {
  age.parse_digits(10) is some(seconds) and seconds <= max_age_seconds
}
