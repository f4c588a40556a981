// What a registry's reply to `GET /chips/NUMBER` means. README.md describes the interface.
import json { Json }
import web
import ./chip { Chip }
import ./verdict { Answer, Detail, Record }

const max_age_seconds = 60

// The pet may have been registered since this "no record" was given, so it's worth asking again.
pub const old_copy = Answer.missing("its reply was an old copy from a cache")

type Status = registered | no_record

data Heading is Json { chip: Text, status: Status }
data Body { chip: Text, status: Status, record: Record }

// A detail may be any JSON at all, and may be named twice.
const any_details = json.Options { allow_duplicates: true, max_depth: 1, keep_deeper_raw: true }

fn parse_body(bytes: [u8]) -> Body? {
  text = bytes.utf8_lossy()

  // Strict, so that a body with two statuses isn't taken for either of them.
  heading = json.decode_strict<Heading>(text, ignores_unknown_names: true) catch _ { return none }

  // An owner's name in another encoding mustn't lose a match, but a garbled denial never counts.
  if heading.status is :no_record and bytes.utf8() is none { return none }

  record = parse_record(text) catch _ { return none }
  Body { chip: heading.chip, status: heading.status, record }
}

fn parse_record(text: Str) -> Record {
  doc = json.parse_with(text, any_details)
  Record { pet: detail(doc, "pet"), owner: detail(doc, "owner"), contact: detail(doc, "contact") }
}

// Everything that's given under this name, as it's to be shown.
fn detail(doc: json.Doc, name: Str) -> Detail? {
  given = doc.root()
    .entries()
    .filter_map(member => if member.name == name { parse_detail(member.value) } else { none })
  Detail.of(given.join("; "))
}

fn parse_detail(value: json.Node) -> Detail? {
  match value.value() {
    :null => none
    :text(text) => Detail.of(text)
    else => Detail.of(value.json())
  }
}

// Only the case of a to f may differ.
spec fn is_same_number(given: [u8], asked: [u8]) -> Bool {
  given.size == asked.size and every at, byte in asked {
    given[at] == byte or (byte is 'A'..='F' and given[at] == byte - 'A' + 'a')
  }
}

// The body of a whole 200 reply about this very chip.
spec fn body_about(sent: web.SendResult, chip: Chip) -> Body? {
  :response(response) = sent else return none
  body = try parse_body(response.body)
  if response.status == 200
      and not response.truncated
      and is_same_number(body.chip.bytes, chip.number.bytes) {
    body
  } else {
    none
  }
}

pub spec fn lists(sent: web.SendResult, chip: Chip) -> Bool {
  body_about(sent, chip) is some(body) and body.status is :registered
}

// The value of each of the reply's Age headers.
spec fn stated_ages(sent: web.SendResult) -> [[u8]] {
  :response(response) = sent else return []
  response.headers.raw().filter(field => field.0.equals_no_case_ascii("age")).map(field => field.1)
}

spec fn is_recent(sent: web.SendResult) -> Bool {
  every age in stated_ages(sent) { age.parse_digits(10) is some(seconds) and 0 <= seconds <= 60 }
}

// Whether the reply clearly gives this answer, with these very details.
pub spec fn gives(sent: web.SendResult, chip: Chip, answer: Answer) -> Bool {
  body = body_about(sent, chip) else return false
  match answer {
    :found(given) => body.status is :registered and given == body.record
    :no_record => body.status is :no_record and body.record == Record {} and is_recent(sent)
    :missing(_) => false
  }
}

pub fn read(sent: web.SendResult, chip: Chip) -> Answer {
  claim (result is :no_record) == gives(sent, chip, :no_record)
  claim (result is :found(_)) == lists(sent, chip)
  claim if result is :found(_) { gives(sent, chip, result) }

  // The harm: a "no record" that says it's over a minute old never counts, however large the age.
  claim if result is :no_record {
    every age in stated_ages(sent) { value_of_digits(age, 10) <= 60 }
  }

  // The client's own words would be that TLS is turned off, which it never is here.
  if sent is :not_sent(:tls_unavailable) {
    return :missing("not sent, because TLS couldn't start, perhaps for lack of open files")
  }

  :response(response) = sent else return :missing(sent.describe())

  // A 404 isn't "no record", since a wrong address or a proxy gives one for every chip.
  if response.status != 200 {
    return :missing("it replied with HTTP status {response.status}")
  }

  if response.truncated { return :missing("its reply was cut short") }
  body = parse_body(response.body) else return :missing("its reply couldn't be understood")
  if body.chip.upper_ascii() != chip.number { return :missing("its reply was about another chip") }

  match body.status {
    :registered => :found(body.record)
    :no_record if may_be_old(response.headers) => old_copy
    :no_record if body.record == Record {} => :no_record
    :no_record => :missing("its reply denied having a record, but gave details from one")
  }
}

// `Headers.all` would leave out an Age that isn't UTF-8, and the reply would then pass as new.
fn may_be_old(headers: web.Headers) -> Bool {
  headers.raw()
    .any(((name, value)) => name.equals_no_case_ascii("age") and not is_recent_age(value))
}

fn is_recent_age(age: [u8]) -> Bool {
  age.parse_digits(10) is some(seconds) and seconds <= max_age_seconds
}
