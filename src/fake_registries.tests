// The registries that the whole program is tested against, on a simulated network and clock.
import json
import time
import server/scenarios { FakeResponse, PeerRequest, Peers }

// Each is named for its usual rank.
pub const names: List<Text> = ["first", "second", "third"]

// ## What a registry says to one call

pub type Says = listed | not_listed | status(Int) | body(Text)
pub data Reply { says: Says, delay: Duration = 0s, headers: List<(Text, Text)> = [] }

pub const listed = Reply { says: :listed }
pub const not_listed = Reply { says: :not_listed }
pub const forbidden = Reply { says: :status(403) }
pub const unavailable = Reply { says: :status(503) }
pub const dropped = Reply { says: :status(0) }
pub const silence = Reply { says: :status(0), delay: 1h }

pub fn Reply.after(self, delay: Duration) -> Reply { Reply { ..self, delay } }

pub fn Reply.with_header(self, name: Str, value: Str) -> Reply {
  Reply { ..self, headers: @headers + [(name, value)] }
}

// The reply as a cache passes it on, with an Age header for each of `ages`.
pub fn Reply.aged(self, ages: [Text]) -> Reply {
  Reply { ..self, headers: ages.map(age => ("Age", age)) }
}

pub fn come_back_in(wait: Duration) -> Reply {
  Reply { says: :status(429) }.with_header("retry-after", "{wait.seconds()}")
}

// The same, as a time on the registry's own clock, which now shows `date`.
pub fn come_back_at(date: Moment, wait: Duration) -> Reply {
  unavailable
    .with_header("date", time.format_http(date))
    .with_header("retry-after", time.format_http(date + wait))
}

fn Reply.response(self, registry: Str, chip: Str) -> FakeResponse {
  about = json.object().put("chip", chip)
  (status, body): (Int, Text) = match @says {
    :listed => (
      200,
      about
        .put("status", "registered")
        .put("pet", "Pet {chip}")
        .put("owner", "Owner at {registry}")
        .put("contact", "555-0100")
        .finish(),
    )
    :not_listed => (200, about.put("status", "no_record").finish())
    :status(code) => (code, "")
    :body(text) => (200, text)
  }

  FakeResponse { status, headers: @headers, body, delay_ms: @delay.ms() }
}

// ## The registries

pub data Call { registry: Text, chip: Text, at: Moment, delay: Duration }

// A registry gives a chip's scripted replies in turn, and then its usual one, or else "no record".
pub shared type Registries {
  usual: Map<Text, Reply> = Map(),
  scripts: Map<(Text, Text), List<Reply>> = Map(),
  calls: List<Call> = [],
}

pub fn Registries.new() -> Registries { Registries {} }

pub Registries is Peers {
  fn respond(edit self, request: PeerRequest) -> FakeResponse {
    ["GET", "chips", chip] = request.route else panic("only chips are asked about")
    expect request.header("cache-control") == "no-cache"

    registry = request.peer
    turn = @calls.count(call => call.registry == registry and call.chip == chip)
    reply = @scripts.get((registry, chip))?.get(turn) else @usual.get(registry) else not_listed
    @calls.push(Call { registry, chip, at: request.at, delay: reply.delay })
    reply.response(registry, chip)
  }
}

with scenarios
with Peers = Registries.new()

pub fn set_usual(registry: Str, reply: Reply) { Peers.usual[registry] = reply }

pub fn script(registry: Str, chip: Str, replies: [Reply]) {
  Peers.scripts[(registry, chip)] = replies
}

pub fn calls() -> List<Call> { Peers.calls }

pub fn calls_to(registry: Str) -> List<Call> {
  Peers.calls.filter(call => call.registry == registry)
}

// Each script then starts again.
pub fn forget_calls() { Peers.calls.clear() }

// When each call came, in whole seconds from the first.
pub fn call_seconds(registry: Str) -> List<Int> {
  made = calls_to(registry)
  made.map(call => (call.at - made[0].at + 10ms).seconds())
}

// A fake's timer, and each trip to or from it, may be off by 1 ms. So a call can cross a reply.
pub const slack = 5ms
