// Runs the real main on a simulated machine, against the fake registries.
import json
import sim
import server/scenarios { CommandResult, Peers, peer_address, run_command, write_file }
import ./fake_registries { Registries, Reply, listed, names, script, set_usual, silence }
import ./main

with scenarios
with Peers = Registries.new()

// ## The file of registries

pub fn named_url(name: Str, url: Str) -> Text {
  json.object().put("name", name).put("url", url).finish()
}

pub fn ranking_file(ranking: [Text]) -> Text {
  "[{ranking.map(name => named_url(name, peer_address(name))).join(",")}]"
}

// ## One chip

// The chip that's searched for alone.
pub const number = "985112345678901"

// All three registries are asked, and any but the `holders` have no record.
pub fn with_chip_listed_at(holders: [Text], scene: fn()) {
  for holder in holders { set_usual(holder, listed) }
  with_files([("registries.json", ranking_file(names))], scene)
}

// "first" gives these replies in turn, and is then silent. The others have no record.
pub fn with_first_replying(replies: [Reply], scene: fn()) {
  script("first", number, replies)
  set_usual("first", silence)
  with_chip_listed_at([], scene)
}

// Searches for the chip with another file of registries.
pub fn search_with(named_urls: [Text], options: Str = "") -> CommandResult {
  write_file("other.json", "[{named_urls.join(",")}]")
  run_command("{number} --registries other.json {options}")
}

// ## Any run

fn with_files(files: [(Str, [u8])], scene: fn()) {
  sim.set_max_delay(0ms)
  scenarios.run(main.main, autostart: false, files: files, scene)
}

// Runs the program, and checks how long that takes, to within a tenth of a second.
pub fn search_taking(time: Duration, arguments: Str) -> CommandResult {
  started = Clock.monotonic()
  ended = run_command(arguments)
  expect time <= Clock.monotonic() - started < time + 100ms
  ended
}
