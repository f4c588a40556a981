// Runs the real main on a simulated machine, against the fake registries.
import json
import sim
import server/scenarios { CommandResult, Peers, main_host, peer_address, run_command, write_file }
import ./fake_registries { Registries, Reply, listed, names, script, set_usual, silence }
import ./main

with scenarios
with Peers = Registries.new()

// ## The file of registries

pub fn named_url(name: Str, url: Str) -> Text {
  json.object().put("name", name).put("url", url).finish()
}

fn json_list(items: [Text]) -> Text { "[{items.join(",")}]" }

pub fn ranking_file(ranking: [Text]) -> Text {
  json_list(ranking.map(name => named_url(name, peer_address(name))))
}

// Replaces the fake registries with these, at an address where nobody listens.
pub fn refuse_connections(ranking: [Text]) {
  named_urls = ranking.map(name => named_url(name, "http://127.0.0.1:1/{name.percent_encode()}"))
  write_file("registries.json", json_list(named_urls))
}

// ## Any run

fn with_files(files: [(Str, [u8])], scene: fn()) {
  sim.set_max_delay(0ms)
  scenarios.run(main.main, autostart: false, files: files, scene)
}

// Runs the program, and checks how long that takes, to within a tenth of a second.
pub fn search_taking(time: Duration, arguments: Str) -> CommandResult {
  started = Clock.monotonic()
  ended = run_command(arguments)
  expect time <= Clock.monotonic() - started < time + 100ms
  ended
}

pub fn all_files() -> Map<Text, List<u8>> {
  var files = Map<Text, List<u8>>()
  main_host().edit_disk(disk => { files = disk.files })
  files
}

// ## One chip

// The chip that's searched for alone.
pub const number = "985112345678901"

// All three registries are asked, and any but the `holders` have no record.
pub fn with_chip_listed_at(holders: [Text], scene: fn()) {
  for holder in holders { set_usual(holder, listed) }
  with_files([("registries.json", ranking_file(names))], scene)
}

// "first" gives these replies in turn, and is then silent. The others have no record.
pub fn with_first_replying(replies: [Reply], scene: fn()) {
  script("first", number, replies)
  set_usual("first", silence)
  with_chip_listed_at([], scene)
}

// Searches for the chip with another file of registries.
pub fn search_with(named_urls: [Text], options: Str = "") -> CommandResult {
  write_file("other.json", json_list(named_urls))
  run_command("{number} --registries other.json {options}")
}

// ## A list

pub const top_two: List<Text> = ["first", "second"]

pub fn number_of(pet: Int) -> Text { pet.zero_pad(15) }

// Pet 1 is on line 1, and so on.
pub fn list_of(pet_count: Size) -> Text {
  List.filled_by(pet_count, index => "{number_of(index + 1)}\n").join("")
}

// The list is in hold.txt.
pub fn with_list(ranking: [Text], list: Str, scene: fn()) {
  with_files([("registries.json", ranking_file(ranking)), ("hold.txt", list)], scene)
}
