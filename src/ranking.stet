// Reads the user's list of registries, and marks those that this run skips.
import json { Json }
import settings
import system
import web
import ./registry { Registry }

// The registries to ask, best first.
pub type Ranking = List<Registry> where it.size > 0

pub data Entry is Json { name: Name, url: system.Setting }
type Name = Text where not it.is_blank(), "can't be blank"

// The url in one spelling. A host's case, the usual port and a last slash make no difference.
fn Entry.plain_url(self) -> Text {
  parts = Url.raw_parts(@url) else return "{@url}"
  scheme = (parts.scheme else "").lower_ascii()
  host = (parts.host else "").lower_ascii()
  port = parts.port else if scheme == "https" { 443 } else { 80 }
  "{scheme}://{host}:{port}{parts.path.trim_suffix("/")}?{parts.query else ""}"
}

pub type Invalid { problem: Text }

pub Invalid is Shown {
  fn text(self) -> LogLine { system.unquoted_line(@problem) }
}

spec fn site_of(entry: Entry) -> web.Site? {
  web.site(try settings.parse_url(entry.url)) catch _ { none }
}

// No entry is left out or changes rank, and each keeps its own name and address. It's skipped just
// when that name was given.
pub spec fn follows(registries: [Registry], entries: [Entry], skipped: [Text]) -> Bool {
  registries.size == entries.size and every rank, entry in entries {
    registries[rank].name == entry.name
      and site_of(entry) == registries[rank].site
      and registries[rank].is_skipped == any name in skipped { name == entry.name }
  }
}

pub fn from_entries(entries: [Entry], skipped: [Text]) -> Ranking {
  claim if succeeds { follows(result, entries, skipped) }

  // A mistyped name isn't ignored, and somebody is left to ask.
  claim if succeeds {
    every name in skipped {
      any entry in entries { entry.name == name }
    } and any registry in result { not registry.is_skipped }
  }

  // A name in a result means one registry.
  claim if succeeds {
    every rank in 0..result.size {
      every above in 0..rank { result[above].name != result[rank].name }
    }
  }

  var registries = List<Registry>(), names_by_url = Map<Text, Text>()
  for rank, entry in entries {
    // Results name registries, so each name has to mean one.
    if entries[..rank].any(above => above.name == entry.name) {
      fail Invalid { problem: "two registries are named {entry.name}" }
    }

    not_a_url = Invalid { problem: "the url of {entry.name} isn't a usable http or https address" }
    url = settings.parse_url(entry.url) else fail not_a_url
    site = web.site(url) catch _ { fail not_a_url }

    // An entry that was copied and only renamed would answer for a registry that was never asked.
    plain_url = entry.plain_url()
    if names_by_url.get(plain_url) is some(above) {
      fail Invalid { problem: "{above} and {entry.name} have the same url" }
    }

    names_by_url[plain_url] = entry.name
    registries.push(Registry { name: entry.name, site, is_skipped: skipped.has(entry.name) })
  }

  if registries.is_empty() { fail Invalid { problem: "no registries are listed" } }

  for name in skipped {
    if not entries.any(entry => entry.name == name) {
      fail Invalid { problem: "--skip: no registry is named \"{name}\"" }
    }
  }

  if registries.all(registry => registry.is_skipped) {
    fail Invalid { problem: "--skip leaves no registry to ask" }
  }

  registries
}
