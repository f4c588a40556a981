// Reads the user's list of registries, and marks those that this run skips.
import json { Json }
import settings
import system
import web
import ./registry { Registry }

// The registries to ask, best first.
pub type Ranking = List<Registry> where it.size > 0

// A registry as it's written in the file, before it has been checked.
pub data NamedUrl is Json { name: Name, url: system.Setting }
type Name = Text where not it.is_blank(), "can't be blank"

// The url in one spelling. A host's case, the usual port and a last slash make no difference.
fn NamedUrl.plain_url(self) -> Text {
  parts = Url.raw_parts(@url) else return "{@url}"
  scheme = (parts.scheme else "").lower_ascii()
  host = (parts.host else "").lower_ascii()
  port = parts.port else if scheme == "https" { 443 } else { 80 }
  "{scheme}://{host}:{port}{parts.path.trim_suffix("/")}?{parts.query else ""}"
}

pub type Invalid { problem: Text }

pub Invalid is Shown {
  fn text(self) -> LogLine { system.unquoted_line(@problem) }
}

spec fn site_of(named: NamedUrl) -> web.Site? {
  web.site(try settings.parse_url(named.url)) catch _ { none }
}

// No registry is left out or changes rank, and each keeps its own name and address. It's skipped
// just when that name was given.
pub spec fn follows(registries: [Registry], named_urls: [NamedUrl], skipped: [Text]) -> Bool {
  registries.size == named_urls.size and every rank, named in named_urls {
    registries[rank].name == named.name
      and site_of(named) == registries[rank].site
      and registries[rank].is_skipped == any name in skipped { name == named.name }
  }
}

pub fn from_file(named_urls: [NamedUrl], skipped: [Text]) -> Ranking {
  claim if succeeds { follows(result, named_urls, skipped) }

  // A mistyped name isn't ignored, and somebody is left to ask.
  claim if succeeds {
    every name in skipped {
      any named in named_urls { named.name == name }
    } and any registry in result { not registry.is_skipped }
  }

  // A name in a result means one registry.
  claim if succeeds {
    every rank in 0..result.size {
      every above in 0..rank { result[above].name != result[rank].name }
    }
  }

  var registries = List<Registry>(), names_by_url = Map<Text, Text>()
  for rank, named in named_urls {
    // Results name registries, so each name has to mean one.
    if named_urls[..rank].any(above => above.name == named.name) {
      fail Invalid { problem: "two registries are named {named.name}" }
    }

    not_a_url = Invalid { problem: "the url of {named.name} isn't a usable http or https address" }
    url = settings.parse_url(named.url) else fail not_a_url
    site = web.site(url) catch _ { fail not_a_url }

    // One that was copied and only renamed would answer for a registry that was never asked.
    plain_url = named.plain_url()
    if names_by_url.get(plain_url) is some(above) {
      fail Invalid { problem: "{above} and {named.name} have the same url" }
    }

    names_by_url[plain_url] = named.name
    registries.push(Registry { name: named.name, site, is_skipped: skipped.has(named.name) })
  }

  if registries.is_empty() { fail Invalid { problem: "no registries are listed" } }

  for name in skipped {
    if not named_urls.any(named => named.name == name) {
      fail Invalid { problem: "--skip: no registry is named \"{name}\"" }
    }
  }

  if registries.all(registry => registry.is_skipped) {
    fail Invalid { problem: "--skip leaves no registry to ask" }
  }

  registries
}
