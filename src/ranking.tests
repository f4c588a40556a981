// Tests the file of registries and the names given to --skip, by running the whole program.
import server/scenarios {
  CommandResult, Peers, checkpoint, peer_address, read_file, run_command, set_peer, write_file,
}
import ./fake_registries { Registries, names }
import ./reports { alone, connection_refused, refused, skipped }
import ./scenes {
  list_of, named_url, number, refuse_connections, search_with, with_chip_listed_at, with_list,
}

with scenarios
with Peers = Registries.new()

// ## The file of registries

test "the file's order is the ranking" {
  with_chip_listed_at(names, () => {
    expect search_with(names.reversed().map(name => named_url(name, peer_address(name))))
      == alone(:confirmed("third"))
  })
}

test "a faulty list of registries is refused whole" {
  with_chip_listed_at([], () => {
    url = peer_address("first")
    good = named_url("a", url)
    since = checkpoint()
    expect search_with([]) == refused("no registries are listed")
    expect search_with([good, named_url("a", peer_address("second"))])
      == refused("two registries are named a")
    expect search_with([good, named_url("b", url)]) == refused("a and b have the same url")
    expect search_with([good, named_url("b", "{url}/")]) == refused("a and b have the same url")
    for bad in [
      "ftp://b.example", "b.example", "https://b.example/a/../b", "https://b.example/#a",
    ] {
      expect search_with([good, named_url("b", bad)])
        == refused("the url of b isn't a usable http or https address")
    }

    expect search_with([good, named_url(" ", peer_address("second"))]).exit_code == 2
    expect search_with([good, `{"name":"b"}`]).exit_code == 2
    expect run_command("{number} --registries absent.json").exit_code == 2
    expect since.outgoing_calls("GET").is_empty()
  })
}

test "names may differ by case alone, and a refused connection is named as the reason" {
  (scanned, plain, named_urls, gaps): (Text, Text, List<Text>, Text) = each(
    (
      "0a1b-2c3d-4e",
      "0A1B2C3D4E",
      [named_url("National", "http://127.0.0.1:1")],
      connection_refused("National"),
    ),
    (
      "012*345*678",
      "012345678",
      [named_url("City", "http://127.0.0.1:1/a"), named_url("city", "http://127.0.0.1:1/b")],
      connection_refused("City") + connection_refused("city"),
    ),
  )
  with_chip_listed_at([], () => {
    write_file("registries.json", "[{named_urls.join(",")}]")
    expect run_command("--deadline 45ms {scanned}") == alone(:inconclusive(gaps), plain)
  })
}

test "one address can't stand for two registries by being spelled in two ways" {
  (url, respelled) = each(
    ("https://a.example/api", "https://A.Example/api"),
    ("https://a.example/api", "https://a.example:443/api"),
    ("https://a.example/api", "https://a.example/api/"),
    ("http://localhost/api", "http://LocalHost:80/api/"),
  )
  with_chip_listed_at([], () => {
    expect search_with([named_url("a", url), named_url("b", respelled)])
      == refused("a and b have the same url")
  })
}

test "registries may share a host, and each is asked at its own address" {
  with_chip_listed_at([], () => {
    url = peer_address("first")
    set_peer("first", :status(404))  // The fake only knows its own address.
    since = checkpoint()
    _ = search_with([
      named_url("a", "{url}/a"),
      named_url("b", "{url}/A/"),
      named_url("c", "{url}/a?key=1"),
    ])
    expect since.outgoing_calls("GET").size == 3
    for path in ["/a/chips/{number} ", "/A/chips/{number} ", "/a/chips/{number}?key=1 "] {
      expect since.outgoing_calls("GET").count(call => call.contains(path)) == 1
    }
  })
}

// Here, a lenient reader would drop a registry.
test "two entries or lists that have run together are refused" {
  with_chip_listed_at([], () => {
    glue = each(",", "}][\{")
    first = named_url("a", peer_address("first")).trim_suffix("}")
    second = named_url("b", peer_address("second")).trim_prefix("\{")
    expect search_with([first + glue + second]).exit_code == 2
  })
}

// ## The names given to --skip

test "a name to skip is matched just as it's written" {
  (name, lookalike, option) = each(
    ("City", "city", "--skip City"),
    ("Pets, Inc.", "Pets", "--skip 'Pets, Inc.'"),
    (" Zoë ", "Zoë", "--skip ' Zoë '"),
    ("-x", "x", "--skip=-x"),
  )
  with_chip_listed_at([], () => {
    named_urls = [
      named_url(lookalike, peer_address("first")),
      named_url(name, peer_address("second")),
    ]
    expect search_with(named_urls, option) == alone(:inconclusive(skipped(name)))
  })
}

test "skipped registries keep their ranks among those that didn't answer" {
  names_in_file: List<Text> = ["-x", "National", "County"]
  named_urls =
    List.filled_by(3, rank => named_url(names_in_file[rank], "http://127.0.0.1:1/{rank}"))
  gaps = skipped("-x") + connection_refused("National") + skipped("County")
  with_chip_listed_at([], () => {
    write_file("conf/all.json", "[{named_urls.join(",")}]")
    expect run_command("-r conf/all.json --skip=-x --skip County -d 45ms '0a1b 2c3d 4e'")
      == alone(:inconclusive(gaps), "0A1B2C3D4E")
  })
}

test "nobody is asked if a name to skip is unknown, or if all are skipped" {
  (options, message) = each(
    ("--skip Second", `--skip: no registry is named "Second"`),
    ("--skip first --skip sec", `--skip: no registry is named "sec"`),
    ("--skip first,second", `--skip: no registry is named "first,second"`),
    ("--skip 'first '", `--skip: no registry is named "first "`),
    ("--skip ''", `--skip: no registry is named ""`),
    ("--skip third --skip first --skip second", "--skip leaves no registry to ask"),
  )
  with_chip_listed_at([], () => {
    since = checkpoint()
    expect run_command("{options} {number}") == refused(message)
    expect since.outgoing_calls("GET").is_empty()
  })
}

test "a skipped registry's entry is still checked" {
  with_chip_listed_at([], () => {
    good = named_url("National", peer_address("first"))
    since = checkpoint()
    expect search_with([good, named_url("City", "ftp://127.0.0.1:1/b")], "--skip City")
      == refused("the url of City isn't a usable http or https address")
    expect search_with([good, named_url("City", peer_address("first"))], "--skip City")
      == refused("National and City have the same url")
    expect since.outgoing_calls("GET").is_empty()
  })
}

const one_bad_line = "\n98511234567890,Kennel 5\n"

test "a --skip that's refused leaves the --again file as it was" {
  (options, message) = each(
    ("--skip Pets", `--skip: no registry is named "Pets"`),
    ("--skip National --skip 'Pets, Inc.'", "--skip leaves no registry to ask"),
  )
  list: Text = each(one_bad_line, list_of(1), "")
  (again, before): (Text, Text?) = each(("hold.txt", list), ("new.txt", none))
  with_list([], list, () => {
    refuse_connections(["National", "Pets, Inc."])
    expect run_command("{options} --list hold.txt --again {again}") == refused(message)
    expect read_file(again) == before
  })
}

test "naming one of two registries twice doesn't skip them all" {
  with_list([], one_bad_line, () => {
    refuse_connections(["National", "Pets, Inc."])
    expect run_command("--skip 'Pets, Inc.' --skip 'Pets, Inc.' --list hold.txt") == CommandResult {
      exit_code: 6,
      stdout: "Line 2: Kennel 5\nBAD NUMBER: \"98511234567890\" wasn't searched.\n\n"
        + "Total 1: 0 match, 0 provisional, 0 unregistered, 0 inconclusive, 1 bad.\n",
    }
  })
}
