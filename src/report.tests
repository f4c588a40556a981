import ./chip as chips
import ./verdict { Record }

fn worded(verdict: Verdict) -> Text {
  text(verdict, chips.parse("012345678") else panic("it has nine digits"))
}

test "a provisional match names each gap, and says which details are withheld" {
  best = Match { registry: "City", record: Record { pet: "Rex", contact: "555-0100" } }
  gaps = [Gap { registry: "National", reason: "down" }, Gap { registry: "State", reason: "slow" }]
  expect worded(:provisional(best, copy gaps)) == """
    PROVISIONAL MATCH: chip 012345678 is registered with City.
      Pet: Rex
      Owner: not given
      Contact: 555-0100
    A higher-ranked registry may have a different record. No answer from:
      National: down
      State: slow

    """
}

test "a registry's text can't add a line or control the terminal" {
  record = Record { pet: "Rex\nUNREGISTERED", owner: "\u{1b}[2JZoë", contact: "1\r2" }
  expect worded(:confirmed(Match { registry: "City", record })) == """
    MATCH: chip 012345678 is registered with City.
      Pet: Rex�UNREGISTERED
      Owner: �[2JZoë
      Contact: 1�2

    """
}
