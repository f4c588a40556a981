# chipsearch
Looks up a stray's microchip in several pet registries at once, under one deadline. It answers as
soon as the result is certain, and never takes silence to mean that a chip is unregistered.

## Running it
Build it with `stet release -o out/chipsearch`, and keep the files in out/ together. List your
registries in registries.json, with the highest-ranked first:

    [
      {"name": "National", "url": "https://national.example/api"},
      {"name": "City", "url": "https://city.example"}
    ]

Then give it the number from the scanner. The default deadline is 10 s.

    out/chipsearch 985112345678901
    out/chipsearch --registries registries.json --deadline 3s "985 112 345 678 901"

| Result | Exit code | Meaning |
|-|-|-|
| MATCH | 0 | A registry lists the chip, and all those above it have no record |
| PROVISIONAL MATCH | 3 | This is the best match found, but the higher-ranked registries named didn't answer |
| UNREGISTERED | 4 | Every registry said that it has no record |
| INCONCLUSIVE | 5 | There's no match, and the registries named didn't answer |

It exits with 2 for a bad chip number, option or list of registries, and with 1 if it couldn't write
the result. Ctrl-C cancels every call, and gives no result.

## The registries' interface
A registry answers `GET URL/chips/NUMBER` with status 200 and one of these:

    {"chip": "985112345678901", "status": "no_record"}
    {"chip": "985112345678901", "status": "registered", "pet": "Rex", "owner": "Ann Lee", "contact": "555-0100"}

`chip` repeats the number that was asked for. `pet`, `owner` and `contact` are optional texts, and
unknown fields are ignored. Anything else is a missing answer. That includes a 404, since a wrong
address would give one for every chip.

## What's proved
- The command exits with 4 (unregistered) only if a call to each registry got a whole 200 reply that
  reads as "no record" for this chip. Parsing the reply's JSON is only tested.
- The search confirms a match only if that registry replied that it lists this chip, and each one
  above it replied that it has no record. Reading the pet's and owner's details is only tested.
- Given the registries' answers, the verdict is the one in the table. A match is the highest-ranked
  one, none is dropped or made up, and the missing answers that matter are all listed.
- The rule for stopping waits for a registry exactly when no match has been found above it, and
  stopping by that rule can't change the verdict. That the search obeys it is only tested.

## What's only tested
The deadline, retries, canceling, interrupts, the printed words, the other exit codes, and reading
chip numbers and the list of registries. The tests run the whole command against fake registries,
with simulated faults and against a plain model, and test/run.py runs it over real sockets.
test/https.py runs it over HTTPS, with good and bad certificates, and needs the openssl command.
