# chipsearch
When a stray arrives at a shelter, staff scan its microchip and need to find its owner. chipsearch
looks that number up in several pet registries at once, under one deadline. It answers as soon as
the result is certain, and it never takes a registry's silence to mean that a chip is unregistered.

## Try it
Build the program from the top of this project. It needs the other files in out/ beside it.

    stet release -o out/chipsearch

A registry is a web service, but a folder of files can stand in for one. These commands make two
registries, which know about two chips, and have Python serve them for ten minutes.

    mkdir -p tmp/demo/national/chips tmp/demo/city/chips
    cd tmp/demo
    echo '{"chip": "985112345678901", "status": "no_record"}' > national/chips/985112345678901
    echo '{"chip": "985112345678901", "status": "registered", "pet": "Rex",
           "owner": "Ann Lee", "contact": "555-0100"}' > city/chips/985112345678901
    echo '{"chip": "012345678", "status": "no_record"}' > national/chips/012345678
    timeout 600 python3 -m http.server --bind 127.0.0.1 8642 > server.log 2>&1 &

List the registries in registries.json, with the one that you trust most first.

    echo '[{"name": "National", "url": "http://127.0.0.1:8642/national"},
           {"name": "City", "url": "http://127.0.0.1:8642/city"}]' > registries.json

Then give the program the number from the scanner.

    ../../out/chipsearch "985 112 345 678 901"

National has no record of that chip and City lists it, so this is printed:

    MATCH: chip 985112345678901 is registered with City.
      Pet: Rex
      Owner: Ann Lee
      Contact: 555-0100

To search for several animals, put each on a line of a file.

    printf '985112345678901,Kennel 4\n012*345*678,Kennel 5\n' > hold.txt
    ../../out/chipsearch --list hold.txt --again hold.txt

City has no file for the second chip, so it replies with an error, and that isn't the same as having
no record. Kennel 5's line is kept in hold.txt, to be asked about again.

    Line 1: Kennel 4
    MATCH: chip 985112345678901 is registered with City.
      Pet: Rex
      Owner: Ann Lee
      Contact: 555-0100

    Line 2: Kennel 5
    INCONCLUSIVE: chip 012345678 may still be registered. No answer from:
      City: it replied with HTTP status 404

    Total 2: 1 match, 0 provisional, 0 unregistered, 1 inconclusive, 0 bad.

## Using it
### One chip
A chip number has 15 digits, 9 digits or 10 hexadecimal characters. Any spaces, dashes, dots and
asterisks in it are ignored. A search has one of four results.

| Result | Exit code | Meaning |
|-|-|-|
| MATCH | 0 | A registry lists the chip, and all those above it have no record. |
| PROVISIONAL MATCH | 3 | This is the best match found, but the higher-ranked registries that are named didn't answer. |
| UNREGISTERED | 4 | Every registry said that it has no record. |
| INCONCLUSIVE | 5 | There's no match, and the registries that are named didn't answer. |

The search may take 10 seconds, unless you give another time, as in `--deadline 3s`. To use another
file of registries, give `--registries FILE`. Their URLs may begin with http or https.

The exit code is 2 if the chip number, an option or the file of registries is wrong, and no registry
is then called. That includes giving `--registries`, `--list` or `--again` more than once. The exit
code is 1 if the result couldn't be written. Ctrl-C cancels every call, and gives no result.

`--help` exits with 0, as a match does. So a script that could pass `-h` as the chip number has to
check that the output begins with MATCH.

### A whole list
`--list FILE` takes the place of the number, and `--list -` reads standard input. Each line has an
animal's number and, if you like, a comma and a label. A line ends in a line feed or a carriage
return, and a list may mix them. Any carriage returns just before a line feed make one ending with
it.

Each line that isn't blank gets an entry, which is a heading and its chip's report. The entries are
printed in order, as soon as they're certain, and then there's a total. A bad number is reported and
doesn't stop the others. MATCH and UNREGISTERED entries are settled. The exit code is 0 if all are
settled, and otherwise it's 6.

`--again FILE` replaces FILE with the unsettled lines, to be tomorrow's list. FILE is left as it was
if you press Ctrl-C before the total. If the report can't be written or FILE can't be saved, the
exit code is 1, and FILE is as it was unless a message says that it may have been replaced.

If FILE no longer holds what it held just before the list was read, or has appeared or gone, it's
left as it's found. The report is whole, the exit code is 1, and a message says that it has changed.
So if you add an animal during a run, run the list again. Pipes and devices aren't checked.

One deadline covers the whole list, and a registry gets 8 calls at a time. A call that has stalled
also gets a backup call beside it. If a registry that's working `couldn't be asked in time`, give
the list a longer `--deadline`. With two registries, each chip takes about 13 KB of memory.

### Skipping a registry
If you know that a registry is down, `--skip NAME` leaves it out of one run, for a chip or a list.
It gets no call, and nothing waits for it. Repeat the option to skip several.

A skipped registry may still list the chip, so it counts as one that didn't answer, and is named as
`City: it was skipped`. A match above it is a MATCH as usual. A match below it is PROVISIONAL, and a
chip with no match is INCONCLUSIVE, never UNREGISTERED. `--again` saves those lines, to ask about
when it's back.

NAME has to be exactly as it's written in the file of registries, which is still checked whole. An
unknown name, or skipping every registry, exits with 2 before any call.

## The registries' interface
A registry answers `GET URL/chips/NUMBER` with status 200 and one of these:

    {"chip": "985112345678901", "status": "no_record"}
    {"chip": "985112345678901", "status": "registered", "pet": "Rex", "owner": "Ann Lee", "contact": "555-0100"}

`chip` repeats the number that was asked for, as text, with a to f in either case. It and `status`
each appear just once, and unknown fields are ignored. Anything else is a missing answer. That
includes a 404, since a wrong address would give one for every chip.

The details, `pet`, `owner` and `contact`, are optional. One that's absent, null, empty or only
spaces is "not given". One that isn't text is shown as JSON on one line, with its digits unchanged.
A "no record" counts only if none of its details is given, so even 0, false or [] makes it a missing
answer.

A "no record" counts only if each Age header that it has is a whole number of seconds from 0 to 60.
Otherwise it's an old copy from a cache, and the registry is asked again. A match counts whatever
its Age. A reply with no Age is taken as new, so a cache that hides its age can't be noticed.

## Known limits
A registered pet can be called UNREGISTERED in these ways:
- **A wrong number still has a chip's form.** 15 digits that are cut off after 9 or 10 are a good
  number. So is `012*345*678 4`, where the comma before kennel 4 was forgotten, and 0123456784 is
  searched for.
- **Its chip is the second on a line.** All that follows the first comma is a label, so only the
  first number in `012345678,985112345678901` is searched for.
- **A stale or faulty "no record" can pass as clear.** Only an Age header or a detail spoils one. It
  still counts if it has an old Date, a Warning header, an Age in a trailer, or a field such as
  `"error": "database unavailable"` or `"Owner"` with a capital.
- **One registry can be listed twice in place of another.** URLs that end in `/a/b` and `/a//b` are
  taken for two registries, so the mistake isn't noticed.

An animal can leave the list without being searched for:
- **Only a line feed or a carriage return ends a line.** An animal that follows a form feed or
  U+2028 in a label is part of that label, and isn't searched. The same goes for a vertical tab,
  U+0085 and U+2029.
- **A change at the instant of saving can go unnoticed,** and is then lost. So is what an editor or
  a script later writes to the old `--again` file that it still has open.
- **A failed command in a pipe looks like an empty list.** With its mistyped name,
  `cat hodl.txt | chipsearch --list - --again hold.txt` empties hold.txt and exits with 0.

An owner can be missed, though the result is then left unsettled:
- **An HTTPS list that runs short of open files can be left INCONCLUSIVE.** Retries can use up the
  deadline, or a good certificate can be reported as untrusted and not retried. With 40 registries,
  60 chips, a limit of 256 open files and a 30s deadline, that happened in 6 of 256 runs, most of
  them on a busy machine. Raise the limit, as with `ulimit -n 4096`, and run the list again.
- **Eight chips that a registry never answers about keep it from being asked about those below
  them.** `--again` keeps the order of the lines, so that happens on each run.
- **A slow registry isn't heard if the first call to it is lost.** With the default deadline, no
  backup call stays open for more than 4 s.
- **Some matches can't be read.** That's so if `chip` is a JSON number, or if the reply has no
  stated length and the registry then resets the connection.
- **A reply that's sent twice can be read as the next chip's,** on a reused connection. That chip
  then gets `its reply was about another chip`, and isn't retried.

There are three other limits:
- **An old match from a cache is a plain MATCH,** though the owner may have changed.
- **Ctrl-C after the total kills a save that takes over 2 s more.** The `--again` file may be the
  old one or the new, and a hidden file may be left beside it.
- **A registry may be called during its Retry-After.** One that comes with a 200 reply that's cut
  off isn't seen. And a call that's dropped on a reused connection is made again at once.

## What's proved
Stet's prover has checked the statements in this section for every input. The next section says
where those proofs stop.

These hold for each chip:
- **The number.** The search is for the number that was given, with no digit lost, added or changed.
  Spaces of any kind, dashes, dots and asterisks are dropped. Tabs and line breaks are dropped only
  before or after it, so they never join two columns. It's a good number exactly when what's left is
  15 digits, 9 digits or 10 hexadecimal characters.
- **The registries.** Each one in your file counts in the result, at its own rank and under its own
  name. Any call to it goes to its own address.
- **The deadline.** The search is handed the last deadline that was given, or else 10 s, and that's
  always more than zero. Keeping to it is only tested.
- **A registry is skipped** exactly when its name was given to `--skip`. It then gets no call and
  its answer is missing, so the chip isn't called unregistered, and no match below it is confirmed.
  The check of the names refuses an unknown one, and refuses to skip every registry.
- **Unregistered** needs a whole 200 reply from every registry that says "no record" for this chip.
  If any reply that came in lists the chip, the result has a match.
- **A reply counts** only if it repeats the chip's number, with a to f in either case.
- **An old "no record"**, with an Age that isn't from 0 to 60, never helps to call a chip
  unregistered or to confirm a match.
- **A match** is the highest-ranked one found, with the details that its registry's reply gave. It's
  confirmed, as MATCH, only if every registry above it replied that it has no record.
- **Missing answers.** A provisional result names each registry above the match that gave no clear
  answer, and an inconclusive one names all that gave none. One whose clear reply came in is never
  named as missing.
- **The report** begins with the right result, such as MATCH, and has a line for each registry
  that's named as missing.
- **The rule for stopping** waits for a registry exactly when no match has been found above it, and
  stopping by that rule can't change the result.
- **Exit codes.** Given one chip, the command returns 0, 3, 4 or 5 only if its search had that
  result, wasn't interrupted, and had its report written. (`--help` also exits with 0.)

These hold for a list:
- **A line ends at a line feed or a carriage return,** as described above, and has neither in it.
  Splitting the list into lines drops only those, and a byte-order mark at its start.
- **No line that was read is lost.** A finished run has one entry for each line that isn't blank.
  It prints them in order, and then the total.
- **Each chip is searched by the rules above,** and its result is stored under its number. A line
  shows the result that's fetched for its own chip, worded as it would be alone.
- **The exit code** is 0 or 6 only if the whole report was written and any `--again` file was saved.
  It's then 0 exactly when every entry is settled.
- **What's saved** is exactly the unsettled lines that were read, in order, and only after the whole
  report. If the `--again` file was found to be a file, or missing, before the list was read, it's
  saved on the condition that it's still as it was then. A failed save is undone on the condition
  that the file holds just the new lines.

## What's only tested
- **Reading the input.** The proofs start from what was read from the command line, the file of
  registries and each reply. So it's only tested that the program can tell whether a reply came
  whole, and that it finds the reply's headers, chip number, status and details. The same goes for
  telling whether a list's line is blank, and which part of it is the number.
- **Accepting and refusing input.** The proofs would allow good options, registries or names to skip
  to be refused. Tests check that they're accepted, and that a repeated option, a bad or repeated
  URL or a refused `--skip` stops the run. A registry's blank name is checked for on every run, as
  the file is read.
- **Making the calls.** The proofs say what a result means, and would allow giving up too soon.
  Tests check that each registry is called at `/chips/NUMBER`, over HTTP or HTTPS, and is given its
  time to reply. They also check that brief failures are retried, including an old "no record" and
  running short of open files, that a stalled call gets a backup, and that a Retry-After is obeyed.
- **Time.** Nothing about time is proved. Tests check that a search ends by its deadline, that it
  stops and cancels its calls when the rule says to, and that a skipped registry delays nothing.
- **Sharing a registry among a list's chips.** Tests check the order and number of its calls, that a
  Retry-After holds back every chip, and that a repeated chip is searched once. They also check that
  each chip's stored result comes back unchanged.
- **The rest of the report.** Tests check how a match's details, a list's headings and a bad number
  are printed, and the counts in the total.
- **Guarding the `--again` file.** A library checks the conditions on a save, so it's only tested
  that a change to the file is noticed. Tests also check that a file is told from a pipe or a
  device, and that it's left as it was when a save fails.
- **Interrupts and failures.** Tests check which signals stop a run and how soon, that an
  interrupted list prints no more entries, and when the exit code is 1 or 2.

Two things aren't tested at all: a name lookup that stalls, and the system's own certificate
authorities.

## Working on it
src/main.stet reads the options and runs src/chip_command.stet or src/list_command.stet. Each module
begins with a comment that says what it's for. NOTES.md has the rules that the program has to keep.

    stet prove --thorough
    stet test --thorough --scripts

Most tests run the whole program on a simulated network, with injected faults, and some compare it
with a plain model. They share the fake in src/fake_registries.tests, the ways to run the program in
src/scenes.tests and the expected words in src/reports.tests. The scripts in test/ run the built
program over real sockets, and need Python 3 and the openssl command.
