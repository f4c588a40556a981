# chipsearch
Looks up a stray's microchip in several pet registries at once, under one deadline. It answers as
soon as the result is certain, and never takes silence to mean that a chip is unregistered.

## Running it
Build it with `stet release -o out/chipsearch`, and keep the files in out/ together. List your
registries in registries.json, with the highest-ranked first:

    [
      {"name": "National", "url": "https://national.example/api"},
      {"name": "City", "url": "https://city.example"}
    ]

Then give it the number from the scanner. The default deadline is 10 s.

    out/chipsearch 985112345678901
    out/chipsearch --registries registries.json --deadline 3s "985 112 345 678 901"

| Result | Exit code | Meaning |
|-|-|-|
| MATCH | 0 | A registry lists the chip, and all those above it have no record |
| PROVISIONAL MATCH | 3 | This is the best match found, but the higher-ranked registries named didn't answer |
| UNREGISTERED | 4 | Every registry said that it has no record |
| INCONCLUSIVE | 5 | There's no match, and the registries named didn't answer |

It exits with 2 for a bad chip number, option or list of registries, and with 1 if it couldn't write
the result. Ctrl-C cancels every call, and gives no result.

Giving `--registries`, `--list` or `--again` more than once exits with 2 before any call.

`--help` exits with 0, as a match does. So a script that could pass `-h` as the chip number has to
check that the output begins with MATCH.

### A whole list
Put an animal on each line of a file, with its number and, if you like, a comma and a label:

    985 112 345 678 901, Kennel 4
    012*345*678

Then give that in place of the number, or `-` for standard input:

    out/chipsearch --list hold.txt --again hold.txt

A line ends in a line feed or a carriage return, and a list may mix them. Any carriage returns just
before a line feed make one ending with it.

Each line gets a heading and its chip's report, in order and as soon as that's certain, and the last
line is a total. A bad number is reported and doesn't stop the others. MATCH and UNREGISTERED
entries are settled. The exit code is 0 if all are, and otherwise 6.

`--again FILE` replaces FILE with the unsettled lines, to be tomorrow's list. FILE is left as it was
after Ctrl-C, or if it or the report can't be written, which exits with 1.

If FILE no longer holds what it held just before the list was read, or has appeared or gone, it's
left as it's found. The report is whole, the exit code is 1, and a message says that it has changed.
So if you add an animal during a run, run the list again. Pipes and devices aren't checked.

One deadline covers the whole list, and a registry gets 8 calls at a time, apart from backups. If
one that's working `couldn't be asked in time`, give the list a longer `--deadline`. With two
registries, each chip takes about 13 KB of memory.

### Skipping a registry
If you know that a registry is down, `--skip NAME` leaves it out of one run, for a chip or a list.
It gets no call, and nothing waits for it. Repeat the option to skip several:

    out/chipsearch --skip City --skip "Pets, Inc." --list hold.txt --again hold.txt

A skipped registry may still list the chip, so it counts as one that didn't answer, and is named as
`City: it was skipped`. A match above it is a MATCH as usual. A match below it is PROVISIONAL, and a
chip with no match is INCONCLUSIVE, never UNREGISTERED. `--again` saves those lines, to ask about
when it's back.

NAME has to be exactly as it's written in the file of registries, which is still checked whole. An
unknown name, or skipping every registry, exits with 2 before any call.

## The registries' interface
A registry answers `GET URL/chips/NUMBER` with status 200 and one of these:

    {"chip": "985112345678901", "status": "no_record"}
    {"chip": "985112345678901", "status": "registered", "pet": "Rex", "owner": "Ann Lee", "contact": "555-0100"}

`chip` repeats the number that was asked for, as text, with a to f in either case. It and `status`
each appear just once, and unknown fields are ignored. Anything else is a missing answer. That
includes a 404, since a wrong address would give one for every chip.

The details, `pet`, `owner` and `contact`, are optional. One that's absent, null, empty or only
spaces is "not given". One that isn't text is shown as JSON on one line, with its digits unchanged.
A "no record" counts only if none of its details is given, so even 0, false or [] makes it a missing
answer.

A "no record" counts only if each Age header that it has is a whole number of seconds from 0 to 60.
Otherwise it's an old copy from a cache, and the registry is asked again. A match counts whatever
its Age. A reply with no Age is taken as new, so a cache that hides its age can't be noticed.

## Known limits
A registered pet can be called UNREGISTERED in these ways:
- **A wrong number still has a chip's form.** 15 digits that are cut off after 9 or 10 are a good
  number. So is `012*345*678 4`, where the comma before kennel 4 was forgotten, and 0123456784 is
  searched for.
- **Its chip is the second on a line.** All that follows the first comma is a label, so only the
  first number in `012345678,985112345678901` is searched for.
- **A stale or faulty "no record" can pass as clear.** Only an Age header or a detail spoils one. It
  still counts if it has an old Date, a Warning header, an Age in a trailer, or a field such as
  `"error": "database unavailable"` or `"Owner"` with a capital.
- **One registry can be listed twice in place of another.** URLs that end in `/a/b` and `/a//b` are
  taken for two registries, so the mistake isn't noticed.

An animal can leave the list without being searched for:
- **Only a line feed or a carriage return ends a line.** An animal that follows a form feed or
  U+2028 in a label is part of that label, and isn't searched. The same goes for a vertical tab,
  U+0085 and U+2029.
- **A change at the instant of saving can go unnoticed,** and is then lost. So is what an editor or
  a script later writes to the old `--again` file that it still has open.
- **A failed command in a pipe looks like an empty list.** With its mistyped name,
  `cat hodl.txt | chipsearch --list - --again hold.txt` empties hold.txt and exits with 0.

An owner can be missed, though the result is then left unsettled:
- **An HTTPS list that runs short of open files can be left INCONCLUSIVE.** Retries can use up the
  deadline, or a good certificate can be reported as untrusted and not retried. With 40 registries,
  60 chips, a limit of 256 open files and a 30s deadline, that happened in 6 of 256 runs, most of
  them on a busy machine. Raise the limit, as with `ulimit -n 4096`, and run the list again.
- **Eight chips that a registry never answers about keep it from being asked about those below
  them.** `--again` keeps the order of the lines, so that happens on each run.
- **A slow registry isn't heard if the first call to it is lost.** With the default deadline, no
  backup call stays open for more than 4 s.
- **Some matches can't be read.** That's so if `chip` is a JSON number, or if the reply has no
  stated length and the registry then resets the connection.
- **A reply that's sent twice can be read as the next chip's,** on a reused connection. That chip
  then gets `its reply was about another chip`, and isn't retried.

There are three other limits:
- **An old match from a cache is a plain MATCH,** though the owner may have changed.
- **Ctrl-C after the total kills a save that takes over 2 s more.** The `--again` file may be the old
  one or the new, and a hidden file may be left beside it.
- **A registry may be called during its Retry-After.** One that comes with a 200 reply that's cut off
  isn't seen. And a call that's dropped on a reused connection is made again at once.

## What's proved
For each chip:
- **The number.** The search is for the number that was given, with no digit lost, added or changed.
  Spaces of any kind, dashes, dots and asterisks are dropped. Tabs and line breaks are dropped only
  before or after it, so they never join two columns. It's a good number exactly when what's left is
  15 digits, 9 digits or 10 hexadecimal characters.
- **The registries.** Each one in your file counts in the result, at its own rank and under its own
  name. Any call to it goes to its own address.
- **A registry is skipped** exactly when its name was given to `--skip`. It then gets no call and
  its answer is missing, so the chip isn't called unregistered, and no match below it is confirmed.
  The check of the names refuses an unknown one, and refuses to skip every registry.
- **Unregistered** needs a whole 200 reply from every registry that says "no record" for this chip.
  If any reply that came in lists the chip, the result has a match.
- **A reply counts** only if it repeats the chip's number, with a to f in either case.
- **An old "no record"**, with an Age that isn't from 0 to 60, never helps to call a chip
  unregistered or to confirm a match.
- **A match** is the highest-ranked one found, with the details that its registry's reply gave. It's
  confirmed, as MATCH, only if every registry above it replied that it has no record.
- **Missing answers.** A provisional result names each registry above the match that gave no clear
  answer, and an inconclusive one names all that gave none. One whose clear reply came in is never
  named as missing.
- **The report** begins with the right result, such as MATCH, and has a line for each registry
  that's named as missing.
- **The rule for stopping** waits for a registry exactly when no match has been found above it, and
  stopping by that rule can't change the result.
- **Exit codes.** Given one chip, the command returns 0, 3, 4 or 5 only if its search had that
  result, wasn't interrupted, and had its report written. (`--help` also exits with 0.)

For a list:
- **A line ends at a line feed or a carriage return,** as described above, and has neither in it.
  Splitting the list into lines drops only those, and a byte-order mark at its start.
- **No line that was read is lost.** A finished run has one entry for each line that isn't blank.
  It prints them in order, and then the total.
- **Each chip is searched by the rules above,** and its result is stored under its number. A line
  shows the result that's fetched for its own chip, worded as it would be alone.
- **The exit code** is 0 or 6 only if the whole report was written and any `--again` file was saved.
  It's then 0 exactly when every entry is settled.
- **What's saved** is exactly the unsettled lines that were read, in order, and only after the whole
  report. If the `--again` file was found to be a file, or missing, before the list was read, it's
  saved on the condition that it's still as it was then. A failed save is undone on the condition
  that the file holds just the new lines.

### Where the proofs stop
- **Reading the input is only tested.** The proofs start from what was read from the command line,
  the file of registries and each reply. For a reply, that's whether it came whole, its headers, its
  chip number, whether it says "registered" or "no record", and its details.
- **Finding a list's numbers is only tested:** whether a line is blank, and which part of it is the
  number.
- **That a change to the `--again` file is noticed is only tested,** since a library checks those
  conditions. So is telling a file from a pipe or a device.
- **That a registry is called, and given its time to reply, is only tested.** The proofs say what a
  result means, and would allow giving up too soon or refusing good input. They say nothing about
  time, so it's also only tested that the search stops when the rule says to.
- **The `/chips/NUMBER` in a call's address is only tested.**
- **That a list's stored results come back unchanged is only tested.**

## What's only tested
The deadline, retries (including those after an old "no record"), backup calls, Retry-After,
canceling, which signals interrupt and how soon, the rest of the report's words (including how a
match is printed), exit codes 1 and 2, refusing a repeated option or a registry's bad or repeated
URL, HTTPS, and running short of open files.

For a list, there are also the headings, what's printed for a bad number, the total's counts,
searching a repeated chip once, the order and number of calls to a registry, sharing a Retry-After,
interrupts, and leaving the `--again` file as it was when a save fails.

For `--skip`, there are also that nothing waits for a skipped registry, that the others' calls are
timed as before, that good names are accepted, and that a refused `--skip` stops the run.

The tests run the whole command against fake registries, with simulated faults, with generated mixes
of overlapping calls, and against a plain model. A generated list's entries are compared with its
chips' reports alone. test/run.py and test/lists.py run it over real sockets.
test/https.py runs it over HTTPS, with good and bad certificates, and needs the openssl command. It
brings its own certificate authority, so the system's isn't tested. Nor is a name lookup that
stalls.

A registry's blank name and a deadline of zero are checked at run time, as they're read.
