# Reviews

## 2027-01-06, at 2a07d3d
Two bugs were found, both in a list's chip numbers. None was found in `--skip` or in the search.

### What was tried
All of it was run through the built program, against fake registries.
- **Replies:** about 60 odd ones, with strange details, repeated names, other encodings, malformed
  Age headers and huge Retry-Afters.
- **Searches:** 60 random lists of 60 lines, with four flaky registries and up to three skipped. The
  verdicts, owners, missing registries, saved lines and exit codes agreed with a separate model, and
  no skipped registry was called. Also odd names and URLs, and HTTPS with stalled handshakes.
- **Files:** `--again` through links and onto the list, the registries, a folder and a pipe. Closed
  and full output, UTF-16, two lists joined, and a report piped back in as a list.
- **Interrupts:** while reading, searching and waiting on a slow reader, and to a whole pipeline.
- **Size:** 100,000 chips (at most 4.2 s with a 3 s deadline, and 1.3 GB), a million lines, a 60 MB
  label and 200 registries.

A failing disk and a stalled name lookup weren't tried.

### Bugs
In both, the only registry lists 012345678 and 985112345678901, and has no record of other chips.

**1. A tab inside a list's number is dropped, so a registered pet is called UNREGISTERED.** This is
a chip and its kennel, as two columns pasted from a spreadsheet:

    printf '012*345*678\t4\n' > hold.txt
    chipsearch --list hold.txt --again hold.txt

- **Right answer:** BAD NUMBER, exit code 6, and the line stays in hold.txt. NOTES.md drops only
  spaces, dashes, dots and asterisks from a number. It says that in a list a tab isn't a space, as
  the owner confirmed, and that one beside a good number does no harm.
- **What it did:** it printed `UNREGISTERED: every registry says it has no record of chip
  0123456784.`, exited with 0 and emptied hold.txt. The pet's own chip was never asked about. Kennel
  `B` does the same. With a comma in place of the tab, it's a MATCH.

**2. A list's number is refused if the spaces between its digits are no-break ones.** A number
that's copied from a web page may have them. This is minor, since it's reported and the line is kept.

    printf '985\xc2\xa0112\xc2\xa0345\xc2\xa0678\xc2\xa0901,K\n' > hold.txt
    chipsearch --list hold.txt --again hold.txt

- **Right answer:** MATCH, and exit code 0. NOTES.md says that spaces in a chip number are dropped,
  and that in a list a no-break space is a space.
- **What it did:** it printed `BAD NUMBER: "985 112 345 678 901" wasn't searched.`, where the number
  looks right, and exited with 6. No-break spaces around the number are accepted.

### For the owner to decide
Each of these was seen. They follow the tickets or the notes, but could hurt a user.

An animal can drop off the list without being searched:
- **A line that's added during a run is erased.** With `--list hold.txt --again hold.txt`, a line
  was appended while the run waited for a silent registry. It ended up in neither the report nor the
  file, with no warning. Should a list that has changed be left alone, with exit code 1?
- **Lines that end in a carriage return alone are one line.** With
  `985112345678902,K1\r985112345678901,K2\r`, the second animal became part of the first one's
  label. The exit code was 0, and `--again` emptied the list.
- **A failed command in a pipe looks like an empty list.** `cat hodl.txt | chipsearch --list -
  --again hold.txt`, with its mistyped name, emptied hold.txt and exited with 0.

A registered pet can be called UNREGISTERED:
- **A 9-digit number with one more character passes as a 10-character one.** `012*345*678 4`, with
  its comma forgotten, was searched as 0123456784.
- **A "no record" with no Age header is taken as new,** even when its Date is three years old.
- **One registry can be listed twice,** as by `/a/b` and `/a//b`, and so stand in for another.

A match can be missed, though the result is then INCONCLUSIVE:
- **Eight chips that a registry never answers about keep the rest from being asked.** At the top of
  a list of 40, they left 32 matches unfound. `--again` keeps the order, so it would happen again.
- **A lost first call to a registry that takes 4.5 s** means that it isn't heard within 10 s.
- **A match that gives `chip` as a JSON number** "couldn't be understood".

Also:
- **A run with `--skip` never says UNREGISTERED.** This is the open question in NOTES.md. It's what
  SPEC.md's "only when every registry has clearly said so" asks for.
- **A year-old cached match is a plain MATCH,** with no sign that the owner may have changed.

## 2027-01-06, at ab3bd4e
A second review, of what the first didn't cover. Four bugs were found. The first loses animals, and
the others are minor. The code hasn't changed, so the two bugs above still stand.

### What was tried
All of it was run through the built program, against fake registries.
- **Connections that are kept open and reused:** dropped, gone silent, or with a stray extra reply.
  Also HTTPS lists of up to 3,000 chips, eight kinds of broken handshake, and few file descriptors.
- **The HTTP around a reply:** about 35 forms, such as 1xx replies, trailers, resets, and folded or
  huge headers. Also URLs with queries, 15 MB replies, and deadlines from 1 µs to 292 years.
- **A failing or slow disk:** a limit on file size, and syncs and renames that strace made to fail
  or wait. Each failed save left the file as it was, or said that it may have been replaced.
- **The command line and the process:** repeated and empty options, closed input, a list that's cut
  short, two runs at once, nohup, a suspended run and a paused terminal.

A stalled name lookup still wasn't tried.

### Bugs
**1. With `--list` given twice, the first list is ignored without a word, and `--again` erases it.**
The only registry lists 985112345678901, and has no record of other chips.

    echo '985112345678901,Kennel 4' > hold.txt
    echo '012345678,Kennel 5' > new.txt
    chipsearch --list hold.txt --list new.txt --again hold.txt

- **Right answer:** exit code 2 with hold.txt as it was, as for CHIP with `--list`, or else an entry
  for each animal. No ticket mentions two lists, but rule 9 in NOTES.md says that no animal is lost.
  `--skip` can be repeated, so it's natural to add the day's intake to the hold in this way.
- **What it did:** it searched new.txt alone, printed `Total 1`, exited with 0 and emptied hold.txt.
  Kennel 4's registered pet was never asked about, and is in neither the report nor the file.

**2. A Retry-After is ignored if it comes with a 200 reply that's cut off.** Search a list of 20
different chips. The only registry answers each call with status 200, `Retry-After: 60` and a
Content-Length, and hangs up five bytes before the end of the body.

- **Right answer:** at most 8 calls, and the run ends at once. NOTES.md says that a Retry-After holds
  back the other chips "whatever reply it came with", and that retries obey it.
- **What it did:** it made 324 calls, and took the whole 10 s. With status 503 and nothing else
  changed, it made 8 calls and ended at once. Both gave 20 INCONCLUSIVE entries.

**3. Dropped calls are made again during a Retry-After, if their connections had been reused.**
Search a list of 20 different chips. The only registry speaks HTTP/1.1 and keeps connections open.
It answers its 9th call with 429 and `Retry-After: 60` after 100 ms, and hangs up on the 10th to 16th
after 500 ms with no reply. It answers any other with "no record" after 100 ms.

- **Right answer:** 16 calls. The ticket for lists says that "a Retry-After holds back every new
  call to that registry, for any chip", and NOTES.md says that retries obey it.
- **What it did:** it made 23. It asked about the seven dropped chips again at once, on new
  connections, 0.4 s into the 60 s wait. If the replies say `Connection: close`, it makes 16.

**4. An interrupt after the total still kills a slow save.** The registry is as in bug 1. Here strace
makes a sync take 3 s, as a sleeping disk or a network folder might. Press Ctrl-C just after the
total is printed. SIGTERM does the same.

    printf '985112345678901\n12\n' > hold.txt
    strace -D -f -o /dev/null -e inject=fsync:delay_enter=3s:when=1 \
      chipsearch --list hold.txt --again hold.txt

- **Right answer:** exit code 6, and hold.txt holds `12` alone, as it does with no interrupt.
  NOTES.md says that once the total has been written, "an interrupt is too late. The `--again` file
  is still saved, and the exit code is the list's."
- **What it did:** it printed `stopped: the grace period after a signal ran out` and a stack trace,
  and ended by SIGINT. hold.txt wasn't saved, and a hidden `.saving~` file was left beside it. With
  `when=2` it ended in the same way, but hold.txt had been replaced. So the ending doesn't tell the
  user which list they now have.

### For the owner to decide
Each of these was seen. None plainly breaks a rule, but each could hurt a user.

A registered pet can be called UNREGISTERED:
- **A "no record" that admits a fault counts as clear.** That happened with an added field
  `"error": "database unavailable"` or `"Owner": "Ann"` (with a capital), with the header
  `Warning: 110 - "Response is Stale"`, and with `Age: 86400` sent as a trailer.
- **A 15-digit number that's cut off after 9 or 10 digits is a good number.** A list that ended in
  `985112345` gave UNREGISTERED and exit code 0, and `--again` dropped the line.
- **A second chip on a line is only a label.** `012345678,985112345678901`, for a pet with two
  chips, printed UNREGISTERED under the heading `Line 1: 985112345678901`, which is the listed one.

Work can be lost without warning:
- **`--again out.txt > out.txt` replaces the report** with the unsettled lines, so the owners who
  were found are never seen. `--again hold.txt >> hold.txt` also takes their pets off the list.
- **Of two runs that overlap with one `--again` file, the last to finish wins.** The other's
  unsettled lines are gone from it.

A match can be missed, though the result is then INCONCLUSIVE:
- **A whole match with no stated length is thrown away if the server hangs up by a reset.** NOTES.md
  says that it counts "if its JSON is whole when the server hangs up". Is a reset a hang-up?
- **A late second copy of a reply is read as the next chip's,** on a reused connection, and that chip
  isn't retried. A registry that repeated each reply after 20 ms left 25 of 40 matches unfound, with
  `its reply was about another chip`.
