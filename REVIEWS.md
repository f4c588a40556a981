# Reviews

## 2027-01-06, at 2a07d3d
Two bugs were found, both in a list's chip numbers. None was found in `--skip` or in the search.

### What was tried
All of it was run through the built program, against fake registries.
- **Replies:** about 60 odd ones, with strange details, repeated names, other encodings, malformed
  Age headers and huge Retry-Afters.
- **Searches:** 60 random lists of 60 lines, with four flaky registries and up to three skipped. The
  verdicts, owners, missing registries, saved lines and exit codes agreed with a separate model, and
  no skipped registry was called. Also odd names and URLs, and HTTPS with stalled handshakes.
- **Files:** `--again` through links and onto the list, the registries, a folder and a pipe. Closed
  and full output, UTF-16, two lists joined, and a report piped back in as a list.
- **Interrupts:** while reading, searching and waiting on a slow reader, and to a whole pipeline.
- **Size:** 100,000 chips (at most 4.2 s with a 3 s deadline, and 1.3 GB), a million lines, a 60 MB
  label and 200 registries.

A failing disk and a stalled name lookup weren't tried.

### Bugs
In both, the only registry lists 012345678 and 985112345678901, and has no record of other chips.

**1. A tab inside a list's number is dropped, so a registered pet is called UNREGISTERED.** This is
a chip and its kennel, as two columns pasted from a spreadsheet:

    printf '012*345*678\t4\n' > hold.txt
    chipsearch --list hold.txt --again hold.txt

- **Right answer:** BAD NUMBER, exit code 6, and the line stays in hold.txt. NOTES.md drops only
  spaces, dashes, dots and asterisks from a number. It says that in a list a tab isn't a space, as
  the owner confirmed, and that one beside a good number does no harm.
- **What it did:** it printed `UNREGISTERED: every registry says it has no record of chip
  0123456784.`, exited with 0 and emptied hold.txt. The pet's own chip was never asked about. Kennel
  `B` does the same. With a comma in place of the tab, it's a MATCH.

**2. A list's number is refused if the spaces between its digits are no-break ones.** A number
that's copied from a web page may have them. This is minor, since it's reported and the line is kept.

    printf '985\xc2\xa0112\xc2\xa0345\xc2\xa0678\xc2\xa0901,K\n' > hold.txt
    chipsearch --list hold.txt --again hold.txt

- **Right answer:** MATCH, and exit code 0. NOTES.md says that spaces in a chip number are dropped,
  and that in a list a no-break space is a space.
- **What it did:** it printed `BAD NUMBER: "985 112 345 678 901" wasn't searched.`, where the number
  looks right, and exited with 6. No-break spaces around the number are accepted.

### For the owner to decide
Each of these was seen. They follow the tickets or the notes, but could hurt a user.

An animal can drop off the list without being searched:
- **A line that's added during a run is erased.** With `--list hold.txt --again hold.txt`, a line
  was appended while the run waited for a silent registry. It ended up in neither the report nor the
  file, with no warning. Should a list that has changed be left alone, with exit code 1?
- **Lines that end in a carriage return alone are one line.** With
  `985112345678902,K1\r985112345678901,K2\r`, the second animal became part of the first one's
  label. The exit code was 0, and `--again` emptied the list.
- **A failed command in a pipe looks like an empty list.** `cat hodl.txt | chipsearch --list -
  --again hold.txt`, with its mistyped name, emptied hold.txt and exited with 0.

A registered pet can be called UNREGISTERED:
- **A 9-digit number with one more character passes as a 10-character one.** `012*345*678 4`, with
  its comma forgotten, was searched as 0123456784.
- **A "no record" with no Age header is taken as new,** even when its Date is three years old.
- **One registry can be listed twice,** as by `/a/b` and `/a//b`, and so stand in for another.

A match can be missed, though the result is then INCONCLUSIVE:
- **Eight chips that a registry never answers about keep the rest from being asked.** At the top of
  a list of 40, they left 32 matches unfound. `--again` keeps the order, so it would happen again.
- **A lost first call to a registry that takes 4.5 s** means that it isn't heard within 10 s.
- **A match that gives `chip` as a JSON number** "couldn't be understood".

Also:
- **A run with `--skip` never says UNREGISTERED.** This is the open question in NOTES.md. It's what
  SPEC.md's "only when every registry has clearly said so" asks for.
- **A year-old cached match is a plain MATCH,** with no sign that the owner may have changed.
