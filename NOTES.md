# Notes

## Open questions about the spec
- **Should a form feed, a vertical tab, U+0085, U+2028 or U+2029 end a list's line?** They're taken
  not to, since only carriage returns and line feeds are named. So an animal that follows one in a
  label is part of that label, and isn't searched.

## Rules that must always hold
1. A chip is called unregistered only when every registry has clearly said that it has no record of
   that chip. Silence, an error or a garbled reply never counts.
2. The match that I'm shown is the highest-ranked one found. It's called confirmed only when every
   registry above it has said that it has no record, and otherwise it's provisional.
3. When the result is provisional or inconclusive, I'm told each registry whose missing answer made
   it so.
4. I get the result as soon as no outstanding answer could change it, and never sooner. The
   remaining calls are canceled. In a list, its entry also waits for those above it.
5. The search ends by the deadline, whatever the registries do. Until then, brief failures are
   retried.
6. An interrupt stops every call, and is never mistaken for a result.
7. A "no record" that says it's over a minute old never helps to call a chip unregistered, or to
   confirm a lower-ranked match.
8. A whole reply that says this chip is registered is never lost because of the form of its pet,
   owner or contact. But a detail that stops a reply from being JSON makes it a missing answer, as
   `0555`, `NaN`, or a bare quote or line break in a text does.
9. No animal is lost or mixed up: a finished run gives each line of a list one entry, for its own
   chip, and saves exactly the unsettled lines.
10. Each chip in a list gets its result by the same rules as a chip searched alone.
11. A skipped registry is never called or waited for, and every other one is asked as before.
12. A skipped registry keeps its rank and is a missing answer. So a run with `--skip` never says
    UNREGISTERED, and a match below a skipped registry is provisional.
13. Two columns with a tab between them are never joined into one chip number.
14. No animal leaves my list unsearched because of a repeated option, a line ending or a change made
    during the search.

## Other rules
- A chip number has 15 digits, 9 digits or 10 hexadecimal characters. No other form is accepted,
  since every registry would truthfully have no record of a number with a digit missing.
- Spaces, dashes, dots and asterisks in a chip number are dropped, and its letters are sent and
  shown as capitals. A space is whatever is one in a detail.
- A tab, line feed, carriage return or form feed before or after all of a number's digits and
  letters does no harm. Between them it makes a bad number, as any other control character does
  anywhere.
- The list of registries is refused whole if it's empty, or has a blank name, a repeated name, or a
  bad or repeated URL. A host's case, the usual port or a last slash doesn't make a URL different.
  No other repeat is refused. `City` and `city` are two names, and URLs that differ by http and
  https, a dot after the host, a doubled slash or a %-escape are two registries.
- Brief failures are a failed or dropped connection, a reply that isn't valid HTTP, a 200 reply
  that's cut off, an old "no record", and the statuses 408, 429 and 5xx. Other statuses aren't
  retried, even if their reply is cut off. Nor is an untrusted certificate, or a 200 reply that's
  over 16 MiB or unreadable, unless that last one gave no length and so may have been cut off.
  Redirects aren't followed.
- Running short of open files is a brief failure, over HTTP or HTTPS. So is anything else that keeps
  TLS from starting on this machine, since the two can't be told apart.
- An Age has to be digits alone, so `+5`, `5.0` and `0, 5` make a "no record" old. An old one is
  retried even if it also gives details, but not if it's about another chip.
- Only an Age header says how old a reply is. A Date, a Warning or a trailer doesn't.
- The reason for an old "no record" is `its reply was an old copy from a cache`. If a backup call
  got one, that's added to the reason that the registry's other calls gave. A backup's other
  failures aren't reported.
- A reply needn't give its length. It counts if its JSON is whole when the server hangs up, even
  without TLS's close_notify, but not if the connection is reset.
- Retries wait 100 ms, doubling to 1 s, less a random part of up to half. A longer Retry-After is
  obeyed by retries and backup calls alike, whichever call it was given to. A registry is given up
  on as soon as its next wait would pass the deadline, so retries may stop up to 1 s early.
- A Retry-After that's a date is measured from the reply's Date, or from our clock if it has none.
- A call that's unanswered after 2 s stays open, and backup calls are made beside it, one at a time.
  The first gets 2 s, and each later one twice as long as the last. The first clear answer counts,
  and if two come together, a match beats "no record".
- A backup is hung up on when its time is up. So if the first call is lost, a registry that takes
  over 4 s isn't heard within the default 10 s.
- An error whose body stalls is treated as a stalled call. It can hold the result until the
  deadline, and a backup is made before its Retry-After is seen.
- If a call fails while its backup is open, the backup stays open, and a retry doesn't wait for it.
  Even a registry that's given up on isn't missing until that backup has ended.
- In a detail, any of Unicode's spaces is a space, such as a no-break one. A tab or a line break
  isn't, so a detail that has one is given.
- If a reply names a detail twice, each value that's given is shown, with `; ` between them.
- Bytes that aren't UTF-8 are read as U+FFFD in a match. They make a "no record" a missing answer.
- A provisional match waits for every registry above it that's asked, even after one of them has
  failed or been skipped, and names only those above it.
- An interrupted search gives no result, even if it had found a match.
- SIGTERM and SIGHUP act as Ctrl-C does. The program then ends by the signal that it received.
- Control characters in a registry's text are shown as U+FFFD.
- A Retry-After holds back the other chips in a list, even if it came with a clear reply. Calls that
  are already open go on.
- A Retry-After isn't seen on a 200 reply that's cut off. And in spite of one, a call that's dropped
  on a reused connection is made again at once.
- Retries and first calls take a registry's free places by turns, so that neither a long list nor a
  few failing chips can keep the other kind waiting until the deadline.
- A call's 2 s before a backup start when it's made, and not while it waits its turn. If a retry
  never gets its turn, the reason given is the failure before it.
- In a list, a tab isn't a space, while a no-break space is. So a line of tabs is a BAD NUMBER, and
  a tab beside a label is shown as U+FFFD.
- A byte-order mark anywhere but at the start of the list is ordinary text.
- Each line of a repeated chip is counted in the total, and saved if it's unsettled. Bad numbers are
  never called the same chip.
- If an entry can't be written, the list's remaining calls are canceled.
- Once a list's total has been written, an interrupt leaves 2 s for the `--again` file to be saved,
  and the exit code is then the list's. A slower save is killed, and leaves the old file or the new.
- `--again` can't be `-`, the file of registries or a folder that holds that file. Those exit with 2
  before any call. For the last two, the message is that the file of registries can't be read.
- If the disk fails once the `--again` file has been replaced, the old one is put back, so it has to
  be readable. If the disk won't take that either, the new one stays, whole. The exit code is still
  1, and a message says that the file may have been replaced.
- If the `--again` file can't be read at the start, the list is still searched and reported, but
  nothing is saved, and the exit code is 1.
- For `--again`, names such as /dev/stdout and /dev/fd/3 are devices, even if the shell has sent them
  to a file. A file that becomes a pipe, a device or a folder has changed, and so has the reverse.
- The reason given for a skipped registry is `it was skipped`.
- The names given to `--skip` are checked after the file of registries and before a list is read, so
  even an empty list is refused for them. Only the first unknown name is shown.
- `--deadline` may be repeated, and only its last value is used or checked.
- A registry whose name looks like an option is skipped with `--skip=NAME`.
