# Notes

## Rules that must always hold
1. A chip is called unregistered only when every registry in the file has clearly said that it has
   no record of the number that was given. Silence, an error, a garbled reply and a "no record"
   whose Age header says that it's over a minute old are all missing answers.
2. The match that I'm shown is the highest-ranked one found. It's called confirmed only when every
   registry above it has clearly said that it has no record, and otherwise it's provisional.
3. When the result is provisional or inconclusive, I'm told each registry whose missing answer made
   it so.
4. I get the result as soon as no outstanding answer could change it, and never sooner. The
   remaining calls are canceled. In a list, its entry also waits for those above it.
5. The search ends by the deadline, whatever the registries do. Until then, the failures that are
   listed below as brief are retried.
6. An interrupt stops every call, and is never mistaken for a result, even if a match had been
   found.
7. A whole reply that says this chip is registered is never lost because of the form of its pet,
   owner or contact. But a detail that stops a reply from being JSON makes it a missing answer, as
   `0555`, `NaN`, or a bare quote or line break in a text does.
8. No line of my list is lost or mixed up. A finished run gives each line that isn't blank one
   entry, for its own chip, and saves exactly the unsettled lines. No line leaves the list
   unsearched because of a repeated option, a mix of line feeds and carriage returns, or a change
   that's made during the search. README.md's known limits say how an animal can still be lost.
9. Each chip in a list gets its result by the same rules as a chip searched alone.
10. A skipped registry is never called or waited for, but keeps its rank and is a missing answer. So
    a run with `--skip` never says UNREGISTERED, and a match below a skipped registry is
    provisional.
11. Two columns with a tab between them are never joined into one chip number.

## Other rules
These add to what SPEC.md and README.md say, and README.md's known limits apply to them too.

### Numbers and text
- A chip number's letters are sent and shown as capitals.
- A tab, line feed, carriage return or form feed before or after all of a number's digits and
  letters does no harm. Between them it makes a bad number, as any other control character does
  anywhere.
- In a number, a list or a detail, any of Unicode's spaces is a space, such as a no-break one. A tab
  or a line break isn't. So a line of tabs is a BAD NUMBER, and a detail that has one is given.
- Control characters in a registry's text or a list's line are shown as U+FFFD, even a tab beside a
  label.

### Options and the file of registries
- `--deadline` may be repeated, and only its last value is used or checked.
- The file of registries is refused whole if it's empty, or has a blank name, a repeated name, or a
  bad or repeated URL. A host's case, the usual port or a last slash doesn't make a URL different.
  No other repeat is refused. `City` and `city` are two names, and URLs that differ by http and
  https, a dot after the host, a doubled slash or a %-escape are two registries.
- The names given to `--skip` are checked after the file of registries and before a list is read, so
  even an empty list is refused for them. Only the first unknown name is shown.
- A registry whose name looks like an option is skipped with `--skip=NAME`.

### Replies
- A reply needn't give its length. It counts if its JSON is whole when the server closes the
  connection, even without TLS's close_notify. Redirects aren't followed.
- An Age has to be digits alone, so `+5`, `5.0` and `0, 5` make a "no record" old. The reason that's
  given is `its reply was an old copy from a cache`, even if it also has details, but not if it's
  about another chip.
- If a reply names a detail twice, each value that's given is shown, with `; ` between them.
- Bytes that aren't UTF-8 are read as U+FFFD in a match. They make a "no record" a missing answer.
- A provisional match waits for every registry above it that's asked, even after one of them has
  failed or been skipped.

### Retries
- Brief failures are a failed or dropped connection, a reply that isn't valid HTTP, a 200 reply
  that's cut off, an old "no record", and the statuses 408, 429 and 5xx. Other statuses aren't
  retried, even if their reply is cut off. Nor is a certificate that's reported as untrusted, or a
  200 reply that's over 16 MiB or unreadable, unless that last one gave no length and so may have
  been cut off.
- Running short of open files is a brief failure, unless it's reported as an untrusted certificate.
  So is anything else that keeps TLS from starting on this machine, since the two can't be told
  apart.
- Retries wait 100 ms, doubling to 1 s, less a random part of up to half. A registry is given up on
  as soon as its next wait would pass the deadline, so retries may stop up to 1 s early.
- A longer Retry-After holds back that registry's retries and backup calls, and its calls about the
  other chips in a list, whichever call it was given to and even if it came with a clear reply.
  Calls that are already open go on.
- A Retry-After that's a date is measured from the reply's Date, or from our clock if it has none.
- In a list, retries and first calls take a registry's free places by turns. If a retry never gets
  its turn, the reason given is the failure before it.

### Backup calls
- A call that's unanswered 2 s after it was made stays open, and backup calls are made beside it,
  one at a time. Time spent waiting for a turn doesn't count. The first backup is hung up on after
  2 s, and each later one gets twice as long as the last.
- The first clear answer counts, and if two come together, a match beats "no record".
- An error whose body stalls is treated as a stalled call. It can hold the result until the
  deadline, and a backup is made before its Retry-After is seen.
- If a call fails while its backup is open, the backup stays open, and a retry doesn't wait for it.
  Even a registry that's given up on isn't missing until that backup has ended.
- If a backup got an old "no record", that's added to the reason that the registry's other calls
  gave, unless that already says so. A backup's other failures aren't reported.

### Lists and the --again file
- A byte-order mark anywhere but at the start of the list is ordinary text.
- Each line of a repeated chip is counted in the total, and saved if it's unsettled. Bad numbers are
  never called the same chip.
- If an entry can't be written, the list's remaining calls are canceled.
- `--again` can't be `-`, the file of registries or a folder that holds that file. Those exit with 2
  before any call. For the last two, the message is that the file of registries can't be read.
- If the `--again` file can't be read at the start, the list is still searched and reported, but
  nothing is saved, and the exit code is 1.
- If the disk fails once the `--again` file has been replaced, the old one is put back. If the disk
  won't take that either, the new one stays, whole. The exit code is still 1, and a message says
  that the file may have been replaced.
- For `--again`, names such as /dev/stdout and /dev/fd/3 are devices, even if the shell has sent
  them to a file. A file that becomes a pipe, a device or a folder has changed, and so has the
  reverse.

### Interrupts
- SIGTERM and SIGHUP act as Ctrl-C does. The program then ends by the signal that it received.
- Once a list's total has been written, an interrupt leaves 2 s for the `--again` file to be saved.
  If that's enough, the exit code is the list's.
