# Notes

## Open questions about the spec
- **What counts as a chip number?** The spec doesn't say. Every registry would truthfully have no
  record of a number with a digit missing, and the pet would be called unregistered. So only the
  three usual forms are accepted: 15 digits, 9 digits, or 10 hexadecimal characters. A shelter that
  meets another form can't search for it until it's added.
- **Should an interrupt show a match that was already found?** It doesn't. "Stops everything" is
  taken to mean that an interrupted search gives no result at all.

## Rules that must always hold
1. A chip is called unregistered only when every registry has clearly said that it has no record of
   that chip. Silence, an error or a garbled reply never counts.
2. The match that I'm shown is the highest-ranked one found. It's called confirmed only when every
   registry above it has said that it has no record, and otherwise it's provisional.
3. When the result is provisional or inconclusive, I'm told each registry whose missing answer made
   it so.
4. I get the result as soon as no outstanding answer could change it, and never sooner. The
   remaining calls are canceled.
5. The search ends by the deadline, whatever the registries do. Until then, brief failures are
   retried.
6. An interrupt stops every call, and is never mistaken for a result.
