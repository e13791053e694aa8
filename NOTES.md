# Notes

## Open questions
- **Should a new inquiry search the entries that are already published?** The spec speaks only of
  newly transcribed entries, so it doesn't. A page that was published a minute before the inquiry
  was registered is never sent.
- **How much may conflict in a possible match?** The spec doesn't say. Since a missed relative costs
  more than a false lead, a surname has to agree, and then either a given name agrees too or no more
  than one thing conflicts. A common surname will bring many leads.
- **What about a person with no known surname,** such as a hidden child? Matching starts from a
  surname, so such an inquiry or entry is refused, and isn't kept where it could never match.

## Rules that must always hold
1. I get every name exactly as it was transcribed.
2. Every match that I get says that it's only a possibility.
3. A missing date never counts as a conflict, and never costs me a match.
4. No other caseworker learns what I've asked about, and nor does an archivist.
5. If an entry has a surname and a given name that sound like the ones I asked about, by any branch
   of the rules and under any former surname, I'm told of it.
6. A match waits for me until I acknowledge it or withdraw its inquiry, even if I'm away for years
   or the broker loses power.
