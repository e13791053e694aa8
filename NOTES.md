# Notes

## Open questions
- **Should a new inquiry search the entries that are already published?** The spec speaks only of
  newly transcribed entries, so it doesn't. A page that was published a minute before the inquiry
  was registered is never sent.
- **How much may conflict in a possible match?** The spec doesn't say. Since a missed relative costs
  more than a false lead, a surname has to agree, and then either a given name agrees too or no more
  than one thing conflicts. A common surname will bring many leads.
- **What about a person with no known surname,** such as a hidden child? Matching starts from a
  surname, so such an inquiry or entry is refused, and isn't kept where it could never match.
- **Does rule 4 cover how long a reply takes?** An entry that matches many inquiries is slower to
  publish, and holds up other changes, so someone who times replies could guess that a name is asked
  about. Over 2,000 tries each, an archivist's median wait was 256 µs with no match, 273 µs with one
  and 610 µs with 50. A caseworker's own `register` showed no difference. Hiding it would mean
  delaying every reply, so the broker doesn't.
- **How much may one caseworker cost?** An inquiry may have 500 sound codes, and rules that branch
  much more than the samples would need more. Even so, a hostile caseworker can take about 800 MB and
  add 90 s to a start. Fewer inquiries or shorter names would lower that. Once memory is full, nobody
  can register, and an entry that matches very many inquiries resets its archivist's connection.

## Rules that must always hold
1. I get every name exactly as it was transcribed.
2. Every match that I get says that it's only a possibility.
3. A missing date never counts as a conflict, and never costs me a match.
4. No other caseworker learns what I've asked about, and nor does an archivist.
5. If an entry has a surname and a given name that sound like the ones I asked about, by any branch
   of the rules and under any former surname, I'm told of it.
6. A match waits for me until I acknowledge it or withdraw its inquiry, even if I'm away for years
   or the broker loses power.
7. A given name never conflicts with one that has its initial or its shortened form, in any word,
   particles aside.
8. Under the same rule files, a new version of the broker still matches the people that the last
   one did.

## Other rules
- An entry is never changed or removed, so a correction is published under a new id. To change an
  inquiry, withdraw it and register it again.
- An id that's sent again with different details is refused. Acknowledging or withdrawing something
  a second time gets `not_found`.
- An archivist isn't told whether an entry matched.
- A field that the broker doesn't know is refused, and not skipped.
- A name with no letters, such as "?", counts as missing. Within a name, anything but a letter is
  ignored, so a mark for an illegible letter isn't a wildcard.
- Any mark but an apostrophe ends a word, so the "w" of "Ry[w?]ka" is an initial. One shared initial
  is enough, so "Chaja M." agrees with "Rywka M.". A particle with a period can be short for a name,
  as "Ben." is for Benjamin.
- An agreement is explained by the first of these that holds: the same letters, the same town, the
  sound, the start of the whole name, and the start of a word.
- A letter that has no sound rule only sounds like itself. One that stands for two, such as "ß", is
  spelled out unless it has a rule of its own, so rules for both "ßt" and "sst" are refused as repeats.
- The shipped sound rules only gain readings. src/first_sounds.json has the first ones, for the test
  of that. A new branch can change an agreement's wording, so that "El." sounds like "Eliahu".
- The limit on sound codes doesn't touch an inquiry that's already saved, even under new rules.
- Unless the table has the whole of a place, it's looked up without what follows a comma, a slash or
  an opening parenthesis.
- The rule files and the tokens are read at startup. New rules apply to every standing inquiry, but
  only for entries that come later. A match that was waiting is still sent, with a report by the new
  rules.
- Inquiries belong to a caseworker's name, and go on collecting matches while that name has no token.
- A withdrawal that's cut short may have removed some of the matches while the inquiry still stands.
  A withdrawn inquiry can stay in the store's files for a day.
- A connection is closed after a failed sign-in, a line that isn't JSON, or ten idle minutes. One
  that's watching may stay idle forever.
