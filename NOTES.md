# Notes

## Open questions
- **Is ‘ an apostrophe?** It's often written in names such as "Ya‘akov", but only ' and ’ are taken
  for one, so "Ben Ya‘akov" misses Jakob. Joining those words would lose the matches that each half
  has today, against rule 8, so it still ends a word.

## Rules that must always hold
1. I get every name exactly as it was transcribed.
2. Every match that I get says that it's only a possibility.
3. A missing date never counts as a conflict, and never costs me a match.
4. No other caseworker learns what I've asked about, and nor does an archivist.
5. If an entry has a surname and a given name that sound like the ones I asked about, by any branch
   of the rules and under any former surname, I'm told of it.
6. A match waits for me until I acknowledge it or withdraw its inquiry, even if I'm away for years
   or the broker loses power.
7. A given name never conflicts with one that has its initial or its shortened form, in any word,
   particles aside.
8. Under the same rule files, a new version of the broker still matches the people that the last
   one did.

## Other rules
- An entry is never changed or removed, so a correction is published under a new id. To change an
  inquiry, withdraw it and register it again.
- An id that's sent again with different details is refused. Acknowledging or withdrawing something
  a second time gets `not_found`.
- An inquiry or an entry with no readable surname, current or former, is refused.
- An archivist isn't told whether an entry matched.
- A field that the broker doesn't know is refused, and not skipped.
- A name with no letters, such as "?", counts as missing. Within a name, anything but a letter is
  ignored, so a mark for an illegible letter isn't a wildcard.
- Any punctuation but an apostrophe ends a word, so the "w" of "Ry[w?]ka" is an initial. One shared
  initial is enough, so "Chaja M." agrees with "Rywka M.". A particle with a period can be short for
  a name, as "Ben." is for Benjamin.
- An agreement is explained by the first of these that holds: the same letters, the same town, the
  sound, the start of the whole name, and the start of a word.
- A letter that has no sound rule only sounds like itself. One that stands for two, such as "ß", is
  spelled out unless it has a rule of its own, so rules for both "ßt" and "sst" are refused as repeats.
- The shipped sound rules only gain readings. src/first_sounds.json has the first ones, for the test
  of that. A new branch can change an agreement's wording, so that "El." sounds like "Eliahu".
- The limit on sound codes doesn't touch an inquiry that's already saved, even under new rules.
- Unless the table has the whole of a place, it's looked up without what follows a comma, a slash or
  an opening parenthesis.
- The rule files and the tokens are read at startup. New rules apply to every standing inquiry, but
  only for entries that come later. A match that was waiting is still sent, with a report by the new
  rules.
- Inquiries belong to a caseworker's name, and go on collecting matches while that name has no token.
- A withdrawal that's cut short may have removed some of the matches while the inquiry still stands.
  A withdrawn inquiry can stay in the store's files for a day.
- A connection is closed after a failed sign-in, a line that isn't JSON, or ten idle minutes. One
  that's watching may stay idle forever.
