# Notes

## Rules that must always hold
1. I get every name exactly as it was transcribed.
2. Every match that I get says that it's only a possibility.
3. A missing date never counts as a conflict, and never costs me a match, even if my inquiry is
   narrow.
4. No other caseworker learns what I've asked about, and nor does an archivist.
5. If an entry has a surname and a given name that sound like the ones I asked about, by any branch
   of the rules and under any former surname, I'm told of it.
6. A match waits for me until I acknowledge it or withdraw its inquiry, even if I'm away for years
   or the broker loses power.
7. A given name never conflicts with one that has its initial or its shortened form, in any word,
   by its letters or by its sound, particles aside.
8. Under the same rule files, a new version of the broker still matches the people that the last
   one did.
9. Once my inquiry is confirmed, I get the same matches with the same reports, under the same rule
   files, whether it or the entries came first.
10. A match that I acknowledge never comes back, unless I withdraw its inquiry.
11. Nothing that anyone else is sent depends on my searches or my acknowledgments.
12. If my inquiry is narrow, each match that I get is one that I'd also get if it weren't, with the
    same report. If it isn't narrow, nothing is passed over.
13. However slowly I read, each match reaches me in order, my acknowledgments count, and nobody else
    is held up.
14. The broker starts on any folder that it wrote, under the same memory limit and rule files.

## Other rules
- An entry is never changed or removed, so a correction is published under a new id. To change an
  inquiry, withdraw it and register it again.
- An id that's sent again with different details is refused. Acknowledging or withdrawing something
  a second time gets `not_found`.
- An inquiry or an entry with no readable surname, current or former, is refused.
- An archivist isn't told whether an entry matched.
- A field that the broker doesn't know is refused, and not skipped.
- A name with no letters, such as "?", counts as missing. Within a name, anything but a letter is
  ignored, so a mark for an illegible letter isn't a wildcard.
- Any punctuation but an apostrophe ends a word, so the "w" of "Ry[w?]ka" is an initial. One shared
  initial is enough, so "Chaja M." agrees with "Rywka M.". A particle with a period can be short for
  a name, as "Ben." is for Benjamin.
- An agreement is explained by the first of these that holds: the same letters, the same town, the
  sound, the start of the whole name, the start of a word, and the start of a word's sound.
- A letter that has no sound rule only sounds like itself. One that stands for two, such as "ß", is
  spelled out unless it has a rule of its own, so rules for both "ßt" and "sst" are refused as repeats.
- The shipped sound rules only gain readings. src/first_sounds.json has the first ones, for the test
  of that. A new branch can change an agreement's wording, so that "El." sounds like "Eliahu".
- The limit on sound codes doesn't touch an inquiry that's already saved, even under new rules.
- Unless the table has the whole of a place, it's looked up without what follows a comma, a slash or
  an opening parenthesis. Only if that fails are its words looked up, one at a time, so a town's name
  of several words isn't found among others.
- The rule files and the tokens are read at startup. New rules apply to every standing inquiry, but
  to earlier entries only once it's searched again. A match that was waiting is still sent, with a
  report by the new rules, and no search removes it.
- A search's `entries` and `waiting` are counted as it finishes. So they include what was published
  during it, and `added` doesn't.
- A connection is sent no matches while its own search runs. They follow the reply.
- A `register` or a `search` that fails once it may have saved something gets `unconfirmed`. The inquiry
  then stands, and gets new entries.
- With memory full, an entry or an inquiry that's sent again gets its usual reply, and so does a
  search that finds nothing new.
- Inquiries belong to a caseworker's name, and go on collecting matches while that name has no token.
- A withdrawal that's cut short may have removed some of the matches while the inquiry still stands.
  It has ended any search that was running, and forgotten no acknowledgment. A new search brings
  those matches back.
- A withdrawn inquiry can stay in the store's files for a day. If the withdrawal was cut short at its
  very end, its id and the numbers that were acknowledged stay until that id is withdrawn or
  registered again.
- A connection is closed after a failed sign-in, a line that isn't JSON, or ten idle minutes. One
  that's watching may stay idle forever, even in the middle of a line.
- Once a watcher has 1 MiB of replies unread, its next request waits until it reads some. The same
  reply many times in a row counts once, so acknowledging any number of matches never comes to that.
