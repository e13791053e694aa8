# Notes

## Rules that must always hold
1. I get every name exactly as it was transcribed.
2. Every match that I get says that it's only a possibility.
3. A missing date never counts as a conflict, and never costs me a match, even if my inquiry is
   narrow.
4. Nothing that another caseworker or an archivist is sent depends on my inquiries, my searches or my
   acknowledgments.
5. If an entry has a surname and a given name that sound like the ones I asked about, by any branch
   of the rules and under any former surname, I'm told of it.
6. A given name never conflicts with one that has its initial or its shortened form, in any word,
   by its letters or by its sound, particles aside.
7. Under the same rule files, a confirmed inquiry gets the same matches with the same reports whether
   it or the entries came first, and no upgrade of the broker costs it a match.
8. A match waits for me until I acknowledge it or withdraw its inquiry, even if I'm away for years or
   the broker loses power. However slowly I read, my matches reach me in order, my acknowledgments
   count, and nobody else is held up.
9. A match that I acknowledge never comes back, unless I withdraw its inquiry.
10. Being narrow only leaves matches out. Each one that I get is one that I'd get otherwise too, with
    the same report.
11. The broker starts on any folder that it wrote, under the same memory limit and rule files.

## Other rules
- An entry is never changed or removed, so a correction is published under a new id. To change an
  inquiry, withdraw it and register it again.
- An archivist isn't told whether an entry matched.
- A name with no letters, such as "?", counts as missing. Within a name, anything but a letter is
  ignored, so a mark for an illegible letter isn't a wildcard.
- Any punctuation but an apostrophe ends a word, so the "w" of "Ry[w?]ka" is an initial. One shared
  initial is enough, so "Chaja M." agrees with "Rywka M.". A particle with a period can be short for
  a name, as "Ben." is for Benjamin.
- An agreement is explained by the first of these that holds: the same letters, the same town, the
  sound, the start of the whole name, the start of a word, and the start of a word's sound.
- A letter that has no sound rule only sounds like itself. One that stands for two, such as "ß", is
  spelled out unless it has a rule of its own, so rules for both "ßt" and "sst" are refused as repeats.
- The shipped sound rules only gain readings. src/first_sounds.json has the first ones, for the test
  of that. A new branch can change an agreement's wording, so that "El." sounds like "Eliahu".
- Unless the table has the whole of a place, it's looked up without what follows a comma, a slash or
  an opening parenthesis. Only if that fails are its words looked up, one at a time, so a town's name
  of several words isn't found among others.
- New rules apply to every standing inquiry. A match that was waiting is still sent, with a report by
  the new rules, and no search removes it. The limit on sound codes doesn't touch a saved inquiry.
- A search's `entries` and `waiting` are counted as it finishes. So they include what was published
  during it, and `added` doesn't.
- A connection is sent no matches while its own search runs. They follow the reply.
- If a `register` fails during its search, the inquiry stands, and gets new entries.
- With memory full, only what's new is refused. An entry or an inquiry that's sent again gets its usual
  reply, and so do a search that finds nothing new and a request that would be refused anyway.
- Inquiries belong to a caseworker's name, and go on collecting matches while that name has no token.
- A withdrawal that's cut short may have removed some of the matches while the inquiry still stands.
  It has ended any search that was running, and forgotten no acknowledgment. A new search brings
  those matches back.
- A withdrawn inquiry can stay in the store's files for a day. If the withdrawal was cut short at its
  very end, its id and the numbers that were acknowledged stay until that id is withdrawn or
  registered again.
- A connection that's watching may stay idle forever, even in the middle of a line.
- Once a watcher has 1 MiB of replies unread, its next request waits until it reads some. The same
  reply many times in a row counts once, so acknowledging any number of matches never comes to that.
