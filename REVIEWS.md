# Reviews

## 2027-01-07, of 87f29f2

Two bugs, both seen only once inquiries have filled the memory. No data was lost in either.

### Bugs

Both begin the same way. Start the built broker on a new folder, with the shipped rules and
`STET_MEMORY=64M`. Register Chaja Szwarc of Lwów, born 1921, under new ids, 5,000 for each
caseworker, until the reply is `try_later`. That took about 31,800 inquiries.

**1. The broker won't start again on its own folder.**
- Input: go on to publish Mosze Adler, who matches nothing, under new ids, until that's refused too
  (about 5,300 entries). Stop the broker with SIGTERM, and start it with the same settings.
- Right answer: it starts. It was serving this data within this limit a moment before. Matches wait
  "even if the broker loses power" (rule 6), and README.md says that full memory only stops
  registering, searches and an entry with very many matches.
- What it did: it printed `error: memory is full, so nothing was saved` and exited with 1, three
  times out of three. So nobody can read a waiting match, or withdraw an inquiry to make room. With
  128M it started.
- The same happened at 128M and 256M, with 20,000 entries before the filling and 30,000 after, of
  which none was refused. With no entries at all, most starts worked and a few failed.

**2. Entries are refused, though README.md says that they're still taken.**
- Input: go on to publish Mosze Adler under new ids, and retry each refusal every 0.25 s.
- Right answer: `published`. "Once memory is full … Entries are still taken", and these match nothing.
- What it did: it began to reply `try_later` after 5,309 entries. After 9,832 it took no more, in the
  63 s that were left of the trial.
- It can refuse from the very first. At 256M, register two inquiries for Katz and publish 12,000
  entries for Chaja Katz. Fill the memory as above (131,895 inquiries), and withdraw one of the two.
  Every `publish` then got `try_later` for all 100 s of the trial, with the process at 205 MB.

### For the owner to decide

These follow README.md or NOTES.md, but could cost a family a lead. Each was seen. Unless it says
otherwise, the inquiry is for Chaja Szwarc of Lwów, born 1921, and the entry is a Schwarz born 1921.

- **An initial is compared letter for letter,** though whole names are compared by sound. "Х." Шварц
  of Wien isn't sent to any inquiry, while "Хая" and "Ch." are. "М." in Cyrillic conflicts with Maria,
  "Ch." with Haya, "Sz." with Schmuel and "I." with Yitzhak. Does rule 7 mean to cover these? A narrow
  inquiry also loses them where the entry has no place, and README.md's list of what it can miss
  doesn't mention initials.
- **An ellipsis doesn't shorten a name.** "Ch..." agrees, but "Ch…", which a word processor makes of
  it, conflicts, and isn't sent if it's of Wien.
- **A word for a missing name is a conflict.** A narrow inquiry passes over "N.N." with no place, and
  no inquiry gets "[illegible]" of Wien. With "?", the given name isn't compared.
- **A town isn't found among other words.** "Lemberg [Lwów]" and "Poland, Lwów" conflict with Lwów, so
  a Helena from there isn't sent, though one from "Lemberg" is. "Ghetto Litzmannstadt" conflicts with
  Łódź. And the report says that "Poland, Lwów" sounds like "Poland, Kraków".
- **A woman's form of a surname is missed,** even if all else agrees. Schwarzová misses Szwarc, as
  Kohnová does Kohn, and Katzówna does Katz. README.md doesn't name this gap. The ones that it names
  are as it says: Hebrew script, "Иаков" and "Ben Ya‘akov".
- **A narrow inquiry passes over a nickname,** such as Chajka, if either side has no place.
- **A narrow inquiry gets Mosze of Lemberg with no birth year,** whom the ticket would pass over. This
  is the open question in NOTES.md.
- **After the rule files improve,** `list` still shows `"searched":true`, though a search would now
  find more. Nothing tells a caseworker to search again.
- **With memory full, an entry that matches 32,000 inquiries can't be published.** Its archivist's
  connection was reset at both tries, with no reply to say why.

### What else was tried, and held

- About 150 pairs of names and places, with accents, other scripts, particles, brackets and initials.
- Odd lines: repeated, null and misplaced fields, bad UTF-8, half a surrogate pair, huge numbers and
  deep nesting. Also wrong tokens, and requests from the wrong role.
- Three archivists' connections and four caseworkers at once, with narrow and wide inquiries,
  searches, acknowledgments and withdrawals, and 25 kills in each of three runs of over 7,000 entries.
  The waiting matches were just those of a separate model, with none repeated.
- Folders from the builds before searches and before narrow inquiries, with 38,501 matches waiting and
  nine kills while starting. The same matches were sent, in the same order.
- Each of a folder's files cut short, emptied, removed or with a bit changed. The broker either sent
  every match or exited with 4. A second broker on the folder exited with 3, through a link too.
- 400,000 entries of one surname, with random other names. A search took 14 to 23 s, and another
  caseworker's `list` waited 0.05 s at most. Also 50 entries whose names branch at every letter.

## 2027-01-07, of b502002

A second look at the same code, where the review above didn't go. It found one new bug, and a second
way into the two above, which are still open. Nothing that the broker had confirmed was lost.

### Bugs

**1. Entries alone lead to both bugs above, with just one inquiry.** That review saw them only once
inquiries had filled the memory. Inquiries have a quota, but entries have none and are never removed.
- Input: start the broker on a new folder, with the shipped rules and `STET_MEMORY=64M`. Register
  Chaja Szwarc, and publish one entry for her. Then publish Mosze under new ids, with one of eleven
  surnames such as Adler and Moskowicz, and a former surname for every third. Go on past the first
  refusals, until all are refused. Stop the broker with SIGTERM, and start it with the same settings.
- Right answer: it starts, and sends the waiting match (rule 6), as it was serving this data within
  this limit a moment before. README.md also says that entries are still taken once memory is full.
- What it did: it first replied `try_later` at about 680,000 entries, and could still be restarted
  then. It took none after 722,691. It then printed `error: memory is full, so nothing was saved` and
  exited with 1, three times out of three. With 128M it started, and sent the match.

**2. A caseworker who works through a backlog one match at a time is cut off, and her acknowledgments
are dropped.**
- Input: register Chaja Szwarc of Lwów, born 1921, and publish 600 entries for Haya Schwarz of Wien,
  born 1921. Send `watch`. On that connection, read a match, take 5 s over it, send its `acknowledge`,
  and read the next line.
- Right answer: the acknowledgments are carried out, and she can go on. README.md says "Requests are
  answered before more matches are sent". NOTES.md says when a connection is closed, and that one
  that's watching "may stay idle forever". This one was never even idle.
- What it did: it carried out none of her 12 acknowledgments, and reset the connection after about a
  minute. All 600 matches were still waiting. In three tries she got the same first 12 each time, so
  she never gets any further. At one match a second, with the ticket's backlog of 12,264, it carried
  out one acknowledgment of 61.
- The reset is the server library's limit on writing, and none of these acknowledgments got its `ok`.
  It's counted because the requests had arrived and were ignored, and no document warns of it.
- It didn't happen with 400 waiting (on loopback), at ten matches a second, or when she acknowledged
  on a second connection. A client that reads on until its `ok` works too, but got 463 matches first.

### For the owner to decide

Each was seen, and none is in the list above. For places, the inquiry is for Chaja Szwarc, and the
entry is Helena Szwarc, both born 1921, so the entry isn't sent if the place conflicts.

- **A last line with no newline is dropped without a word.** An archivist who sends a file that ends
  that way, and then closes her sending side, loses its last entry. The connection closes normally,
  with no error, so only counting the replies shows it. A last `register` or `watch` goes the same
  way, and for `watch` it looks much as if nothing had matched.
- **The town table needs the exact letters.** "Lemburg" and "Лемберг" conflict with Lwów, though the
  table has Lemberg, and "Lemburg" agrees with that. Likewise "Вильно" conflicts with Vilnius, "Лодзь"
  with Litzmannstadt and "Lwiw" with Lemberg.
- **A vague place costs a lead that no place wouldn't.** "Poland" conflicts with "Lwów, Poland", and
  "[?], Poland" with Lwów. So does "(Lwów), Poland". "Berlin-Mitte" conflicts with Berlin, and
  "Warszawa-Praga" with Warszawa.
- **Some old or local spellings of a surname are missed,** and README.md doesn't name them. Russian
  from before 1918 with "ѣ": Лѣвинъ misses Lewin. Serbian: Абрамовић misses Abramović. Greek has no
  rules: Ναχμίας misses Nahmias. Also Braeuer misses Bräuer, and Авербах misses Auerbach.
- **A particle that's a real name isn't found among other words.** Bar-Lev misses the surname Bar. A
  narrow inquiry for Ben passes over "Ben Lejb" with no place.
- **An entry with its given name and surname swapped is missed,** even if all else agrees. Hungarian
  lists put the surname first.
- **A transcriber's word counts as a surname.** "Katz [sic]" matches "Szwarc [sic]", and
  "Katz z domu Adler" matches "Szwarc z domu Blum".

### What else was tried, and held

- Writes to disk made to fail 79 times in 90 s, while four connections published, and two caseworkers
  registered, searched, acknowledged and withdrew. A watcher got each of 392,595 matches once, and the
  same ones in the same order after a kill. No entry that got `try_later` was saved.
- A withdrawn inquiry's place and id were gone from the files a day later, in simulated time, even
  with a kill every two hours.
- 100,000 acknowledgments for one inquiry, and then searching, watching and withdrawing. None slowed.
- Watchers that were silent for 11 minutes still got their match, and other connections were closed
  at ten. A SIGTERM in the middle of a backlog reset the connection, so it didn't look like the end.
- 1,664 Latin, Greek, Cyrillic, Armenian and Hebrew letters, in each case and with and without accents,
  in surnames and as initials. Only ligatures as initials and Greek's iota subscript differed.
- Ids that begin one another or hold a NUL, CRLF, a byte order mark, a blank line among 30,000, half
  a line while matches arrive, `watch` sent twice, and a right token after 300 wrong ones.
- A table of 500,000 towns, faulty rule files, and a search of 2,000 entries with 16 long names each.
