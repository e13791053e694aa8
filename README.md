# Family Tracing Name Watch

A broker for caseworkers who trace families that were separated in the Holocaust. Caseworkers
register standing inquiries, and archivists publish newly transcribed entries. Whichever came first,
the broker sends each possible match to its caseworker, with the agreements and conflicts spelled
out. Everyone in the examples and the tests is invented.

## Running it

    stet build
    export CASEWORKERS=ann:ann-0123456789abcdef ARCHIVISTS=ida:ida-0123456789abcdef
    tmp/main --listen 127.0.0.1:7000 --data data --sounds rules/sounds.json --towns rules/towns.json

Each variable has `name:token` pairs, separated by commas. Make real tokens from 16 random bytes. The
protocol isn't encrypted, and nor is the data folder, so use a tunnel to reach it from elsewhere.

A data folder from before there were searches opens with all its entries, inquiries and waiting
matches, in their order. Its inquiries show `"searched":false`, and aren't searched until asked.
Earlier acknowledgments weren't kept, so a search may bring those matches back once. Inquiries from
before there were narrow ones show `"narrow":false`. In either case, don't count on the earlier
broker opening the folder again, and keep a copy if you may need to go back.

## The protocol

Each message is one line of JSON over TCP, so `nc 127.0.0.1 7000` will do as a client. Ann sends:

    {"type":"sign_in","token":"ann-0123456789abcdef"}
    {"type":"register","id":"case-1","person":{"given_names":["Chaja"],"surname":"Szwarc","places":["Lwów"],"born":{"year":1921,"give_or_take":2}}}
    {"type":"watch"}

Ida, on her own connection, sends:

    {"type":"sign_in","token":"ida-0123456789abcdef"}
    {"type":"publish","id":"list-4/17","source":"Transport list 4, line 17","person":{"given_names":["Haya"],"surname":"KATZ","former_surnames":["Schwartz"],"places":["Wien"]}}

Ann is then sent this, on one line:

    {"type":"possible_match",
     "notice":"This is only a possibility. Check the original record before you tell the family.",
     "inquiry":"case-1","entry":1,"archivist":"ida",
     "transcription":{"id":"list-4/17","source":"Transport list 4, line 17",
       "person":{"given_names":["Haya"],"surname":"KATZ","former_surnames":["Schwartz"],"places":["Wien"]},"notes":""},
     "report":{
       "agreements":[
         {"about":"surname","explanation":"The entry's former surname “Schwartz” sounds like the inquiry's surname “Szwarc”."},
         {"about":"given_name","explanation":"The entry's given name “Haya” sounds like the inquiry's given name “Chaja”."}],
       "conflicts":[{"about":"place","explanation":"The entry has “Wien”, but the inquiry has “Lwów”."}],
       "not_compared":["birth_year"]}}

Each `watch` sends it again, until she acknowledges it:

    {"type":"acknowledge","inquiry":"case-1","entry":1}

| `type` | From | Fields | Reply |
|-|-|-|-|
| `sign_in` | anyone, first | `token` | `signed_in`, with `name` and `role` |
| `register` | a caseworker | `id`, `person`, optional `narrow` | `ok`, once the inquiry has been searched |
| `search` | a caseworker | `id` | `searched`, with `entries`, `added` and `waiting` |
| `list` | a caseworker | optional `after`, an id | `inquiries`, 50 at a time, with `has_more`. Each says if it's `narrow`, and if it's been `searched` |
| `watch` | a caseworker | | `ok`, then each waiting match, longest waiting first, then new ones as they come |
| `acknowledge` | a caseworker | `inquiry`, `entry` | `ok` |
| `withdraw` | a caseworker | `id` | `ok`. The inquiry's waiting matches go too, even unread ones, and its acknowledgments |
| `publish` | an archivist | `id`, `source`, `person`, optional `notes` | `published`, with the `entry` number |

- A `person` needs a `surname`, and may have `given_names`, `former_surnames`, `places` (up to 8 of
  each) and `born`. Leave out what isn't known, since a word such as "unknown" is taken for a name.
- A name may have 200 bytes, an id 64, a source 1,000, notes 4,000 and a line 64 KiB. A year is from
  1800 to 2100, give or take up to 100. A caseworker may have 5,000 inquiries.
- A new inquiry's names may have 500 sound codes between them, since each takes memory that everyone
  shares. A usual one has about 10, and one with 25 long Polish names has 255. An entry may have
  any number.
- Ids are each user's own. A change is on disk before its reply, and it's safe to send one again.
- A watcher may read as slowly as it likes. Its requests are carried out as they arrive, and each
  reply comes behind the matches that were already on their way, and before any more.
- A watcher that closes its sending side, as `nc -N` does, is sent the rest of its waiting matches,
  and then the connection is closed.
- The last line before a client closes its sending side needs no newline.
- A refusal is `{"type":"error","code":…,"message":…}`. src/protocol.stet explains the codes.

## Searching

A search compares a standing inquiry with every published entry, by the rules now loaded. Each
possible match then waits like any other, unless it's already waiting or was acknowledged. Every
`register` searches, even one that's sent again.

**Search each of your inquiries again after this version is installed, and after any new rules.** This
version finds initials by their sound and towns among other words, but only a search applies that to
entries that were already published. `list` still shows `"searched":true` meanwhile. Ann sends:

    {"type":"search","id":"case-1"}

    {"type":"searched","entries":20000,"added":2,"waiting":7}

Every entry up to the number `entries` has been compared, `added` matches began to wait because of
this request, and the inquiry now has `waiting` in all.

- The reply comes once the search is finished and on disk, and `list` shows `"searched":true` from
  then on. One that's cut short may leave some of its matches, and sending it again completes it.
- Matches are sent in the order in which they began to wait, to each connection that's watching. One
  search's go by entry number, and one entry's by inquiry id.
- An acknowledgment is remembered for as long as its inquiry stands. An id that's withdrawn and
  registered again starts afresh.
- If an inquiry is withdrawn during a search, it keeps nothing of it, and the request that was
  searching gets `not_found`.

## What matches

A surname has to agree, current or former on either side. Then either a given name agrees too, or at
most one of the given name, the place and the birth year conflicts. What's missing never conflicts.

- **Names** agree if they have the same letters, whatever the case and accents, or share a sound
  code, as a whole or in any word.
- **Given names** also agree if one is an initial or a form such as "Ch." that begins the other, or
  if a shortened word of either begins any word of the other but a particle. So "Ch. S." and "S."
  agree with "Chaja Sura". A word is shortened if it has one letter, or if a period comes between it
  and the next word or the name's end. It can also begin that word by its sound, if one of its codes
  begins one of the word's. So "H." and the Cyrillic "Х." agree with Chaja, and the silent "Ь." begins
  nothing. Surnames and places are never shortened.
- **Places** agree if they have the same letters, or the table gives them to one town. A place
  that the table doesn't have can be any town that one of its words names, so "Lemberg [Lwów]" and
  "Poland, Lwów" agree with Lwów. Places also agree if they sound alike, unless the table has both
  as different towns.
- **Birth years** agree if they're no further apart than both margins and two years more.

rules/towns.json has a list of names for each town. rules/sounds.json has rules in the style of
Daitch and Mokotoff's, for Latin and Cyrillic letters. The longest rule that fits is used. It gives
the sounds of its `letters` at the start of a word, before a vowel and elsewhere. Each sound in a
list is a branch, and `""` is silence. A code keeps its first `code_length` digits, and `particles`
such as "van" don't count as words by themselves. Both files are samples, to replace with your own.

An accent counts only if the file has it. A rule such as "šč" fits those letters as they're written.
Where none does, they're tried without their accents, apart from any letter that has its own rule.

## Leads that can be missed

Nothing tells you of these. The first two lose the entry even if all else agrees.

- **A woman's form of a surname.** "Kohnová" misses Kohn, and "Katzówna" misses Katz. Give such forms
  as former surnames, or have your office add the endings to its sound rules, with a silent branch:

      {"letters": ["ova"], "at_start": ["07"], "before_vowel": ["7"], "elsewhere": ["7", ""]},
      {"letters": ["owna"], "at_start": ["076"], "before_vowel": ["76"], "elsewhere": ["76", ""]},

- **Swapped names.** An entry that has the surname as its given name is missed, and Hungarian lists
  put the surname first. Register a second inquiry with the two swapped.
- **Other spellings.** No table finds them all. These sound rules miss "Иаков" for Jakob, "Лѣвинъ" for
  Lewin, "Абрамовић" for Abramović, "Авербах" for Auerbach and "Braeuer" for Bräuer, and have none
  for Hebrew or Greek script. Have them checked by someone who knows the languages.
- **A particle that's a real name** isn't found among other words, so "Bar-Lev" misses Bar.
- **Some marks.** Only ' and ’ are apostrophes. ‘ ends a word, so "Ben Ya‘akov" misses Jakob. An
  ellipsis doesn't shorten a name, so "Ch…" conflicts with Chaja.
- **A word for what's missing or vague.** "N.N." and "[illegible]" conflict with Chaja, and "Poland"
  with Lwów, where leaving them out would cost nothing.
- **A town in a spelling that the table lacks.** "Lemburg" and "Лемберг" conflict with Lwów. A town that
  isn't in the table isn't found among other words, so "Berlin-Mitte" conflicts with Berlin.

## False leads

- **A transcriber's words count as surnames.** "Katz [sic]" matches "Szwarc [sic]", and
  "Katz z domu Adler" matches "Szwarc z domu Blum". Put such remarks in `notes`, and a maiden name in
  `former_surnames`.
- **A country that comes first is taken for the town.** A report says that "Poland, Lwów" sounds like
  "Poland, Kraków". Put the town first.

## Narrow inquiries

With a common surname, most leads have another given name. If you're sure of the given name, and
there are too many leads to read, add `"narrow":true` when you register:

    {"type":"register","id":"case-2","narrow":true,"person":{"given_names":["Chaja"],"surname":"Szwarc","places":["Lwów"],"born":{"year":1921}}}

A narrow inquiry passes over an entry whose given name conflicts, unless the place and the birth
year both agree. If the place agrees and either side has no birth year, the entry is still sent,
since a missing date never costs a match. Where the given name agrees or isn't compared, it matches
as any other inquiry does. This goes for new entries and searches alike, and what's passed over
isn't sent or counted, so nothing tells you that it was there.

**It can miss the person you're looking for,** if the entry has no place that agrees and they:
- changed their given name, or were recorded under a false one
- were listed by a nickname, a translation or a second name that you didn't give
- had their given name misread, or spelled in a way that the sound rules don't know.

It also misses relatives who are listed without such a place. An inquiry with no place passes over
every other given name, so give all the given names and places that you know.

Being narrow is part of the inquiry, so its id gets `id_taken` with the other setting. To change it,
withdraw it and register it again, which forgets its acknowledgments.

## What's proved, and what isn't

The rules are numbered as in NOTES.md. The proofs trust the store's library, and don't show that a
request ever finishes. For every rule, these are only tested:
- reading a request from its line, and signing in
- surviving a crash, and opening an older folder
- that a start runs all of its steps. They prepare each inquiry and entry for matching, which rules 5
  and 9 rely on. It's proved that the steps skip none, and that every request leaves them prepared.

**1. Names arrive as they were transcribed.**
- Proved: an entry or an inquiry is saved as it was sent, and is never changed. No entry is removed.
  A match has exactly the saved entry. An agreement about names quotes one from each side that are
  alike, and a conflict quotes all of that kind that have a letter, just as they were written.
- Only tested: the rest of the explanations' wording.

**2. A match is only a possibility.**
- Proved: every match is labeled as a possibility and has the notice. Its report has each topic under
  just one of agreements, conflicts and not compared, as the comparison found it.
- Only tested: the notice's words, and that each name which agrees gets its own explanation.

**3. A missing date costs nothing.**
- Proved: if either date is missing, the birth year is reported as not compared. Taking a date away
  never loses a match, even for a narrow inquiry. Dates that allow a common year never conflict, and
  dates that are further apart than both margins and two years never agree.
- Only tested: that dates within those two extra years agree.

**4. Nobody else learns what you've asked.**
- Proved: a connection reads and changes only the inquiries and matches of the caseworker who signed
  in on it. Nothing that other caseworkers have or do makes a difference to your list of inquiries,
  to your matches, or to whether your request is refused and in what words. An archivist's entry
  number or refusal depends on the entries alone. The proof is in src/privacy.stet.
- Only tested: that this also holds for the counts in a search's reply, for a withdrawal's progress,
  and for the very bytes that are sent.
- Not hidden: how long a reply takes, and a refusal for want of memory or disk, which everyone
  shares. An entry that matches many inquiries is slower to publish.

**5. Names that sound alike are found.**
- Proved: two people match if any of their surnames or former surnames share a sound code and any of
  their given names do, even for a narrow inquiry. They never match unless a surname agrees. A new
  entry is saved with a match for each standing inquiry that it matches, and for no other.
- Proved of the codes: every sound rule in the file is loaded and can be found, and none is used
  where a longer one fits the letters as they're written. A name gets a code for every choice of
  branches, and its own letters count as one more. So does each of its words, apart from particles
  and single letters.
- Checked at every change: no entry is published until as many inquiries are prepared as are saved.
- Only tested: which people match when their given names are missing or differ. Also splitting a name
  into letters and words, trying a rule without accents, the vowels, the towns, and which spellings
  the shipped rules find.

**6. A match waits for you.**
- Proved: only acknowledging a match or withdrawing its inquiry removes it, and nothing expires. The
  queue that matches are sent from has just the waiting ones. A new match joins at the back, and none
  moves. Reading a batch from that queue, or a page of inquiries, gives the next ones in order and
  skips none. Each match of a batch goes in the connection's outbox, and a write takes from there
  only what the system has accepted.
- Checked at every change: a waiting match is for a standing inquiry of its own caseworker's, so a
  withdrawal leaves none behind.
- Only tested: that a watcher is woken and sent batch after batch, each beginning where the last one
  ended, even once it has finished sending. Also recognizing an entry that's sent again.

**7. An initial doesn't conflict with its name.**
- Proved: given names agree if a shortened word on either side begins a word on the other that isn't
  a particle, by its letters or by any sound code that isn't empty.
- Only tested: finding the words, telling which are shortened or are particles, a name that's
  shortened as a whole, and that nothing but a start agrees in these ways.
- Not covered: an initial that the sound rules read differently, as "I." is from Yosef.

**8. A new version still finds the same people.**
- Proved: a town that's found among a place's words never stops it from agreeing by sound.
- The rest is only tested, by examples and by models of the rules. Another test compares the shipped
  sound rules with the first ones on short words, and finds that no reading is lost.

**9. It doesn't matter which came first.**
- Proved: a search starts at the first entry. Among those that it has reached, it finds just the ones
  that publishing would have matched, and each begins to wait unless it's waiting already or was
  acknowledged. The report is the same however a match was found. Once a withdrawal has begun, an
  earlier search of that inquiry can save nothing more.
- Only tested: that a search goes on to the last entry, with other requests in between, the order of
  its matches, and the `entries` and `added` of its reply.

**10. An acknowledged match doesn't come back.**
- Proved: an acknowledgment is remembered for as long as its inquiry stands, and that match can't
  begin to wait again meanwhile. A new inquiry has no acknowledgments.
- Only tested: that a withdrawal goes on until they're all forgotten.

**11. Your searches and acknowledgments affect nobody else.**
- Proved: nothing that you do changes an entry, or another caseworker's inquiries, matches, order of
  matches, searches or acknowledgments. Rule 4 has the rest, and what isn't hidden.

**12. A narrow inquiry only leaves matches out.**
- Proved: each match of a narrow inquiry is one that it would get if it weren't narrow, and is sent
  as the same line. It leaves out just those where the given name conflicts and the place either
  conflicts or is missing on one side or both. An inquiry that isn't narrow passes over nothing. This
  goes for new entries and, as far as rule 9 is proved, for searches. The setting is saved and listed
  as it was sent, and an id that's sent again with the other one is refused.
- Only tested: that the refusal is `id_taken`.

**13. You can read as slowly as you like.**
- Only tested, with pauses of hours: that the connection stays open, acknowledgments count at once,
  replies come in order and others are served meanwhile. Rule 6 has what's proved of the matches.

**14. A full broker starts again.**
- Only tested, on the built broker with 64M, filled with usual, long and branching names from many
  connections at once. The margin comes from measurements, and from the store's documented cache.

It's also proved that no inquiry is registered with over 500 codes among all its names. And the
broker's rules accept any valid inquiry, entry, search, acknowledgment or withdrawal, unless its id is
taken or not found, it has too many codes or the caseworker's quota is full. That it's then saved is
only tested: it still has to pass the checks of rules 5 and 6, and can be refused for want of memory
or disk.

## What it costs

With 100,000 inquiries, the broker took 225 MB, started in a few seconds and published about 900
entries a second. An entry that matched all of them held up other changes for 0.7 s. One
caseworker's full quota of inquiries with 25 names of 200 bytes took 500 MB, and added 20 s to a
start. With names made of ligatures that stand for many letters, it was 800 MB and 90 s. Given
names of 66 initials each take about 420 MB more than they otherwise would, and held up an entry
like them for 0.4 s. Names that are made to branch at every letter take 0.6 s for one person.

With 200,000 entries, of which half had one surname:

| | Time | Others waited at most |
|-|-|-|
| Registering, with 100 matches and a rare surname | 0.01 s | 0.005 s |
| The same with the common surname, so that 100,000 are compared | 0.4 s | 0.01 s |
| The same for a narrow inquiry, which passes over all but 100 | 0.3 s | 0.01 s |
| Registering, with 100,000 matches | 3 to 4 s | 0.06 s |
| Eight of those at once | 24 s | 0.1 s |
| Withdrawing one of those | 2 s | 0.15 s |
| Starting | 3 to 5 s | |
| The first start on an older folder, with 100,000 matches waiting | 5 to 6 s | |

Each start reads every entry, to index its surnames in memory by the rules now loaded. At this rate,
that's about 20 s and under 100 MB for each million. The broker had 55 to 90 MB in all after a start,
and up to 105 MB while it searched. An entry with nine long surnames that branch a great deal took
250 KB, and 6 ms at each start. A search takes longer the more entries share a surname's sound with
it, and the more of their other names are different. slow/search.stet times the first four rows.

The limits allow all that because caseworkers are trusted staff.

## When memory is full

The broker's limit is the machine's or the container's memory, unless `STET_MEMORY` sets one, as in
`STET_MEMORY=2G`. It keeps back what it needs to start again. So once 56% of the limit is in use, it
refuses new inquiries, new entries and a search's new matches, until that has fallen to 53%. With
64M, that's about 18,000 inquiries or 900,000 short entries.

The refusal is `try_later`, or `unconfirmed` for a search that may have saved something, and says
that memory is full. Listing, watching, acknowledging and withdrawing go on, and withdrawing makes
room. Entries are never removed, so in the end the broker needs more. Even before then, an entry that
matches many thousands of inquiries may not fit, and resets its archivist's connection.

A start can need more than the limit under new rules, or on a folder that an earlier broker filled.
It then exits with 1, and says that nothing is lost and to raise `STET_MEMORY`. If the limit has been
cut to less than even the saved inquiries take, it exits with 101 and the runtime's own message.
