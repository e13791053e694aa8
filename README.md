# Family Tracing Name Watch

A broker for caseworkers who trace families that were separated in the Holocaust. Caseworkers
register standing inquiries, and archivists publish newly transcribed entries. Whichever came first,
the broker sends each possible match to its caseworker, with the agreements and conflicts spelled
out. Everyone in the examples and the tests is invented.

## Running it

    stet build
    export CASEWORKERS=ann:ann-0123456789abcdef ARCHIVISTS=ida:ida-0123456789abcdef
    tmp/main --listen 127.0.0.1:7000 --data data --sounds rules/sounds.json --towns rules/towns.json

Each variable has `name:token` pairs, separated by commas. Make real tokens from 16 random bytes. The
protocol isn't encrypted, and nor is the data folder, so use a tunnel to reach it from elsewhere.

A data folder from before there were searches opens with all its entries, inquiries and waiting
matches, in their order. Its inquiries show `"searched":false`, and aren't searched until asked.
Earlier acknowledgments weren't kept, so a search may bring those matches back once. Inquiries from
before there were narrow ones show `"narrow":false`. In either case, don't count on the earlier
broker opening the folder again, and keep a copy if you may need to go back.

## The protocol

Each message is one line of JSON over TCP, so `nc 127.0.0.1 7000` will do as a client. Ann sends:

    {"type":"sign_in","token":"ann-0123456789abcdef"}
    {"type":"register","id":"case-1","person":{"given_names":["Chaja"],"surname":"Szwarc","places":["Lwów"],"born":{"year":1921,"give_or_take":2}}}
    {"type":"watch"}

Ida, on her own connection, sends:

    {"type":"sign_in","token":"ida-0123456789abcdef"}
    {"type":"publish","id":"list-4/17","source":"Transport list 4, line 17","person":{"given_names":["Haya"],"surname":"KATZ","former_surnames":["Schwartz"],"places":["Wien"]}}

Ann is then sent this, on one line:

    {"type":"possible_match",
     "notice":"This is only a possibility. Check the original record before you tell the family.",
     "inquiry":"case-1","entry":1,"archivist":"ida",
     "transcription":{"id":"list-4/17","source":"Transport list 4, line 17",
       "person":{"given_names":["Haya"],"surname":"KATZ","former_surnames":["Schwartz"],"places":["Wien"]},"notes":""},
     "report":{
       "agreements":[
         {"about":"surname","explanation":"The entry's former surname “Schwartz” sounds like the inquiry's surname “Szwarc”."},
         {"about":"given_name","explanation":"The entry's given name “Haya” sounds like the inquiry's given name “Chaja”."}],
       "conflicts":[{"about":"place","explanation":"The entry has “Wien”, but the inquiry has “Lwów”."}],
       "not_compared":["birth_year"]}}

Each `watch` sends it again, until she acknowledges it:

    {"type":"acknowledge","inquiry":"case-1","entry":1}

| `type` | From | Fields | Reply |
|-|-|-|-|
| `sign_in` | anyone, first | `token` | `signed_in`, with `name` and `role` |
| `register` | a caseworker | `id`, `person`, optional `narrow` | `ok`, once the inquiry has been searched |
| `search` | a caseworker | `id` | `searched`, with `entries`, `added` and `waiting` |
| `list` | a caseworker | optional `after`, an id | `inquiries`, 50 at a time, with `has_more`. Each says if it's `narrow`, and if it's been `searched` |
| `watch` | a caseworker | | `ok`, then each waiting match, longest waiting first, then new ones as they come |
| `acknowledge` | a caseworker | `inquiry`, `entry` | `ok` |
| `withdraw` | a caseworker | `id` | `ok`. The inquiry's waiting matches go too, even unread ones, and its acknowledgments |
| `publish` | an archivist | `id`, `source`, `person`, optional `notes` | `published`, with the `entry` number |

- A `person` needs a `surname`, and may have `given_names`, `former_surnames`, `places` (up to 8 of
  each) and `born`. Leave out what isn't known, since a word such as "unknown" is taken for a name.
- A name may have 200 bytes, an id 64, a source 1,000, notes 4,000 and a line 64 KiB. A year is from
  1800 to 2100, give or take up to 100. A caseworker may have 5,000 inquiries.
- A new inquiry's names may have 500 sound codes between them, since each takes memory that everyone
  shares. A usual one has about 10, and one with 25 long Polish names has 255. An entry may have
  any number.
- Ids are each user's own. A change is on disk before its reply, and it's safe to send one again.
- Requests are answered before more matches are sent. A watcher that closes its sending side, as
  `nc -N` does, is sent the rest of its waiting matches, and then the connection is closed.
- A refusal is `{"type":"error","code":…,"message":…}`. src/protocol.stet explains the codes.

## Searching

A search compares a standing inquiry with every published entry, by the rules now loaded. Each
possible match then waits like any other, unless it's already waiting or was acknowledged. Every
`register` searches, even one that's sent again. After the rule files improve, Ann can also send:

    {"type":"search","id":"case-1"}

    {"type":"searched","entries":20000,"added":2,"waiting":7}

Every entry up to the number `entries` has been compared, `added` matches began to wait because of
this request, and the inquiry now has `waiting` in all.

- The reply comes once the search is finished and on disk, and `list` shows `"searched":true` from
  then on. One that's cut short may leave some of its matches, and sending it again completes it.
- Matches are sent in the order in which they began to wait, to each connection that's watching. One
  search's go by entry number, and one entry's by inquiry id.
- An acknowledgment is remembered for as long as its inquiry stands. An id that's withdrawn and
  registered again starts afresh.
- If an inquiry is withdrawn during a search, it keeps nothing of it, and the request that was
  searching gets `not_found`.

## What matches

A surname has to agree, current or former on either side. Then either a given name agrees too, or at
most one of the given name, the place and the birth year conflicts. What's missing never conflicts.

- **Names** agree if they have the same letters, whatever the case and accents, or share a sound
  code, as a whole or in any word.
- **Given names** also agree if one is an initial or a form such as "Ch." that begins the other, or
  if a shortened word of either begins any word of the other but a particle. So "Ch. S." and "S."
  agree with "Chaja Sura". A word is shortened if it has one letter, or if a period comes between it
  and the next word or the name's end. Surnames and places are never shortened.
- **Places** agree if they have the same letters, or the table gives them to one town. They also
  agree if they sound alike, unless the table knows them as different towns.
- **Birth years** agree if they're no further apart than both margins and two years more.

rules/towns.json has a list of names for each town. rules/sounds.json has rules in the style of
Daitch and Mokotoff's, for Latin and Cyrillic letters. The longest rule that fits is used. It gives
the sounds of its `letters` at the start of a word, before a vowel and elsewhere. Each sound in a
list is a branch, and `""` is silence. A code keeps its first `code_length` digits, and `particles`
such as "van" don't count as words by themselves. Both files are samples, to replace with your own.

No table finds every spelling. These sound rules still miss some, such as "Иаков" for Jakob, and have
none for Hebrew script. Have them checked by someone who knows the languages. Only ' and ’ are taken
for apostrophes. ‘ ends a word, so "Ben Ya‘akov" misses Jakob.

An accent counts only if the file has it. A rule such as "šč" fits those letters as they're written.
Where none does, they're tried without their accents, apart from any letter that has its own rule.

## Narrow inquiries

With a common surname, most leads have another given name. If you're sure of the given name, and
there are too many leads to read, add `"narrow":true` when you register:

    {"type":"register","id":"case-2","narrow":true,"person":{"given_names":["Chaja"],"surname":"Szwarc","places":["Lwów"],"born":{"year":1921}}}

A narrow inquiry passes over an entry whose given name conflicts, unless the place and the birth
year both agree. If the place agrees and either side has no birth year, the entry is still sent,
since a missing date never costs a match. Where the given name agrees or isn't compared, it matches
as any other inquiry does. This goes for new entries and searches alike, and what's passed over
isn't sent or counted, so nothing tells you that it was there.

**It can miss the person you're looking for,** if the entry has no place that agrees and they:
- changed their given name, or were recorded under a false one
- were listed by a nickname, a translation or a second name that you didn't give
- had their given name misread, or spelled in a way that the sound rules don't know.

It also misses relatives who are listed without such a place. An inquiry with no place passes over
every other given name, so give all the given names and places that you know.

Being narrow is part of the inquiry, so its id gets `id_taken` with the other setting. To change it,
withdraw it and register it again, which forgets its acknowledgments.

## What's proved, and what isn't

These are numbered as the rules in NOTES.md are. The proofs take the store's library on trust, and
are about calls that return.

**1. Names.**
- Proved: an entry or an inquiry is saved as its request held it, an entry is never changed or
  removed, and a standing inquiry is never changed. A match is given the saved entry, and its line
  reads back as exactly that entry. Each agreement about names quotes one from each side that are
  alike, and each conflict quotes all of that kind that have a letter, just as they were written.
- Only tested: reading a request from its line, and the rest of the explanations' wording.

**2. Possibilities.**
- Proved: a match's line is labeled as a possibility and has the notice. Its report has each topic
  under agreements, conflicts or not compared, as the comparison found it, and under no other.
- Only tested: the notice's words, and that each name which agrees gets its own finding.

**3. Missing dates.**
- Proved: if either date is missing, the birth year is reported as not compared. Taking a date away
  never turns a match into a non-match, even for a narrow inquiry. Dates that allow a common year
  never conflict, and dates that are further apart than both margins and two years never agree.

**4. Privacy.**
- Proved: a connection lists, searches and changes inquiries, and reads and changes matches, only
  for the caseworker who signed in on it. Nobody else's inquiries, matches, searches or
  acknowledgments make any difference to their pages of inquiries, to their next matches, to which
  matches an entry or a search gives them, or to whether a search or a change of theirs is refused
  and in what words. An archivist's entry number or refusal is worked out from the entries alone.
  The proof is in src/privacy.stet, and stops at what the saved state answers.
- Only tested: signing in, how many parts a withdrawal takes, the counts in a search's reply, and
  that the bytes on the wire are the same too.
- Not hidden: how long a reply takes, and a refusal for want of memory or disk, which everyone
  shares. An entry that matches many inquiries is slower to publish.

**5. Names that sound alike.**
- Proved: every rule in the file is loaded, and a name that has just its letters finds it. No longer
  rule fits as it's written than the one that's used. A name has the code of every choice of
  branches, and its own letters as one more, as a whole and word by word. Two people match if any of
  their surnames or former surnames share a code and any of their given names do, even for a narrow
  inquiry, and never without a surname that agrees. A new entry is saved with a match for each
  standing inquiry that it could answer, and for no other, provided that each inquiry has its
  profile. Every request keeps that so, and the steps that make the profiles at startup skip none.
- Checked at every change: no entry is published until there are as many profiles as inquiries.
- Only tested: that startup runs all of those steps, reducing a name to its letters and words,
  trying a rule without accents, the vowels, the towns, which spellings the shipped rules find, and
  how many conflicts a match may have.

**6. Waiting.**
- Proved: publishing, registering, searching and the steps at startup remove no match. Acknowledging
  removes just the one that the request names, and withdrawing only those of its inquiry. Once the
  broker has started, only a request changes anything. Matches are sent from a queue, and every
  change keeps that to just the ones that are waiting. A match never moves in it, and only joins it
  with an entry whose number is higher than any before, or in a later turn than any before. The
  lookups of inquiries and of that queue give the next ones in order and skip none, and each match
  of a batch is written to the connection.
- Checked at every change: a saved match is for a standing inquiry of its own caseworker's, so a
  withdrawal leaves none behind.
- Only tested: that the store resumes right after the last match that was sent, waking a watcher and
  fetching batch after batch, sending the rest at the end of a client's input, recognizing an entry
  that's sent again, filling the queue from an older folder, and surviving crashes.

**7. Initials.**
- Proved: if a word that was found to be shortened, in any given name on either side, begins a word
  of one on the other side that isn't a particle, the given names agree.
- Only tested: finding the words, telling which are shortened or are particles, a name that's
  shortened as a whole, and that nothing but a start agrees in these ways.

**8. Earlier matches.**
- Only tested, by examples and by models of the rules. Another test compares the shipped sound rules
  with the first ones on short words, and finds that no reading is lost.

**9. Whichever came first.**
- Proved: a search begins with its inquiry's profile, before the first entry, and aims for the last.
  Among the entries that it passes, it finds just those that publishing would have matched, provided
  that each entry is indexed. Publishing keeps that so, and the steps that make the index at startup
  skip none. Saving what it found has just those begin to wait that weren't waiting or acknowledged.
  A report is made from the inquiry and the entry as it's sent, however the match was found. Once a
  withdrawal has touched an inquiry, no change by a caseworker lets an earlier search save anything.
- Checked on every call: a search doesn't finish until it has passed its last entry.
- Only tested: that startup and a search run all of their steps, with other requests between them,
  the order of one search's matches, and the `entries` and `added` of its reply.

**10. Acknowledgments.**
- Proved: acknowledging a match records it, and no change removes that record while the inquiry
  stands. No change has a match with an earlier entry begin to wait if it has such a record. A new
  inquiry has none.
- Only tested: that a withdrawal goes on until they're all forgotten, and surviving crashes.

**11. Other people's searches and acknowledgments.**
- Proved: nothing that a caseworker does changes another's inquiries, matches, their order, searches
  or acknowledgments, or any entry. Rule 4 has the rest, and what isn't hidden.

**12. Narrow inquiries.**
- Proved: each match of a narrow inquiry is one that it would get if it weren't narrow, and is sent
  as the same line. It misses just those whose given name conflicts and whose place doesn't agree.
  An inquiry that isn't narrow passes over nothing. The setting is saved and listed as the request
  held it, and an id that's sent again with the other one is refused. Rules 5 and 9 carry this to
  new entries and to searches.
- Only tested: reading `narrow` from a request's line, that the refusal is `id_taken`, and that an
  older folder's inquiries aren't narrow.

It's also proved that no inquiry is registered with over 500 codes among all its names, and that a
valid inquiry, entry, search, acknowledgment or withdrawal is accepted, unless its id is taken or not
found, it has too many codes or the caseworker's quota is full. That it then passes the two checks
that are made at every change is only tested.

## What it costs

With 100,000 inquiries, the broker took 200 MB, started in a few seconds and published about 900
entries a second. An entry that matched all of them held up other changes for 0.7 s. One
caseworker's full quota of inquiries with 25 names of 200 bytes took 500 MB, and added 20 s to a
start. With names made of ligatures that stand for many letters, it was 800 MB and 90 s. Given
names of 66 initials each take about 220 MB more than they otherwise would, and held up an entry
like them for 0.4 s. Names that are made to branch at every letter take 0.6 s for one person.

With 200,000 entries, of which half had one surname:

| | Time | Others waited at most |
|-|-|-|
| Registering, with 100 matches and a rare surname | 0.01 s | 0.005 s |
| The same with the common surname, so that 100,000 are compared | 0.4 s | 0.01 s |
| The same for a narrow inquiry, which passes over all but 100 | 0.3 s | 0.01 s |
| Registering, with 100,000 matches | 3 to 4 s | 0.06 s |
| Eight of those at once | 24 s | 0.1 s |
| Withdrawing one of those | 2 s | 0.15 s |
| Starting | 3 to 5 s | |
| The first start on an older folder, with 100,000 matches waiting | 5 to 6 s | |

Each start reads every entry, to index its surnames in memory by the rules now loaded. At this rate,
that's about 20 s and under 100 MB for each million. The broker had 55 to 90 MB in all after a start,
and up to 105 MB while it searched. An entry with nine long surnames that branch a great deal took
250 KB, and 6 ms at each start. A search takes longer the more entries share a surname's sound with
it, and the more of their other names are different. slow/search.stet times the first four rows.

The limits allow all that because caseworkers are trusted staff. Once memory is full, nobody can
register or save a search, and an entry that matches very many inquiries resets its archivist's
connection. Entries are still taken, and their index goes on growing, so give the broker more.
