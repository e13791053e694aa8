# Family Tracing Name Watch

This is a broker for caseworkers who trace families that were separated in the Holocaust. A
caseworker registers a standing inquiry about a person, and archivists publish entries as they
transcribe them. Whichever came first, the broker sends each possible match to its caseworker, even
if the spelling has changed or a date is uncertain, and spells out what agrees and what conflicts.

A match is only a possibility, and silence doesn't mean that there's no record. Read
[Leads that can be missed](#leads-that-can-be-missed) before you rely on it. Everyone in the
examples and the tests is invented.

## A first match

Build the broker, and start it from this folder. Ann is a caseworker, and Ida is an archivist.

```sh
stet build
export CASEWORKERS=ann:ann-0123456789abcdef ARCHIVISTS=ida:ida-0123456789abcdef
tmp/main --listen 127.0.0.1:7000 --data data --sounds rules/sounds.json --towns rules/towns.json
```

It warns that the data folder is new and has no backup, and then says that it's listening. Each
message is one line of JSON over TCP, so bash in a second terminal will do as a client. Ann connects,
asks about Chaja Szwarc and watches for matches. She gets `signed_in`, and then `ok` twice.

```bash
exec 3<>/dev/tcp/127.0.0.1/7000
cat >&3 <<'END'
{"type":"sign_in","token":"ann-0123456789abcdef"}
{"type":"register","id":"case-1","person":{"given_names":["Chaja"],"surname":"Szwarc","places":["Lwów"],"born":{"year":1921,"give_or_take":2}}}
{"type":"watch"}
END
head -n 3 <&3
```

Ida publishes an entry on a connection of her own. She gets `signed_in`, and then `published`.

```bash
exec 4<>/dev/tcp/127.0.0.1/7000
cat >&4 <<'END'
{"type":"sign_in","token":"ida-0123456789abcdef"}
{"type":"publish","id":"list-4/17","source":"Transport list 4, line 17","person":{"given_names":["Haya"],"surname":"KATZ","former_surnames":["Schwartz"],"places":["Wien"]}}
END
head -n 2 <&4
```

Ann now has a match to read. It comes on one line, which is laid out here for reading.

```bash
head -n 1 <&3
```

    {"type":"possible_match",
     "notice":"This is only a possibility. Check the original record before you tell the family.",
     "inquiry":"case-1","entry":1,"archivist":"ida",
     "transcription":{"id":"list-4/17","source":"Transport list 4, line 17",
       "person":{"given_names":["Haya"],"surname":"KATZ","former_surnames":["Schwartz"],"places":["Wien"]},"notes":""},
     "report":{
       "agreements":[
         {"about":"surname","explanation":"The entry's former surname “Schwartz” sounds like the inquiry's surname “Szwarc”."},
         {"about":"given_name","explanation":"The entry's given name “Haya” sounds like the inquiry's given name “Chaja”."}],
       "conflicts":[{"about":"place","explanation":"The entry has “Wien”, but the inquiry has “Lwów”."}],
       "not_compared":["birth_year"]}}

Each `watch` sends it again, until she acknowledges it.

```bash
echo '{"type":"acknowledge","inquiry":"case-1","entry":1}' >&3
head -n 1 <&3
```

Stop the broker with Ctrl-C. It remembers her acknowledgment, so give it a new `--data` folder if you
want to run the example again.

For real use, list your staff in the two variables as `name:token` pairs with commas between them,
and make each token from 16 random bytes. The broker reads the tokens and the rule files when it
starts. Neither the data folder nor the protocol is encrypted, so use a tunnel to reach it from
another machine.

## Requests

| `type` | From | Fields | Reply |
|-|-|-|-|
| `sign_in` | anyone, first | `token` | `signed_in`, with `name` and `role` |
| `register` | a caseworker | `id`, `person`, optional `narrow` | `ok`, once the inquiry has been searched |
| `search` | a caseworker | `id` | `searched`, with `entries`, `added` and `waiting` |
| `list` | a caseworker | optional `after`, an id | `inquiries`, 50 at a time, with `has_more`. Each says if it's `narrow`, and if it's been `searched` |
| `watch` | a caseworker | | `ok`, then each waiting match, longest waiting first, then new ones as they come |
| `acknowledge` | a caseworker | `inquiry`, `entry` | `ok` |
| `withdraw` | a caseworker | `id` | `ok`. The inquiry's waiting matches go too, even unread ones, and its acknowledgments |
| `publish` | an archivist | `id`, `source`, `person`, optional `notes` | `published`, with the `entry` number |

- A `person` needs a `surname`, and may have `given_names`, `former_surnames`, `places` (up to 8 of
  each) and `born`. Leave out what isn't known, since a word such as "unknown" is taken for a name.
- The sign-in's line may have 1 KiB, and any later line 64 KiB. A name may have 200 bytes, an id 64, a
  source 1,000 and notes 4,000. A year is from 1800 to 2100, give or take up to 100.
- A new inquiry's names may have 500 sound codes between them, since each takes memory that everyone
  shares. A code is one way to pronounce a name. A usual inquiry has about 10, and one with 25 long
  Polish names has 255. An entry may have any number.
- Ids are each user's own. A change is on disk before its reply, and it's safe to send one again.
- A watcher may read as slowly as it likes. Its requests are carried out as they arrive, and each
  reply comes behind the matches that were already on their way, and before any more.
- A watcher that closes its sending side, as `nc -N` does, is sent the rest of its waiting matches,
  and then the connection is closed. A client's last line needs no newline.
- A connection that's idle for ten minutes is closed with no message, unless it's watching.

A refusal is `{"type":"error","code":…,"message":…}`, with one of these codes.

| `code` | Meaning |
|-|-|
| `not_a_request` | The line isn't JSON, or is too long. The connection is closed. |
| `not_signed_in` | The first request wasn't a sign-in with a valid token. The connection is closed, as it is whenever its first line is refused. |
| `not_allowed` | The request isn't for your role, or you've signed in already. |
| `invalid` | A field is missing, unknown or out of range, no surname or former surname has a letter, or an inquiry has too many sound codes. |
| `id_taken` | You've used this id for a different inquiry or entry. |
| `not_found` | You have no such inquiry or waiting match, perhaps because you've already withdrawn or acknowledged it. |
| `too_many` | You have 5,000 inquiries, which is as many as a caseworker may. |
| `try_later` | Nothing was done. Memory is full, the disk can't be used, there are too many connections, or too many wrong tokens have come from your address. |
| `unconfirmed` | Some or all of the change may have been saved. Send it again to finish it. |

## Searching

A search compares a standing inquiry with every published entry, by the rules now loaded. Each
possible match then waits like any other, unless it's already waiting or was acknowledged. Every
`register` searches, even one that's sent again.

**Search each of your inquiries again after the rule files change or the broker is upgraded.** Either
may find more, but only a search applies that to entries that were already published. Nothing
reminds you, and `list` still shows `"searched":true` meanwhile. This is a search and its reply:

    {"type":"search","id":"case-1"}

    {"type":"searched","entries":20000,"added":2,"waiting":7}

Every entry up to the number `entries` has been compared, `added` matches began to wait because of
this request, and the inquiry now has `waiting` in all.

- The reply comes once the search is finished and on disk, and `list` shows `"searched":true` from
  then on. One that's cut short may leave some of its matches, and sending it again completes it.
- Matches are sent in the order in which they began to wait, to each connection that's watching. One
  search's go by entry number, and one entry's by inquiry id.
- An acknowledgment is remembered for as long as its inquiry stands. An id that's withdrawn and
  registered again starts afresh.
- If an inquiry is withdrawn during a search, it keeps nothing of it, and the request that was
  searching gets `not_found`.

## What matches

A surname has to agree, current or former on either side. Then either a given name agrees too, or at
most one of the given name, the place and the birth year conflicts. What's missing never conflicts.

- **Names** agree if they have the same letters, whatever the case and accents, or share a sound
  code, as a whole or in any word.
- **Given names** also agree if one is an initial or a form such as "Ch." that begins the other, or
  if a shortened word of either begins any word of the other but a particle. So "Ch. S." and "S."
  agree with "Chaja Sura". A word is shortened if it has one letter, or if a period comes between it
  and the next word or the name's end. It can also begin that word by its sound, if one of its codes
  begins one of the word's. So "H." and the Cyrillic "Х." agree with Chaja, and the silent "Ь." begins
  nothing. Surnames and places are never shortened.
- **Places** agree if they have the same letters, or the table gives them to one town. A place
  that the table doesn't have can be any town that one of its words names, so "Lemberg [Lwów]" and
  "Poland, Lwów" agree with Lwów. Places also agree if they sound alike, unless the table has both
  as different towns.
- **Birth years** agree if they're no further apart than both margins and two years more.

rules/towns.json has a list of names for each town. rules/sounds.json has rules in the style of
Daitch and Mokotoff's, for Latin and Cyrillic letters. The longest rule that fits is used. It gives
the sounds of its `letters` at the start of a word, before a vowel and elsewhere. Each sound in a
list is a branch, and `""` is silence. A code keeps its first `code_length` digits, and `particles`
such as "van" don't count as words by themselves. Both files are samples, to replace with your own.

An accent counts only if the file has it. A rule such as "šč" fits those letters as they're written.
Where none does, they're tried without their accents, apart from any letter that has its own rule.

## Leads that can be missed

Nothing tells you of these. The first two lose the entry even if all else agrees.

- **A woman's form of a surname.** "Kohnová" misses Kohn, and "Katzówna" misses Katz. Give such forms
  as former surnames, or have your office add the endings to its sound rules, with a silent branch:

      {"letters": ["ova"], "at_start": ["07"], "before_vowel": ["7"], "elsewhere": ["7", ""]},
      {"letters": ["owna"], "at_start": ["076"], "before_vowel": ["76"], "elsewhere": ["76", ""]},

- **Swapped names.** An entry that has the surname as its given name is missed, and Hungarian lists
  put the surname first. Register a second inquiry with the two swapped.
- **Other spellings.** No table finds them all. These sound rules miss "Иаков" for Jakob, "Лѣвинъ" for
  Lewin, "Абрамовић" for Abramović, "Авербах" for Auerbach and "Braeuer" for Bräuer, and have none
  for Hebrew or Greek script. Have them checked by someone who knows the languages.
- **An initial that the sound rules read differently.** "I." conflicts with Yosef.
- **A particle that's a real name** isn't found among other words, so "Bar-Lev" misses Bar.
- **Some marks.** Only ' and ’ are apostrophes. ‘ ends a word, so "Ben Ya‘akov" misses Jakob. An
  ellipsis doesn't shorten a name, so "Ch…" conflicts with Chaja.
- **A word for what's missing or vague.** "N.N." and "[illegible]" conflict with Chaja, and "Poland"
  with Lwów, where leaving them out would cost nothing.
- **A town in a spelling that the table lacks.** "Lemburg" and "Лемберг" conflict with Lwów. A town that
  isn't in the table isn't found among other words, so "Berlin-Mitte" conflicts with Berlin.

## False leads

- **A transcriber's words count as surnames.** "Katz [sic]" matches "Szwarc [sic]", and
  "Katz z domu Adler" matches "Szwarc z domu Blum". Put such remarks in `notes`, and a maiden name in
  `former_surnames`.
- **A country that comes first is taken for the town.** A report says that "Poland, Lwów" sounds like
  "Poland, Kraków". Put the town first.

## Narrow inquiries

With a common surname, most leads have another given name. If you're sure of the given name, and
there are too many leads to read, add `"narrow":true` when you register:

    {"type":"register","id":"case-2","narrow":true,"person":{"given_names":["Chaja"],"surname":"Szwarc","places":["Lwów"],"born":{"year":1921}}}

A narrow inquiry passes over an entry whose given name conflicts, unless the place and the birth
year both agree. If the place agrees and either side has no birth year, the entry is still sent,
since a missing date never costs a match. Where the given name agrees or isn't compared, it matches
as any other inquiry does. This goes for new entries and searches alike, and what's passed over
isn't sent or counted, so nothing tells you that it was there.

**It can miss the person you're looking for,** if the entry has no place that agrees and they:
- changed their given name, or were recorded under a false one
- were listed by a nickname, a translation or a second name that you didn't give
- had their given name misread, or spelled in a way that the sound rules don't know.

It also misses relatives who are listed without such a place. An inquiry with no place passes over
every other given name, so give all the given names and places that you know.

Being narrow is part of the inquiry, so its id gets `id_taken` with the other setting. To change it,
withdraw it and register it again, which forgets its acknowledgments.

## What's proved, and what's only tested

`stet prove` shows that what's called proved here holds for every input, and `stet test --scripts`
tries the rest on examples, generated inputs and simulated failures. The proofs trust the library
that stores the data, and don't show that a request ever finishes.

Reading a request, signing in, surviving a crash and opening an older folder are only tested. So is
the fact that a start runs all of its steps, which prepare the inquiries and entries for matching.
It's proved that those steps skip none of them, and that every request leaves them prepared.

**Names arrive as they were transcribed.** It's proved that an entry or an inquiry is saved as it was
sent and never changed, that no entry is removed, and that a match carries exactly the saved entry.
It's also proved that a report quotes both sides' names as they were written. The rest of its wording
is only tested, and so is that each name which agrees gets an explanation.

**A match is only a possibility.** It's proved that every match is labeled so and carries the notice,
and that its report puts each topic under the one heading that the comparison found. The notice's
words are only tested.

**A missing date costs nothing.** It's proved that a missing date is reported as not compared, and
never loses a match, even for a narrow inquiry. It's also proved that dates which allow a common year
never conflict, and that those further apart than both margins and two years never agree. That dates
within those two years agree is only tested.

**Nobody else learns what you've asked.** It's proved that a connection reads and changes only its own
caseworker's inquiries and matches. It's also proved that other caseworkers make no difference to your
list, your matches or your refusals, and that an archivist's reply depends on the entries alone. The
same is only tested of a search's counts, a withdrawal's progress and the very bytes that are sent.
The broker doesn't hide a shortage of memory or disk, or how long a reply takes, and an entry that
matches many inquiries is slower to publish.

**Names that sound alike are found.** It's proved that two people match if a surname and a given name
each share a sound code with the other's, and never unless a surname agrees. It's proved that every
sound rule is loaded, that none is used where a longer one fits the letters as written, and that a
name gets a code for every choice of branches. So does each of its words, apart from particles and
single letters. It's also proved that a shortened word agrees with a word that it begins, by letters
or by sound and particles aside, and that a town among a place's words never stops it from agreeing
by sound. Splitting names into words, telling which are shortened, accents, vowels, the table of towns
and the spellings that the shipped rules find are only tested. So is which people match when their
given names are missing or differ.

**It doesn't matter which came first.** It's proved that a new entry is saved with a match for just the
inquiries that it matches. It's also proved that a search begins at the first entry and finds the same
matches, with the same reports, among those that it has reached, and that it saves nothing once a
withdrawal has begun. That it goes on to the last entry is only tested, as are the order of its
matches and the `entries` and `added` of its reply.

**A match waits until you acknowledge it.** It's proved that only an acknowledgment or a withdrawal
removes a match, that a new one joins the back of your queue, and that each batch from that queue has
the next ones in order and is all passed on for sending. It's also proved that an acknowledged match
can't come back while its inquiry stands, and that a new inquiry has no acknowledgments. Waking a
watcher, sending batch after batch to a slow reader, recognizing an entry that's sent again, and
forgetting all of a withdrawn inquiry's acknowledgments are only tested.

**A narrow inquiry only leaves matches out.** It's proved that it leaves out just those whose given
name conflicts and whose place conflicts or is missing, and gets the same line for each of the rest.
It's also proved that the setting is saved and listed as it was sent, and that the other setting is
refused under the same id. That the refusal is `id_taken` is only tested.

**A valid request is accepted.** It's proved that the broker's rules accept one unless its id is taken
or not found, a new inquiry has over 500 codes or the quota is full. Saving it is only tested, and can
fail for want of memory or disk. Two rules aren't proved, but are checked at every change: a match is
for a standing inquiry of its own caseworker's, and no entry is published until as many inquiries are
prepared as are saved.

**A full broker starts again.** This is only tested, on the built broker with 64M of memory, filled
with usual, long and branching names from many connections at once.

## What it costs

These are measurements from one machine, and not promises.

With 100,000 inquiries, the broker took 170 MB, started in a few seconds and published about 900
entries a second. An entry that matched all of them held up other changes for 0.7 s. One
caseworker's full quota of inquiries with 25 names of 200 bytes took 500 MB, and added 20 s to a
start. With names made of ligatures that stand for many letters, it was 800 MB and 90 s. Given
names of 66 initials each take about 420 MB more than they otherwise would, and held up an entry
like them for 0.4 s. Names that are made to branch at every letter take 0.6 s for one person.

With 200,000 entries, of which half had one surname:

| | Time | Others waited at most |
|-|-|-|
| Registering, with 100 matches and a rare surname | 0.01 s | 0.005 s |
| The same with the common surname, so that 100,000 are compared | 0.4 s | 0.01 s |
| The same for a narrow inquiry, which passes over all but 100 | 0.3 s | 0.01 s |
| Registering, with 100,000 matches | 3 to 4 s | 0.06 s |
| Eight of those at once | 24 s | 0.1 s |
| Withdrawing one of those | 2 s | 0.15 s |
| Starting | 3 to 5 s | |
| The first start on an older folder, with 100,000 matches waiting | 5 to 6 s | |

Each start reads every entry, to index its surnames in memory by the rules now loaded. At this rate,
that's about 20 s and under 100 MB for each million. The broker had 55 to 90 MB in all after a start,
and up to 105 MB while it searched. An entry with nine long surnames that branch a great deal took
250 KB, and 6 ms at each start. A search takes longer the more entries share a surname's sound with
it, and the more of their other names are different. slow/search.stet times the first four rows.

The limits allow all that because caseworkers are trusted staff.

## When memory is full

The broker's limit is the machine's or the container's memory, unless `STET_MEMORY` sets one, as in
`STET_MEMORY=2G`. It keeps back what it needs to start again. So once 56% of the limit is in use, it
refuses new inquiries, new entries and a search's new matches, until that has fallen to 53%. With
64M, that's about 21,000 inquiries, or 900,000 entries that all have one short surname. The number of
entries depends on their surnames. With eleven ordinary ones, and a former surname on every third
entry, the first refusal came at about 474,000.

The refusal is `try_later`, or `unconfirmed` for a search that may have saved something, and says
that memory is full. Listing, watching, acknowledging and withdrawing go on, and withdrawing makes
room. Entries are never removed, so in the end the broker needs more. Even before then, an entry that
matches many thousands of inquiries may not fit, and resets its archivist's connection.

A start can need more than the limit under new rules, or on a folder that an earlier broker filled.
It then exits with 1, and says that nothing is lost and to raise `STET_MEMORY`. If the limit has been
cut to less than even the saved inquiries take, it exits with 101 and the runtime's own message.

## Older data folders

A folder that was written before the broker could search opens with all its entries, inquiries and
waiting matches, in their order. Its inquiries show `"searched":false`, and aren't searched until you
ask. Its acknowledgments weren't kept, so a search may bring those matches back once. Inquiries from
before there were narrow ones show `"narrow":false`. In either case, don't count on the earlier
broker opening the folder again, and keep a copy if you may need to go back.
