# Family Tracing Name Watch

A broker for caseworkers who trace families that were separated in the Holocaust. Caseworkers
register standing inquiries. As archivists publish newly transcribed entries, the broker sends each
possible match to its caseworker, with the agreements and conflicts spelled out. Everyone in the
examples and the tests is invented.

## Running it

    stet build
    export CASEWORKERS=ann:ann-0123456789abcdef ARCHIVISTS=ida:ida-0123456789abcdef
    tmp/main --listen 127.0.0.1:7000 --data data --sounds rules/sounds.json --towns rules/towns.json

Each variable has `name:token` pairs, separated by commas. Make real tokens from 16 random bytes. The
protocol isn't encrypted, and nor is the data folder, so use a tunnel to reach it from elsewhere.

## The protocol

Each message is one line of JSON over TCP, so `nc 127.0.0.1 7000` will do as a client. Ann sends:

    {"type":"sign_in","token":"ann-0123456789abcdef"}
    {"type":"register","id":"case-1","person":{"given_names":["Chaja"],"surname":"Szwarc","places":["Lwów"],"born":{"year":1921,"give_or_take":2}}}
    {"type":"watch"}

Ida, on her own connection, sends:

    {"type":"sign_in","token":"ida-0123456789abcdef"}
    {"type":"publish","id":"list-4/17","source":"Transport list 4, line 17","person":{"given_names":["Haya"],"surname":"KATZ","former_surnames":["Schwartz"],"places":["Wien"]}}

Ann is then sent this, on one line:

    {"type":"possible_match",
     "notice":"This is only a possibility. Check the original record before you tell the family.",
     "inquiry":"case-1","entry":1,"archivist":"ida",
     "transcription":{"id":"list-4/17","source":"Transport list 4, line 17",
       "person":{"given_names":["Haya"],"surname":"KATZ","former_surnames":["Schwartz"],"places":["Wien"]},"notes":""},
     "report":{
       "agreements":[
         {"about":"surname","explanation":"The entry's former surname “Schwartz” sounds like the inquiry's surname “Szwarc”."},
         {"about":"given_name","explanation":"The entry's given name “Haya” sounds like the inquiry's given name “Chaja”."}],
       "conflicts":[{"about":"place","explanation":"The entry has “Wien”, but the inquiry has “Lwów”."}],
       "not_compared":["birth_year"]}}

Each `watch` sends it again, until she acknowledges it:

    {"type":"acknowledge","inquiry":"case-1","entry":1}

| `type` | From | Fields | Reply |
|-|-|-|-|
| `sign_in` | anyone, first | `token` | `signed_in`, with `name` and `role` |
| `register` | a caseworker | `id`, `person` | `ok` |
| `list` | a caseworker | optional `after`, an id | `inquiries`, 50 at a time, with `has_more` |
| `watch` | a caseworker | | `ok`, then each waiting match, oldest first, then new ones as they come |
| `acknowledge` | a caseworker | `inquiry`, `entry` | `ok` |
| `withdraw` | a caseworker | `id` | `ok`. The inquiry's waiting matches go too, even unread ones |
| `publish` | an archivist | `id`, `source`, `person`, optional `notes` | `published`, with the `entry` number |

- A `person` needs a `surname`, and may have `given_names`, `former_surnames`, `places` (up to 8 of
  each) and `born`. Leave out what isn't known, since a word such as "unknown" is taken for a name.
- A name may have 200 bytes, an id 64, a source 1,000, notes 4,000 and a line 64 KiB. A year is from
  1800 to 2100, give or take up to 100. A caseworker may have 5,000 inquiries.
- A new inquiry's names may have 500 sound codes between them, since each takes memory that everyone
  shares. A usual one has about 10, and one with 25 long Polish names has 255. An entry may have
  any number.
- Ids are each user's own. A change is on disk before its reply, and it's safe to send one again.
- Requests are answered before more matches are sent. A watcher that closes its sending side, as
  `nc -N` does, is sent the rest of its waiting matches, and then the connection is closed.
- A refusal is `{"type":"error","code":…,"message":…}`. src/protocol.stet explains the codes.

## What matches

A surname has to agree, current or former on either side. Then either a given name agrees too, or at
most one of the given name, the place and the birth year conflicts. What's missing never conflicts.

A new inquiry doesn't search the entries that are already published. It only gets later ones.

- **Names** agree if they have the same letters, whatever the case and accents, or share a sound
  code, as a whole or in any word.
- **Given names** also agree if one is an initial or a form such as "Ch." that begins the other, or
  if a shortened word of either begins any word of the other but a particle. So "Ch. S." and "S."
  agree with "Chaja Sura". A word is shortened if it has one letter, or if a period comes between it
  and the next word or the name's end. Surnames and places are never shortened.
- **Places** agree if they have the same letters, or the table gives them to one town. They also
  agree if they sound alike, unless the table knows them as different towns.
- **Birth years** agree if they're no further apart than both margins and two years more.

rules/towns.json has a list of names for each town. rules/sounds.json has rules in the style of
Daitch and Mokotoff's, for Latin and Cyrillic letters. The longest rule that fits is used. It gives
the sounds of its `letters` at the start of a word, before a vowel and elsewhere. Each sound in a
list is a branch, and `""` is silence. A code keeps its first `code_length` digits, and `particles`
such as "van" don't count as words by themselves. Both files are samples, to replace with your own.

No table finds every spelling. These sound rules still miss some, such as "Иаков" for Jakob, and have
none for Hebrew script. Have them checked by someone who knows the languages.

An accent counts only if the file has it. A rule such as "šč" fits those letters as they're written.
Where none does, they're tried without their accents, apart from any letter that has its own rule.

## What's proved, and what isn't

These are numbered as the rules in NOTES.md are. The proofs take the store's library on trust, and
are about calls that return.

**1. Names.**
- Proved: an entry or an inquiry is saved as its request held it, an entry is never changed or
  removed, and a standing inquiry is never changed. A match is given the saved entry, and its line
  reads back as exactly that entry. Each agreement about names quotes one from each side that are
  alike, and each conflict quotes all of that kind that have a letter, just as they were written.
- Only tested: reading a request from its line, and the rest of the explanations' wording.

**2. Possibilities.**
- Proved: a match's line is labeled as a possibility and has the notice. Its report has each topic
  under agreements, conflicts or not compared, as the comparison found it, and under no other.
- Only tested: the notice's words, and that each name which agrees gets its own finding.

**3. Missing dates.**
- Proved: if either date is missing, the birth year is reported as not compared. Taking a date away
  never turns a match into a non-match. Dates that allow a common year never conflict, and dates
  that are further apart than both margins and two years never agree.

**4. Privacy.**
- Proved: a connection reads and changes inquiries and matches only for the caseworker who signed in
  on it. Nobody else's inquiries or matches make any difference to their pages of inquiries, to
  their next matches, to which matches an entry gives them, or to whether a change of theirs is
  refused and in what words. An archivist's entry number or refusal is worked out from the entries
  alone. The proof is in src/privacy.stet, and stops at what the saved state answers.
- Only tested: signing in, how many parts a withdrawal takes, and that the bytes on the wire are the
  same too.
- Not hidden: how long a reply takes, and a refusal for want of memory or disk, which everyone
  shares. An entry that matches many inquiries is slower to publish.

**5. Names that sound alike.**
- Proved: every rule in the file is loaded, and a name that has just its letters finds it. No longer
  rule fits as it's written than the one that's used. A name has the code of every choice of
  branches, and its own letters as one more, as a whole and word by word. Two people match if any of
  their surnames or former surnames share a code and any of their given names do, and never without
  a surname that agrees. A new entry is saved with a match for each standing inquiry that it could
  answer, and for no other, provided that each inquiry has its profile. Every request keeps that so,
  and the steps that make the profiles at startup skip none.
- Checked at every change: no entry is published until there are as many profiles as inquiries.
- Only tested: that startup runs all of those steps, reducing a name to its letters and words,
  trying a rule without accents, the vowels, the towns, which spellings the shipped rules find, and
  how many conflicts a match may have.

**6. Waiting.**
- Proved: publishing, registering and restoring the profiles remove no match. Acknowledging removes
  just the one that the request names, and withdrawing only those of its inquiry. Once the broker
  has started, only a request changes anything. A match is only saved along with its entry, whose
  number is higher than any before it. The lookups of inquiries and of matches give the next ones in
  order and skip none, and each match of a batch is written to the connection.
- Checked at every change: a saved match is for a standing inquiry of its own caseworker's, so a
  withdrawal leaves none behind.
- Only tested: that the store resumes right after the last match that was sent, waking a watcher and
  fetching batch after batch, sending the rest at the end of a client's input, recognizing an entry
  that's sent again, and surviving crashes.

**7. Initials.**
- Proved: if a word that was found to be shortened, in any given name on either side, begins a word
  of one on the other side that isn't a particle, the given names agree.
- Only tested: finding the words, telling which are shortened or are particles, a name that's
  shortened as a whole, and that nothing but a start agrees in these ways.

**8. Earlier matches.**
- Only tested, by examples and by models of the rules. Another test compares the shipped sound rules
  with the first ones on short words, and finds that no reading is lost.

It's also proved that no inquiry is registered with over 500 codes among all its names, and that a
valid inquiry, entry, acknowledgment or withdrawal is accepted, unless its id is taken or not found,
it has too many codes or the caseworker's quota is full. That it then passes the two checks that are
made at every change is only tested.

## What it costs

With 100,000 inquiries, the broker took 200 MB, started in a few seconds and published about 900
entries a second. An entry that matched all of them held up other changes for 0.7 s. One
caseworker's full quota of inquiries with 25 names of 200 bytes took 500 MB, and added 20 s to a
start. With names made of ligatures that stand for many letters, it was 800 MB and 90 s. Given
names of 66 initials each take about 220 MB more than they otherwise would, and held up an entry
like them for 0.4 s. Names that are made to branch at every letter take 0.6 s for one person.

The limits allow all that because caseworkers are trusted staff. Once memory is full, nobody can
register, and an entry that matches very many inquiries resets its archivist's connection.
