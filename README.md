# Family Tracing Name Watch

A broker for caseworkers who trace families that were separated in the Holocaust. Caseworkers
register standing inquiries. As archivists publish newly transcribed entries, the broker sends each
possible match to its caseworker, with the agreements and conflicts spelled out. Everyone in the
examples and the tests is invented.

## Running it

    stet build
    export CASEWORKERS=ann:ann-0123456789abcdef ARCHIVISTS=ida:ida-0123456789abcdef
    tmp/main --listen 127.0.0.1:7000 --data data --sounds rules/sounds.json --towns rules/towns.json

Each variable has `name:token` pairs, separated by commas. Make real tokens from 16 random bytes. The
protocol isn't encrypted, and nor is the data folder, so use a tunnel to reach it from elsewhere.

## The protocol

Each message is one line of JSON over TCP, so `nc 127.0.0.1 7000` will do as a client. Ann sends:

    {"type":"sign_in","token":"ann-0123456789abcdef"}
    {"type":"register","id":"case-1","person":{"given_names":["Chaja"],"surname":"Szwarc","places":["Lwów"],"born":{"year":1921,"give_or_take":2}}}
    {"type":"watch"}

Ida, on her own connection, sends:

    {"type":"sign_in","token":"ida-0123456789abcdef"}
    {"type":"publish","id":"list-4/17","source":"Transport list 4, line 17","person":{"given_names":["Haya"],"surname":"KATZ","former_surnames":["Schwartz"],"places":["Wien"]}}

Ann is then sent this, on one line:

    {"type":"possible_match",
     "notice":"This is only a possibility. Check the original record before you tell the family.",
     "inquiry":"case-1","entry":1,"archivist":"ida",
     "transcription":{"id":"list-4/17","source":"Transport list 4, line 17",
       "person":{"given_names":["Haya"],"surname":"KATZ","former_surnames":["Schwartz"],"places":["Wien"]},"notes":""},
     "report":{
       "agreements":[
         {"about":"surname","explanation":"The entry's former surname “Schwartz” sounds like the inquiry's surname “Szwarc”."},
         {"about":"given_name","explanation":"The entry's given name “Haya” sounds like the inquiry's given name “Chaja”."}],
       "conflicts":[{"about":"place","explanation":"The entry has “Wien”, but the inquiry has “Lwów”."}],
       "not_compared":["birth_year"]}}

Each `watch` sends it again, until she acknowledges it:

    {"type":"acknowledge","inquiry":"case-1","entry":1}

| `type` | From | Fields | Reply |
|-|-|-|-|
| `sign_in` | anyone, first | `token` | `signed_in`, with `name` and `role` |
| `register` | a caseworker | `id`, `person` | `ok` |
| `list` | a caseworker | optional `after`, an id | `inquiries`, 50 at a time, with `has_more` |
| `watch` | a caseworker | | `ok`, then each waiting match, oldest first, then new ones as they come |
| `acknowledge` | a caseworker | `inquiry`, `entry` | `ok` |
| `withdraw` | a caseworker | `id` | `ok`. The inquiry's waiting matches go too, even unread ones |
| `publish` | an archivist | `id`, `source`, `person`, optional `notes` | `published`, with the `entry` number |

- A `person` needs a `surname`, and may have `given_names`, `former_surnames`, `places` (up to 8 of
  each) and `born`. Leave out what isn't known, since a word such as "unknown" is taken for a name.
- A name may have 200 bytes, an id 64, a source 1,000, notes 4,000 and a line 64 KiB. A year is from
  1800 to 2100, give or take up to 100. A caseworker may have 5,000 inquiries.
- Ids are each user's own. A change is on disk before its reply, and it's safe to send one again.
- A refusal is `{"type":"error","code":…,"message":…}`. src/protocol.stet explains the codes.

## What matches

A surname has to agree, current or former on either side. Then either a given name agrees too, or at
most one of the given name, the place and the birth year conflicts. What's missing never conflicts.

- **Names** agree if they have the same letters, whatever the case and accents, or share a sound
  code, as a whole or in any word. A given name also agrees with an initial or a form such as "Ch.".
- **Places** agree if they have the same letters, or the table gives them to one town. They also
  agree if they sound alike, unless the table knows them as different towns.
- **Birth years** agree if they're no further apart than both margins and two years more.

rules/towns.json has a list of names for each town. rules/sounds.json has rules in the style of
Daitch and Mokotoff's, for Latin and Cyrillic letters. The longest rule that fits is used. It gives
the sounds of its `letters` at the start of a word, before a vowel and elsewhere. Each sound in a
list is a branch, and `""` is silence. A code keeps its first `code_length` digits, and `particles`
such as "van" don't count as words by themselves. Both files are samples, to replace with your own.

## What's proved, and what isn't

These are proved, taking the store's library on trust:
- A published entry is saved as it was read, a match is given the saved entry, and the line that's written
  for the match reads back as exactly that entry, labeled as a possibility and with the notice.
- If either date is missing, the report lists the birth year as not compared, and not as a conflict.
  Taking a date away never turns a match into a non-match. Dates that allow a common year never
  conflict.
- The comparison finds a match whenever a surname and a given name each share a sound code with the
  other side's, and never without a surname that agrees.
- The inquiries and the matches that are looked up for a caseworker are all their own.
- Acknowledging a match leaves every other one waiting.

Two rules are checked at every change: a published entry never changes, and a saved match is for an
inquiry of its own caseworker's.

The rest is only tested. That includes working out the sound codes and the towns, finding the
inquiries to compare, the explanations' wording, signing in, sending every match and to the right
connection, surviving crashes, and that others get the same replies whether or not an inquiry
exists. How long a reply takes isn't hidden, and does depend on everyone's inquiries.

With 100,000 inquiries, the broker took 200 MB, started in a few seconds and published about 900
entries a second. An entry that matched all of them held up other changes for 0.7 s.
