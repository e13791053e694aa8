// A scene runs the real main on a simulated network, disk and clock. Those here are about starting
// and stopping, and scenes/ has a file for each other topic.
import server/scenarios { checkpoint, power_loss, send_sigterm, start, write_file }
import ./samples
import ./scenes/helpers/client {
  acknowledge, narrowness, publish, register, search, send, sent_for, sign_in, watch, withdraw,
}
import ./scenes/helpers/people { chaja, lejb, person }
import ./scenes/helpers/replies { matches_after, matches_in, ok, published, searched }
import ./scenes/helpers/requests { list_request }

with scenarios

// Ann and Bo are caseworkers, and Ida and Jan are archivists.
pub fn with_broker(scene: fn()) { with_broker_on([], scene) }

fn with_broker_on(data: [(Str, [u8])], scene: fn()) {
  settings: List<Str> = [
    "CASEWORKERS=ann:ann-0123456789abcdef,bo:bo-0123456789abcdef",
    "ARCHIVISTS=ida:ida-0123456789abcdef,jan:jan-0123456789abcdef",
    "--listen=127.0.0.1:8090",
    "--data=data",
    "--sounds=sounds.json",
    "--towns=towns.json",
  ]
  files: List<(Str, [u8])> = [
    ("sounds.json", samples.sounds_file),
    ("towns.json", samples.towns_file),
  ]
  scenarios.run(main, settings: settings, files: files + data, scene)
}

// ## Starting and stopping

test "the broker won't start if one token has both roles" {
  with_broker(() => {
    send_sigterm()
    since = checkpoint()
    start(["ARCHIVISTS=ida:ann-0123456789abcdef"])
    expect since.exit_codes() == [2]
  })
}

test "the broker won't start with faulty rules" {
  with_broker(() => {
    send_sigterm()
    since = checkpoint()
    rule = `{"letters":["a","a"],"at_start":["0"],"before_vowel":[""],"elsewhere":[""]}`
    (file, contents) = each(
      ("sounds.json", `{"code_length":6,"vowels":"a","rules":[` + rule + "]}"),
      ("sounds.json", Text("[]")),
      ("towns.json", Text(`[["Wien","?"]]`)),
    )
    write_file(file, contents)
    start([])
    expect since.exit_codes() == [2]
  })
}

test "a shutdown doesn't wait for an idle client" {
  with_broker(() => {
    sign_in("ida")
    expect publish("ida", "line-1", chaja) == published(1)
    expect watch("ann").is_empty()
    since = checkpoint()
    send_sigterm()
    expect since.exit_codes() == [0]
    expect checkpoint().at - since.at < 1000
  })
}

// ## Folders that earlier brokers wrote

// The last broker that couldn't search wrote this. Bo registered "y" and "x", both Kohn. Then came
// entry 1, Kohn, Ann's "e", Cohen, and entry 2, Kon.
const old_journal: [u8] = embed "before_searches.journal"

fn with_old_data(scene: fn()) { with_broker_on([("data/state.1", old_journal)], scene) }

test "an old folder's matches wait in their order, ahead of any new one" {
  with_old_data(() => {
    expect watch("bo") == ["x/1", "y/1", "x/2", "y/2"]
    expect acknowledge("bo", "y", 1) == ok
    power_loss()
    start([])
    sign_in("ida")
    expect publish("ida", "line-3", person(surname: "Kohn")) == published(3)
    expect watch("bo again") == ["x/1", "x/2", "y/2", "x/3", "y/3"]
    expect withdraw("bo again", "x") == ok
    expect watch("bo 1") == ["y/2", "y/3"]
  })
}

test "an old folder's inquiry isn't searched until it's asked for" {
  with_old_data(() => {
    listing = `{"type":"inquiries","inquiries":[{"id":"e","person":{"given_names":[],`
      + `"surname":"Cohen","former_surnames":[],"places":[]},"narrow":false,`
      + `"searched":false}],"has_more":false}`
    expect watch("ann") == ["e/2"]
    expect send("ann", list_request) == listing
    expect matches_after(searched(2, 1, 2), search("ann", "e")) == ["e/1"]
    expect send("ann", list_request) == listing.replace(`"searched":false`, `"searched":true`)
    expect watch("ann 1") == ["e/2", "e/1"]

    power_loss()
    start([])
    expect watch("ann 2") == ["e/2", "e/1"]
    expect send("ann 2", list_request).contains(`"searched":true`)
  })
}

// The last broker that had no narrow inquiries wrote this. Ann registered "e", Chaja Szwarc of
// Lwów, born 1921. Then came entry 1, Mosze Schwarz, born 1921.
const journal_before_narrow: [u8] = embed "before_narrow.journal"

test "an old folder's inquiry isn't narrow" {
  with_broker_on([("data/state.1", journal_before_narrow)], () => {
    expect watch("ann") == ["e/1"]
    expect send("ann", list_request)
      == `{"type":"inquiries","inquiries":[{"id":"e","person":{"given_names":["Chaja"],`
        + `"surname":"Szwarc","former_surnames":[],"places":["Lwów"],`
        + `"born":{"year":1921,"give_or_take":0}},"narrow":false,"searched":true}],"has_more":false}`
    sign_in("ida")
    who = person("Lejb", "Schwarz", born: 1920)
    expect matches_in(sent_for("2", who).lines()) == ["e/2"]

    expect register("ann", "n", lejb, narrow: "true") == ok
    power_loss()
    start([])
    expect watch("ann again") == ["e/1", "e/2"]
    expect narrowness("ann again") == [("e", false), ("n", true)]
  })
}
