// The rules that come with the project, for the other tests to use.
import json
import ./profiles { Lexicon }
import ./sounds { RuleFile, Sounds }
import ./towns { TownFile, Towns }

pub const sounds_file: [u8] = embed "../rules/sounds.json"
pub const towns_file: [u8] = embed "../rules/towns.json"

pub fn sounds() -> Sounds { Sounds(json.decode_strict<RuleFile>(sounds_file)) }

pub fn lexicon() -> Lexicon {
  Lexicon { sounds: sounds(), towns: Towns(json.decode_strict<TownFile>(towns_file)) }
}
