// The rules that come with the project, for the other tests to use.
import json
import ./sounds { RuleFile, Sounds }

pub const sounds_file: [u8] = embed "../rules/sounds.json"

pub fn sounds() -> Sounds { Sounds(json.decode_strict<RuleFile>(sounds_file)) }
