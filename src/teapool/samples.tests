import json
import ./season { Season }

pub const season_json: [u8] = embed "../../examples/season.json"

// Two pools, three growers, and one lot that's blended from both pools.
pub fn sample_season() -> Season { json.decode_strict<Season>(season_json) }

// The same, with a piece of its JSON replaced.
pub fn sample_with(old_text: Str, new_text: Str) -> Season {
  json.decode_strict<Season>(season_json.replace(old_text, new_text))
}
