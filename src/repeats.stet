// Finds a name that a questionnaire or some goals list twice.
import json
import ./questionnaire { are_distinct }

// The position of the first name that repeats an earlier one.
pub fn first_in(names: [Text]) -> Size? {
  claim if result is some(place) { place < names.size } else { are_distinct(names) }

  var seen = Set<Text>()
  for place, name in names {
    if seen.has(name) { return place }
    seen.add(name)
  }

  none
}

pub fn complaint(name: Str) -> Text { "{json.quote(name)} is listed twice" }
