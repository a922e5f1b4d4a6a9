// Writes the JSON that the tests need. A member's value, an item or a condition is JSON already.

pub fn quoted(name: Str) -> Text { "\"{name}\"" }
pub fn names(all: [Text]) -> Text { array(all.map(name => quoted(name))) }
fn array(items: [Text]) -> Text { "[{items.join(",")}]" }

pub fn object(members: [(Text, Text)]) -> Text {
  "\{{members.map(((name, value)) => "\"{name}\":{value}").join(",")}}"
}

pub fn form(questions: [Text], bans: [Text], regions: [Text]) -> Text {
  object([
    ("questions", array(questions)),
    ("contradictions", array(bans)),
    ("regions", array(regions)),
  ])
}

pub fn yes_or_no(id: Str) -> Text { object([("id", quoted(id)), ("text", quoted("?"))]) }

pub fn ban(when: Str, why: Str) -> Text { object([("when", when), ("why", quoted(why))]) }

pub fn region(name: Str, bands: [Text], rows: [Text]) -> Text {
  object([("name", quoted(name)), ("bands", names(bands)), ("rows", array(rows))])
}

pub fn row(when: Str, band: Text? = none, notice: Text? = none) -> Text {
  var members: List<(Text, Text)> = [("when", when)]
  if band is some(name) { members.push(("band", quoted(name))) }
  if notice is some(text) { members.push(("notice", quoted(text))) }
  object(members)
}
