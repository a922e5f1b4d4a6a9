// Writes the model's replies as a developer would. Like the model, it calls nothing of the
// library's.
import random
import ./model

// The reply as someone might type it, with any space around its parts.
pub fn typed_loosely(edit rng: random.Rng, id: Str, option: Str) -> Text {
  var line = ""
  for part in [id, "=", option, ""] { line.add("{["", " ", " \t"][rng.below(3)]}{part}") }
  line
}

// A file of the replies, with comments, blank lines and either kind of line end.
pub fn answers_file(edit rng: random.Rng, world: model.World, replies: [model.Reply]) -> Text {
  var text = ""
  for (question, option) in replies {
    topic = world.topics[question]
    text.add(typed_loosely(edit rng, topic.id, topic.options[option]))
    text.add(["\n", "\r\n", "\n\n", "\n # {topic.id} = {topic.options[0]}\n"][rng.below(4)])
  }

  text
}
