import random
import ./fixtures
import ./model

test "a completion is found just when some app fits the answers" (seed: u64) {
  var rng = random.new(seed)
  world = model.world(edit rng)
  replies = world.careless_replies(edit rng)
  apps = world.apps(replies)
  match of(questionnaire.parse(world.json()), fixtures.from_replies(replies)).solve() {
    some(picks) => expect apps.has(picks)
    none => expect apps.is_empty()
  }
}
