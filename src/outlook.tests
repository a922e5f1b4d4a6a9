import random
import ./completions
import ./fixtures
import ./model

test "the range and the notices are those of the apps that fit the answers" (seed: u64) {
  var rng = random.new(seed)
  world = model.world(edit rng)
  replies = world.honest_replies(edit rng)
  apps = world.apps(replies)
  form = questionnaire.parse(world.json())
  open = completions.of(form, fixtures.from_replies(replies))
  example = open.solve() else panic("honest replies have a completion")

  for index, rules in world.regions {
    found = of(form.regions[index].rows, open, example)
    bands = apps.map(app => model.band(rules, app))
    expect bands.min() == found.lowest and bands.max() == found.highest

    shown = apps.map(app => model.notices(rules, app))
    expect found.certain_notices
      == model.notice_names.filter(name => shown.all(notices => notices.has(name)))
    expect found.undecided_notices == model.notice_names.filter(
      name => 0 < shown.count(notices => notices.has(name)) < apps.size
    )
  }
}
