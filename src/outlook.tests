import random
import ./completions
import ./fixtures
import ./model

test "the range and the notices are those of the apps that fit the answers" (
  seed: u64,
  is_large: Bool,
) {
  var rng = random.new(seed)
  world = model.world(edit rng, is_large)
  replies = world.honest_replies(edit rng)
  apps = world.apps(replies)
  form = questionnaire.parse(world.json())
  open = completions.of(form, fixtures.from_replies(replies))
  example = open.solve() else panic("honest replies have a completion")

  for index, land in world.regions {
    found = of(form.regions[index].rows, open, example)
    bands = apps.map(app => model.band(land.rules, app))
    expect bands.min() == found.lowest and bands.max() == found.highest

    shown = apps.map(app => model.notices(land.rules, app))
    expect found.certain_notices
      == model.notice_names.filter(name => shown.all(notices => notices.has(name)))
    expect found.undecided_notices == model.notice_names.filter(
      name => 0 < shown.count(notices => notices.has(name)) < apps.size
    )
  }
}
