// A slow, plain model of `reach`. Like the model that it builds on, it lists every app that could
// exist, and calls nothing of the library's.
import random
import ./json_text
import ./model { App, Clause, Reply, World }

// `at_most` and `without` pair a region with a band or a notice.
pub data Wish { at_most: List<(Size, Size)>, without: List<(Size, Text)>, keep: List<Size> }

// A row to avoid, with the parts of it that don't hold of every changed app.
pub data Warning { region: Size, row: Size, parts: List<Clause> }

// `lost` has each lost reply with its new option, or -1. `careful` has the changed apps that heed
// the warnings.
pub data Route { lost: List<(Reply, Int)>, warnings: List<Warning>, careful: List<App> }

fn Wish.is_met_by(self, world: World, app: [Int]) -> Bool {
  outcome = world.outcome(app)
  @at_most.all(((region, band)) => outcome[region].0 <= band)
    and @without.all(((region, notice)) => not outcome[region].1.has(notice))
}

fn Wish.apps(self, world: World, replies: [Reply]) -> List<App> {
  world.apps(replies).filter(app => @is_met_by(world, app))
}

// The first `keep` question that has no reply that counts.
pub fn Wish.unanswered(self, world: World, replies: [Reply]) -> Size? {
  counted = world.counted(replies)
  @keep.filter(question => not counted.any(reply => reply.0 == question)).min()
}

// It's none if the wish is out of reach.
pub fn Wish.route(self, world: World, replies: [Reply]) -> Route? {
  mine = Set.of(world.counted(replies)).keys().sorted()
  candidates = @apps(world, mine.filter(reply => @keep.has(reply.0)))
  best = try candidates.min_by(app => {
    (mine.count(reply => app[reply.0] != reply.1), mine.map(reply => treatment(reply, app)))
  })

  remaining = mine.map(reply => reply.0).filter(question => best[question] >= 0)
  changed = world.apps([]).filter(app => remaining.all(at => app[at] < 0 or app[at] == best[at]))
  warnings = @warnings(world, changed)
  careful = changed.filter(app => not warnings.any(warning => model.matches(warning.parts, app)))
  expect careful.has(best) and careful.all(app => @is_met_by(world, app))

  lost = mine.filter(reply => best[reply.0] != reply.1).map(reply => (reply, best[reply.0]))
  Route { lost, warnings, careful }
}

// Less is better.
fn treatment(reply: Reply, app: [Int]) -> (Bool, Int, Int) {
  option = app[reply.0]
  (option < 0, (option - reply.1).abs(), option)
}

fn Wish.warnings(self, world: World, changed: [App]) -> List<Warning> {
  var rows = List<Warning>(), setting_off = List<Set<App>>()
  for region, land in world.regions {
    for row, rule in land.rules {
      is_too_old = @at_most.any(goal => goal.0 == region and (rule.band else 0) > goal.1)
      is_unwanted = rule.notice is some(notice) and @without.has((region, notice))
      apps = changed.filter(app => model.matches(rule.when, app))
      if apps.is_empty() or not (is_too_old or is_unwanted) { continue }
      parts = rule.when.filter(part => not changed.all(app => model.matches([part], app)))
      rows.push(Warning { region, row, parts })
      setting_off.push(Set.of(apps))
    }
  }

  var printed = List<Warning>()
  for index, apps in setting_off {
    is_narrower = setting_off.any(others => others != apps and others.has_all(apps))
    if not is_narrower and not setting_off[..index].has(apps) { printed.push(rows[index]) }
  }

  printed
}

// The group has to be of `keep` replies, in order, and prevent the wish with no bystanders.
pub fn Wish.check_obstacle(self, world: World, replies: [Reply], group: [Reply]) {
  expect group.all(reply => replies.has(reply) and @keep.has(reply.0))
  expect group == Set.of(group).keys().sorted() and @apps(world, group).is_empty()
  for dropped in group {
    expect not @apps(world, group.filter(reply => reply != dropped)).is_empty()
  }
}

// Mostly the true answers about an app, all or some. They may repeat, be set aside or contradict.
pub fn draw_replies(edit rng: random.Rng, world: World) -> List<Reply> {
  apps = world.apps([])
  app = apps[rng.below(apps.size)]
  if rng.chance(0.1) { return world.careless_replies(edit rng) }
  if rng.chance(0.1) { return world.eager_replies(edit rng, app) }

  share = [0.4, 0.7, 1.0][rng.below(3)]
  var made = List<Reply>()
  for question, option in app {
    if option >= 0 and rng.chance(share) { made.push((question, option)) }
  }

  rng.shuffle(edit made)
  made
}

// Goals in any order, with a band or a notice among them. Most are drawn so that some app meets
// them.
pub fn draw_wish(edit rng: random.Rng, world: World, given: [Reply]) -> Wish {
  apps = world.apps([])
  loop {
    outcome = world.outcome(apps[rng.below(apps.size)])
    var made = Wish { at_most: [], without: [], keep: [] }
    for region, land in world.regions {
      band = if rng.chance(0.3) { rng.below(outcome[region].0 + 1) } else { outcome[region].0 }
      if rng.chance(0.8) { made.at_most.push((region, band)) }
      for notice in model.notice_names {
        share = if outcome[region].1.has(notice) { 0.3 } else { 0.8 }
        if land.rules.any(rule => rule.notice == notice) and rng.chance(share) {
          made.without.push((region, notice))
        }
      }
    }

    for question in 0..world.topics.size {
      share = if given.any(reply => reply.0 == question) { 0.2 } else { 0.01 }
      if rng.chance(share) { made.keep.push(question) }
    }

    made.shuffle(edit rng)
    if not made.at_most.is_empty() or not made.without.is_empty() { return made }
  }
}

pub fn Wish.shuffle(edit self, edit rng: random.Rng) {
  rng.shuffle(edit @at_most)
  rng.shuffle(edit @without)
  rng.shuffle(edit @keep)
}

// The wish as a developer would write it.
pub fn Wish.json(self, world: World) -> Text {
  lands = world.regions
  bands = @at_most.map(((at, band)) => (lands[at].name, json_text.quoted(lands[at].bands[band])))
  var notices = Map<Text, List<Text>>()
  for (at, notice) in @without { notices.get_or_insert(lands[at].name, []).push(notice) }
  json_text.object([
    ("at_most", json_text.object(bands)),
    ("without", json_text.object(notices.map((name, all) => (name, json_text.names(all))))),
    ("keep", json_text.names(@keep.map(question => world.topics[question].id))),
  ])
}
