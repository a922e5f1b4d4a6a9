// Reads what the command prints as a developer would, by its names, and holds it against the model.
// Like the model, it calls nothing of the library's.
import ./model { App, Land, Reply, World }
import ./plan_model { Route }

pub fn written(world: World, reply: Reply) -> Text {
  topic = world.topics[reply.0]
  "{topic.id} = {topic.options[reply.1]}"
}

pub fn exit_code(world: World, replies: [Reply]) -> Int {
  if world.apps(replies).is_empty() { return 1 }
  apps = world.apps(world.counted(replies))
  if apps.all(app => world.outcome(app) == world.outcome(apps[0])) { 0 } else { 3 }
}

// The line that check has to print for each row that no app sets off.
pub fn dead_row_lines(world: World) -> List<Text> {
  apps = world.apps([])
  var lines = List<Text>()
  for land in world.regions {
    for index, row in land.rules {
      if apps.any(app => model.matches(row.when, app)) { continue }
      lines.push("{land.name}, row {index + 1} can never hold: {worded(world, row.when)}")
    }
  }

  lines
}

fn worded(world: World, clauses: [model.Clause]) -> Text {
  var parts = List<Text>()
  for question, topic in world.topics {
    clause = clauses.first_where(each => each.question == question) else continue
    named = topic.options.filter(name => clause.options.any(at => topic.options[at] == name))
    parts.push("{topic.id} = {named.join(" or ")}")
  }

  parts.join(" and ")
}

// The lines have to be the whole report on these replies.
pub fn check_report(world: World, replies: [Reply], lines: [Str]) {
  code = exit_code(world, replies)
  if code == 1 { return check_contradictions(world, replies, lines) }

  counted = world.counted(replies)
  rest = after_set_aside(world, replies, lines)
  if code == 0 { check_ratings(world, counted, rest) } else { check_outlooks(world, counted, rest) }
}

// The lines have to begin with one for each reply that's set aside. Returns the others.
pub fn after_set_aside(world: World, replies: [Reply], lines: [Str]) -> [Str] {
  set_aside = world.set_aside(replies)
  for index, reply in set_aside {
    expect lines[index] == "Set aside, as it may not apply: {written(world, reply)}"
  }

  lines[set_aside.size..]
}

// The lines that reach has to print for a plan.
pub fn route_lines(world: World, route: Route) -> List<Text> {
  var lines = List<Text>()
  if route.lost.is_empty() { lines.push("Change nothing") }
  for ((question, option), to) in route.lost {
    topic = world.topics[question]
    if to < 0 {
      lines.push("Withdraw {topic.id}, which won't apply")
    } else {
      lines.push("Change {topic.id} from {topic.options[option]} to {topic.options[to]}")
    }
  }

  for warning in route.warnings { lines.push("Avoid {worded(world, warning.parts)}") }
  lines + ["Then {world.regions.map(land => range(land, route.careful)).join(", ")}"]
}

// The kept replies that a line blames.
pub fn read_obstacle(world: World, line: Str) -> List<Reply> {
  if line == "Out of reach, whatever the answers" { return [] }
  read_group(world, line.strip_prefix("Out of reach while keeping ") else panic("it's in reach"))
}

fn check_contradictions(world: World, replies: [Reply], lines: [Str]) {
  expect lines[0] == "No rating, because these answers contradict each other:"
  var named = List<List<Reply>>()
  for (heading, details) in sections(lines[1..]) {
    group = read_group(world, heading.strip_prefix("  ") else panic("a group is indented"))
    named.push(group)
    if group is [first, second] and first.0 == second.0 {
      expect details == ["A question can only have one answer."]
      world.check_contradiction(group, [], replies)
    } else if details == ["A follow-up is answered, though it doesn't apply."] {
      world.check_contradiction(group, [], replies)
    } else {
      expect not details.is_empty()
      world.check_contradiction(group, details, replies)
    }
  }

  world.check_all_are_named(named, replies)
}

fn check_outlooks(world: World, replies: [Reply], lines: [Str]) {
  expect lines[..lines.size - 1].join("\n") == summaries(world, replies).join("\n")
  prompt = lines[lines.size - 1].strip_prefix("Next question: ") else panic("no next question")
  _ = question_in(world, replies, prompt)
}

fn check_ratings(world: World, replies: [Reply], lines: [Str]) {
  apps = world.apps(replies)
  found = sections(lines)
  var at = 0
  for land in world.regions {
    for line in summary(land, apps) {
      expect found[at] == (line, [])
      at += 1
    }

    for younger in 0..model.band(land.rules, apps[0]) {
      (heading, details) = found[at]
      expect heading == "  Kept out of {land.bands[younger]} by:"
      world.check_reasons(
        details.map(line => read_reason(world, line)),
        younger,
        land.rules,
        replies,
      )
      at += 1
    }
  }

  expect at == found.size
}

// The question that a prompt shows, which has to be one that's worth asking.
pub fn question_in(world: World, replies: [Reply], prompt: Str, skipped: [Size] = []) -> Size {
  question = world.topics.find_where(topic => prompt.contains("({topic.id} = "))
    else panic("the prompt names no question")
  topic = world.topics[question]
  expect prompt == "Question {question}? ({topic.id} = {topic.options.join(" / ")})"

  apps = world.apps(replies)
  expect apps.all(app => app[question] >= 0) and world.is_worth_asking(question, apps, skipped)
  question
}

// A region's name and its range of bands, as in "West: 7 to 12".
pub fn range(land: Land, apps: [App]) -> Text {
  bands = apps.map(app => model.band(land.rules, app)).sorted()
  ends = Set.of([land.bands[bands[0]], land.bands[bands[bands.size - 1]]]).keys()
  "{land.name}: {ends.join(" to ")}"
}

// The lines that give every region's range and notices.
pub fn summaries(world: World, replies: [Reply]) -> List<Text> {
  apps = world.apps(replies)
  world.regions.flat_map(land => summary(land, apps))
}

fn summary(land: Land, apps: [App]) -> List<Text> {
  outcomes = apps.map(app => (model.band(land.rules, app), model.notices(land.rules, app)))
  certain = model.notice_names.filter(name => outcomes.all(each => each.1.has(name)))
  possible = model.notice_names.filter(
    name => not certain.has(name) and outcomes.any(each => each.1.has(name))
  )

  status = if outcomes.all(each => each == outcomes[0]) { "final" } else { "not final" }
  var lines: List<Text> = ["{range(land, apps)} ({status})"]
  if not certain.is_empty() { lines.push("  Notices: {certain.join(", ")}") }
  if not possible.is_empty() { lines.push("  Possible notices: {possible.join(", ")}") }
  lines
}

// Each line, with those below it that are indented by four spaces.
fn sections(lines: [Str]) -> List<(Text, List<Text>)> {
  var found = List<(Text, List<Text>)>()
  for line in lines {
    if line.strip_prefix("    ") is some(detail) {
      found[found.size - 1].1.push(detail)
    } else {
      found.push((line, []))
    }
  }

  found
}

fn read_reason(world: World, line: Str) -> List<Reply> {
  if line == "the region's table, whatever the answers" { [] } else { read_group(world, line) }
}

fn read_group(world: World, line: Str) -> List<Reply> {
  var all = List<Reply>()
  for question, topic in world.topics {
    for option in 0..topic.options.size { all.push((question, option)) }
  }

  line.split_text(" and ").map(
    part => all.first_where(reply => written(world, reply) == part) else panic("no such answer")
  )
}
