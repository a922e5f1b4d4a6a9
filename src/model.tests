// A slow, plain model of the rules, for small random questionnaires. It lists every app that could
// exist, and calls nothing of the library's.
import random

pub data Clause { question: Size, options: List<Int> }
pub data Topic { option_count: Size, asked_if: List<Clause> }
pub data Rule { when: List<Clause>, band: Size, notice: Text? }
pub data World { topics: List<Topic>, bans: List<List<Clause>>, regions: List<List<Rule>> }

// The true answer to each question, or -1 where it doesn't apply.
pub type App = List<Int>

// A question, and the option that was chosen.
pub type Reply = (Size, Size)

pub const band_count = 4
pub const notice_names: List<Text> = ["n0", "n1"]

pub fn matches(clauses: [Clause], app: [Int]) -> Bool {
  clauses.all(clause => clause.options.has(app[clause.question]))
}

// Every app of which these replies are true.
pub fn World.apps(self, replies: [Reply]) -> List<App> {
  var apps: List<App> = [[]]
  for topic in @topics {
    var longer = List<App>()
    for app in apps {
      if matches(topic.asked_if, app) {
        for option in 0..topic.option_count { longer.push(app + [option]) }
      } else {
        longer.push(app + [-1])
      }
    }

    apps = longer
  }

  apps.filter(app => {
    not @bans.any(ban => matches(ban, app))
      and replies.all(((question, option)) => app[question] == option)
  })
}

// The replies that are left once the named questions and their follow-ups are withdrawn.
pub fn World.withdrawing(self, named: [Reply], replies: [Reply]) -> List<Reply> {
  replies.filter(reply => not named.any(other => @descends(reply.0, other.0)))
}

fn World.descends(self, question: Size, ancestor: Size) -> Bool {
  question == ancestor
    or @topics[question].asked_if.any(clause => @descends(clause.question, ancestor))
}

pub fn band(rules: [Rule], app: [Int]) -> Int {
  rules.filter(rule => matches(rule.when, app)).map(rule => rule.band).max() else 0
}

pub fn notices(rules: [Rule], app: [Int]) -> List<Text> {
  notice_names.filter(name => rules.any(rule => rule.notice == name and matches(rule.when, app)))
}

pub fn World.outcome(self, app: [Int]) -> List<(Int, List<Text>)> {
  @regions.map(rules => (band(rules, app), notices(rules, app)))
}

// Whether the question can affect the outcome. If only follow-ups that may not apply can do that,
// their parents are worth asking too.
pub fn World.is_worth_asking(self, question: Size, apps: [App]) -> Bool {
  differences = @smallest_differences(apps)
  if differences.any(difference => difference.has(question)) { return true }
  differences.all(difference => difference.any(each => apps.any(app => app[each] < 0)))
    and differences.any(difference => difference.any(each => @descends(each, question)))
}

// Each lists the answers in which two apps with different outcomes disagree, where no two such apps
// disagree in only some of those.
fn World.smallest_differences(self, apps: [App]) -> List<List<Int>> {
  outcomes = apps.map(app => @outcome(app))
  questions = List.filled_by(@topics.size, i => i)
  var differences = Set<List<Int>>()
  for i, a in apps {
    for j, b in apps[..i] {
      if outcomes[i] == outcomes[j] { continue }
      differences.add(questions.filter(q => a[q] >= 0 and b[q] >= 0 and a[q] != b[q]))
    }
  }

  all = differences.keys()
  all.filter(whole => not all.any(part => part != whole and part.all(q => whole.has(q))))
}

// A questionnaire that at least one app can finish.
pub fn world(edit rng: random.Rng) -> World {
  loop {
    var made = World { topics: [], bans: [], regions: [] }
    for index in 0..rng.between(1, 6) {
      parents = if index == 0 { 0 } else { [0, 0, 0, 1, 1, 2][rng.below(6)] }
      asked_if = clauses(edit rng, made.topics, parents)
      made.topics.push(Topic { option_count: [1, 2, 2, 2, 3, 3][rng.below(6)], asked_if })
    }

    for _ in 0..rng.below(4) {
      made.bans.push(clauses(edit rng, made.topics, rng.between(2, 3)))
    }

    for _ in 0..rng.between(1, 2) {
      var rules = List<Rule>()
      for _ in 0..rng.below(7) {
        when = clauses(edit rng, made.topics, if rng.chance(0.03) { 0 } else { rng.between(1, 3) })
        notice: Text? = if rng.chance(0.3) { notice_names[rng.below(2)] } else { none }
        rules.push(Rule { when, band: rng.below(band_count), notice })
      }

      made.regions.push(rules)
    }

    if not made.apps([]).is_empty() { return made }
  }
}

fn clauses(edit rng: random.Rng, topics: [Topic], count: Size) -> List<Clause> {
  var made = List<Clause>()
  for question in rng.sample(List.filled_by(topics.size, i => i), min(count, topics.size)) {
    options = List.filled_by(topics[question].option_count, i => i)
    size = rng.between(1, max(1, options.size - 1))
    made.push(Clause { question, options: rng.sample(options, size) })
  }

  made
}

// Some of the true answers about one app, in any order.
pub fn World.honest_replies(self, edit rng: random.Rng) -> List<Reply> {
  apps = @apps([])
  share = rng.float()
  var replies = List<Reply>()
  for question, option in apps[rng.below(apps.size)] {
    if option >= 0 and rng.chance(share) { replies.push((question, option)) }
  }

  rng.shuffle(edit replies)
  replies
}

// Replies that may repeat or contradict each other.
pub fn World.careless_replies(self, edit rng: random.Rng) -> List<Reply> {
  var replies = List<Reply>()
  for _ in 0..rng.below(@topics.size + 2) {
    question = rng.below(@topics.size)
    replies.push((question, rng.below(@topics[question].option_count)))
  }

  replies
}

// The world as the editors would write it.
pub fn World.json(self) -> Text {
  var questions = List<Text>(), bans = List<Text>(), regions = List<Text>()
  for index, topic in @topics {
    options = names("o", List.filled_by(topic.option_count, i => i))
    questions.push(object([
      ("id", "\"q{index}\""),
      ("text", `"?"`),
      ("options", options),
      ("asked_if", clauses_json(topic.asked_if)),
    ]))
  }

  for index, ban in @bans {
    bans.push(object([("when", clauses_json(ban)), ("why", "\"{index}\"")]))
  }

  for index, rules in @regions {
    rows = rules.map(rule => object([
      ("when", clauses_json(rule.when)),
      ("band", "\"b{rule.band}\""),
      ("notice", if rule.notice is some(notice) { "\"{notice}\"" } else { "null" }),
    ]))
    bands = names("b", List.filled_by(band_count, i => i))
    regions.push(object([("name", "\"r{index}\""), ("bands", bands), ("rows", array(rows))]))
  }

  object([
    ("questions", array(questions)),
    ("contradictions", array(bans)),
    ("regions", array(regions)),
  ])
}

fn clauses_json(all: [Clause]) -> Text {
  object(all.map(clause => ("q{clause.question}", names("o", clause.options))))
}

fn names(prefix: Str, numbers: [Int]) -> Text { array(numbers.map(n => "\"{prefix}{n}\"")) }
fn array(items: [Text]) -> Text { "[{items.join(",")}]" }

fn object(members: [(Text, Text)]) -> Text {
  "\{{members.map(((name, value)) => "\"{name}\":{value}").join(",")}}"
}
