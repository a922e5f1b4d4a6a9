// A slow, plain model of the rules, for small random questionnaires. It lists every app that could
// exist, and calls nothing of the library's.
import random
import ./json_text { names, object, quoted }

pub data Clause { question: Size, options: List<Int> }
pub data Topic { id: Text, options: List<Text>, asked_if: List<Clause> }
pub data Rule { when: List<Clause>, band: Size?, notice: Text? }
pub data Land { name: Text, bands: List<Text>, rules: List<Rule> }
pub data World { topics: List<Topic>, bans: List<List<Clause>>, regions: List<Land> }

// The true answer to each question, or -1 where it doesn't apply.
pub type App = List<Int>

// A question, and the option that was chosen.
pub type Reply = (Size, Size)

// Names are drawn in any order, so that neither a position nor the alphabet can stand in for one.
// Some differ only in case, some start another, and some have the signs of an answers file.
pub const ids: List<Text> = [
  "fear", "Fear", "fear 2", "f", "chat#", "no", "épée", "10", "9", "blood", "x/y", "ads",
]

pub const option_names: List<Text> = [
  "no", "yes", "No", "n", "stake >= 1", "#1", "fear", "fear =", "skip",
]

const band_names: List<Text> = ["3", "7", "12", "18", "All ages", "PG", "M", "0"]
const region_names: List<Text> = ["West", "East", "Åland", "north"]

// These are in the order of their characters' codes, as a report lists them.
pub const notice_names: List<Text> = ["Blood", "Fear", "Fear of heights"]

pub fn matches(clauses: [Clause], app: [Int]) -> Bool {
  clauses.all(clause => clause.options.has(app[clause.question]))
}

fn asks_for(clauses: [Clause], reply: Reply) -> Bool {
  clauses.any(clause => clause.question == reply.0 and clause.options.has(reply.1))
}

fn is_true_of(app: [Int], replies: [Reply]) -> Bool {
  replies.all(((question, option)) => app[question] == option)
}

fn has_no_repeats(groups: [List<Reply>]) -> Bool {
  Set.of(groups.map(group => group.sorted())).size == groups.size
    and groups.all(group => Set.of(group).size == group.size)
}

// Every app of which these replies are true.
pub fn World.apps(self, replies: [Reply]) -> List<App> {
  var apps: List<App> = [[]]
  for topic in @topics {
    var longer = List<App>()
    for app in apps {
      if matches(topic.asked_if, app) {
        for option in 0..topic.options.size { longer.push(app + [option]) }
      } else {
        longer.push(app + [-1])
      }
    }

    apps = longer
  }

  apps.filter(app => not @bans.any(ban => matches(ban, app)) and is_true_of(app, replies))
}

// The replies that count. One to a follow-up does once those that count make it sure to apply.
pub fn World.counted(self, replies: [Reply]) -> List<Reply> {
  var counted = replies.filter(reply => @topics[reply.0].asked_if.is_empty())
  loop {
    apps = @apps(counted)
    sure = replies.filter(reply => apps.all(app => matches(@topics[reply.0].asked_if, app)))
    if sure == counted { return counted }
    counted = sure
  }
}

// The other replies, in the order of the questions.
pub fn World.set_aside(self, replies: [Reply]) -> List<Reply> {
  Set.of(replies).difference(Set.of(@counted(replies))).keys().sorted()
}

// The replies that are left once the named questions and their follow-ups are withdrawn.
fn World.withdrawing(self, named: [Reply], replies: [Reply]) -> List<Reply> {
  replies.filter(reply => not named.any(other => @descends(reply.0, other.0)))
}

fn World.descends(self, question: Size, ancestor: Size) -> Bool {
  question == ancestor
    or @topics[question].asked_if.any(clause => @descends(clause.question, ancestor))
}

pub fn band(rules: [Rule], app: [Int]) -> Int {
  rules.filter(rule => matches(rule.when, app)).filter_map(rule => rule.band).max() else 0
}

pub fn notices(rules: [Rule], app: [Int]) -> List<Text> {
  notice_names.filter(name => rules.any(rule => rule.notice == name and matches(rule.when, app)))
}

pub fn World.outcome(self, app: [Int]) -> List<(Int, List<Text>)> {
  @regions.map(land => (band(land.rules, app), notices(land.rules, app)))
}

// Whether the question can affect the outcome. If only skipped questions and follow-ups that may
// not apply can do that, their parents are worth asking too. Either way, a row that can hold has to
// test the question or one of its follow-ups. After a skip, any informative question will do.
pub fn World.is_worth_asking(self, question: Size, apps: [App], skipped: [Size] = []) -> Bool {
  if skipped.has(question) { return false }
  if not skipped.is_empty() and @is_informative(question, apps) { return true }
  rows =
    @regions.flat_map(land => land.rules).filter(row => apps.any(app => matches(row.when, app)))
  if not rows.any(row => row.when.any(clause => @descends(clause.question, question))) {
    return false
  }

  differences = @smallest_differences(apps)
  if differences.any(difference => difference.has(question)) { return true }
  @has_only_detours(apps, skipped)
    and differences.any(difference => difference.any(each => @descends(each, question)))
}

// Whether it's sure to apply, has an answer that would narrow a range or settle a notice, and is
// tested by a row that could still raise a lowest band or give an undecided notice.
fn World.is_informative(self, question: Size, apps: [App]) -> Bool {
  if apps.any(app => app[question] < 0) { return false }
  can_narrow = Set.of(apps.map(app => app[question])).any(option => {
    left = apps.filter(app => app[question] == option)
    @regions.any(land => doubt(land.rules, left) != doubt(land.rules, apps))
  })

  can_narrow and @regions.any(land => {
    now = doubt(land.rules, apps)
    land.rules.any(row => {
      row.when.any(clause => @descends(clause.question, question))
        and apps.any(app => matches(row.when, app))
        and ((row.band else 0) > now.lowest or now.undecided.any(name => row.notice == name))
    })
  })
}

// A region's range, and its undecided notices.
data Doubt { lowest: Int, highest: Int, undecided: List<Text> }

fn doubt(rules: [Rule], apps: [App]) -> Doubt {
  bands = apps.map(app => band(rules, app)).sorted()
  shown = apps.map(app => notices(rules, app))
  undecided = notice_names.filter(name => 0 < shown.count(each => each.has(name)) < apps.size)
  Doubt { lowest: bands[0], highest: bands[bands.size - 1], undecided }
}

fn World.has_only_detours(self, apps: [App], skipped: [Size]) -> Bool {
  @smallest_differences(apps).all(difference => {
    difference.any(each => skipped.has(each) or apps.any(app => app[each] < 0))
  })
}

// Whether the interview may end. Every informative question has to be skipped. Any two apps with
// different outcomes have to disagree in a skipped question, or in a follow-up that some answer to
// one rules out.
pub fn World.may_end(self, apps: [App], skipped: [Size]) -> Bool {
  for question in 0..@topics.size {
    if not skipped.has(question) and @is_informative(question, apps) { return false }
  }

  @smallest_differences(apps).all(difference => {
    difference.any(each => skipped.any(other => each == other or @waits_for(each, other, apps)))
  })
}

fn World.waits_for(self, question: Size, parent: Size, apps: [App]) -> Bool {
  @topics[question].asked_if.any(clause => {
    if clause.question != parent { return @waits_for(clause.question, parent, apps) }
    apps.any(app => app[parent] >= 0 and not matches([clause], app))
  })
}

// Each lists the answers in which two apps with different outcomes disagree, where no two such apps
// disagree in only some of those.
fn World.smallest_differences(self, apps: [App]) -> List<List<Int>> {
  outcomes = apps.map(app => @outcome(app))
  questions = List.filled_by(@topics.size, i => i)
  var differences = Set<List<Int>>()
  for i, a in apps {
    for j, b in apps[..i] {
      if outcomes[i] == outcomes[j] { continue }
      differences.add(questions.filter(q => a[q] >= 0 and b[q] >= 0 and a[q] != b[q]))
    }
  }

  all = differences.keys()
  all.filter(whole => not all.any(part => part != whole and part.all(q => whole.has(q))))
}

// `whys` has the editors' words that were quoted for the group.
pub fn World.check_contradiction(self, group: [Reply], whys: [Text], replies: [Reply]) {
  expect group.all(reply => replies.has(reply)) and @apps(group).is_empty()
  for dropped in group {
    expect not @apps(group.filter(reply => reply != dropped)).is_empty()
  }

  // The bans that it quotes are enough and all needed, so it quotes none if it needs none.
  bans = whys.map(why => @bans[why.to_int() else panic("a ban's text is its position")])
  expect World { ..self, bans }.apps(group).is_empty()
  for dropped in 0..bans.size {
    expect not World { ..self, bans: bans[..dropped] + bans[dropped + 1..] }.apps(group).is_empty()
  }

  expect World { ..self, bans: [] }.apps(group).is_empty() == whys.is_empty()
}

// The groups have every contradictory pair and every broken ban, and leave nothing else.
pub fn World.check_all_are_named(self, groups: [List<Reply>], replies: [Reply]) {
  expect has_no_repeats(groups)
  var suspects = @bans.map(ban => replies.filter(reply => asks_for(ban, reply)))
  for index, first in replies {
    for second in replies[..index] { suspects.push([first, second]) }
  }

  all_apps = @apps([])
  for suspect in suspects {
    expect all_apps.any(app => is_true_of(app, suspect))
      or groups.any(group => group.all(reply => suspect.has(reply)))
  }

  expect not @apps(@withdrawing(groups.flat_map(group => group), replies)).is_empty()
}

pub fn World.check_reasons(
  self,
  reasons: [List<Reply>],
  younger: Int,
  rules: [Rule],
  replies: [Reply],
) {
  expect has_no_repeats(reasons)
  for reason in reasons {
    expect reason.all(reply => replies.has(reply)) and not @can_get(younger, rules, reason)
    for dropped in reason {
      expect @can_get(younger, rules, reason.filter(reply => reply != dropped))
    }
  }

  all_apps = @apps([])
  my_apps = @apps(replies)
  for row in rules {
    if (row.band else 0) <= younger or not my_apps.all(app => matches(row.when, app)) { continue }

    // Each row that the replies set off has a reason, from a group that's just enough for that.
    expect just_enough(replies, row.when, all_apps).any(group => {
      reasons.any(reason => reason.all(reply => @stands_for(reply, group)))
    })

    // If those that it asks for are enough, it has a reason that they can't be given without.
    own = replies.filter(reply => asks_for(row.when, reply))
    alike = all_apps.filter(app => is_true_of(app, own))
    if alike.all(app => matches(row.when, app)) {
      expect reasons.any(reason => alike.all(app => is_true_of(app, reason)))
    }
  }

  // Nothing else stands in the way, unless no app at all can get the band.
  rest = @withdrawing(reasons.flat_map(reason => reason), replies)
  expect @can_get(younger, rules, rest) or reasons == [[]]
}

// Each group of the replies that makes the clauses match, and wouldn't without any one of them.
fn just_enough(replies: [Reply], when: [Clause], apps: [App]) -> List<List<Reply>> {
  var groups: List<List<Reply>> = [[]]
  for reply in replies { groups += groups.map(group => group + [reply]) }
  others = apps.filter(app => not matches(when, app))
  enough = groups.filter(group => not others.any(app => is_true_of(app, group)))
  enough.filter(
    group => not group.any(dropped => enough.has(group.filter(reply => reply != dropped)))
  )
}

// Whether the reply is in the group, or is a parent's that the group can't be given without.
fn World.stands_for(self, reply: Reply, group: [Reply]) -> Bool {
  group.any(member => @descends(member.0, reply.0))
    and @apps(group).all(app => is_true_of(app, [reply]))
}

fn World.can_get(self, younger: Int, rules: [Rule], replies: [Reply]) -> Bool {
  @apps(replies).any(app => band(rules, app) <= younger)
}

// A questionnaire that at least one app can finish. A large one has 7 to 10 questions, and not 1 to
// 6, with twice as many rows and bans.
pub fn world(edit rng: random.Rng, is_large: Bool = false) -> World {
  scale = if is_large { 2 } else { 1 }
  loop {
    var made = World { topics: [], bans: [], regions: [] }
    question_count = if is_large { rng.between(7, 10) } else { rng.between(1, 6) }
    for index, id in rng.sample(ids, question_count) {
      parents = if index == 0 { 0 } else { [0, 0, 0, 1, 1, 2][rng.below(6)] }
      asked_if = clauses(edit rng, made.topics, parents)
      option_count = [1, 2, 2, 2, 2, 3, 3, 4][rng.below(8)]
      made.topics.push(Topic { id, options: rng.sample(option_names, option_count), asked_if })
    }

    for _ in 0..rng.below(4 * scale) {
      test_count = if rng.chance(0.1) { 1 } else { rng.between(2, 3) }
      made.bans.push(clauses(edit rng, made.topics, test_count))
    }

    region_count = rng.between(1, 3)
    for name in rng.sample(region_names, region_count) {
      band_count = rng.between(1, 6)
      var land = Land { name, bands: rng.sample(band_names, band_count), rules: [] }
      for _ in 0..rng.below(7 * scale) { land.rules.push(rule(edit rng, made.topics, band_count)) }
      made.regions.push(land)
    }

    if not made.apps([]).is_empty() { return made }
  }
}

// A row has a band, a notice or both.
fn rule(edit rng: random.Rng, topics: [Topic], band_count: Size) -> Rule {
  when = clauses(edit rng, topics, if rng.chance(0.03) { 0 } else { rng.between(1, 3) })
  notice: Text? = if rng.chance(0.4) { notice_names[rng.below(notice_names.size)] } else { none }
  if notice is not none and rng.chance(0.5) { return Rule { when, band: none, notice } }
  Rule { when, band: rng.below(band_count), notice }
}

fn clauses(edit rng: random.Rng, topics: [Topic], count: Size) -> List<Clause> {
  var made = List<Clause>()
  for question in rng.sample(List.filled_by(topics.size, i => i), min(count, topics.size)) {
    options = List.filled_by(topics[question].options.size, i => i)
    size = rng.between(1, max(1, options.size - 1))
    made.push(Clause { question, options: rng.sample(options, size) })
  }

  made
}

// Adds bans by which some of the app's answers decide others, and rows that the app sets off.
pub fn World.tighten_around(edit self, edit rng: random.Rng, app: [Int]) {
  facts = List
    .filled_by(app.size, question => Clause { question, options: [app[question]] })
    .filter(fact => fact.options != [-1])
  if facts.size < 2 { return }
  for _ in 0..3 {
    pair = rng.sample(facts, 2)
    decided = pair[1].question
    others = List.filled_by(@topics[decided].options.size, i => i).filter(i => i != app[decided])
    if not others.is_empty() {
      @bans.push([pair[0], Clause { question: decided, options: others }])
    }

    for edit land in @regions {
      land.rules.push(Rule { when: rng.sample(facts, 2), band: land.bands.size - 1, notice: none })
    }
  }
}

// Some of the true answers about one app, in any order.
pub fn World.honest_replies(self, edit rng: random.Rng) -> List<Reply> {
  apps = @apps([])
  share = rng.float()
  var replies = List<Reply>()
  for question, option in apps[rng.below(apps.size)] {
    if option >= 0 and rng.chance(share) { replies.push((question, option)) }
  }

  rng.shuffle(edit replies)
  replies
}

// Some of the true answers about this app, and any answers to follow-ups that don't apply to it.
pub fn World.eager_replies(self, edit rng: random.Rng, app: [Int]) -> List<Reply> {
  share = rng.float()
  var replies = List<Reply>()
  for question, option in app {
    if option < 0 and rng.chance(0.5) {
      replies.push((question, rng.below(@topics[question].options.size)))
    } else if option >= 0 and rng.chance(share) {
      replies.push((question, option))
    }
  }

  rng.shuffle(edit replies)
  replies
}

// Replies that may repeat or contradict each other.
pub fn World.careless_replies(self, edit rng: random.Rng) -> List<Reply> {
  var replies = List<Reply>()
  for _ in 0..rng.below(@topics.size + 2) {
    question = rng.below(@topics.size)
    replies.push((question, rng.below(@topics[question].options.size)))
  }

  replies
}

// Replies that are usually honest, and otherwise careless.
pub fn World.any_replies(self, edit rng: random.Rng) -> List<Reply> {
  if rng.chance(0.7) { @honest_replies(edit rng) } else { @careless_replies(edit rng) }
}

// The world as the editors would write it.
pub fn World.json(self) -> Text {
  var questions = List<Text>(), bans = List<Text>(), regions = List<Text>()
  for index, topic in @topics {
    questions.push(object([
      ("id", quoted(topic.id)),
      ("text", quoted("Question {index}?")),
      ("options", names(topic.options)),
      ("asked_if", @clauses_json(topic.asked_if)),
    ]))
  }

  for index, ban in @bans { bans.push(json_text.ban(@clauses_json(ban), "{index}")) }

  for land in @regions {
    rows = land.rules.map(row => {
      json_text.row(@clauses_json(row.when), row.band.map(at => copy land.bands[at]), row.notice)
    })

    regions.push(json_text.region(land.name, land.bands, rows))
  }

  json_text.form(questions, bans, regions)
}

fn World.clauses_json(self, all: [Clause]) -> Text {
  object(all.map(clause => {
    topic = @topics[clause.question]
    (topic.id, names(clause.options.map(option => topic.options[option])))
  }))
}

test "the drawn questionnaires have every kind of row, region and question" {
  var rng = random.new(1), worlds = List<World>()
  for _ in 0..100 { worlds.push(world(edit rng)) }
  lands = worlds.flat_map(made => made.regions)
  rules = lands.flat_map(land => land.rules)
  expect rules.any(row => row.band is none) and rules.any(row => row.notice is none)
  expect rules.any(row => row.band is not none and row.notice is not none)
  expect rules.any(row => row.when.is_empty()) and lands.any(land => land.rules.is_empty())
  expect Set.of(lands.map(land => land.bands.size)) == Set.of([1, 2, 3, 4, 5, 6])
  expect worlds.any(made => made.regions.any(land => land.bands.size < made.regions[0].bands.size))
  expect worlds.any(made => made.topics.any(topic => topic.asked_if.size == 2))
}
